Need: 500.0 L/min, at least 93.00% oxygen, at least 4.2 bar gauge
These are estimates, with 12 cells to a bed. Check the real plant with an oxygen analyzer.

Entered timing: vent 67, purge 19, equalize 12 (ticks of 0.5 s, a cycle of 98 s)
  Most output: 564.9 L/min at 93.00% oxygen and 6.12 bar gauge
  Demand: met, with 500.0 L/min at 93.35% oxygen and 6.23 bar gauge

Best timing: vent 51, purge 40, equalize 8 (ticks of 0.5 s, a cycle of 99 s)
  Most output: 417.0 L/min at 93.00% oxygen and 4.72 bar gauge
  Demand: SHORTFALL of 83.0 L/min. Draw no more than 417.0 L/min
  Timings tried: 2
  The vent time is at the edge of the search range, so try a wider one
  WARNING: the entered timing is outside the search range, and gives more. Keep it, or widen the range

Settled cycle at 417.0 L/min, with bar gauge at the end of each step
  ticks    bed A     bed B        A     B  receiver
  0-51     feed      vent      4.57  0.00      4.74
  51-91    feed      purge     4.94  0.03      4.90
  91-99    equalize  equalize  2.39  1.81      4.88
  99-150   vent      feed      0.00  4.57      4.74
  150-190  purge     feed      0.03  4.94      4.90
  190-198  equalize  equalize  1.81  2.39      4.88
  Oxygen % in each cell at tick 0, from the bottom up
    bed A: 69 72 75 77 80 83 86 89 91 92 92 90
    bed B: 12 12 12 12 13 13 14 18 30 52 74 85
  The product has 25% of the oxygen that's fed in.
