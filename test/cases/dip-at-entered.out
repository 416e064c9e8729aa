Need: 500.0 L/min, at least 90.00% oxygen, at least 4.2 bar gauge
These are estimates, with 12 cells to a bed. Check the real plant with an oxygen analyzer.

Entered timing: vent 70, purge 20, equalize 16 (ticks of 0.5 s, a cycle of 106 s)
  Most output: 762.6 L/min at 90.00% oxygen and 5.86 bar gauge
  Demand: met, with 500.0 L/min at 91.43% oxygen and 6.25 bar gauge
  WARNING: a smaller draw can fail the floor. 0.1 L/min has only 88.80% oxygen.
  Keep the draw steady, and vent any surplus

Best timing: vent 50, purge 40, equalize 8 (ticks of 0.5 s, a cycle of 98 s)
  Most output: 634.7 L/min at 90.57% oxygen and 4.20 bar gauge
  Demand: met, with 500.0 L/min at 91.85% oxygen and 4.48 bar gauge
  Timings tried: 1
  WARNING: the entered timing is outside the search range, and gives more. Keep it, or widen the range

Settled cycle at 500.0 L/min, with bar gauge at the end of each step
  ticks    bed A     bed B        A     B  receiver
  0-50     feed      vent      4.50  0.00      4.49
  50-90    feed      purge     4.72  0.03      4.67
  90-98    equalize  equalize  2.27  1.75      4.64
  98-148   vent      feed      0.00  4.50      4.49
  148-188  purge     feed      0.03  4.72      4.67
  188-196  equalize  equalize  1.75  2.27      4.64
  Oxygen % in each cell at tick 0, from the bottom up
    bed A: 62 67 72 76 79 83 86 89 92 94 94 92
    bed B: 12 12 12 12 13 13 14 17 27 47 71 85
  The product has 30% of the oxygen that's fed in.
