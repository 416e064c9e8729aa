Need: 500.0 L/min, at least 93.00% oxygen, at least 4.2 bar gauge
These are estimates, with 12 cells to a bed. Check the real plant with an oxygen analyzer.

Entered timing: vent 50, purge 40, equalize 8 (ticks of 0.5 s, a cycle of 98 s)
  Most output: 416.2 L/min at 93.00% oxygen and 4.65 bar gauge
  Demand: SHORTFALL of 83.8 L/min. Draw no more than 416.2 L/min

Best timing: vent 67, purge 19, equalize 12 (ticks of 0.5 s, a cycle of 98 s)
  Most output: 564.9 L/min at 93.00% oxygen and 6.12 bar gauge
  Demand: met, with 500.0 L/min at 93.35% oxygen and 6.23 bar gauge
  Timings tried: 1

Settled cycle at 500.0 L/min, with bar gauge at the end of each step
  ticks    bed A     bed B        A     B  receiver
  0-67     feed      vent      6.50  0.00      6.36
  67-86    feed      purge     6.47  0.06      6.45
  86-98    equalize  equalize  2.73  2.68      6.41
  98-165   vent      feed      0.00  6.50      6.36
  165-184  purge     feed      0.06  6.47      6.45
  184-196  equalize  equalize  2.68  2.73      6.41
  Oxygen % in each cell at tick 0, from the bottom up
    bed A: 69 72 75 78 80 83 86 89 91 92 93 92
    bed B: 11 11 11 11 11 12 15 25 47 70 84 89
  The product has 32% of the oxygen that's fed in.
