Need: 500.0 L/min, at least 90.00% oxygen, at least 4.2 bar gauge
These are estimates, with 12 cells to a bed. Check the real plant with an oxygen analyzer.

Entered timing: vent 50, purge 40, equalize 8 (ticks of 0.5 s, a cycle of 98 s)
  Most output: 634.7 L/min at 90.57% oxygen and 4.20 bar gauge
  Demand: met, with 500.0 L/min at 91.85% oxygen and 4.48 bar gauge

Best timing: vent 70, purge 20, equalize 16 (ticks of 0.5 s, a cycle of 106 s)
  Most output: 762.6 L/min at 90.00% oxygen and 5.86 bar gauge
  Demand: met, with 500.0 L/min at 91.43% oxygen and 6.25 bar gauge
  WARNING: a smaller draw can fail the floor. 0.1 L/min has only 88.80% oxygen.
  Keep the draw steady, and vent any surplus
  Timings tried: 1

Settled cycle at 500.0 L/min, with bar gauge at the end of each step
  ticks    bed A     bed B        A     B  receiver
  0-70     feed      vent      6.50  0.00      6.43
  70-90    feed      purge     6.50  0.06      6.48
  90-106   equalize  equalize  2.71  2.71      6.43
  106-176  vent      feed      0.00  6.50      6.43
  176-196  purge     feed      0.06  6.50      6.48
  196-212  equalize  equalize  2.71  2.71      6.43
  Oxygen % in each cell at tick 0, from the bottom up
    bed A: 57 66 71 76 80 84 87 91 93 95 96 95
    bed B: 11 11 11 11 11 12 14 23 44 70 86 92
  The product has 34% of the oxygen that's fed in.
