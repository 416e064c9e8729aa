Need: 150.0 L/min, at least 90.00% oxygen, at least 3 bar gauge
These are estimates, with 19 cells to a bed. Check the real plant with an oxygen analyzer.

Calibrated: 19 cells, with 84% of the granules working
  vent 50, purge 40, equalize 8 at 50.0 L/min: read 94.90% and 6.50 bar, model 94.88% and 6.47 bar
  vent 50, purge 40, equalize 8 at 150.0 L/min: read 94.80% and 6.40 bar, model 94.76% and 6.29 bar

Entered timing: vent 50, purge 40, equalize 8 (ticks of 0.5 s, a cycle of 98 s)
  Most output: 717.1 L/min at 90.00% oxygen and 4.83 bar gauge
  Demand: met, with 150.0 L/min at 94.76% oxygen and 6.29 bar gauge

Settled cycle at 150.0 L/min, with bar gauge at the end of each step
  ticks    bed A     bed B        A     B  receiver
  0-50     feed      vent      5.71  0.00      6.32
  50-90    feed      purge     6.39  0.04      6.37
  90-98    equalize  equalize  2.85  2.42      6.36
  98-148   vent      feed      0.00  5.71      6.32
  148-188  purge     feed      0.04  6.39      6.37
  188-196  equalize  equalize  2.42  2.85      6.36
  Oxygen % in each cell at tick 0, from the bottom up
    bed A: 77 79 81 82 84 85 87 89 90 91 92 93 94 95 95 95 95 95 94
    bed B: 12 12 12 12 12 12 12 12 12 13 13 14 18 27 43 64 80 89 92
  The product has 9% of the oxygen that's fed in.
