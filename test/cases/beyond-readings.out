Need: 700.0 L/min, at least 90.00% oxygen, at least 3 bar gauge
These are estimates, with 19 cells to a bed. Check the real plant with an oxygen analyzer.

Calibrated: 19 cells, with 84% of the granules working
  vent 50, purge 40, equalize 8 at 50.0 L/min: read 94.90% and 6.50 bar, model 94.88% and 6.47 bar
  vent 50, purge 40, equalize 8 at 150.0 L/min: read 94.80% and 6.40 bar, model 94.76% and 6.29 bar

Entered timing: vent 50, purge 40, equalize 8 (ticks of 0.5 s, a cycle of 98 s)
  Most output: 717.1 L/min at 90.00% oxygen and 4.83 bar gauge
  Demand: met, with 700.0 L/min at 90.32% oxygen and 4.87 bar gauge
  No reading at this timing has so large a draw, so take one before relying on it

Settled cycle at 700.0 L/min, with bar gauge at the end of each step
  ticks    bed A     bed B        A     B  receiver
  0-50     feed      vent      5.04  0.00      4.90
  50-90    feed      purge     5.16  0.03      5.11
  90-98    equalize  equalize  2.36  1.93      5.08
  98-148   vent      feed      0.00  5.04      4.90
  148-188  purge     feed      0.03  5.16      5.11
  188-196  equalize  equalize  1.93  2.36      5.08
  Oxygen % in each cell at tick 0, from the bottom up
    bed A: 68 70 72 73 75 77 79 81 83 85 86 88 90 91 91 91 90 87 80
    bed B: 12 12 12 12 12 12 12 12 12 12 12 12 13 14 16 22 33 50 68
  The product has 41% of the oxygen that's fed in.
