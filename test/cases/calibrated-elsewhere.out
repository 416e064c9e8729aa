Need: 500.0 L/min, at least 93.00% oxygen, at least 4.2 bar gauge
These are estimates, with 12 cells to a bed. Check the real plant with an oxygen analyzer.

Calibrated: 12 cells, with 100% of the granules working
  vent 67, purge 19, equalize 12 at 400.0 L/min: read 93.90% and 6.30 bar, model 93.76% and 6.31 bar
  vent 67, purge 19, equalize 12 at 700.0 L/min: read 92.00% and 5.80 bar, model 91.90% and 5.73 bar
  vent 50, purge 40, equalize 8 at 450.0 L/min: read 92.80% and 4.70 bar, model 92.75% and 4.58 bar
  The model is up to 0.02 bar above a reading, so every draw must hold that much above the pipeline's pressure

Entered timing: vent 64, purge 20, equalize 10 (ticks of 0.5 s, a cycle of 94 s)
  Most output: 541.0 L/min at 93.00% oxygen and 5.62 bar gauge
  Demand: met, with 500.0 L/min at 93.24% oxygen and 5.73 bar gauge
  No reading has this timing, so take one before relying on it

Settled cycle at 500.0 L/min, with bar gauge at the end of each step
  ticks    bed A     bed B        A     B  receiver
  0-64     feed      vent      6.01  0.00      5.83
  64-84    feed      purge     5.97  0.05      5.95
  84-94    equalize  equalize  2.64  2.41      5.91
  94-158   vent      feed      0.00  6.01      5.83
  158-178  purge     feed      0.05  5.97      5.95
  178-188  equalize  equalize  2.41  2.64      5.91
  Oxygen % in each cell at tick 0, from the bottom up
    bed A: 67 70 73 76 79 82 85 88 90 92 93 92
    bed B: 11 11 11 12 12 13 16 25 45 68 83 89
  The product has 31% of the oxygen that's fed in.
