Need: 540.0 L/min, at least 90.00% oxygen, at least 4.3 bar gauge
These are estimates, with 11 cells to a bed. Check the real plant with an oxygen analyzer.

Calibrated: 11 cells, with 100% of the granules working
  vent 50, purge 40, equalize 8 at 300.0 L/min: read 93.65% and 4.80 bar, model 93.25% and 4.93 bar
  vent 50, purge 40, equalize 8 at 500.0 L/min: read 92.36% and 4.30 bar, model 91.79% and 4.47 bar
  The model is up to 0.18 bar above a reading, so every draw must hold that much above the pipeline's pressure

Entered timing: vent 50, purge 40, equalize 8 (ticks of 0.5 s, a cycle of 98 s)
  Most output: 498.6 L/min at 91.81% oxygen and 4.48 bar gauge
  Demand: SHORTFALL of 41.4 L/min. Draw no more than 498.6 L/min

Settled cycle at 498.6 L/min, with bar gauge at the end of each step
  ticks    bed A     bed B        A     B  receiver
  0-50     feed      vent      4.42  0.00      4.49
  50-90    feed      purge     4.72  0.03      4.67
  90-98    equalize  equalize  2.30  1.73      4.65
  98-148   vent      feed      0.00  4.42      4.49
  148-188  purge     feed      0.03  4.72      4.67
  188-196  equalize  equalize  1.73  2.30      4.65
  Oxygen % in each cell at tick 0, from the bottom up
    bed A: 67 70 73 76 80 83 86 89 90 91 88
    bed B: 12 12 12 13 13 13 16 23 42 65 81
  The product has 30% of the oxygen that's fed in.
