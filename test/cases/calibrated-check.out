Need: 500.0 L/min, at least 93.00% oxygen, at least 4.2 bar gauge
These are estimates, with 13 cells to a bed. Check the real plant with an oxygen analyzer.

Calibrated: 13 cells, with 91% of the granules working
  vent 50, purge 40, equalize 8 at 300.0 L/min: read 93.70% and 5.60 bar, model 93.61% and 5.42 bar
  vent 50, purge 40, equalize 8 at 500.0 L/min: read 92.20% and 5.10 bar, model 92.15% and 4.94 bar

Entered timing: vent 50, purge 40, equalize 8 (ticks of 0.5 s, a cycle of 98 s)
  Most output: 401.0 L/min at 93.00% oxygen and 5.17 bar gauge
  Demand: SHORTFALL of 99.0 L/min. Draw no more than 401.0 L/min

Settled cycle at 401.0 L/min, with bar gauge at the end of each step
  ticks    bed A     bed B        A     B  receiver
  0-50     feed      vent      5.00  0.00      5.19
  50-90    feed      purge     5.38  0.03      5.34
  90-98    equalize  equalize  2.50  2.01      5.32
  98-148   vent      feed      0.00  5.00      5.19
  148-188  purge     feed      0.03  5.38      5.34
  188-196  equalize  equalize  2.01  2.50      5.32
  Oxygen % in each cell at tick 0, from the bottom up
    bed A: 71 74 76 79 81 84 86 89 91 92 93 92 90
    bed B: 12 12 12 12 12 12 13 14 18 28 49 71 84
  The product has 24% of the oxygen that's fed in.

As the granules age, at the same timing
  years  uptake left  most L/min  demand          if 401.0 L/min is still drawn
      1          88%       363.4  SHORT by 136.6  92.71%, 5.34 bar, FAILS
      5          78%       167.8  SHORT by 332.2  90.90%, 6.02 bar, FAILS
