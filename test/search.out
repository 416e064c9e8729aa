Need: 500.0 L/min, at least 93.00% oxygen, at least 4.2 bar gauge
These are estimates, with 12 cells to a bed. Check the real plant with an oxygen analyzer.

Entered timing: vent 50, purge 40, equalize 8 (ticks of 0.5 s, a cycle of 98 s)
  Most output: 414.6 L/min at 93.00% oxygen and 4.67 bar gauge
  Demand: SHORTFALL of 85.4 L/min. Draw no more than 414.6 L/min

Best timing: vent 67, purge 19, equalize 12 (ticks of 0.5 s, a cycle of 98 s)
  Most output: 563.8 L/min at 93.00% oxygen and 6.14 bar gauge
  Demand: met, with 500.0 L/min at 93.34% oxygen and 6.24 bar gauge
  Timings tried: 363

Settled cycle at 500.0 L/min, with bar gauge at the end of each step
  ticks    bed A     bed B        A     B  receiver
  0-67     feed      vent      6.50  0.00      6.37
  67-86    feed      purge     6.47  0.06      6.46
  86-98    equalize  equalize  2.73  2.69      6.42
  98-165   vent      feed      0.00  6.50      6.37
  165-184  purge     feed      0.06  6.47      6.46
  184-196  equalize  equalize  2.69  2.73      6.42
  Oxygen % in each cell at tick 0, from the bottom up
    bed A: 69 72 75 78 80 83 86 89 91 92 93 92
    bed B: 11 11 11 11 11 12 15 25 46 70 84 89
  The product has 32% of the oxygen that's fed in.

As the granules age, at the same timing
  years  uptake left  most L/min  demand          if 500.0 L/min is still drawn
      1          97%       533.9  met             93.18%, 6.27 bar, passes
      3          91%       465.5  SHORT by 34.5   92.79%, 6.29 bar, FAILS
      5          86%       396.8  SHORT by 103.2  92.29%, 6.30 bar, FAILS
     10          74%       229.9  SHORT by 270.1  90.45%, 6.31 bar, FAILS

As the granules age, with the timing searched again
  years  best timing                     most L/min  demand
      1  vent 65, purge 19, equalize 12       540.3  met
      3  vent 61, purge 18, equalize 11       489.8  SHORT by 10.2
      5  vent 57, purge 17, equalize 11       436.1  SHORT by 63.9
     10  vent 48, purge 16, equalize 11       283.4  SHORT by 216.6
