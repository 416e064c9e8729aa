Need: 500.0 L/min, at least 93.00% oxygen, at least 4.2 bar gauge
These are estimates, with 12 cells to a bed. Check the real plant with an oxygen analyzer.

Entered timing: vent 50, purge 40, equalize 8 (ticks of 0.5 s, a cycle of 98 s)
  Most output: 416.2 L/min at 93.00% oxygen and 4.65 bar gauge
  Demand: SHORTFALL of 83.8 L/min. Draw no more than 416.2 L/min

Best timing: vent 67, purge 19, equalize 12 (ticks of 0.5 s, a cycle of 98 s)
  Most output: 564.9 L/min at 93.00% oxygen and 6.12 bar gauge
  Demand: met, with 500.0 L/min at 93.35% oxygen and 6.23 bar gauge
  Timings tried: 759
  Not every timing was tried, so a better one may exist. To be sure, use --exhaustive on a narrow range

Settled cycle at 500.0 L/min, with bar gauge at the end of each step
  ticks    bed A     bed B        A     B  receiver
  0-67     feed      vent      6.50  0.00      6.36
  67-86    feed      purge     6.47  0.06      6.45
  86-98    equalize  equalize  2.73  2.68      6.41
  98-165   vent      feed      0.00  6.50      6.36
  165-184  purge     feed      0.06  6.47      6.45
  184-196  equalize  equalize  2.68  2.73      6.41
  Oxygen % in each cell at tick 0, from the bottom up
    bed A: 69 72 75 78 80 83 86 89 91 92 93 92
    bed B: 11 11 11 11 11 12 15 25 47 70 84 89
  The product has 32% of the oxygen that's fed in.

As the granules age, at the same timing
  years  uptake left  most L/min  demand          if 500.0 L/min is still drawn
      1          97%       536.0  met             93.19%, 6.27 bar, passes
      3          91%       467.6  SHORT by 32.4   92.80%, 6.28 bar, FAILS
      5          86%       398.8  SHORT by 101.2  92.30%, 6.29 bar, FAILS
     10          74%       231.5  SHORT by 268.5  90.48%, 6.31 bar, FAILS

As the granules age, with the timing searched again
  years  best timing                     most L/min  demand
      1  vent 65, purge 19, equalize 12       542.1  met
      3  vent 61, purge 18, equalize 12       491.2  SHORT by 8.8
      5  vent 57, purge 17, equalize 11       437.6  SHORT by 62.4
     10  vent 48, purge 16, equalize 11       284.8  SHORT by 215.2
