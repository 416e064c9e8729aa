Need: 500.0 L/min, at least 93.00% oxygen, at least 4.2 bar gauge
These are estimates, with 12 cells to a bed. Check the real plant with an oxygen analyzer.

Entered timing: vent 48, purge 16, equalize 11 (ticks of 0.5 s, a cycle of 75 s)
  Most output: 443.4 L/min at 93.00% oxygen and 4.35 bar gauge
  Demand: SHORTFALL of 56.6 L/min. Draw no more than 443.4 L/min

Best timing: vent 67, purge 19, equalize 12 (ticks of 0.5 s, a cycle of 98 s)
  Most output: 564.9 L/min at 93.00% oxygen and 6.12 bar gauge
  Demand: met, with 500.0 L/min at 93.35% oxygen and 6.23 bar gauge
  Timings tried: 1

Settled cycle at 500.0 L/min, with bar gauge at the end of each step
  ticks    bed A     bed B        A     B  receiver
  0-67     feed      vent      6.50  0.00      6.36
  67-86    feed      purge     6.47  0.06      6.45
  86-98    equalize  equalize  2.73  2.68      6.41
  98-165   vent      feed      0.00  6.50      6.36
  165-184  purge     feed      0.06  6.47      6.45
  184-196  equalize  equalize  2.68  2.73      6.41
  Oxygen % in each cell at tick 0, from the bottom up
    bed A: 69 72 75 78 80 83 86 89 91 92 93 92
    bed B: 11 11 11 11 11 12 15 25 47 70 84 89
  The product has 32% of the oxygen that's fed in.

As the granules age, at the same timing
  years  uptake left  most L/min  demand          if 500.0 L/min is still drawn
      1          97%       536.0  met             93.19%, 6.27 bar, passes
      5          86%       398.8  SHORT by 101.2  92.30%, 6.29 bar, FAILS
     10          74%       231.5  SHORT by 268.5  90.48%, 6.31 bar, FAILS

As the granules age, with the timing searched again
  years  best timing                     most L/min  demand
      1  vent 67, purge 19, equalize 12       536.0  met
      5  vent 67, purge 19, equalize 12       398.8  SHORT by 101.2
     10  vent 67, purge 19, equalize 12       231.5  SHORT by 268.5
  WARNING: at year 10 the entered timing, which is outside the search range, gives more
