Need: 550.0 L/min, at least 93.00% oxygen, at least 4.2 bar gauge
These are estimates, with 16 cells to a bed. Check the real plant with an oxygen analyzer.

Calibrated: 16 cells, with 80% of the granules working
  vent 50, purge 40, equalize 8 at 300.0 L/min: read 93.50% and 6.20 bar, model 93.46% and 6.15 bar
  vent 50, purge 40, equalize 8 at 500.0 L/min: read 91.60% and 5.70 bar, model 91.57% and 5.63 bar

Entered timing: vent 50, purge 40, equalize 8 (ticks of 0.5 s, a cycle of 98 s)
  Most output: 362.8 L/min at 93.00% oxygen and 5.98 bar gauge
  Demand: SHORTFALL of 187.2 L/min. Draw no more than 362.8 L/min

Best timing: vent 57, purge 16, equalize 11 (ticks of 0.5 s, a cycle of 84 s)
  Most output: 639.8 L/min at 93.00% oxygen and 6.11 bar gauge
  Demand: met, with 550.0 L/min at 93.56% oxygen and 6.24 bar gauge
  No reading has this timing, so take one before relying on it
  Timings tried: 2
  The vent time is at the edge of the search range, so try a wider one

Settled cycle at 550.0 L/min, with bar gauge at the end of each step
  ticks    bed A     bed B        A     B  receiver
  0-57     feed      vent      6.50  0.00      6.36
  57-73    feed      purge     6.47  0.06      6.44
  73-84    equalize  equalize  2.72  2.71      6.40
  84-141   vent      feed      0.00  6.50      6.36
  141-157  purge     feed      0.06  6.47      6.44
  157-168  equalize  equalize  2.71  2.72      6.40
  Oxygen % in each cell at tick 0, from the bottom up
    bed A: 68 70 72 75 77 79 82 84 86 88 90 92 93 93 93 92
    bed B: 11 11 11 11 11 11 12 12 13 16 24 40 61 78 86 90
  The product has 36% of the oxygen that's fed in.

As the granules age, at the same timing
  years  uptake left  most L/min  demand         if 550.0 L/min is still drawn
      3          73%       527.4  SHORT by 22.6  92.83%, 6.29 bar, FAILS

As the granules age, with the timing searched again
  years  best timing                     most L/min  demand
      3  vent 56, purge 16, equalize 11       533.2  SHORT by 16.8
