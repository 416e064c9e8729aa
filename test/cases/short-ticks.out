Need: 146.4 L/min, at least 90.00% oxygen, at least 4.2 bar gauge
These are estimates, with 8 cells to a bed. Check the real plant with an oxygen analyzer.

Entered timing: vent 27500, purge 4500, equalize 6000 (ticks of 0.001 s, a cycle of 76 s)
  Most output: 138.2 L/min at 90.00% oxygen and 6.61 bar gauge
  Demand: SHORTFALL of 8.2 L/min. Draw no more than 138.2 L/min

Settled cycle at 138.2 L/min, with bar gauge at the end of each step
  ticks        bed A     bed B        A     B  receiver
  0-27500      feed      vent      7.00  0.00      7.00
  27500-32000  feed      purge     6.91  0.15      6.95
  32000-38000  equalize  equalize  2.91  2.88      6.88
  38000-65500  vent      feed      0.00  7.00      7.00
  65500-70000  purge     feed      0.15  6.91      6.95
  70000-76000  equalize  equalize  2.88  2.91      6.88
  Oxygen % in each cell at tick 0, from the bottom up
    bed A: 71 75 79 83 86 88 89 87
    bed B: 12 12 13 17 27 48 69 80
  The product has 17% of the oxygen that's fed in.
