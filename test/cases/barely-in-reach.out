Need: 500.0 L/min, at least 93.00% oxygen, at least 4.2 bar gauge
These are estimates, with 20 cells to a bed. Check the real plant with an oxygen analyzer.

Entered timing: vent 47, purge 24, equalize 8 (ticks of 0.5 s, a cycle of 79 s)
  Most output: 39.4 L/min at 93.00% oxygen and 6.47 bar gauge
  WARNING: the floor is barely within reach. Raising it 0.1 points would cut this output by over a tenth
  Demand: SHORTFALL of 460.6 L/min. Draw no more than 39.4 L/min

Settled cycle at 39.4 L/min, with bar gauge at the end of each step
  ticks    bed A     bed B        A     B  receiver
  0-47     feed      vent      6.50  0.00      6.50
  47-71    feed      purge     6.50  0.09      6.50
  71-79    equalize  equalize  2.73  2.73      6.49
  79-126   vent      feed      0.00  6.50      6.50
  126-150  purge     feed      0.09  6.50      6.50
  150-158  equalize  equalize  2.73  2.73      6.49
  Oxygen % in each cell at tick 0, from the bottom up
    bed A: 75 77 79 80 81 83 84 85 87 88 89 90 91 92 92 93 93 93 92 92
    bed B: 11 11 11 11 11 11 11 12 12 15 21 31 44 58 69 77 83 86 89 90
  The product has 2% of the oxygen that's fed in.
