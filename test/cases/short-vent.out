Need: 30.0 L/min, at least 88.00% oxygen, at least 4.2 bar gauge
These are estimates, with 5 cells to a bed. Check the real plant with an oxygen analyzer.

Entered timing: vent 30, purge 6, equalize 7 (ticks of 0.5 s, a cycle of 43 s)
  Most output: 31.2 L/min at 88.00% oxygen and 7.09 bar gauge
  WARNING: the floor is barely within reach. Raising it 0.1 points would cut this output by over a tenth
  Demand: met, with 30.0 L/min at 88.00% oxygen and 7.09 bar gauge

Settled cycle at 30.0 L/min, with bar gauge at the end of each step
  ticks  bed A     bed B        A     B  receiver
  0-30   feed      vent      7.10  0.00      7.10
  30-36  feed      purge     6.81  0.29      7.10
  36-43  equalize  equalize  3.01  3.00      7.10
  43-73  vent      feed      0.00  7.10      7.10
  73-79  purge     feed      0.29  6.81      7.10
  79-86  equalize  equalize  3.00  3.01      7.10
  Oxygen % in each cell at tick 0, from the bottom up
    bed A: 70 75 80 84 84
    bed B: 12 17 33 59 75
  The product has 1% of the oxygen that's fed in.
