Need: 50.0 L/min, at least 92.00% oxygen, at least 3.5 bar gauge
These are estimates, with 10 cells to a bed. Check the real plant with an oxygen analyzer.

Entered timing: vent 89, purge 21, equalize 0 (ticks of 0.5 s, a cycle of 110 s)
  Most output: 62.1 L/min at 92.00% oxygen and 6.66 bar gauge
  WARNING: the floor is barely within reach. Raising it 0.1 points would cut this output by over a tenth
  Demand: met, with 50.0 L/min at 92.06% oxygen and 6.67 bar gauge

Settled cycle at 50.0 L/min, with bar gauge at the end of each step
  ticks    bed A  bed B     A     B  receiver
  0-89     feed   vent   6.70  0.00      6.70
  89-110   feed   purge  6.70  0.70      6.70
  110-199  vent   feed   0.00  6.70      6.70
  199-220  purge  feed   0.70  6.70      6.70
  Oxygen % in each cell at tick 0, from the bottom up
    bed A: 50 53 57 61 66 71 76 82 86 89
    bed B: 21 21 21 22 23 25 31 49 74 88
  The product has 2% of the oxygen that's fed in.
