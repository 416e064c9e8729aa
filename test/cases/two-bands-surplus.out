Need: 70.0 L/min, at least 84.15% oxygen, at least 3.62 bar gauge
These are estimates, with 8 cells to a bed. Check the real plant with an oxygen analyzer.

Entered timing: vent 50, purge 40, equalize 8 (ticks of 0.5 s, a cycle of 98 s)
  Most output: 101.0 L/min at 84.18% oxygen and 3.62 bar gauge
  WARNING: the floor is barely within reach. Raising it 0.1 points would cut this output by over a tenth
  Demand: met only by drawing 101.0 L/min and venting the surplus. The demand alone fails
  WARNING: a smaller draw can fail the floor. 70.7 L/min has only 84.11% oxygen.
  Keep the draw steady, and vent any surplus

Settled cycle at 101.0 L/min, with bar gauge at the end of each step
  ticks    bed A     bed B        A     B  receiver
  0-50     feed      vent      3.76  0.00      3.66
  50-90    feed      purge     3.65  0.05      3.65
  90-98    equalize  equalize  1.86  1.37      3.65
  98-148   vent      feed      0.00  3.76      3.66
  148-188  purge     feed      0.05  3.65      3.65
  188-196  equalize  equalize  1.37  1.86      3.65
  Oxygen % in each cell at tick 0, from the bottom up
    bed A: 68 72 76 80 84 87 86 79
    bed B: 12 12 12 13 15 22 39 61
  The product has 6% of the oxygen that's fed in.
