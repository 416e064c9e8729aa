Need: 500.0 L/min, at least 93.00% oxygen, at least 4.2 bar gauge
These are estimates, with 12 cells to a bed. Check the real plant with an oxygen analyzer.

Entered timing: vent 50, purge 40, equalize 8 (ticks of 0.5 s, a cycle of 98 s)
  Most output: 414.6 L/min at 93.00% oxygen and 4.67 bar gauge
  Demand: SHORTFALL of 85.4 L/min. Draw no more than 414.6 L/min

Settled cycle at 414.6 L/min, with bar gauge at the end of each step
  ticks    bed A     bed B        A     B  receiver
  0-50     feed      vent      4.49  0.00      4.69
  50-90    feed      purge     4.88  0.03      4.84
  90-98    equalize  equalize  2.36  1.80      4.82
  98-148   vent      feed      0.00  4.49      4.69
  148-188  purge     feed      0.03  4.88      4.84
  188-196  equalize  equalize  1.80  2.36      4.82
  Oxygen % in each cell at tick 0, from the bottom up
    bed A: 69 72 74 77 80 83 86 89 91 92 92 91
    bed B: 12 12 12 12 13 13 14 18 30 53 74 85
  The product has 25% of the oxygen that's fed in.

As the granules age, at the same timing
  years  uptake left  most L/min  demand          if 414.6 L/min is still drawn
      1          97%       388.9  SHORT by 111.1  92.82%, 4.82 bar, FAILS
      3          91%       325.5  SHORT by 174.5  92.33%, 5.13 bar, FAILS
      5          86%       245.4  SHORT by 254.6  91.63%, 5.46 bar, FAILS
     10          74%        none  SHORT by 500.0  88.60%, 6.31 bar, FAILS
