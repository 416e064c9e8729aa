Need: 500.0 L/min, at least 93.00% oxygen, at least 4.2 bar gauge
These are estimates, with 12 cells to a bed. Check the real plant with an oxygen analyzer.

Entered timing: vent 50, purge 40, equalize 8 (ticks of 0.5 s, a cycle of 98 s)
  Most output: 416.2 L/min at 93.00% oxygen and 4.65 bar gauge
  Demand: SHORTFALL of 83.8 L/min. Draw no more than 416.2 L/min
  Flowmeter: set 400.0 L/min at 93.10% oxygen and 4.69 bar gauge, which is 100.0 L/min short

Settled cycle at 416.2 L/min, with bar gauge at the end of each step
  ticks    bed A     bed B        A     B  receiver
  0-50     feed      vent      4.48  0.00      4.67
  50-90    feed      purge     4.87  0.03      4.83
  90-98    equalize  equalize  2.36  1.79      4.80
  98-148   vent      feed      0.00  4.48      4.67
  148-188  purge     feed      0.03  4.87      4.83
  188-196  equalize  equalize  1.79  2.36      4.80
  Oxygen % in each cell at tick 0, from the bottom up
    bed A: 69 71 74 77 80 83 86 89 91 92 92 91
    bed B: 12 12 12 12 13 13 14 18 30 53 74 85
  The product has 25% of the oxygen that's fed in.

As the granules age, at the same timing
  years  uptake left  most L/min  demand          if 416.2 L/min is still drawn
      1          97%       390.6  SHORT by 109.4  92.82%, 4.80 bar, FAILS
      5          86%       247.2  SHORT by 252.8  91.64%, 5.44 bar, FAILS
