Need: 650.5 L/min, at least 93.00% oxygen, at least 4.2 bar gauge
These are estimates, with 12 cells to a bed. Check the real plant with an oxygen analyzer.

Entered timing: vent 50, purge 40, equalize 8 (ticks of 0.5 s, a cycle of 98 s)
  Most output: 416.2 L/min at 93.00% oxygen and 4.65 bar gauge
  Demand: SHORTFALL of 234.3 L/min. Draw no more than 416.2 L/min
  Flowmeter: set 412.5 L/min at 93.02% oxygen and 4.66 bar gauge, which is 238.0 L/min short

Best timing: vent 61, purge 19, equalize 12 (ticks of 0.5 s, a cycle of 92 s)
  Most output: 543.3 L/min at 93.00% oxygen and 5.54 bar gauge
  Demand: SHORTFALL of 107.2 L/min. Draw no more than 543.3 L/min
  Flowmeter: set 537.5 L/min at 93.03% oxygen and 5.56 bar gauge, which is 113.0 L/min short
  Timings tried: 2
  The vent time is at the edge of the search range, so try a wider one

Settled cycle at 543.3 L/min, with bar gauge at the end of each step
  ticks    bed A     bed B        A     B  receiver
  0-61     feed      vent      5.84  0.00      5.65
  61-80    feed      purge     5.79  0.05      5.76
  80-92    equalize  equalize  2.47  2.43      5.72
  92-153   vent      feed      0.00  5.84      5.65
  153-172  purge     feed      0.05  5.79      5.76
  172-184  equalize  equalize  2.43  2.47      5.72
  Oxygen % in each cell at tick 0, from the bottom up
    bed A: 66 70 73 76 79 82 85 88 90 92 92 92
    bed B: 11 11 11 11 11 12 15 25 46 69 83 88
  The product has 35% of the oxygen that's fed in.

As the granules age, at the same timing
  years  uptake left  most L/min  demand          if 543.3 L/min is still drawn
      3          91%       490.6  SHORT by 159.9  92.66%, 6.12 bar, FAILS

As the granules age, with the timing searched again
  years  best timing                     most L/min  demand
      3  vent 61, purge 19, equalize 12       490.6  SHORT by 159.9
