Need: 900.0 L/min, at least 95.00% oxygen, at least 4.2 bar gauge
These are estimates, with 40 cells to a bed. Check the real plant with an oxygen analyzer.

Entered timing: vent 67, purge 19, equalize 12 (ticks of 0.5 s, a cycle of 98 s)
  Most output: 775.1 L/min at 95.00% oxygen and 5.36 bar gauge
  Demand: SHORTFALL of 124.9 L/min. Draw no more than 775.1 L/min
  Flowmeter: set 770.0 L/min at 95.01% oxygen and 5.37 bar gauge, which is 130.0 L/min short
  WARNING: a smaller draw can fail the floor. 0.1 L/min has only 94.78% oxygen.
  Keep the draw steady, and vent any surplus

Settled cycle at 775.1 L/min, with bar gauge at the end of each step
  ticks    bed A     bed B        A     B  receiver
  0-67     feed      vent      5.80  0.00      5.56
  67-86    feed      purge     5.69  0.06      5.66
  86-98    equalize  equalize  2.41  2.38      5.60
  98-165   vent      feed      0.00  5.80      5.56
  165-184  purge     feed      0.06  5.69      5.66
  184-196  equalize  equalize  2.38  2.41      5.60
  Oxygen % in each cell at tick 0, from the bottom up
    bed A: 64 65 66 67 68 69 70 71 72 73 74 75 76 78 79 80 81 82 83 85 86 87 88 89 90 91 92 93 93 94 94 95 95 95 95 95 95 95 95 95
    bed B: 11 11 11 11 11 11 11 11 11 11 11 11 11 11 11 11 11 11 11 11 11 11 11 11 11 12 13 15 18 24 34 49 66 79 86 90 92 93 94 95
  The product has 51% of the oxygen that's fed in.
