Need: 500.0 L/min, at least 93.00% oxygen, at least 4.2 bar gauge
These are estimates, with 12 cells to a bed. Check the real plant with an oxygen analyzer.

Entered timing: vent 64, purge 40, equalize 10 (ticks of 0.5 s, a cycle of 114 s)
  Most output: 405.0 L/min at 93.00% oxygen and 6.18 bar gauge
  Demand: SHORTFALL of 95.0 L/min. Draw no more than 405.0 L/min
  Flowmeter: set 400.0 L/min at 93.03% oxygen and 6.19 bar gauge, which is 100.0 L/min short

Settled cycle at 405.0 L/min, with bar gauge at the end of each step
  ticks    bed A     bed B        A     B  receiver
  0-64     feed      vent      6.29  0.00      6.20
  64-104   feed      purge     6.38  0.04      6.36
  104-114  equalize  equalize  2.74  2.47      6.34
  114-178  vent      feed      0.00  6.29      6.20
  178-218  purge     feed      0.04  6.38      6.36
  218-228  equalize  equalize  2.47  2.74      6.34
  Oxygen % in each cell at tick 0, from the bottom up
    bed A: 74 77 79 82 84 86 89 91 92 93 93 90
    bed B: 11 11 11 11 11 12 12 15 24 44 69 84
  The product has 25% of the oxygen that's fed in.
