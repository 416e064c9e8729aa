Need: 500.0 L/min, at least 99.00% oxygen, at least 4.2 bar gauge
These are estimates, with 12 cells to a bed. Check the real plant with an oxygen analyzer.

Entered timing: vent 50, purge 40, equalize 8 (ticks of 0.5 s, a cycle of 98 s)
  Most output: none. The nearest cycle had 94.46% oxygen and 5.77 bar gauge
  Demand: SHORTFALL of 500.0 L/min, which is all of it
