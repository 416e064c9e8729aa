Need: 500.0 L/min, at least 93.00% oxygen, at least 4.2 bar gauge
These are estimates, with 8 cells to a bed. Check the real plant with an oxygen analyzer.

Calibrated: 8 cells, with 82% of the granules working
  vent 50, purge 40, equalize 8 at 300.0 L/min: read 90.00% and 6.10 bar, model 89.65% and 6.04 bar
  vent 50, purge 40, equalize 8 at 500.0 L/min: read 87.30% and 5.60 bar, model 87.15% and 5.51 bar

Entered timing: vent 50, purge 40, equalize 8 (ticks of 0.5 s, a cycle of 98 s)
  Most output: none. The nearest cycle had 92.08% oxygen and 6.49 bar gauge
  Demand: SHORTFALL of 500.0 L/min, which is all of it
