Need: 500.0 L/min, at least 93.00% oxygen, at least 4.2 bar gauge
These are estimates, with 13 cells to a bed. Check the real plant with an oxygen analyzer.

Calibrated: 13 cells, with 91% of the granules working
  vent 50, purge 40, equalize 8 at 300.0 L/min: read 93.70% and 5.60 bar, model 93.61% and 5.42 bar
  vent 50, purge 40, equalize 8 at 500.0 L/min: read 92.20% and 5.10 bar, model 92.15% and 4.94 bar

Entered timing: vent 54, purge 36, equalize 8 (ticks of 0.5 s, a cycle of 98 s)
  Most output: 434.7 L/min at 93.00% oxygen and 5.36 bar gauge
  Demand: SHORTFALL of 65.3 L/min. Draw no more than 434.7 L/min
  No reading has this timing, so take one before relying on it
  Flowmeter: set 425.0 L/min at 93.06% oxygen and 5.38 bar gauge, which is 75.0 L/min short

Best timing: vent 60, purge 16, equalize 11 (ticks of 0.5 s, a cycle of 87 s)
  Most output: 566.8 L/min at 93.00% oxygen and 5.86 bar gauge
  Demand: met, with 500.0 L/min at 93.40% oxygen and 6.05 bar gauge
  No reading has this timing, so take one before relying on it
  Timings tried: 1

Settled cycle at 500.0 L/min, with bar gauge at the end of each step
  ticks    bed A     bed B        A     B  receiver
  0-60     feed      vent      6.35  0.00      6.16
  60-76    feed      purge     6.28  0.06      6.25
  76-87    equalize  equalize  2.68  2.62      6.22
  87-147   vent      feed      0.00  6.35      6.16
  147-163  purge     feed      0.06  6.28      6.25
  163-174  equalize  equalize  2.62  2.68      6.22
  Oxygen % in each cell at tick 0, from the bottom up
    bed A: 67 70 73 76 79 82 84 87 89 91 93 93 92
    bed B: 11 11 11 11 11 12 14 19 33 55 75 85 90
  The product has 32% of the oxygen that's fed in.
