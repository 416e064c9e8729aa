Need: 540.0 L/min, at least 90.00% oxygen, at least 4.3 bar gauge
These are estimates, with 11 cells to a bed. Check the real plant with an oxygen analyzer.

Calibrated: 11 cells, with 100% of the granules working
  vent 50, purge 40, equalize 8 at 300.0 L/min: read 93.65% and 4.80 bar, model 93.25% and 4.93 bar
  vent 50, purge 40, equalize 8 at 500.0 L/min: read 92.36% and 4.30 bar, model 91.79% and 4.47 bar
  The model is up to 0.18 bar above a reading, so every draw must hold that much above the pipeline's pressure

Entered timing: vent 50, purge 40, equalize 8 (ticks of 0.5 s, a cycle of 98 s)
  Most output: 498.6 L/min at 91.81% oxygen and 4.48 bar gauge
  Demand: SHORTFALL of 41.4 L/min. Draw no more than 498.6 L/min
  Flowmeter: set 450.0 L/min at 92.24% oxygen and 4.58 bar gauge, which is 90.0 L/min short

Best timing: vent 52, purge 40, equalize 8 (ticks of 0.5 s, a cycle of 100 s)
  Most output: 563.6 L/min at 91.15% oxygen and 4.48 bar gauge
  Demand: met, with 540.0 L/min at 91.41% oxygen and 4.53 bar gauge
  No reading has this timing, so take one before relying on it
  Timings tried: 3
  The vent time is at the edge of the search range, so try a wider one

Settled cycle at 540.0 L/min, with bar gauge at the end of each step
  ticks    bed A     bed B        A     B  receiver
  0-52     feed      vent      4.55  0.00      4.54
  52-92    feed      purge     4.79  0.03      4.73
  92-100   equalize  equalize  2.33  1.74      4.71
  100-152  vent      feed      0.00  4.55      4.54
  152-192  purge     feed      0.03  4.79      4.73
  192-200  equalize  equalize  1.74  2.33      4.71
  Oxygen % in each cell at tick 0, from the bottom up
    bed A: 67 70 73 76 79 82 86 88 90 90 87
    bed B: 12 12 12 13 13 13 15 22 38 62 79
  The product has 32% of the oxygen that's fed in.

As the granules age, at the same timing
  years  uptake left  most L/min  demand  if 540.0 L/min is still drawn
      2          94%       604.7  met     90.82%, 4.83 bar, passes

As the granules age, with the timing searched again
  years  best timing                    most L/min  demand
      2  vent 50, purge 40, equalize 8       606.0  met
