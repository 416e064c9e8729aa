# oxyplant

Estimates the purity and output of a two-bed oxygen plant (pressure swing adsorption). It solves for
the state that repeats from cycle to cycle, finds the valve timing that gives the most oxygen at
your purity floor, and shows what aging granules will cost. Demand that the plant can't meet is
reported as a shortfall, and is never met by lowering the purity.

Its figures are for planning. They don't replace the plant's oxygen analyzer.

## Running it

    stet build
    tmp/main check examples/district-hospital.json     # the timing that's in the file
    tmp/main search examples/district-hospital.json    # the best timing, in about 15 seconds

The search prints this, and then the settled cycle and the tables on aging:

    Entered timing: vent 50, purge 40, equalize 8 (ticks of 0.5 s, a cycle of 98 s)
      Most output: 415.3 L/min at 93.00% oxygen and 4.66 bar gauge
      Demand: SHORTFALL of 84.7 L/min. Draw no more than 415.3 L/min

    Best timing: vent 67, purge 19, equalize 12 (ticks of 0.5 s, a cycle of 98 s)
      Most output: 564.1 L/min at 93.00% oxygen and 6.12 bar gauge
      Demand: met, with 500.0 L/min at 93.34% oxygen and 6.23 bar gauge
      Timings tried: 363

It tries a coarse grid and climbs from the best point, so it could miss a better timing elsewhere.
`search --exhaustive` tries them all, at some 100 to 200 a second, and again for each age.

The exit code is 0 if the demand is met today, 1 for a shortfall, 2 for a bad file or command, and 3
if the report couldn't be written.

## The plant file
Copy [the example](examples/district-hospital.json), whose numbers are made up, and put in your own.
Every field is required.

| Section | What to enter |
|-|-|
| `need` | The demand, in litres a minute at 0 °C and 1.01325 bar. The purity floor. The pipeline's pressure. |
| `site` | The absolute air pressure, and the temperature of the air and the beds. |
| `beds` | One bed's volume and granules. The share of it that's gas, counting the pores. How many cells to model it as, from 1 to 40. |
| `granules` | For each gas, two or more points of its uptake curve at the beds' temperature, in absolute bar. How fast the granules approach that curve, as 1 over the time constant. |
| `compressor` | Its free air delivery, and the pressure at which it unloads. |
| `valves` | The Kv of each path, with its pipes, orifice and silencer. |
| `receiver` | The volume of the oxygen tank. |
| `controller` | The length of a tick, today's timing in ticks, and the range to search. One bed is fed while the other is vented and then purged, and then they're equalized. |
| `aging` | The shares of capacity and of speed that the granules lose each year, and the ages to report on, which may be `[]`. |

**Calibrate `cells` first.** Fewer cells mean more mixing, and it matters: the example's best output
roughly doubles from 12 cells to 40. Run `check` with today's timing and draw and a low floor, and
choose the count whose purity matches your analyzer.

## The model
Each bed is a row of well-mixed cells at one pressure, holding nitrogen, oxygen and argon. The gases
compete for the granules by the extended Langmuir rule, and are taken up at a rate in proportion to
how far they are from it. The product goes through a check valve to a mixed receiver, from which
the hospital draws steadily. The model leaves out heat, moisture, leaks, the pressure drop along a
bed, and any air tank, so the compressor idles during equalization.

## What's proved, checked and tested
Proved:
- The shortfall is exactly the demand beyond the quoted output. The rest of the demand is covered by
  a cycle that passed at the hospital's own floor and pressure.
- In the printed schedule, steps last the whole ticks that were asked for, each bed does what the
  other did exactly half a cycle earlier, and the beds are never fed together.
- No timing that the search scored has more output than the one that it picks.

Checked on every run, with proofs that a quote can't be made without the check:
- A quoted cycle has settled: its drift, with the imbalance of each gas, is at most 0.001% of its
  product.
- Its lowest purity meets the floor, and its lowest pressure meets the pipeline's.
- The chosen timing is within the search range.

Only tested:
- The model, which supplies that drift, purity and pressure. It's compared with a separate, plain
  simulation of both beds, and conserves each gas on generated plants. It hasn't been compared with a
  real plant. On five variants of the example, time steps 20 times finer raised the output by 0.2%
  to 1.4%.
- That a cycle settles at all, and that the searches find the largest draw and the best timing.
- The curve fit, aging, reading the file and wording the report.
