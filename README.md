# oxyplant

Estimates the purity and output of a two-bed oxygen plant (pressure swing adsorption). It solves for
the state that repeats from cycle to cycle, finds the valve timing that gives the most oxygen at
your purity floor, and shows what aging granules will cost. Demand that the plant can't meet is
reported as a shortfall, and is never met by lowering the purity.

Its figures are for planning. They don't replace the plant's oxygen analyzer.

## Running it

    stet build
    tmp/main check examples/district-hospital.json     # the timing that's in the file
    tmp/main search examples/district-hospital.json    # the best timing, in a minute or so

The search prints this, and then the settled cycle and the tables on aging:

    Entered timing: vent 50, purge 40, equalize 8 (ticks of 0.5 s, a cycle of 98 s)
      Most output: 416.2 L/min at 93.00% oxygen and 4.65 bar gauge
      Demand: SHORTFALL of 83.8 L/min. Draw no more than 416.2 L/min

    Best timing: vent 67, purge 19, equalize 12 (ticks of 0.5 s, a cycle of 98 s)
      Most output: 564.9 L/min at 93.00% oxygen and 6.12 bar gauge
      Demand: met, with 500.0 L/min at 93.35% oxygen and 6.23 bar gauge
      Timings tried: 759
      Not every timing was tried, so a better one may exist. To be sure, use --exhaustive on a narrow range

It climbs from three starts: the entered timing, the best of an even grid, and the best of a grid
that's closer at the short end. So it can miss a better timing elsewhere, and says so. Short ticks
add little: ticks of 0.001 s take some 2,300 timings, where half-second ones take some 800.
`search --exhaustive` tries them all, at some 50 to 200 a second, and again for each age.

**How often it misses.** It was tried on 100 varied plants of 3 to 8 cells, with ranges that ended
at 120/80/20 up to 10,000 ticks a step. On at least 40 of them the floor was barely within reach,
which is the hard case, and on 5 nothing passed. It missed once, by 0.5% (21.9 against 22.0 L/min).
That's against a denser search from five starts, and not an exhaustive one, so a narrow peak could
have escaped both. Missing such a peak can cost all of the output.

**How the most output is found.** The purity can have two peaks, so the draws that pass can lie in
separate bands. Whatever your demand, it looks for every band whose top is at least 10% above its
bottom. **A narrower band can be missed.** It doesn't look beyond a draw that loses the pressure,
between two that didn't settle, or between two that are both far under the floor. That's by about a
quarter of a point for draws that are a fifth apart, by 4 points if one is twice the other, and by
less at a trickle. Your demand is always tried too, so it can raise the most output if it's in a band
that was missed, or if it scrapes through just above the edge.

**A shaky output gets a warning.** If a floor 0.1 points higher would leave under nine tenths of the
entered or best timing's most output today, this follows its "Most output". It changes no figure or
exit code, but the model's own error could cost you much of that output:

    WARNING: the floor is barely within reach. Raising it 0.1 points would cut this output by over a tenth

The exit code is 0 if the demand is met today, 1 for a shortfall, 2 for a bad file or command or for
readings with no match, and 3 if the report couldn't be written. For `search`, 0 and 1 are about the
best timing in the range. If the entered timing is outside the range and gives more, today or at one
of the ages, there's a warning.

## The plant file
Copy [the example](examples/district-hospital.json), whose numbers are made up, and put in your own.
Every field is required, apart from the `calibration` and `flowmeter` sections.

| Section | What to enter |
|-|-|
| `need` | The demand, in litres a minute at 0 °C and 1.01325 bar. The purity floor. The pipeline's pressure. |
| `site` | The absolute air pressure, and the temperature of the air and the beds. |
| `beds` | One bed's volume and granules. The share of it that's gas, counting the pores. How many cells to model it as, from 1 to 40. |
| `granules` | For each gas, two or more points of its uptake curve at the beds' temperature, in absolute bar. How fast the granules approach that curve, as 1 over the time constant. |
| `compressor` | Its free air delivery, and the pressure at which it unloads. |
| `valves` | The Kv of each path, with its pipes, orifice and silencer. |
| `receiver` | The volume of the oxygen tank. |
| `controller` | The length of a tick, today's timing in ticks, and the range to search. One bed is fed while the other is vented and then purged, and then they're equalized. |
| `aging` | The shares of capacity and of speed that the granules lose each year, and the ages to report on, which may be `[]`. |
| `calibration` | Optional readings from your analyzer, as below. |
| `flowmeter` | Optionally, how far apart the marks on the outlet's flowmeter are, as below. |

## Setting your flowmeter
When the plant is short, nobody can set a draw of just 416.2 L/min. To be told which mark to use, add
the spacing of your marks, which has the same limits as the demand:

    "flowmeter": {"l_per_min_per_mark": 50}

In `check` and `search`, each "Draw no more than" then gets one more line:

    Demand: SHORTFALL of 83.8 L/min. Draw no more than 416.2 L/min
    Flowmeter: set 400.0 L/min at 93.10% oxygen and 4.69 bar gauge, which is 100.0 L/min short

The purity and pressure are the lowest in the cycle at that mark. The last figure is the demand less
the mark, to make up from cylinders. The rest of the report doesn't change.

It's the highest mark that isn't above "Draw no more than", **but only if it's safe to set.** So with
a mark every 60 L/min the example gives 360, though 420 is nearer. If a mark's own cycle fails your
floor or your pipeline's pressure, or doesn't settle, you get the next one down that passes. If there's
none, it says:

    Flowmeter: no mark will do, so use a finer meter

## Calibrating it to your plant
**Do this first.** Fewer cells mean more mixing, and one more or less moves the output by about 15%.
Nor does a data sheet say how worn your granules are. Given readings from the real plant, `check`
and `search` work out both.

**To take a reading,** hold the timing and the draw steady until the purity stops drifting, which can
take hours. Then watch the receiver for a few whole cycles, and note its lowest purity and its lowest
pressure. You need two different draws or more, and it's best if they're well apart, with one near
your demand. Any timing will do, in the search range or not, but the pressure has to stay at or above
the pipeline's. A large draw may fall below your purity floor, so supply the patients from another
source meanwhile. Add the readings to the plant file, with the range to try:

    "calibration": {
      "least": {"cells": 8, "working_percent": 60},
      "most": {"cells": 24, "working_percent": 100},
      "readings": [
        {"timing": {"vent": 50, "purge": 40, "equalize": 8},
         "l_per_min": 300, "purity_percent": 93.7, "bar_gauge": 5.6},
        {"timing": {"vent": 50, "purge": 40, "equalize": 8},
         "l_per_min": 500, "purity_percent": 92.2, "bar_gauge": 5.1}
      ]
    }

A reading's numbers have the limits of those in `need`, with pressure in steps of 0.01 bar. On the
example, the report then has:

    Calibrated: 13 cells, with 91% of the granules working
      vent 50, purge 40, equalize 8 at 300.0 L/min: read 93.70% and 5.60 bar, model 93.61% and 5.42 bar
      vent 50, purge 40, equalize 8 at 500.0 L/min: read 92.20% and 5.10 bar, model 92.15% and 4.94 bar

**The fit** tries every pair of a count of cells (1 to 40) and a whole percentage of `granules_kg`
(1 to 100), from `least` to `most`. That takes seconds for the range above, and some 20 for the
widest, or minutes if the cycles don't settle. A pair matches if, at every reading:
- Its cycle settles, holds the pipeline's pressure, and is within 0.2 bar of the reading's pressure.
- Its purity is no higher than the reading's, and at most 1 point lower.

The match whose largest gap in purity is smallest wins. A tie goes to fewer cells, and then the
smaller percentage. The whole report, the search and the exit code are for that pair, whatever
`beds.cells` says. Ages count from the readings, and "uptake left" includes the percentage. If no pair
matches, there's no report, and the message says whether the pressures or the purities were at fault.

**If the model's pressure is above a reading's,** the largest such gap is rounded up to 0.01 bar, and
is held as *spare pressure*. Every quote, search, mark and age treats your pipeline's pressure as that
much higher. The pair stays the same, the printed pressures are still the model's own, and this follows
the readings:

    The model is up to 0.18 bar above a reading, so every draw must hold that much above the pipeline's pressure

**Its limits:**
- **Other pairs may match too,** and only the closest is shown. At least 13 match the readings above,
  with outputs from 297.5 L/min up to the chosen pair's 401.0. More readings narrow that down.
- **It trusts the entered compressor and valves,** and the rest of the file. A tired compressor or a
  leaking valve may be taken for a different pair, or leave no match.
- **It's only held to the readings.** At another draw or timing the model may be purer than the
  plant, or overstate its pressure by more. The report tells you if no reading has the entered timing,
  or the best one, or if the draw in its "Demand" line is above all of that timing's readings. That
  changes no figure or exit code, and the aging tables have no such caution.

## The model
Each bed is a row of well-mixed cells at one pressure, holding nitrogen, oxygen and argon. The gases
compete for the granules by the extended Langmuir rule, and are taken up at a rate in proportion to
how far they are from it. The product goes through a check valve to a mixed receiver, from which
the hospital draws steadily. The model leaves out heat, moisture, leaks, the pressure drop along a
bed, and any air tank, so the compressor idles during equalization.

## What's proved, checked and tested
A draw *passes* if its cycle settles, delivers that flow, and meets your floor and your pipeline's
pressure. A timing's *output* is the largest passing draw that was found for it.

The proofs are about the model's figures, and about runs that finish. None says that the model is
true to a real plant, or that the program can't panic. Two jobs are only tested, for every rule below:
- **Turning your file into the model,** including its units and the aging of the granules.
- **Putting the answers into the report.** The proofs cover how a figure or a verdict is worked out,
  but mostly not that it's printed, or in the right line. That includes the flows after "Most
  output", "Draw no more than" and "Flowmeter: set", and the purity and pressure beside them.

Proved:
- The shortfall is exactly the demand beyond the output. The rest of the demand is covered by a draw
  that passes for that plant and timing.
- There's no shortfall if a draw of just the demand passes. That draw is tried unless the compressor
  takes in too little oxygen for it, and working that out is only tested.
- A verdict is a plain "met" only if a draw of just the demand passes, and gives any shortfall in
  full.
- At each age, today's draw is marked "passes" only if it does. It's never marked "FAILS" if it's
  that age's output.
- In the schedule, steps last the whole ticks that were asked for, each bed does what the other did
  exactly half a cycle earlier, and the beds are never fed together. That the model runs its steps
  for those ticks is only tested.
- The best timing's output is the one that won the search, and is what `check` finds for that timing.
  No timing that was tried has more, and nor does the entered one if it's in the range. With
  `--exhaustive`, no timing in the range does.
- If a timing in the range has more output than the best, the report says that not every timing was
  tried. It warns if the entered timing has more, today or at any of the ages. That those lines are
  left out otherwise is only tested.
- Smaller draws are checked at the timing that they're printed under, and one that's found to fail
  the floor does fail it. Finding them is only tested.
- The search at each age has the same floor and range, and tries every timing if today's did. It
  never does worse than today's best timing, or than the entered one if that's in the range.
- With readings, the report is worked out for the best match in the whole range, with nothing else in
  the plant changed but the spare pressure. It's refused just when there's no match, and the pressures
  are blamed just when no pair has them.
- With readings, a draw passes only if it clears your pipeline's pressure by as much as the model is
  above any reading's. That spare pressure is the fewest hundredths of a bar that will do.
- With readings, a draw that's advised for the entered or best timing comes with a line that says to
  take one, unless one at that timing has so large a draw. That it's then left out is only tested.
- At each reading, the calibrated model is no purer than your analyzer. That cycle is solved from a
  cold start. A quote may come from another start, which on some 1,700 varied plants moved the purity
  by at most 0.0005 points.
- With a flowmeter, the entered or best timing gets a mark's line just when it's short and has some
  output. Without the section, no mark is solved for.
- The mark that's chosen is one of yours, and passes at that very flow, plant and timing. It's never
  above the draw that's advised. It's the highest such mark, and there's none only if no mark is like
  that. The line's last figure is the demand less the mark.
- A cycle is given up on only after 400 half cycles.
- Once a report has been worked out, it's printed whole, and the exit code is 1 for a shortfall and
  0 for none, or else the code is 3.

Checked on every run, with proofs that a quote can't be made without the check:
- A quoted cycle has settled. Over one of the model's own half cycles, no amount of gas in any cell
  or in the receiver moved by more than 0.001% of the product, and each gas balanced as closely. The
  sum of all those errors is held to the same limit, though adding them up is only tested.
- Its lowest purity meets the floor, and its lowest pressure meets the pipeline's.
- It delivered the flow that's quoted, to within a billionth.
- Every timing that the search scores, and so the chosen one, is within the range.

A quote is for a steady draw of just that flow. A smaller one is usually purer, but not if argon
builds up. So the report tries 0.1 L/min and each tenth of the flow that it advises, and warns if one
fails the floor. It doesn't try the draws between those, or any on aged granules. Those are tenths of
the flow in the "Demand" line, and not of a flowmeter's mark.

Only tested:
- The model, which supplies those amounts, purities and pressures. It's compared with a separate,
  plain simulation of both beds, on the example, on a quite different plant and on generated
  granules. It conserves each gas on generated plants, and generated plants that are left running
  keep to their quotes. It hasn't been compared with a real plant.
- That its time steps are fine enough. On 400 varied plants, much finer ones moved the purity by up
  to 0.4 points, either way, and the output was within 2% on nine plants in ten. But where the floor
  is barely within reach, a tenth of a point can cost much or all of the output. Of another 400
  plants, 15 were quoted over 6% too high, one of them 39.4 L/min for 17.8. So leave a margin on the
  floor, even where there's no warning.
- That short ticks don't make the search long. At ticks of 0.001 s, one of 65 varied plants took 4,335
  timings, and the rest under 4,000.
- That the report warns just when the floor is barely within reach.
- That a cycle settles at all, that the largest draw is found, that the quick search finds the best
  timing, and that purity breaks a tie. The most output is compared with a plain scan of the draws
  on plants with two peaks. Where a narrow band is missed, a demand that venting a surplus would meet
  can be shown as short.
- That the report mentions each draw that was left out because it didn't settle, and warns of
  smaller draws that fail. A flowmeter's mark that didn't settle is passed over without a mention.
- That a bad `calibration` or `flowmeter` section is refused, and that a timing with no reading is
  pointed out even if it has no output.
- The curve fit, reading the file and the command, and the report's wording and rounding.

The scripts in slow/ take minutes, so `stet test --scripts` leaves them out. Run each from an empty
folder, with the built program's path in `PROGRAM`.
