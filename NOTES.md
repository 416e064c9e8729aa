# Notes

## Open questions about the spec
- **Should a demand in a very narrow band still count?** You asked for the same most output at every
  demand, and allowed that a narrow band may be missed. If the demand itself is in such a band, rule 3
  comes first: it's met, and the most output is the top of that band. At other demands it's lower.

## Rules that must always hold
1. No output is quoted below my purity floor, or below my pipeline's pressure, or that its cycle
   didn't deliver.
2. No output is quoted from a cycle that hasn't settled.
3. Demand that the plant can't meet is shown as a shortfall, in full. Demand that it can meet isn't.
4. Every step lasts whole ticks, and bed B does just what bed A did half a cycle earlier.
5. The model neither makes nor loses gas.
6. The search stays within the timings that I allow, and picks the best one that it tried. It
   always tries the entered timing, at every age, if I allow that.
7. The report never calls a timing the best, at any age, without telling me if mine gives more, or
   if some weren't tried.
8. A warning of smaller draws is about the timing that it's printed under.
9. The calibrated model is never purer than my analyzer, at any reading.
10. With readings, every figure is for the best match, and nothing is quoted without one.
11. The flow that I'm told to set is one of my marks, and the figures beside it are for that very
    flow, at the timing that it's printed under.
12. Flowmeters change no answer, and cost no time, for a file without a `flowmeter` section.
13. With readings, every quote clears my pipeline's pressure by as much as the model overstates any
    reading.
14. With readings, I'm never advised a draw above all of those at its timing without being told.
15. A flowmeter's mark is never above the "Draw no more than" that it's printed under.

## Other rules that a user would notice
- The floor is on the lowest purity at the outlet in the whole cycle. A draw that lets the receiver
  sag below the pipeline's pressure isn't output.
- "The most oxygen" is the largest flow that meets the floor. Extra purity only breaks a tie.
- Granules lose a share of their capacity and of their speed each year.
- A quote has no margin for the model's error in purity. The engineer raises the floor for that.
- The warning that the floor is barely within reach goes by the most output that a report with the
  higher floor would give, at the same timing and demand. A floor over 100% gives none. Draws that
  didn't settle there aren't mentioned. The aging tables get no such warning.
- The demand is steady. A smaller draw that fails gets a warning, and doesn't change the quote or
  the exit code. Nor does having to vent a surplus.
- The quick search needn't find the very best timing, but it climbs from several starts, at every age.
  If it happens to try every timing today, it tries them all at each age too.
- The range is a hard limit. An entered timing outside it never wins or sets the exit code, but gets
  a warning if its most output today is larger, and another for each row of the table of timings
  searched again at whose age it is. "None" counts as 0, and a tie gets no warning.
- Flows go in steps of 0.1 L/min, and the floor in steps of 0.01%. A finer demand or floor is refused.
- A floor of 21% or less is refused, since plain air would meet it.
- Purities, and the pressures beside them, are rounded down. The oxygen in each cell of a bed is
  rounded to the nearest 1%.
- A smaller draw can be less pure, as argon builds up. If the demand fails but a larger draw is found
  to pass, there's no shortfall, and the report says to draw the larger flow and vent the surplus. The
  same goes for a demand whose own cycle doesn't settle, but that one isn't said to fail.
- A draw whose cycle hasn't settled after 400 half cycles is left out, and the report says so. For
  a search at some age, it says so if that happened at any of the timings tried.
- When nothing passes, the report gives the nearest cycle's purity and pressure, but not its flow.
- The aging table shows the purity if today's draw isn't cut, and marks it FAILS if it wouldn't pass.
- An uptake curve that misses one of its points by over 10% gets a warning, and is still used.
- Aging doesn't affect the exit code.
- A pair of cells and working percentage matches if, at every reading and before any rounding, its
  cycle settles, holds the pipeline's pressure, is within 0.2 bar of the reading, and is from 0 to 1
  point less pure. The smallest largest gap in purity wins, then fewer cells, then the smaller
  percentage.
- The spare pressure counts as a higher pipeline in all but the fit and the "Need" line. So the model
  cuts a draw that sags below that higher pressure, which shows in a "FAILS" row and in the nearest cycle.
- With readings, ages count from them, and "uptake left" includes the working percentage.
- With readings, an entered or best timing that no reading has gets a line straight after "Demand".
  So does one whose readings are all below the draw in that line, which is the larger one if a surplus
  is vented. "Most output" and the aging tables advise no draw, and get no such line.
- A `calibration` section is refused if a `least` is above its `most`, a reading is below the
  pipeline's pressure, or there are fewer than two different draws. So is `"calibration": null`.
- With no match there's no report, and the exit code is 2. The message blames the pressures if no
  pair has them all, and else the purities.
- With a flowmeter, each "Draw no more than" gets a line for a mark, after a "No reading" line if
  there's one. It's the highest mark that isn't above the most output.
- A mark is passed over for the next one down if its cycle fails or doesn't settle. The report doesn't
  say so, or count it as left out. At 0, "no mark will do", whatever the reason.
- The flowmeter changes nothing else, so the settled cycle, the smaller draws and the aging tables
  are still for the most output.
- A `flowmeter` section is refused if its spacing isn't a valid demand. So is `"flowmeter": null`.
