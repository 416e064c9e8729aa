# Reviews

## 2027-01-09, of commit a346811
**No bug found,** beyond the gaps below, which README.md or NOTES.md already names.

### What I tried
- `check` with a flowmeter on 3,500 plausible plants. None panicked, took over 4 s or left out a
  draw, and every mark was the highest one at or below the most output.
- 2,500 plants with up to eight fields at or near their limits. None panicked or printed NaN.
- The most output against a scan of 61 draws, on some 1,270 plants with the floor at or just under a
  peak of purity. The scan found more three times, twice where the peak barely touched the floor.
- 391 marks against running the model on from cold, with no acceleration. Pressures agreed. Purity
  lagged where a small draw flushes a large receiver, and caught up on a longer run. The slowest
  was 0.27 points short after 60,000 half cycles, and still rising.
- `search` on the example, and on 14 plants against `check` of the best timing. A range of one
  timing, `--exhaustive`, and ages that are 0, repeated or out of order.
- Flowmeter sections that are bad, halfway, or on or beside the most output or the demand. Readings
  that are repeated, reversed or at the pipeline's pressure, and with a flowmeter.
- A file that's cut short, doubled, linked, piped, or has a BOM and CR LF. A full disk.

### Known gaps, for the owner to decide
Worst first. Each input is examples/district-hospital.json with `"years": []` and the changes given.

1. **A calibrated report can say "met" where your own readings say otherwise.** README.md warns that
   the pressure may be 0.2 bar high, but the report doesn't.
   - Input: a need of 540 L/min, 90% and 4.3 bar. README.md's calibration section, with readings of
     93.65% and 4.80 bar at 300 L/min, and 92.36% and 4.30 bar at 500.
   - Expected: at most about 500 L/min, since the real plant is already down to the pipeline's
     pressure there.
   - Got: "Most output: 583.8 L/min", "met, with 540.0 L/min at 91.39% oxygen and 4.39 bar gauge",
     no warning, and exit code 0.
   - Should a reading's pressure limit the quote, as its purity does, or bring a warning?
2. **Where the floor is barely within reach, the time steps can overstate the output by far more
   than the 6% that README.md gave.** Against a copy with 16 times the steps, 15 of 400 plants were
   over 6% too high. One was quoted 10.2 L/min where the copy found none.
   - Input: 20 cells; rates of 0.92, 1.54 and 1.54; free air 20000; product, purge, equalize and
     vent Kv of 4.6, 2.7, 96 and 56; a receiver of 570; a timing of 47/24/8.
   - Expected: 17.8 L/min, as the copy gives. It has 92.91% at 39.4.
   - Got: "Most output: 39.4 L/min at 93.00% oxygen".
   - Should the report warn when a tenth of a point of purity would cost much of the output?
3. **With two peaks of purity, a demand that could be met is shown as short.** README.md admits
   the miss, but NOTES.md says without exception that a larger draw that passes means no shortfall.
   It's rare: the floor has to be just under the second peak.
   - Input: a need of 40 L/min, 93.14% and 3 bar; 186 kg and a void fraction of 0.542; rates of 1,
     1.8 and 1.98; argon uptakes of 0.085, 0.236 and 0.487; a compressor of 6570 and 5.26; Kv of
     6.55, 2.81, 9.16 and 84; a receiver of 1280; a timing of 51/37/12; a mark every 50.
   - Expected: met by venting a surplus. With a demand of 50 the same file says "met", and gives a
     most output of 62.7 L/min.
   - Got: "SHORTFALL of 4.2 L/min. Draw no more than 35.8 L/min", "no mark will do", and exit code 1.
   - Is that acceptable? If so, NOTES.md should say "a larger draw that was found".
4. **Where the marks' cycles don't settle, "use a finer meter" is the wrong advice, and is slow.**
   I saw it only on plants that nobody would build.
   - Input: a receiver of 100000, a product Kv of 500, and a mark every 0.3.
   - Expected: a mark just under the most output of 418.0 L/min, or word that the marks didn't
     settle, in seconds. Without the section the report takes 3 s.
   - Got: "no mark will do, so use a finer meter", after 184 s. A mark every 50 gets it in 4 s.
   - Should the line say when marks didn't settle?

### What's called proved
I made five slips at once in a copy, and all 128 claims were still proved:
- The flowmeter's line and "Most output" printed the demand as their flow.
- So did "Draw no more than".
- The "Demand" line always said "met".
- Each row of the aging table had the first row's "passes" or "FAILS".
- The compressor was ten times its entered size.

So the proofs stop short of the printed report, and of turning the file into the model. README.md
now says so.
