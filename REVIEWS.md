# Reviews

## 2027-01-09, of commit a346811
**No bug found,** beyond the gaps below, which README.md or NOTES.md already names.

### What I tried
- `check` with a flowmeter on 3,500 plausible plants. None panicked, took over 4 s or left out a
  draw, and every mark was the highest one at or below the most output.
- 2,500 plants with up to eight fields at or near their limits. None panicked or printed NaN.
- The most output against a scan of 61 draws, on some 1,270 plants with the floor at or just under a
  peak of purity. The scan found more three times, twice where the peak barely touched the floor.
- 391 marks against running the model on from cold, with no acceleration. Pressures agreed. Purity
  lagged where a small draw flushes a large receiver, and caught up on a longer run. The slowest
  was 0.27 points short after 60,000 half cycles, and still rising.
- `search` on the example, and on 14 plants against `check` of the best timing. A range of one
  timing, `--exhaustive`, and ages that are 0, repeated or out of order.
- Flowmeter sections that are bad, halfway, or on or beside the most output or the demand. Readings
  that are repeated, reversed or at the pipeline's pressure, and with a flowmeter.
- A file that's cut short, doubled, linked, piped, or has a BOM and CR LF. A full disk.

### Known gaps, for the owner to decide
Worst first. Each input is examples/district-hospital.json with `"years": []` and the changes given.

1. **A calibrated report can say "met" where your own readings say otherwise.** README.md warns that
   the pressure may be 0.2 bar high, but the report doesn't.
   - Input: a need of 540 L/min, 90% and 4.3 bar. README.md's calibration section, with readings of
     93.65% and 4.80 bar at 300 L/min, and 92.36% and 4.30 bar at 500.
   - Expected: at most about 500 L/min, since the real plant is already down to the pipeline's
     pressure there.
   - Got: "Most output: 583.8 L/min", "met, with 540.0 L/min at 91.39% oxygen and 4.39 bar gauge",
     no warning, and exit code 0.
   - Should a reading's pressure limit the quote, as its purity does, or bring a warning?
2. **Where the floor is barely within reach, the time steps can overstate the output by far more
   than the 6% that README.md gave.** Against a copy with 16 times the steps, 15 of 400 plants were
   over 6% too high. One was quoted 10.2 L/min where the copy found none.
   - Input: 20 cells; rates of 0.92, 1.54 and 1.54; free air 20000; product, purge, equalize and
     vent Kv of 4.6, 2.7, 96 and 56; a receiver of 570; a timing of 47/24/8.
   - Expected: 17.8 L/min, as the copy gives. It has 92.91% at 39.4.
   - Got: "Most output: 39.4 L/min at 93.00% oxygen".
   - Should the report warn when a tenth of a point of purity would cost much of the output?
3. **With two peaks of purity, a demand that could be met is shown as short.** README.md admits
   the miss, but NOTES.md says without exception that a larger draw that passes means no shortfall.
   It's rare: the floor has to be just under the second peak.
   - Input: a need of 40 L/min, 93.14% and 3 bar; 186 kg and a void fraction of 0.542; rates of 1,
     1.8 and 1.98; argon uptakes of 0.085, 0.236 and 0.487; a compressor of 6570 and 5.26; Kv of
     6.55, 2.81, 9.16 and 84; a receiver of 1280; a timing of 51/37/12; a mark every 50.
   - Expected: met by venting a surplus. With a demand of 50 the same file says "met", and gives a
     most output of 62.7 L/min.
   - Got: "SHORTFALL of 4.2 L/min. Draw no more than 35.8 L/min", "no mark will do", and exit code 1.
   - Is that acceptable? If so, NOTES.md should say "a larger draw that was found".
4. **Where the marks' cycles don't settle, "use a finer meter" is the wrong advice, and is slow.**
   I saw it only on plants that nobody would build.
   - Input: a receiver of 100000, a product Kv of 500, and a mark every 0.3.
   - Expected: a mark just under the most output of 418.0 L/min, or word that the marks didn't
     settle, in seconds. Without the section the report takes 3 s.
   - Got: "no mark will do, so use a finer meter", after 184 s. A mark every 50 gets it in 4 s.
   - Should the line say when marks didn't settle?

### What's called proved
I made five slips at once in a copy, and all 128 claims were still proved:
- The flowmeter's line and "Most output" printed the demand as their flow.
- So did "Draw no more than".
- The "Demand" line always said "met".
- Each row of the aging table had the first row's "passes" or "FAILS".
- The compressor was ten times its entered size.

So the proofs stop short of the printed report, and of turning the file into the model. README.md
now says so.

## 2027-01-09, second review, of commit 28c0347
**One bug: `search` can take minutes when the ticks are short.** I found no wrong answer beyond the
gaps that README.md names. The four gaps above still stand, and I didn't try them again.

### The bug
1. **With short ticks, the quick search can take minutes to find what it finds in seconds.** Times are
   on four cores, with no ages to report on.
   - Input: examples/district-hospital.json with `"years": []` and these changes.
     - A need of 146.4 L/min, 90% and 4.2 bar. A site of 0.74 bar and 18 °C.
     - Beds of 175 litres, 117 kg, a void fraction of 0.48 and 8 cells. Rates of 1.14, 1.9 and 1.69.
     - Nitrogen uptakes of 0.254, 0.454, 1.0 and 1.52. Argon uptakes of 0.102, 0.282 and 0.583.
     - A compressor of 6210 and 7. Kv of 14.1, 1.71, 11 and 31.8. A receiver of 224.
     - Ticks of 0.001 s, a timing of 31500/19000/0, and a range from 5000/0/0 to 60000/40000/10000.
       That's the example's own range, on a controller that counts milliseconds.
   - Expected: some 2,000 timings, in well under a minute. The example itself takes 2,336 at those
     ticks. And the extra work gains nothing, since half-second ticks give the same output.
   - Got, for the same timing and range in seconds:

     | Tick | Timings tried | Time | Best timing | Most output |
     |-|-|-|-|-|
     | 0.5 s | 859 | 6 s | 55/9/12 | 138.2 L/min |
     | 0.01 s | 7,083 | 64 s | 2745/453/602 | 138.2 L/min |
     | 0.001 s | 55,924 | 6 min 36 s | 27452/4528/6024 | 138.2 L/min |

   - Nothing is printed meanwhile, so it looks like a hang.
   - It depends on the plant. At ticks of 0.01 s, most of 40 generated plants took 1,000 to 2,000
     timings, and three took over 3,500. One from another batch, with 4 cells, took 25,492 timings and
     167 s, for 116.3 L/min. It had that same output in 14 s at ticks of 0.1 s.

### A known gap, for the owner to decide
1. **A calibrated report can say "met" far beyond any reading, where the plant is below the floor.**
   README.md says that the fit is only held to the readings. The report points out a timing that no
   reading has, but not a draw that's far from all of them.
   - Input: the example with `"years": []`, and a need of 700 L/min, 90% and 3 bar. README.md's
     calibration section, with readings of 94.9% and 6.5 bar at 50 L/min, and 94.8% and 6.4 bar at 150.
     Those are the model's own figures, to one decimal, for 22 cells with 79% working.
   - Expected: that plant's answer, or a warning. Entered as 22 cells and 177.75 kg, it has a
     "SHORTFALL of 26.6 L/min", and only 89.45% oxygen at 700.
   - Got: 19 cells with 84% working, "met, with 700.0 L/min at 90.32% oxygen", no warning, and exit
     code 0. On 61 generated plants the quote was up to 14% too high, or up to 1.9 points below the
     floor. With a reading near the most output it was at most 1% too high.
   - Should the report warn when the draw that it advises is well above every reading's?

### What I tried
- `check` with six ages on 957 plants, from a hundredth to six times the example's size. No row of
  the aging table contradicted itself, and a lower floor or pipeline pressure never cost output.
- The quick search against `--exhaustive` on 30 plants, with 2,320 timings each. They always agreed.
- The best timing against a copy with 16 times the time steps, on 19 plants, in case the search
  favours the model's error. Above 50 L/min they were within 3%. One of 0.8 L/min fell to 0.5.
- The search at year 0 against today's, on 40 plants. The output was always the same.
- The purity at up to 41 smaller draws, on some 1,200 plants. I set the floor inside five of the deepest
  dips, and the warning missed one, which was 0.03 points under the floor.
- Calibration from readings that a known pair gave, about 100 times. None was refused.
- Numbers as strings, with exponents or too many digits. Repeated, miscased and escaped names, and
  `working_percent` in `beds`. Odd ages, bad commands and a closed output. None was misread.
