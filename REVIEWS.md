# Reviews

## 2027-01-08, at 79a04a8

I read the code, and drove the built page in Chromium. I tried odd headings, cells and units, pastes made
twice, simulated nights of five shapes with gaps and uneven spacing, dates from 1700 to 2199, typing the
cutoff's date by key, a full store and a damaged one. The cutoff itself held up. On all five teaching stars,
with a rival in use, it matched unticking by hand, and restoring after a reload gave back every figure. So did
changing a kind and changing it back. 2,500 generated stars with extreme periods, uncertainties, rivals and edits
gave no panic, and each read back as it was saved. No proved rule failed.

### Bugs, worst first

Each was seen on a new star at 03 00 00, +15 or +75, with no clock chosen unless it says so. The light
travel times are for +15.

**1. The light travel time is applied twice under a heading that has a number first.** Paste these timings:

    JD
    2461360.5 0.001
    HJD (1995 to 2010)
    2451132.0 0.001

The last is heliocentric, so it's 2451132.0 at the Sun, or else it should wait for a choice. A heading holds only
"until the next one that speaks of clocks". The page stores it as JD and adds 491.5 s, which gives 2451132.005689.
Its only complaint is "Line 3: a Julian date needs a decimal point". Mending that line to `HJD` and adding again, as
README.md suggests, leaves the wrong clock, since the timing is now a repeat. The heading `1995-2010 archive, HJD`
does the same.

**2. A dash for a missing brightness makes the next column the brightness.** Under `JD dmag err`, paste 41
readings, every 0.005 d from 2461399.900. They go from 0.00 up by 0.04 to 0.80 and back, each with the error
0.012. Put `--` for the four from .965 to .980, as in `2461399.965 -- 0.012`. Those four should be named and
skipped, as an empty cell or `NaN` is, and mid-eclipse is then 2461400.000000. The page adds all 41 with no
warning, takes 0.012 for their brightness, and gives 2461400.009167 ± 0.0058, which is 13 minutes late. `-` and
`...` do the same. With ordinary magnitudes, from 10.00 to 10.80, the night is refused instead. Likewise,
`2461400.56 - 0.35` is read as +0.35.

**3. "No HJD correction" is read as HJD, and the right clock is refused.** Paste these timings:

    # Clock times in UTC, no HJD correction
    2026-11-16 00:00 0.001

It's a JD, and 2461360.505674 at the Sun. With `heliocentric` in place of `HJD`, the page gives just that, and
README.md says that such a word names no clock after `no` or `not`. Here it's stored as HJD with its light time
"already in", 490 s early. Choosing JD is refused: "its heading says HJD (UTC), but you chose JD (UTC)". The line
`2461360.5 0.001 not HJD` is read as HJD even with JD chosen.

**4. A night that's pasted twice into the box counts twice, and its noise becomes an eclipse.** Under `JD mag`,
take 15 readings, every 0.01 d from 2461400.00: 10.00, 10.02, 9.99, 10.01, 9.98, 10.00, 10.01, 10.04, 9.99, 10.01,
9.98, 10.00, 10.02, 9.99 and 10.00. Pasted once, they're rightly refused. Paste the same text twice before adding.
That should be refused too, since one observation counts once, and one reading alone is never an eclipse. The page
says nothing of repeats, and times it at 2461400.068336 ± 0.0038. Of 500 simulated nights of pure noise, none was
timed when pasted once, and 477 when pasted twice. A real eclipse's uncertainty fell from 0.00069 d to 0.00041.

**5. One reading from earlier in the evening makes a whole eclipse be refused.** Under `JD mag`, paste 21
readings, every 0.004 d from 2461399.960. They go from 10.00 up by 0.08 to 10.80 and back, and are timed at
2461400.000000. On another star, paste them with `2461399.850 10.00` too, which is 2.6 hours before the rest. The
time should be the same, as "a whole eclipse is timed wherever it falls in the night", given five readings or so
on each side. The page says that the readings "don't show both the fall and the rise", and gives no timing.

**6. An uncertainty in minutes is taken as days if its unit has a capital.** `HJD 2460000.014 0.5 Min` should be
named and skipped, as `0.5 min` is. So should `0.5 Minutes`. Each is read as ± 0.5 d with no warning, so the timing
has next to no weight. Beside five on-time timings from 2450000.0 to 2458000.0, ± 0.003, with a period of 2 d,
that eclipse is 20 minutes late, and the verdict is "The star is keeping time".

### For the owner to decide

These are stated limits or choices, but each could hurt someone.

- **A cutoff can leave only secondaries, and then the primaries are predicted wrongly with no warning.** With an
  epoch of HJD 2450000.0 and a period of 2 d, paste 2450000.0 and 2451000.0, and the secondaries 2457001.05,
  2458001.05, 2459001.05 and 2460001.05, each HJD ± 0.001. The verdict is that the secondaries are displaced.
  Exclude before 2005-01-01, and the first primary from 2027-02-01 is at 13:09:39 ± 2.02 min, which is 72 minutes
  late. Chapter 6 only says that the phase is taken as exact while it shows secondaries.
- **A timing that you reject by hand can come back.** Tick one of the cutoff's timings, find it bad, and untick it.
  "Restore earlier timings" puts it in use.
- **Two readings of `99.999` in a row pass for the eclipse,** as a cloud would. Photometry programs write that for
  a failed frame. In a night like bug 2's, they gave a time that was 32 minutes early, ± 0.000027 d.
- **A night with both eclipses is timed at the deeper, even if you chose "Secondary".** The primary's time is then
  stored as a secondary's.
- **A zone that isn't just after the time is ignored.** `JD 2026-12-28 21:14 0.001 CET` is read as UTC, and so are
  `21:14 [CET]` and times under the heading `Time_CET`.
- **A rival that matches count A seems to be out of the running.** When a cutoff leaves out the gap where they
  differ, chapter 6 says "only A is still in the running", and offers "Use count A". Whoever accepts, and then
  restores the earlier timings, is back on a count that's ruled out, though the page does say so then.
- **A long record that fits badly is slow.** With a jump in the period, each tick, paste or reload took about 1 s
  for 1,000 timings, 4 s for 2,500 and 14 s for 5,000.

I also saw four limits behave as README.md says: a gap that's 24 cycles out is "Firm", "JD, corrected to the Sun"
is corrected again, a JD and its own HJD count as two timings, and a damaged save hides every star of your own.
