# Reviews

The first review's bugs 1 and 2, and the second's 1, 2, 3 and 6, have since been fixed. README.md gives the
other findings as limits.

## 2027-01-08, at 79a04a8

I read the code, and drove the built page in Chromium. I tried odd headings, cells and units, pastes made
twice, simulated nights of five shapes with gaps and uneven spacing, dates from 1700 to 2199, typing the
cutoff's date by key, a full store and a damaged one. The cutoff itself held up. On all five teaching stars,
with a rival in use, it matched unticking by hand, and restoring after a reload gave back every figure. So did
changing a kind and changing it back. 2,500 generated stars with extreme periods, uncertainties, rivals and edits
gave no panic, and each read back as it was saved. No proved rule failed.

### Bugs, worst first

Each was seen on a new star at 03 00 00, +15 or +75, with no clock chosen unless it says so. The light
travel times are for +15.

**1. The light travel time is applied twice under a heading that has a number first.** Paste these timings:

    JD
    2461360.5 0.001
    HJD (1995 to 2010)
    2451132.0 0.001

The last is heliocentric, so it's 2451132.0 at the Sun, or else it should wait for a choice. A heading holds only
"until the next one that speaks of clocks". The page stores it as JD and adds 491.5 s, which gives 2451132.005689.
Its only complaint is "Line 3: a Julian date needs a decimal point". Mending that line to `HJD` and adding again, as
README.md suggests, leaves the wrong clock, since the timing is now a repeat. The heading `1995-2010 archive, HJD`
does the same.

**2. A dash for a missing brightness makes the next column the brightness.** Under `JD dmag err`, paste 41
readings, every 0.005 d from 2461399.900. They go from 0.00 up by 0.04 to 0.80 and back, each with the error
0.012. Put `--` for the four from .965 to .980, as in `2461399.965 -- 0.012`. Those four should be named and
skipped, as an empty cell or `NaN` is, and mid-eclipse is then 2461400.000000. The page adds all 41 with no
warning, takes 0.012 for their brightness, and gives 2461400.009167 ± 0.0058, which is 13 minutes late. `-` and
`...` do the same. With ordinary magnitudes, from 10.00 to 10.80, the night is refused instead. Likewise,
`2461400.56 - 0.35` is read as +0.35.

**3. "No HJD correction" is read as HJD, and the right clock is refused.** Paste these timings:

    # Clock times in UTC, no HJD correction
    2026-11-16 00:00 0.001

It's a JD, and 2461360.505674 at the Sun. With `heliocentric` in place of `HJD`, the page gives just that, and
README.md says that such a word names no clock after `no` or `not`. Here it's stored as HJD with its light time
"already in", 490 s early. Choosing JD is refused: "its heading says HJD (UTC), but you chose JD (UTC)". The line
`2461360.5 0.001 not HJD` is read as HJD even with JD chosen.

**4. A night that's pasted twice into the box counts twice, and its noise becomes an eclipse.** Under `JD mag`,
take 15 readings, every 0.01 d from 2461400.00: 10.00, 10.02, 9.99, 10.01, 9.98, 10.00, 10.01, 10.04, 9.99, 10.01,
9.98, 10.00, 10.02, 9.99 and 10.00. Pasted once, they're rightly refused. Paste the same text twice before adding.
That should be refused too, since one observation counts once, and one reading alone is never an eclipse. The page
says nothing of repeats, and times it at 2461400.068336 ± 0.0038. Of 500 simulated nights of pure noise, none was
timed when pasted once, and 477 when pasted twice. A real eclipse's uncertainty fell from 0.00069 d to 0.00041.

**5. One reading from earlier in the evening makes a whole eclipse be refused.** Under `JD mag`, paste 21
readings, every 0.004 d from 2461399.960. They go from 10.00 up by 0.08 to 10.80 and back, and are timed at
2461400.000000. On another star, paste them with `2461399.850 10.00` too, which is 2.6 hours before the rest. The
time should be the same, as "a whole eclipse is timed wherever it falls in the night", given five readings or so
on each side. The page says that the readings "don't show both the fall and the rise", and gives no timing.

**6. An uncertainty in minutes is taken as days if its unit has a capital.** `HJD 2460000.014 0.5 Min` should be
named and skipped, as `0.5 min` is. So should `0.5 Minutes`. Each is read as ± 0.5 d with no warning, so the timing
has next to no weight. Beside five on-time timings from 2450000.0 to 2458000.0, ± 0.003, with a period of 2 d,
that eclipse is 20 minutes late, and the verdict is "The star is keeping time".

### For the owner to decide

These are stated limits or choices, but each could hurt someone.

- **A cutoff can leave only secondaries, and then the primaries are predicted wrongly with no warning.** With an
  epoch of HJD 2450000.0 and a period of 2 d, paste 2450000.0 and 2451000.0, and the secondaries 2457001.05,
  2458001.05, 2459001.05 and 2460001.05, each HJD ± 0.001. The verdict is that the secondaries are displaced.
  Exclude before 2005-01-01, and the first primary from 2027-02-01 is at 13:09:39 ± 2.02 min, which is 72 minutes
  late. Chapter 6 only says that the phase is taken as exact while it shows secondaries.
- **A timing that you reject by hand can come back.** Tick one of the cutoff's timings, find it bad, and untick it.
  "Restore earlier timings" puts it in use.
- **Two readings of `99.999` in a row pass for the eclipse,** as a cloud would. Photometry programs write that for
  a failed frame. In a night like bug 2's, they gave a time that was 32 minutes early, ± 0.000027 d.
- **A night with both eclipses is timed at the deeper, even if you chose "Secondary".** The primary's time is then
  stored as a secondary's.
- **A zone that isn't just after the time is ignored.** `JD 2026-12-28 21:14 0.001 CET` is read as UTC, and so are
  `21:14 [CET]` and times under the heading `Time_CET`.
- **A rival that matches count A seems to be out of the running.** When a cutoff leaves out the gap where they
  differ, chapter 6 says "only A is still in the running", and offers "Use count A". Whoever accepts, and then
  restores the earlier timings, is back on a count that's ruled out, though the page does say so then.
- **A long record that fits badly is slow.** With a jump in the period, each tick, paste or reload took about 1 s
  for 1,000 timings, 4 s for 2,500 and 14 s for 5,000.

I also saw four limits behave as README.md says: a gap that's 24 cycles out is "Firm", "JD, corrected to the Sun"
is corrected again, a JD and its own HJD count as two timings, and a damaged save hides every star of your own.

## 2027-01-08, at 57c7299

This is a second look at the same code, so the six bugs above still stand. I went where that review didn't: whether
the verdict blames the right thing, nights with coarse readings or changing scatter, rivals that slip two gaps, two
tabs, the star's form, chapter 6's site and zone, and a phone's width. I drove the built page in Chromium. The counts
of simulated stars and nights come from the same analysis code, run outside the page.

These held up:

- On 1,500 generated stars, both models' predictions were within 0.1 of a standard deviation of the normal equations
  in exact fractions, and their uncertainties within 2%. The phase was held for some, and fitted for others.
- On 3,600 with long gaps and an honest catalog, no miscounted gap was trusted.
- 678 steps of working, read off the screen and worked again, each gave the answer shown.
- A saved file gave back the verdict and the next eclipse, and so did undoing a reset. A file cut short was refused.
- A night of 6,000 readings took under 2 s to add. With 50 nights of 800, a tick took about 3 s.

### Bugs, worst first

Each was seen on a new star at 03 00 00, +15. Its epoch is HJD 2450000.0, and its period 2 ± 0.00001 d unless it
says otherwise.

**1. One late eclipse is blamed on the clocks of timings that were on time.** Paste 30 timings, each HJD ± 0.0025.
The first 29 are every 100 d from 2458500.0, and the last is 2461400.014, which is 20 minutes late. It's over five
standard deviations from the line through the others, which fit exactly. So the verdict should be that this one
timing disagrees, as it is with ± 0.002. The page says "A clock seems to be mislabeled", and names 2019-08-04,
2025-01-24, 2025-08-12 and 2026-09-16. Each of those has an O−C of 0.0, and the late one isn't named. If you take
that advice and change the four to JD, they get the light travel time twice, and "The star is keeping time". Of 500
such stars with random dates and noise, 37 blamed only good timings. Another 88 blamed the late one's clock, which
can't account for more than about 8 minutes.

**2. A night that ends before the star rises again is timed, if it's noisier while it's faint.** Under `JD mag`,
paste 50 readings, every 0.005 d from 2461399.750. The first 25 are 10.00, and the next ten go from 10.20 up by 0.20
to 12.00. The rest are in totality: 11.98, 11.99, 12.00, 11.99, 12.01, 12.02, 12.02, 12.01, 11.97, 11.97, 12.02,
12.00, 12.00, 11.97 and 11.99. There's no rise, so it should be refused, as it is if those are all 12.00. The page
times a wiggle in the noise, at 2461399.959702 ± 0.0038, with no warning, and uses that as a timing. Of 300 simulated
nights that stop at mid-eclipse, with a scatter of 0.005 mag outside it and 0.03 in it, 55 were timed, up to an hour
out. So were 75 of 500 nights with no eclipse at all, whose last 15% was four times as noisy, as at dawn. README.md
puts that at about one in a thousand.

**3. Estimates by eye can be given an uncertainty of under a second.** Under `HJD mag`, paste 13 readings, every
0.01 d from 2461399.94. They go from 10.0 up by 0.1 to 10.6, and back. An eclipse five minutes earlier or later would
round to the very same readings, so the uncertainty should be minutes. With the fourth reading as 10.4, it's
± 0.0014 d. As it is, the page gives 2461400.000000 ± 0.000010 d. Add the same magnitudes from 2461401.941, and the
period is 2.001 ± 0.0000141 d, and the first eclipse from 2027-02-01 is known to ± 0.376 min. Add five timings, every
2,000 d from 2452000.0, HJD ± 0.001, and "One timing disagrees with the rest", for being 1.4 minutes late. Of 300
simulated nights of 13 such estimates, 20 were over five standard deviations out.

**4. Three bad timings hide each other, and the star is called steady.** Paste 40 timings, HJD ± 0.001, every 200 d
from 2450000.0. Make the 20th, 21st and 22nd late by 0.007 d, as in 2453800.007. Each is over six times its
uncertainty from the line through the others, and README.md says that a star isn't called steady while a timing is
five standard deviations from that. With only the first two late, "No simple period fits". With all three, "The star
is keeping time", one period "fits all the timings", and chapter 6 drops its warning.

**5. The count in use stays "Firm" and "In the running" beside a kept rival that rules it out.** With a period of
2 ± 0.000001 d, paste these, each HJD ± 0.001: 2450000.0, 2450020.01, 2450040.02, 2454002.0, 2454022.01, 2454042.02,
2458004.0, 2458024.01 and 2458044.02. Slip the first long gap by −1, use count B, and slip the second by −1 to make C.
Then use count A again. Its χ² is 599.99 and C's is 0.00, so A should be ruled out, as the appendix says, and as the
page itself says while B or C is in use. But A is now "In the running", every gap is "Firm", and the verdict is that
no simple period fits. Chapter 6 says to settle it by watching at A's time, which is seven hours after C's. README.md
allows that the search may miss two slips at once, but here the better count is already on the screen.

**6. An empty cell for a timing's uncertainty makes the next column the uncertainty.** Paste five timings, every
2,000 d from 2450000.0, HJD ± 0.001. Then paste this:

    HJD,error,O-C
    2460000.014,,0.014

It has no uncertainty, so it should get the usual 0.003 d, or be named and skipped. Without the third column, one
timing disagrees with the rest. With it, the page takes ± 0.014 d with no warning, and "The star is keeping time".
An O−C of 0.0001 becomes ± 0.0001 d in the same way, which is 900 times the weight that it should have.

**7. A change in another tab takes away the undo that was promised for a deleted star.** Open the page in two tabs.
In the first, delete a star of your own. The dialog says "Undo can bring that back until you leave the page". In the
second, untick a timing of RW Felis. Undo should still bring the star back, but it's now disabled in the first tab,
with no message. In the second it only undoes the tick, so the star is lost. A removed timing loses its undo too.

### For the owner to decide

- **Slowing the camera at mid-eclipse gets a whole eclipse refused.** Take readings every 0.001 d from 2461399.920,
  from 10.00 up by 0.01 to 10.80, and then every 0.008 d, down by 0.08 to 10.00. By README.md's rule, each step of the
  rise is a long gap, and the page says that the readings don't show both a fall and a rise. With only every eighth
  reading of the fall, the night is timed.
- **A heading that says `flux` doesn't stop the readings being taken as magnitudes,** which is the form's first
  choice. A contact binary's night was then timed at maximum light, 108 minutes early, with no warning.
- **A line that says it's `not heliocentric` is stored as HJD under an HJD heading,** with no warning. So
  `2461360.5 0.001 not heliocentric` never gets its light travel time. README.md only says that those words name no
  clock.
- **A mark that comes after a filter's name is only a label.** `HJD 2461366.5 0.0002 V II` is a primary. Likewise
  `HJD 2461364.5 V 0.0002` is given 0.003 d, and an epoch of `HJD 2450001.0 Min II` is taken as a primary's.
