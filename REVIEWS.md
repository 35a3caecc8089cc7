# Reviews

## 2027-01-08, at bd01d15
One bug, in what a report blames. I tried these through a caller that isn't committed:
- The ticket's eight cases, which give the compromises that it asks for, and README.md's taps at
  other targets, starts and increments.
- 4,215 stuck linear rigs with ranks, against trying every setting. None had a better compromise.
  All 3,600 rigs with a known answer behind an unreachable first rank gave that answer's readings,
  within tolerance.
- 20,000 linear rigs and 6,000 lamp targets made from known answers. In each set, 25 ended stuck.
- About 90,000 drawn rigs: curved, noisy, drifting, rounded and random, with up to 2^63 values on a
  knob and readings up to 1e99 tolerances off. None panicked.
- Steep curves, and spectra of up to 1,001 targets. The largest took 6,335 trials and 50 s.

### Bug: on a steep curve, the report blames increments that are fine enough
- **Input:** a diode. `Knob("volts", 0, 0.8, 0.0001, start: 0)` and `Target("amps", 1.0, 0.1)`, with
  the reading `1e-9 * ((volts / 0.026).exp() - 1.0)` and no noise.
- **Right answer:** a success, since all 52 settings from 0.5361 to 0.5412 meet the target. README.md
  lets a very steep curve end stuck, but the obstacle should then be `:unpredictable`. The
  increments aren't in the way: near the answer, one moves the reading by 0.04 of a tolerance.
- **What it did:** it made ten nudges and no move, and gave up at 0.3865 V and 0.003 A with
  `:coarse_increments`, "the increments are too coarse for the tolerances". The user is told that
  the equipment can't do what it can.
- **Also seen** with `Knob("rate", 0, 10, 0.001, start: 0)`, the reading `(5.0 * rate).exp()` and a
  target of 1e12 ± 1e11. It blames the increments at 4.49, and 40 settings from 5.506 would do. It
  was stuck for 27 of the 65 targets 2, 5, 10, 20 and so on up to 5e21, each ± 10%.

### Known gaps, for the owner to decide
README.md or NOTES.md allows each of these, and each could hurt a user.
1. **The ticket's lost flows come back when a distance falls on a half.** Ask the taps for 61.25 ±
   0.8 degrees at rank 1, and a flow of 7.2 ± 0.2 at rank 2. The compromise has a flow of 4.6,
   because that trial read 60.00000000000001, although the best has 7.4 at 60. That loses 28 of the
   90 flows, and 62.5 ± 1.6 loses 32.
2. **So they do with a little noise.** At 65 ± 0.5 degrees, noise of up to 0.001 degrees loses 63 of
   the 90 flows. So the rounding helps a simulation, and hardly helps a real thermometer.
3. **A far target hides another of its rank.** Knobs a and b go from 0 to 10 by 0.1. Rank 1 wants a
   at 1010 ± 0.1 and b at 5 ± 1, and rank 2 wants b at 10 ± 1. The compromise is (10, 8.9), which
   misses all three, although a trial at (10, 4.7) met the second.
4. **A conflict can be false on the demo's lamp.** From 0, 0, 0, ask for x 0.212 ± 0.002, y 0.178 ±
   0.002 and 342 ± 5 lux. It gives up at 1.5 lux and says that the three conflict, but 149, 143, 255
   meets them all. That was 2 of 2,000 runs from there. From the middle it takes seven trials.
5. **Shrinking can stop a linear rig.** Knob a is 0 or 1 and starts at 1, and b is 0 to 3 by 1 and
   starts at 0. Ask for 0.5a + 2b at 6.5 ± 1, and 3a − b at 0 ± 0.1. It never tries (1, 3), which
   meets both. The owner has settled that shrinking has no exception. But the report's text is "the
   readings didn't respond as the nudges predicted", and they responded exactly so.
6. **A miss by a hair is treated in two ways** (NOTES.md's open question). With targets of 0 ± 1 and
   a rank each, readings of (0, 90) replace (1.0004, 0) as the compromise, which the ticket's rule
   alone wouldn't allow. But (5, 0, 9) doesn't replace (5, 1.0004, 3).
7. **Nothing bounds `run`.** One drawn rig of three knobs was still asking for check moves when I
   stopped it at 200,000 trials. Its tolerances went down to 1e-52, which no real user has. With
   tolerances of 1e-12 or more, the longest drawn run was 2,234 trials.
