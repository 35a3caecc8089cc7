# Reviews

## 2027-01-08, at bd01d15
One bug, in what a report blames. I tried these through a caller that isn't committed:
- The ticket's eight cases, which give the compromises that it asks for, and README.md's taps at
  other targets, starts and increments.
- 4,215 stuck linear rigs with ranks, against trying every setting. None had a better compromise.
  All 3,600 rigs with a known answer behind an unreachable first rank gave that answer's readings,
  within tolerance.
- 20,000 linear rigs and 6,000 lamp targets made from known answers. In each set, 25 ended stuck.
- About 90,000 drawn rigs: curved, noisy, drifting, rounded and random, with up to 2^63 values on a
  knob and readings up to 1e99 tolerances off. None panicked.
- Steep curves, and spectra of up to 1,001 targets. The largest took 6,335 trials and 50 s.

### Bug: on a steep curve, the report blames increments that are fine enough
- **Input:** a diode. `Knob("volts", 0, 0.8, 0.0001, start: 0)` and `Target("amps", 1.0, 0.1)`, with
  the reading `1e-9 * ((volts / 0.026).exp() - 1.0)` and no noise.
- **Right answer:** a success, since all 52 settings from 0.5361 to 0.5412 meet the target. README.md
  lets a very steep curve end stuck, but the obstacle should then be `:unpredictable`. The
  increments aren't in the way: near the answer, one moves the reading by 0.04 of a tolerance.
- **What it did:** it made ten nudges and no move, and gave up at 0.3865 V and 0.003 A with
  `:coarse_increments`, "the increments are too coarse for the tolerances". The user is told that
  the equipment can't do what it can.
- **Also seen** with `Knob("rate", 0, 10, 0.001, start: 0)`, the reading `(5.0 * rate).exp()` and a
  target of 1e12 ± 1e11. It blames the increments at 4.49, and 40 settings from 5.506 would do. It
  was stuck for 27 of the 65 targets 2, 5, 10, 20 and so on up to 5e21, each ± 10%.

### Known gaps, for the owner to decide
README.md or NOTES.md allows each of these, and each could hurt a user.
1. **The ticket's lost flows come back when a distance falls on a half.** Ask the taps for 61.25 ±
   0.8 degrees at rank 1, and a flow of 7.2 ± 0.2 at rank 2. The compromise has a flow of 4.6,
   because that trial read 60.00000000000001, although the best has 7.4 at 60. That loses 28 of the
   90 flows, and 62.5 ± 1.6 loses 32.
2. **So they do with a little noise.** At 65 ± 0.5 degrees, noise of up to 0.001 degrees loses 63 of
   the 90 flows. So the rounding helps a simulation, and hardly helps a real thermometer.
3. **A far target hides another of its rank.** Knobs a and b go from 0 to 10 by 0.1. Rank 1 wants a
   at 1010 ± 0.1 and b at 5 ± 1, and rank 2 wants b at 10 ± 1. The compromise is (10, 8.9), which
   misses all three, although a trial at (10, 4.7) met the second.
4. **A conflict can be false on the demo's lamp.** From 0, 0, 0, ask for x 0.212 ± 0.002, y 0.178 ±
   0.002 and 342 ± 5 lux. It gives up at 1.5 lux and says that the three conflict, but 149, 143, 255
   meets them all. That was 2 of 2,000 runs from there. From the middle it takes seven trials.
5. **Shrinking can stop a linear rig.** Knob a is 0 or 1 and starts at 1, and b is 0 to 3 by 1 and
   starts at 0. Ask for 0.5a + 2b at 6.5 ± 1, and 3a − b at 0 ± 0.1. It never tries (1, 3), which
   meets both. The owner has settled that shrinking has no exception. But the report's text is "the
   readings didn't respond as the nudges predicted", and they responded exactly so.
6. **A miss by a hair is treated in two ways** (NOTES.md's open question). With targets of 0 ± 1 and
   a rank each, readings of (0, 90) replace (1.0004, 0) as the compromise, which the ticket's rule
   alone wouldn't allow. But (5, 0, 9) doesn't replace (5, 1.0004, 3).
7. **Nothing bounds `run`.** One drawn rig of three knobs was still asking for check moves when I
   stopped it at 200,000 trials. Its tolerances went down to 1e-52, which no real user has. With
   tolerances of 1e-12 or more, the longest drawn run was 2,234 trials.

## 2027-01-08, a second look, at cc20bd8
Two more bugs, both on linear rigs with no noise. I tried these through a caller that isn't
committed, which added the package as README.md says. None panicked or failed to end.
- Ranked linear rigs made from known answers, with tolerances down to a billionth of the range, up
  to 20 knobs, and a target up to 1e13 tolerances off at the first, a middle or the last rank.
- 12,000 coarse linear rigs, with each obstacle and compromise compared with trying every setting.
  The compromises for 3,234 ranked requests to README.md's taps were compared in the same way.
- 9,000 runs of the demo's lamp, with lag, backlash, slow warming, one wild reading and other faults.
- Decade boxes, up to 16 binary switches, a coarse and a fine knob, a titration and decibels. All of
  those succeeded.
- 400 knobs for three targets, and three knobs for 400 ranks. Each took under 3 s.

### Bug: behind a tight first rank, the compromise gives up the second for the third
- **Input:** two oscillators, `Knob("a", 0, 1000000000, 1)` and the same for `"b"`, in hertz. The
  readings are a − b, a and b. The targets are `Target("beat", 1e8, 10.0, rank: 1)`,
  `Target("carrier", 7.5e8, 1e6, rank: 2)` and `Target("low", 0.0, 1e5, rank: 3)`.
- **Right answer:** a compromise that misses only `low`, since a = 750 MHz and b = 650 MHz meet the
  first two exactly. README.md says that a rank is brought as close as earlier ranks allow. Seeking
  is local, but this rig has no curve or dip, and no worse move had shrunk seeking's limit.
- **What it did:** seeking made two nudges and no move. The compromise has the carrier at 106.5 MHz,
  which is 643 tolerances off, and `low` at 6.5 MHz. With the beat's tolerance at 100 it's right,
  and without `low` it succeeds in four trials.
- **Also seen** for 28 of the 80 carriers from 200 to 990 MHz, by 10. And on drawn rigs with three
  knobs from 0 to 10 by 1e-9, whose first two ranks could be met, 23 of 100 compromises missed one
  of those when the first tolerance was 1e-6 and the second 0.1. At 1e-5, none did.

### Bug: a conflict names the wrong target to give up, and hides coarse increments
- **Input:** `Knob("supply", 0, 10, 1)` across 10 ohms, so the readings are its value and a tenth of
  that. The targets are `Target("volts", 7.5, 0.1)` and `Target("amps", 0.2, 0.01)`.
- **Right answer:** a report that says the increments are too coarse, as it does for `volts` alone.
  No setting meets `volts`, and 2 meets `amps`. Of a conflict's targets, README.md says that "on
  linear equipment they could be met without any one of them", and "the last is the one to give up".
- **What it did:** its only obstacle is "these targets conflict: volts, amps". A user who gives up
  `amps` has dropped the one target that could be met, and is stuck again.
- **Also seen** in 718 of the 7,932 conflicts on the coarse linear rigs, where no setting met the
  others once the last name was dropped.

### More known gaps, for the owner to decide
8. **README.md's own taps can wrongly blame the increments.** Change only the flow, to 1.0. It stops
   at hot 0.6 and cold 0.5, and says that "the increments are too coarse for the tolerances". But
   0.5 and 0.4, one increment away on each knob, meet both targets.
9. **They can also ask for room that wouldn't help.** At a flow of 10 and 65 degrees, with no ranks,
   the report says that hot "is at its high limit, and needs more room". The flow is met, cold is
   at 0, and more hot water is still at 60 degrees.
