# Notes

## Open questions
None.

## Rules that must always hold
1. I'm never asked for a setting that's outside a knob's range or between its increments.
2. The first setting that I'm asked for has each knob at the start that I gave it.
3. A trial that's worse over all my targets never replaces my best setting, even if it's a check.
4. A trial that makes things worse always shrinks the next move. After a seeking move that isn't
   ahead, the next seeking move is at most half its size.
5. Readings that are refused change nothing, so I can take them again.
6. I'm told of success as soon as readings that I took at that setting are within every tolerance,
   edges included, and never when one is beyond it by more than the allowance for rounding.
7. When it gives up, the targets that it says I missed and the knobs that it says are at their
   limits are exactly those. It never says that I missed a target that my best readings met.
8. No report is contradicted by one of my trials. If a trial met some targets, I'm never told that
   they conflict or that one is out of reach. If it met all the remaining targets, I'm never told
   that the increments are too coarse.
9. With one knob and one target, the increments are blamed only if two of my trials, one increment
   apart, read on either side of the target.
10. The compromise is a setting that I measured, with the readings that I gave, and only a trial
    that's ahead replaces it.
11. If any one of my trials met every target down to some rank, so does the compromise. No trial
    takes it from one that met more of some rank's targets, unless it's closer at that rank or ahead
    at an earlier one.
12. Small losses never add up. At the first rank, the compromise is never more than a thousandth of
    a tolerance further off than my closest trial was.
13. With all ranks equal, the compromise is the best, and the rank that they share changes no trial.

## Other rules
**Knobs**
- A high end that's between increments is never proposed, and the last increment below it counts as
  the knob's limit.
- A knob with only one value is never nudged, and is reported at both limits, as not pressing.

**Trials**
- Every trial counts in `trial_count`, and one of any purpose can become the best, the compromise or
  a success, or rule out an obstacle. A success has an error of 0.
- If the calibration has already finished, `run` returns that outcome and measures nothing.
- A trial that ties with the best counts as worse, so the earlier setting is kept.

**The search**
- The first move may go anywhere in range. After a better move, the next may be twice its size if
  that's more than was allowed, and every knob may turn by at least one increment. Nothing else
  raises a limit on moves.
- After a worse move of one increment, that knob sits out of moves until one of finer knobs
  succeeds. If there are none, only nudges follow, even where a larger move would meet the targets.
- A knob's first nudge is a sixteenth of its range, rounded up to whole increments. A nudge that
  moves no reading by half a tolerance is repeated wider, as far as both ends of the range, unless
  it's for drift. Nudges aren't limited by how far moves have shrunk.
- The knobs are nudged again after two moves in a row that do little good, before a move that's too
  small to halve if it would follow another move, and before giving up, unless that has already been
  done near the best setting.
- After those fresh nudges, a move that's too small to halve twice waits for one more nudge, of a
  single increment. That shows how far the readings have drifted since the best setting was
  measured, and the move allows for it. The best's own readings and error are never revised.
- After fresh nudges, it gives up when no move promises to take 0.1% off the error, or when six
  better moves haven't taken 3% off. Halving how far some target is beyond its tolerance always
  counts as enough.
- A move that turns some knob by more than a sixteenth of its range only has to promise to bring the
  readings half a tolerance closer, however far off they are.

**Seeking**
- Each seeking trial starts from the compromise. Seeking has one limit on moves for all the ranks,
  which begins as the knobs' whole ranges.
- It begins with a move on the search's last slopes. If they promise nothing, nudges come first, and
  a worse one takes an eighth off its knob's limit, even before the first move.
- It may leave the last thousandth of an earlier rank's tolerance unused.
- It only aims for a loss that rounding would hide once the first missed rank can come no closer,
  and if that should meet a later rank or bring it a tenth of a tolerance closer. It aims at least a
  ten-thousandth short of rounding up.
- When it has no other move, it tries to meet one more target of a rank that's missed, and then to
  work on later ranks while keeping those that are met.
- It makes any move that it expects to be ahead, however little. It gives up after fresh nudges,
  when it expects none, or when six moves that were ahead haven't taken 3% off some rank's error.
  Where a rounded distance stays the same, meeting another of that rank's targets is enough, and
  otherwise it's neither a gain nor a loss there.

**Checks and obstacles**
- Obstacles take the targets by rank, and then as declared. Missed targets are listed as declared.
- A conflict of all the targets needs no check, since the search was aimed at those. If no knob has
  a second value, the first trial has tried everything, so there's no check at all.
- A check starts from the best setting, with the knobs' whole ranges as its limits. They shrink by
  what's worse for its own targets. It ends when it meets those, or as the search would give up. No
  group of targets is checked twice.
- If a target's own check fails, but trials have read both above and below it, the report says
  `:unpredictable` in its place, once, and beside any other obstacles. It counts as remaining.
- On linear equipment, a conflict's targets could be met without any one of them, if knobs could
  stop between increments. Targets that the slopes say can be met aren't checked as suspects.
- If a trial meets the targets that the slopes pointed to, the last of them is tried together with
  every earlier target that isn't to be given up. That conflict may have a target to spare.
- Targets that could be met but for a thousandth of a tolerance may not be named as an obstacle.
  The report then says `:unpredictable`, unless the increments cause most of the error.

**The close look at the increments**
- If some targets are given up and no trial has met the rest, those get a check where the slopes
  suspect the increments. With a lone knob they also do if one increment moves them by more than two
  tolerances. A knob is *lone* if no other has a second value.
- If that check fails, or the search has with no target suspected, its slopes say whether to look
  closely at the increments. That's done by nudges, each from the best so far for those targets. It
  takes the knobs in order, and skips any whose increment moves them by under half a tolerance.
- Where two trials that differ in just that knob are astride the targets, the close look halves the
  gap, down to one increment. *Astride* means that each target is met by one or lies between them.
- A lone knob that has no such trials is first turned toward the targets, by steps that double. It's
  only blamed for two such trials one increment apart, which needn't come from the close look.
- With several knobs, each slope is then taken from a trial one increment from the best, which is
  asked for if there's none. The increments are blamed if those slopes still suspect them.

**The nudges inward**
- If a check or a seeking trial has moved the best, each knob that's then at a limit gets a nudge
  inward. There's none if it only read better at the setting where the search gave up, and none for
  a long last move of the search.
- They come after every other check, as checks that are aimed at all the targets. They go in the
  knobs' order, each from the best setting at the time.
- A nudge inward is a 64th of the range, made narrower or wider so that the search's slopes would
  have it move the readings by two to eight tolerances. It's at most a quarter of the range, is
  rounded up to whole increments, and is never repeated.
- If one rules out an obstacle, suspects that would need a new check aren't named, and the report
  says `:unpredictable`.
- `is_pressing` goes by the best readings, and by the slopes from that knob's nudge inward, or else
  from the search's last nudges.
