# Notes

## Open questions
None.

## Rules that must always hold
1. I'm never asked for a setting that's outside a knob's range or between its increments.
2. A trial that makes things worse never replaces my best setting.
3. A trial that makes things worse always shrinks the next move.
4. I'm told of success as soon as readings that I took at that setting are within every tolerance,
   edges included, and never when one is beyond it by more than the allowance for rounding.
5. When it gives up, the targets that it says I missed and the knobs that it says are at their
   limits are exactly those. It never says that I missed a target that my best readings met.
6. Readings that are refused change nothing, so I can take them again.
7. The first setting that I'm asked for has each knob at the start that I gave it.
8. I'm never told that a target is out of reach, or that some targets conflict, if one of my trials
   met them all.
9. A check that's worse over all my targets never replaces my best setting.
10. If any one of my trials met every target down to some rank, so does the compromise.
11. The compromise is a setting that I measured, with the readings that I gave, and only a trial
    that's ahead replaces it.
12. After a seeking move that isn't ahead, the next seeking move is at most half its size.
13. Small losses never add up. At the first rank, the compromise is never more than a thousandth of
    a tolerance further off than my closest trial was.
14. With all ranks equal, the compromise is the best, and every trial is as it is without ranks.
15. No trial takes the compromise from one that met more of some rank's targets, unless it's closer
    at that rank or ahead at an earlier one.
16. With one knob and one target, the increments are blamed only if two of my trials, one increment
    apart, read on either side of the target.
17. I'm never told that the increments are too coarse if one of my trials met all the remaining
    targets.

## Other rules
- "Worse" goes by the sum of the squares of how far each reading is beyond its tolerance, counted in
  tolerances. So a tighter tolerance makes a target count for more.
- A worse move halves the next move. A worse nudge takes an eighth off that knob's limit, down to
  one increment, and if the next move wouldn't have gone that far, it's no smaller.
- After a worse move of one increment, that knob sits out of moves until one of finer knobs
  succeeds. If there are none, only nudges follow. Shrinking has no exception, even where a larger
  move would have met the targets.
- A trial that ties with the best counts as worse, so the earlier setting is kept.
- The first move may go anywhere in range. After a better move, the next may be twice its size if
  that's more than was allowed, and every knob may turn by at least one increment.
- A knob's first nudge is a sixteenth of its range, rounded up to whole increments. A nudge that
  moves no reading by half a tolerance is repeated wider, as far as both ends of the range, unless
  it's for drift.
- Nudges aren't limited by how far moves have shrunk. A nudge that's better becomes the best
  setting.
- The knobs are nudged again after two moves in a row that do little good, before a move that's too
  small to halve if it would follow another move, and before giving up, unless that has already been
  done near the best setting.
- After those fresh nudges, a move that's too small to halve twice waits for one more nudge, of a
  single increment. That shows how far the readings have drifted since the best setting was
  measured, and the move allows for it. The best's own readings and error are never revised.
- There's no limit on trials. After fresh nudges, it gives up when no move promises to take 0.1% off
  the error, or when six better moves haven't taken 3% off. Halving how far some target is beyond
  its tolerance always counts as enough.
- A move that turns some knob by more than a sixteenth of its range only has to promise to bring the
  readings half a tolerance closer, however far off they are.
- Targets are named only after a check of just those has failed, or the search has if they're all
  of them. If no knob has a second value, the first trial has tried everything, so there's no check.
- A target isn't out of reach if trials have read both above and below it. If its own check fails,
  the report says `:unpredictable` in its place, once, and beside any other obstacles.
- A rank is a whole number from 1, which matters most and is the default. Its distance is the square
  root of the error over its targets, rounded to the nearest thousandth. A half rounds up.
- At each rank in turn, the trial with the lower distance is ahead, or else the one that meets more
  of that rank's targets. The last rank goes by its exact error alone. That goes for the compromise,
  and for whether seeking did worse.
- The compromise is the trial, of any purpose, that's ahead of all the others, or the earliest of
  those that tie. A report's text mentions it only if ranks differ.
- Ranks change no trial until the search gives up. Then, if they differ, seeking trials look for a
  better compromise. Each starts from the compromise, and can become the best or a success.
- Seeking has one limit for all the ranks, which begins as the knobs' whole ranges. It shrinks as a
  check's does, and a trial that isn't ahead counts as worse.
- Seeking brings a rank that can't be met as close as earlier ranks allow, and still works on later
  ranks where that leaves its distance the same. It may leave the last thousandth of an earlier
  tolerance unused.
- Seeking only aims for a loss that rounding would hide once the first missed rank can come no
  closer, and if that should meet a later rank or bring it a tenth of a tolerance closer. It aims at
  least a ten-thousandth short of rounding up.
- When it has no other move, seeking tries to meet one more target of a rank that's missed, and then
  to work on later ranks while keeping those that are met.
- Seeking begins with a move on the search's last slopes. If they promise nothing, nudges come
  first, and by rule 3 a worse one takes an eighth off its knob's limit, even before the first move.
- Seeking makes any move that it expects to be ahead, however little. It gives up after fresh
  nudges, when it expects none, or when six moves that were ahead haven't taken 3% off some rank's
  error. Where a rounded distance stays the same, meeting another of that rank's targets is enough,
  and otherwise it's neither a gain nor a loss there.
- Obstacles take the targets by rank, and then as declared. Readings, positions and missed targets
  keep the declared order.
- Checks begin only when the search and any seeking have ended, and only checks follow one. A check
  is otherwise a trial like any other, so it can become the best, the compromise or a success.
- A check starts from the best setting, with the knobs' whole ranges as its limits. It ends when it
  meets its targets, or as the search would give up. No group of targets is checked twice.
- A check's steps shrink as the search's do, by what's worse for its own targets. A worse move
  halves its next move, and a worse nudge takes an eighth off that knob's limit.
- If a trial meets the targets that the slopes pointed to, the last of them is tried together with
  every earlier target that isn't to be given up. That conflict may have a target to spare.
- The remaining targets include any that has `:unpredictable` in its place. If some are given up and
  no trial has met the rest, those get a check where the slopes suspect the increments. With a lone
  knob they also do if one increment moves them by more than two tolerances.
- If that check fails, or the search has with no target suspected, its slopes say whether to look
  closely at the increments. That's done by nudges, each from the best so far for those targets. It
  takes the knobs in order, and skips any whose increment moves them by under half a tolerance.
- Where two trials that differ in just that knob are astride the targets, the close look halves the
  gap, down to one increment. Astride means that each target is met by one or lies between them.
- A lone knob that has no such trials is first turned toward the targets, by steps that double. It's
  only blamed for two such trials one increment apart, which needn't come from the close look. Knobs
  with only one value don't count.
- With several knobs, each slope is then taken from a trial one increment from the best, which is
  asked for if there's none. The increments are blamed if those slopes still suspect them.
- `is_pressing` goes by the best readings, and by the slopes from that knob's nudge inward, or else
  from the search's last nudges. A long last move of the search earns no nudges inward.
- The nudges inward come after every other check, in the knobs' order, each from the best setting at
  the time. They're made if a check or a seeking trial has moved the best, and not if it only read
  better at the setting where the search gave up.
- A nudge inward is a 64th of the range, made narrower or wider so that the search's slopes would
  have it move the readings by two to eight tolerances. It's at most a quarter of the range, is
  rounded up to whole increments, and is never repeated.
- No other check follows a nudge inward. If one rules out an obstacle, suspects that would need a
  new check aren't named, and the report says `:unpredictable`.
- A high end that's between increments is never proposed, and the last increment below it counts as
  the knob's limit. A knob with only one value is never nudged, and is reported at both
  limits, as not pressing.
- Targets that could be met but for a thousandth of a tolerance may not be named as an obstacle.
  The report then says `:unpredictable`, unless the increments cause most of the error.
- A setup is refused if it has no knobs or no targets, if two knobs or two targets share a name, or
  if a knob's start isn't one of its values.
