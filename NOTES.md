# Notes

## Open questions
- **What does a nudge that makes things worse shrink?** The spec says that a worse trial "always
  shrinks the next move". About half of all nudges are worse, and one may be a single increment, so
  the next move can't be held below a nudge's own size. A worse nudge instead cuts how far the next
  move may turn that knob, though never below one increment. A worse *move* halves the next move.
- **What is "worse", when one reading improves and another doesn't?** The spec doesn't say. Each
  reading's distance beyond its tolerance is counted in tolerances, and the squares are added up.
  So a tighter tolerance makes a target count for more.

## Rules that must always hold
1. I'm never asked for a setting that's outside a knob's range or between its increments.
2. A trial that makes things worse never replaces my best setting.
3. A trial that makes things worse always shrinks the next move.
4. I'm told of success only when readings that I took at that setting are within every tolerance,
   and I'm told as soon as they are.
5. When it gives up, the targets that it says I missed and the knobs that it says are at their
   limits are exactly those.
6. Readings that are refused change nothing, so I can take them again.
