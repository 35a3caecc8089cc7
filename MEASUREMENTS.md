# Measurements
This page says how often the calibrator's limits showed on simulated equipment, and how long it
took. [README.md](README.md) explains the terms.

## Getting stuck when some setting would do
From the ends of their ranges, the tests' coarse lamps are stuck in up to 1% of runs, and the noisy
one in up to 2%. It's worst where spare, coarse knobs have to be combined to meet tight tolerances:
up to 15% with five knobs for two targets, and every run of some rigs with over a hundred knobs.

It allows for readings that drift a little. The demo's lamp, starting 10% too bright and settling
over a dozen trials, is calibrated to 1% in about 98% of runs, and in 96% if it starts 10% too dim.

## False and missing obstacles
On the demo's lamp, at drawn colors and 300 to 950 lux, about one obstacle in 1,000 was false, and
one in five had a target to spare. With each knob of a drawn rig raised to the power 1.5, 12% of
reports had a target to spare or an obstacle missing, and at 2.2, 19%. With the lamp's lux declared
first, up to 8% of runs were still stuck once the last name was given up.

## The blame on the increments
These rigs were compared with trying every setting:

| Rig | Runs | Too coarse | Of those, not blamed | Wrongly blamed |
|-|-|-|-|-|
| One steep curve, with 10 to 1,000 increments | 2,000 | 1,057 | 0 | 0 |
| The same, beside a second knob and target | 2,000 | 1,057 | 8 | 0 |
| Linear, with other obstacles, and up to three knobs of 11 values | 702 | 372 | 0 | 0 |
| The same with one knob, raised to the power 2.2 | 724 | 267 | 2 | 0 |
| The same with up to three, raised to the power 1.5 | 715 | 311 | 36 | 8 |

## Whether a knob is pressing
This is how often `is_pressing` was wrong on 4,000 drawn rigs whose readings rise and then fall,
with knobs from 0 to 10:

| Increments | Tolerances | Noise | Where the search found the best | Where a check did |
|-|-|-|-|-|
| 0.001 | 0.1 | none | 16 of 2,436 limits | 1 of 286 |
| 0.1 | 1 | none | 61 of 2,515 | 4 of 294 |
| 0.1 | 1 | 0.3 | 120 of 2,114 | 48 of 692 |

With readings that wave up and down, knobs of five values, or knobs that barely move a meter that
rounds, it was wrong up to about one time in three.

## Compromises
These rigs have ranks that differ, and targets that can't all be met.

| Rig | Stuck runs | The compromise | Seeking trials |
|-|-|-|-|
| The demo's lamp with color first, at drawn colors and 300 to 950 lux | 584 | All have the color and at least 95% of the most light in it, and 99.9% of it on average | 8 on average, 16 at most |
| Linear, with up to four fine knobs and five targets | 1,249 | In 571, the first few ranks can be met with half of each tolerance to spare, and all 571 meet them | under 5 on average, 12 at most |
| The same, with each knob raised to the power 2.2 | 1,249 | All 571 again | about 9 on average, 66 at most |

In none of the linear runs, and in 12 of the curved ones, could a rank's missed targets all have
been a tenth of a tolerance closer at no cost to the others of that rank or earlier ones. A tight
rank doesn't hold back later ones, until its tolerance is under about a ten-billionth of what the
knobs can move it by. There, rounding in the readings spoils the slopes.

## Trials and time
A round of nudges takes a trial for each knob. A smooth system often needs one round and five to
fifteen moves. Starting at an end, coarse increments, many knobs and giving up each tend to add
rounds.

These were measured on smooth, simulated rigs with as many targets as knobs. The times are the
package's own computing, on one machine. slow/many-knobs.sh measures the last three rows.

| Rig | Runs | Trials | Time for a run |
|-|-|-|-|
| The demo's lamp, from the middle | 1,000 | 8 on average, 14 at most | under 1 ms |
| The same, from 0, 0, 0 | 1,000 | 16 on average, 27 at most | under 1 ms |
| 40 fine knobs, from the middle | 16 | 45 to 50 | up to 0.3 s |
| 150 | 16 | about 160 in twelve runs, and up to 463 | 0.3 to 6 s |
| 300 | 16 | about 310 in six runs, and up to 1,228 | 3 to 60 s |

Coarse increments take longer: 70 knobs of 21 values each took 5 to 16 s.

Checks come on top of that. Each obstacle that doesn't name every target takes at least a round of
nudges, and often three or four, so many knobs with many obstacles take a great many trials.
slow/many-knobs.sh measures the last three rows.

| Stuck rig | Runs | Trials before the checks | Checks | Time for a run |
|-|-|-|-|-|
| The demo's lamp, at drawn colors and 300 to 950 lux | 584 | 14 on average | 4 on average, 16 at most | under 1 ms |
| 40 knobs, with the last target too high | 16 | 88 to 215 | 5 to 603, and about 100 typically | up to 10 s |
| The same with the first, so that many of the rest conflict with it | 16 | 90 to 173 | 3,221 to 7,993 | up to 11 s |
| 80 knobs, with the last target too high | 16 | 171 to 505 | 6 to 1,139 | up to 20 s |

With 100 knobs and the first target too high, one run took 48,000 checks and two minutes. With 150
and the last too high, four runs took 35 to 65 s.

Seeking comes on top too, and grows with the number of ranks, since on curved equipment only short
moves keep the earlier ones. These rigs have the last target too high, and slow/many-knobs.sh
measures them.

| Stuck rig | Runs | Seeking trials | Time for a run |
|-|-|-|-|
| 10 knobs, with a rank for each target | 16 | 16 to 99 | up to 0.2 s |
| 40 knobs, in two ranks | 16 | 45 to 139 | up to 15 s |
| 40 knobs, with a rank for each target | 16 | 141 to 1,366 | 12 to 31 s |

With 150 knobs in two ranks, one run took 465 seeking trials and about a minute.
