#!/bin/sh
# These rigs end stuck. The first two take about 2 s and 13 s with their checks. The last has two
# ranks, and guards the ranked planner's lower limit on work. It takes about 7 s with that, and 30 s
# with the planner's.
set -e
mkdir -p tmp
stet build bench/many_knobs.stet -o tmp/stuck_knobs
tmp/stuck_knobs 40 1 1 15 3700 20
tmp/stuck_knobs 80 80 1 6 500 75
tmp/stuck_knobs 40 40 2 1 320 25
