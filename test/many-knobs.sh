#!/bin/sh
# The first rig takes about 15 s. It took 160 s when the planner had no limit on its work. The
# others end stuck, and take about 2 s and 13 s with their checks. The last has two ranks, and takes
# about 7 s. It took 30 s when the ranked planner had the planner's limit.
set -e
mkdir -p tmp
stet build bench/many_knobs.stet -o tmp/many_knobs
tmp/many_knobs 300 0 1 1 320 120
tmp/many_knobs 40 1 1 15 3700 20
tmp/many_knobs 80 80 1 6 500 75
tmp/many_knobs 40 40 2 1 320 25
