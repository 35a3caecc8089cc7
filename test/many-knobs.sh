#!/bin/sh
# The first rig takes about 15 s. It took 160 s when the planner had no limit on its work. The
# second ends stuck, and takes about 2 s with its checks.
set -e
mkdir -p tmp
stet build bench/many_knobs.stet -o tmp/many_knobs
tmp/many_knobs 300 0 1 320 120
tmp/many_knobs 40 1 15 3700 20
