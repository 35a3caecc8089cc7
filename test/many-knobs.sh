#!/bin/sh
# This rig takes about 15 s. It took 160 s when the planner had no limit on its work.
set -e
mkdir -p tmp
stet build bench/many_knobs.stet -o tmp/many_knobs
tmp/many_knobs 300 0 1 1 320 120
