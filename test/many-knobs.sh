#!/bin/sh
# Guards the planner's limit on its work. This rig takes about 15 s with it, and 160 s without.
set -e
mkdir -p tmp
stet build bench/many_knobs.stet -o tmp/many_knobs
tmp/many_knobs 300 0 1 1 320 120
