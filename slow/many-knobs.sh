#!/bin/sh
# Measures README.md's figures for many knobs, in about seven minutes. Run it from the project's
# top. The limits on time leave room for a slower machine.
set -e
mkdir -p tmp
stet build bench/many_knobs.stet -o tmp/many_knobs_slow
for seed in $(seq 16); do
  tmp/many_knobs_slow 40 "$seed" 100 1
  tmp/many_knobs_slow 150 "$seed" 470 15
  tmp/many_knobs_slow 300 "$seed" 1240 150
done
