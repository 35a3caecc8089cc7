#!/bin/sh
# Measures the figures for many knobs in MEASUREMENTS.md, in about twenty minutes. Run it from the
# project's top. The limits on time leave room for a slower machine.
set -e
mkdir -p tmp
stet build bench/many_knobs.stet -o tmp/many_knobs_slow
for seed in $(seq 16); do
  tmp/many_knobs_slow 40 0 1 "$seed" 100 1
  tmp/many_knobs_slow 150 0 1 "$seed" 470 15
  tmp/many_knobs_slow 300 0 1 "$seed" 1240 150
  tmp/many_knobs_slow 40 40 1 "$seed" 750 30
  tmp/many_knobs_slow 40 1 1 "$seed" 8200 30
  tmp/many_knobs_slow 80 80 1 "$seed" 1500 60
  tmp/many_knobs_slow 10 10 10 "$seed" 150 1
  tmp/many_knobs_slow 40 40 2 "$seed" 750 45
  tmp/many_knobs_slow 40 40 40 "$seed" 1800 140
done
