#!/bin/sh
# Runs the two benchmarks that fail if the heap is too slow. Each one's header says what it times.
set -eu
mkdir -p tmp
trap 'rm -f tmp/scale' EXIT
for bench in scale checkins; do
  stet build "bench/$bench.stet" -o tmp/scale
  tmp/scale
done
