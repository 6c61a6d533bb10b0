#!/bin/sh
# Checks, in a built program, that limits and checkouts stay quick among 100,000 values, and that
# check-ins do near a lock limit.
set -eu
mkdir -p tmp
trap 'rm -f tmp/scale' EXIT
for bench in limits checkins; do
  stet build "bench/$bench.stet" -o tmp/scale
  tmp/scale
done
