#!/bin/sh
# Checks, in a built program, that limits and checkouts stay quick among 100,000 values.
set -eu
mkdir -p tmp
trap 'rm -f tmp/scale' EXIT
stet build bench/limits.stet -o tmp/scale
tmp/scale
