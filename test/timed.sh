#!/bin/sh
# Runs each program in timed/. They measure times, so they're optimized, and run one at a time.
set -eu
scratch=$(mktemp -d)
trap 'rm -rf "$scratch"' EXIT

status=0
for program in $(grep -l '^fn main' timed/*.stet); do
  stet build "$program" -o "$scratch/timed"
  "$scratch/timed" || { echo "$program failed"; status=1; }
done
exit $status
