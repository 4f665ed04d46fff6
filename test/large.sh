#!/bin/sh
# Runs the benchmark's graphs of a million nodes through a built program. They take seconds, but
# the last would take an hour if a sum started again for each of its terms.
set -eu

work=$(mktemp -d)
trap 'rm -rf "$work"' EXIT
stet build bench/main.stet -o "$work/bench"
timeout 120 "$work/bench" > "$work/printed"

answers=$(sed 's/.*(gave \(.*\))/\1/' "$work/printed" | tr '\n' ' ')
expected='1000000 1000001 2000001 1000000 2000000 1000000 1999999 1005200 1023886 1500000 '
if [ "$answers" != "$expected" ]; then
  cat "$work/printed"
  exit 1
fi
