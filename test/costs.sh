#!/bin/sh
# Runs each of the cases in bench/costs.stet through a built program.
set -eu

work=$(mktemp -d)
trap 'rm -rf "$work"' EXIT
stet build bench/costs.stet -o "$work/costs"

status=0
for case in totals by_turns cut_lists shared_table fewer_cleanups reversed_cleanups; do
  echo "$case"
  timeout 120 "$work/costs" "$case" || status=1
done

exit $status
