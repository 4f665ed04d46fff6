#!/bin/sh
# Runs each of the large cases in tests/costs/ through a built program, since a development build is
# too slow for long lists. A peak never falls, so each case has a process of its own.
set -eu

work=$(mktemp -d)
trap 'rm -rf "$work"' EXIT
stet build tests/costs/main.stet -o "$work/costs"

cases=$("$work/costs")
status=0
for case in $cases; do
  echo "$case"
  timeout 120 "$work/costs" "$case" || status=1
done

exit $status
