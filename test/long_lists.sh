#!/bin/sh
# Runs long lists of children through a built program. A development build wouldn't do, since it
# tests all of an IdMap's free slots whenever a node is added or removed.
set -eu

work=$(mktemp -d)
trap 'rm -rf "$work"' EXIT
stet build bench/long_lists.stet -o "$work/long_lists"
timeout 120 "$work/long_lists"
