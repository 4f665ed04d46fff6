#!/bin/sh
# Runs each of README.md's examples as a user's program, and checks that it prints what its comments
# say that it does.
set -eu

. test/user/project.sh

for example in $(seq "$(grep -c '^```stet$' "$package/README.md")"); do
  readme_example "$example" > src/main.stet
  sed -n 's|.*// Prints "\(.*\)"\.$|\1|p' src/main.stet > expected
  stet run src/main.stet > printed
  diff expected printed
done
