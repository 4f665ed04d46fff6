#!/bin/sh
# Runs each of README.md's examples as a user's program, and checks that it prints what its comments
# say that it does.
set -eu

package=$(pwd)
user=$(mktemp -d)
trap 'rm -rf "$user"' EXIT
cd "$user"
stet new . tool empty > /dev/null
stet add "$package" you/signals > /dev/null 2>&1

for example in $(seq "$(grep -c '^```stet$' "$package/README.md")"); do
  awk -v wanted="$example" '
    /^```$/ { inside = 0 }
    inside { print }
    /^```stet$/ { inside = (++seen == wanted) }
  ' "$package/README.md" > src/main.stet
  sed -n 's|.*// Prints "\(.*\)"\.$|\1|p' src/main.stet > expected
  stet run src/main.stet > printed
  diff expected printed
done
