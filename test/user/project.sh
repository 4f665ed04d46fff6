# A script reads this in to move to a new project that has added the package, as README.md tells a
# user to. The project is removed when the script ends.
package=$(pwd)
user=$(mktemp -d)
trap 'rm -rf "$user"' EXIT
cd "$user"
stet new . tool empty > /dev/null
stet add "$package" you/signals > /dev/null 2>&1

# Prints README.md's example with this number, counting from 1 after the given heading, if any.
readme_example() {
  awk -v wanted="$1" -v heading="${2:-}" '
    heading == "" || $0 == heading { is_counting = 1 }
    /^```$/ { inside = 0 }
    inside { print }
    is_counting && /^```stet$/ { inside = (++seen == wanted) }
  ' "$package/README.md"
}
