#!/bin/sh
# Adds the package to a new program, and runs each of README.md's examples just as it's shown.
set -e
package=$PWD
program=$(mktemp -d)
trap 'rm -rf "$program"' EXIT
cd "$program"
stet new . tool empty
stet add "$package" library/shelfmark

# Prints README.md's Nth block in a language.
block() {
  awk -v fence="\`\`\`$1" -v n="$2" \
    '/^```/ { inside = ($0 == fence && ++seen == n); next } inside' "$package/README.md"
}

# Each example is followed by a block of what it prints.
count=$(grep -c '^```stet' "$package/README.md")
for n in $(seq "$count"); do
  block stet "$n" > src/main.stet
  stet run src/main.stet > printed.txt
  block text "$n" | diff - printed.txt
done

# Two of them have more tests in demo/, where the package goes by its own name.
is_in_demo() {
  block stet "$1" | sed 's|^import library/|import |' | diff - "$package/demo/$2.stet"
}

is_in_demo 2 add_suffix
is_in_demo 3 divide
