#!/bin/sh
# Adds the package to a new program, and runs README.md's way to relabel a shelf just as it's shown.
set -e
package=$PWD
program=$(mktemp -d)
trap 'rm -rf "$program"' EXIT
cd "$program"
stet new . tool empty
stet add "$package" library/shelfmark
sed -n '/^## Relabelling a whole shelf/,/^```$/p' "$package/README.md" | sed '1,/^```stet/d; $d' > src/main.stet
stet run src/main.stet > printed.txt
printf '%s\n' 'QA1 x at 1' 'QA2 x at 2' 'QB1 at 3' | diff - printed.txt
