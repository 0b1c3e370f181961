#!/bin/sh
# Runs each of README.md's programs as a new user would, and compares what it prints with what's shown.
set -eu
package=$(pwd)
work=$(mktemp -d)
trap 'rm -rf "$work"' EXIT

# Prints the README's nth block of code in a language.
block() {
  awk -v fence="\`\`\`$1" -v n="$2" \
    '$0 == "```" { inside = 0 } inside { print } $0 == fence { inside = (++seen == n) }' \
    "$package/README.md"
}

cd "$work"
stet new my_desert tool empty
cd my_desert
stet add "$package" local/dunes

for n in 1 2; do
  block stet "$n" > src/main.stet
  stet run > "$work/printed"
  block text "$n" | diff - "$work/printed"
done
