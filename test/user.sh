#!/bin/sh
# Adds the package to a new project, as a user would, and runs each program in README.md there. Each
# has to print the text that's shown below it.
#
# It also checks that the user has none of its proofs to do. They would if a `pub` function
# had a `proved require`, which is why helpers are `internal`.
set -e
package=$PWD
project=$(mktemp -d)
trap 'rm -rf "$project"' EXIT
stet new "$project" tool empty
cd "$project"
stet add "$package" local/punctual

# Prints one of README.md's fenced blocks. Block 0 is the nth program, and block 1 is its output.
block() {
  awk -v n="$1" -v wanted="$2" '
    /^```stet$/ { program++; block = 0; inside = 1; next }
    /^```text$/ { block++; inside = 1; next }
    /^```$/ { inside = 0 }
    inside && program == n && block == wanted
  ' "$package/README.md"
}

n=0
for example in deadlines basic stopping; do
  n=$((n + 1))
  block $n 0 > src/main.stet
  sed 's|^import punctual|import local/punctual|' "$package/examples/$example.stet" |
    diff - src/main.stet
  stet prove > proved.txt
  if grep '^Proved' proved.txt; then exit 1; fi
  stet run src/main.stet > printed.txt
  block $n 1 | diff - printed.txt
done
[ "$(grep -c '^```stet$' "$package/README.md")" = $n ]
