#!/bin/sh
# Adds the package to a new project, as a user would, and checks that the user has none of its proofs
# to do. They would if a `pub` function had a `proved require`, which is why helpers are `internal`.
set -e
package=$PWD
project=$(mktemp -d)
trap 'rm -rf "$project"' EXIT
stet new "$project" tool empty
cd "$project"
rm -f src/*.tests
stet add "$package" local/punctual
sed 's|^import punctual|import local/punctual|' "$package/examples/basic.stet" > src/main.stet
stet prove > proved.txt
if grep '^Proved' proved.txt; then exit 1; fi
stet run src/main.stet | grep -q '^tick 34: 930 m$'
