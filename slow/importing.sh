#!/bin/sh
# Adds the package to a new program, as a user would. That program's proof goes over the package's
# claims again, and can fail where the package's own proof passes. It takes a few minutes, so
# the gate doesn't run it. Run it from the project's top after any change to a proof.
set -eu

package=$PWD
program=$(mktemp -d)
trap 'rm -rf "$program"' EXIT
cd "$program"

stet new . tool empty
stet add "$package" local/comparables

# The demo makes an estimate, is declined, and runs a backtest.
sed 's|^import comparables |import local/comparables |' "$package/demo/main.stet" > src/main.stet
cp "$package/demo/sales.csv" src/
stet prove --thorough
stet run src/main.stet | grep -F 'Estimate: 25,500 (range 24,582 to 25,871)'

# Prints README.md's first block in this language.
first_block() {
  awk -v fence='```'"$1" 'inside && /^```/ { exit } inside; $0 == fence { inside = 1 }' \
    "$package/README.md"
}

# README.md's first example has to print just what it shows.
first_block stet > src/main.stet
stet run src/main.stet > printed.txt
first_block text | diff - printed.txt
