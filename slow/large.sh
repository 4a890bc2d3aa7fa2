#!/bin/sh
# Fails if an awkward backtest of 10,000 cases is wrong, too slow or too large. It takes over a
# minute, so the gate doesn't run it. Run it from the project's top after any change to the method.
set -eu

folder=$(mktemp -d)
trap 'rm -rf "$folder"' EXIT

stet build bench/large.stet -o "$folder/large"
"$folder/large"
