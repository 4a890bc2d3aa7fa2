#!/bin/sh
# Fails if some shape of backtest grows too fast in time or in memory. Timing needs an optimized
# build.
set -eu

folder=$(mktemp -d)
trap 'rm -rf "$folder"' EXIT

stet build bench/backtests.stet -o "$folder/backtests"
"$folder/backtests"
