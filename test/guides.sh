#!/bin/sh
# Fails if a thousand guides slow a backtest much. Timing needs an optimized build.
set -eu

folder=$(mktemp -d)
trap 'rm -rf "$folder"' EXIT

stet build bench/guides.stet -o "$folder/guides"
"$folder/guides"
