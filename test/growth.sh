#!/bin/sh
# Fails if a history of measurements slows down far faster than it grows. Timing needs an optimized
# build.
set -eu

folder=$(mktemp -d)
trap 'rm -rf "$folder"' EXIT

stet build bench/growth.stet -o "$folder/growth"
"$folder/growth"
