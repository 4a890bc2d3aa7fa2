#!/bin/sh
# Fails if some shape of history is far slower than an ordinary one. Timing needs an optimized build.
set -eu

folder=$(mktemp -d)
trap 'rm -rf "$folder"' EXIT

stet build bench/shapes.stet -o "$folder/shapes"
"$folder/shapes"
