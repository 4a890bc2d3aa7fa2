#!/bin/sh
# Builds the named benchmarks, runs them side by side, and fails if any of them does. Timing needs
# an optimized build. Run it from the project's top, as in `sh bench/run.sh growth shapes`.
set -eu

folder=$(mktemp -d)
trap 'rm -rf "$folder"' EXIT

for name in "$@"; do
  (stet build "bench/$name.stet" -o "$folder/$name" && "$folder/$name" && : > "$folder/$name.passed") \
    > "$folder/$name.log" 2>&1 &
done
wait

status=0
for name in "$@"; do
  cat "$folder/$name.log"
  if [ ! -e "$folder/$name.passed" ]; then
    echo "bench/$name.stet failed."
    status=1
  fi
done
exit "$status"
