#!/bin/sh
# Fails if some shape of history is too slow or too large. Each benchmark gives its own limits.
exec sh bench/run.sh backtests growth guides shapes
