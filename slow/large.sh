#!/bin/sh
# Fails if an awkward backtest of 10,000 cases is wrong, too slow or too large. It can take over a
# minute, so the gate doesn't run it. Run it from the project's top after any change to the method.
exec sh bench/run.sh large
