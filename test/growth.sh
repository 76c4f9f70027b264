#!/bin/sh
# A run that's eight times as long should take about eight times as long, even if orders pile up.
set -eu
. "$(dirname "$0")/helpers"

# C is cut off for the whole length, and then has to catch up.
run_and_catch_up() {
  run_for "$@" --cut C 1s "$1"
  expect_all_committed
}

for scenario in stall favor fork frame crash honest; do
  expect_linear 2 run_and_catch_up "$scenario"
done

# Here nothing is proposed until C is back to cast the third vote.
expect_linear 2 run_and_catch_up stall --hold 1h

# C has a wait that's over the ceiling at every heartbeat, and the leader stays.
expect_linear 2 run_and_catch_up honest --ceiling 100ms

# The leader is replaced at every heartbeat.
expect_linear 2 run_and_catch_up honest --ceiling 1ms --log
