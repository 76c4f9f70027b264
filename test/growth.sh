#!/bin/sh
# A run that's eight times as long should take about eight times as long, even if orders pile up.
set -eu

# The CPU seconds that a run takes, when C is cut off for all of it and then has to catch up.
seconds_for() {
  length=$1
  shift
  ("$PROGRAM" "$@" --duration "$length" --cut C 1s "$length" > out; times) > used
  if grep -F uncommitted out >&2; then exit 1; fi
  awk 'NR == 2 { split($1, part, /[ms]/); print part[1] * 60 + part[2] }' used
}

# If the time grew with the square of the length, the ratio would be near 64.
expect_linear() {
  short=$(seconds_for 2m "$@")
  long=$(seconds_for 16m "$@")
  awk "BEGIN { exit !($long < 24 * $short) }" ||
    { echo "$*: 2m took ${short}s, but 16m took ${long}s"; exit 1; }
}

for scenario in stall favor fork frame crash honest; do
  expect_linear "$scenario"
done

# Here nothing is proposed until C is back to cast the third vote.
expect_linear stall --hold 1h

# C has a wait that's over the ceiling at every heartbeat, and the leader stays.
expect_linear honest --ceiling 100ms

# The leader is replaced at every heartbeat.
expect_linear honest --ceiling 1ms --log
