#!/bin/sh
# Runs the built program, $PROGRAM, in an empty folder.
set -eu
. "$(dirname "$0")/helpers"

# Runs a scenario, in which every order has to be committed.
simulate() {
  "$PROGRAM" "$@" > out
  expect_all_committed
}

for scenario in stall favor fork crash; do
  simulate "$scenario"
  expect_text 'B replaces A'
  expect_text 'With measured limits: 1 replacement'
done

for scenario in frame honest; do
  simulate "$scenario"
  expect_text 'With measured limits: 0 replacements'
done

# A long run, a busy one, and one in which no quorum can be reached for five minutes.
simulate stall --duration 10m --from 5m
expect_text 'With measured limits: 1 replacement'
simulate favor --order-interval 200us
expect_text 'With measured limits: 1 replacement'
simulate crash --faulty C --cut D 5s 305s --duration 6m

# A remote site shelters a staller, until there's a ceiling.
simulate stall --far C 200ms --hold 1100ms --duration 1m
expect_text 'With measured limits: 0 replacements'
simulate stall --far C 200ms --hold 1100ms --duration 1m --ceiling 100ms
expect_text 'With measured limits and a ceiling of 100ms: 1 replacement'

# A ceiling that the network can't meet, for ten minutes.
simulate frame --delay 300ms --timeout 5s --duration 10m --ceiling 100ms

expect_exit 2 "$PROGRAM" stall --loss 101 2> out
expect_text '--loss'

# Exit code 3 is only for a report that's lost.
if [ -w /dev/full ]; then expect_exit 101 "$PROGRAM" --help > /dev/full 2> out; fi
