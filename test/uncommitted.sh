#!/bin/sh
# A run's time should grow in step with its length, however many blocks are left uncommitted.
set -eu
. "$(dirname "$0")/timing"

# Each leader's block is locked, and the timeout removes the leader before it's committed. Orders are
# few, so that the time goes on those blocks.
expect_linear 20 honest --delay 300ms --timeout 100ms --order-interval 2s
grep -qF uncommitted out
expect_linear 24 honest --delay 1s --order-interval 2s
grep -qF uncommitted out
