#!/bin/sh
# A run's time should grow in step with its length, however many blocks are left uncommitted.
set -eu
. "$(dirname "$0")/helpers"

# Each leader's block is locked, and the timeout removes the leader before it's committed. Orders are
# few, so that the time goes on those blocks.
expect_linear 20 run_for honest --delay 300ms --timeout 100ms --order-interval 2s
expect_text uncommitted
expect_linear 24 run_for honest --delay 1s --order-interval 2s
expect_text uncommitted

# The same with no jitter, and with a faulty replica and loss.
expect_linear 8 run_for honest --delay 200ms --timeout 1ms --jitter 0 --order-interval 1s
expect_linear 12 run_for stall --hold 24h --delay 300ms --timeout 10ms --loss 5 --order-interval 1s

# One leader goes on proposing with no quorum, and a follower keeps asking for the blocks it missed.
expect_linear 4 run_for crash --loss 10 --cut C 5s 24h
