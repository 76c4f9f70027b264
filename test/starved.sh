#!/bin/sh
# A run's time should grow in step with its length, however many orders a leader goes without.
set -eu
. "$(dirname "$0")/helpers"

# The leader never takes hilltop's orders, and keeps its place by the timeout or by a down link.
echo 'link B C down from 1s' > down.txt
expect_linear 6 run_for favor --hold 24h --timeout 24h --order-interval 50ms
expect_text uncommitted
expect_linear 6 run_for favor --hold 24h --site down.txt --order-interval 50ms
expect_text uncommitted

# The same through an outage, with loss, so that the leader hears of some orders out of turn.
expect_linear 8 run_for favor --hold 24h --cut C 1s 24h --loss 10

# Every wait is over a long limit, and is remembered for as long as that limit.
expect_linear 2 run_for favor --hold 24h --timeout 5m --site down.txt
