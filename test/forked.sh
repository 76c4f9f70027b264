#!/bin/sh
# A run's time should grow in step with its length, however many orders a fork's branch goes without.
set -eu
. "$(dirname "$0")/helpers"

expect_linear 5 run_for fork --cut B 1s 24h --order-interval 10ms
