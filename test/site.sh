#!/bin/sh
# Runs the built program on the largest sites, and on real files.
set -eu
. "$(dirname "$0")/helpers"

# A day's readings, latest first. Each gives the default delay, so the runs do the same work.
awk 'BEGIN { for (n = 99999; n >= 0; n--) print "link B C 5ms from " n * 864 "ms" }' > day.txt
plain=$(cpu_seconds run_for 20m stall)
mv out plain
day=$(cpu_seconds run_for 20m stall --site day.txt)
cmp plain out
awk "BEGIN { exit !($day < 3 * $plain) }" ||
  { echo "a run took ${plain}s, but ${day}s with a day's readings"; exit 1; }

echo 'link C B down from 0s' >> day.txt
expect_exit 2 "$PROGRAM" stall --site day.txt 2> out
expect_text 'day.txt: line 100001:'

# As many orders, which all miss their deadline.
awk 'BEGIN { for (n = 99999; n >= 0; n--) print "order " n * 100 "us hilltop stop" }' > orders.txt
echo 'deadline hilltop 1ms' >> orders.txt
expect_exit 4 "$PROGRAM" favor --site orders.txt --log > out
expect_text 'Late at hilltop, with a deadline of 1ms: 100000 of 100000.'
expect_text '100000. hilltop #99999 (stop pump)'

# As many in one batch. Harbor's last is urgent, and takes all of its earlier ones along.
awk 'BEGIN { for (n = 0; n < 50000; n++) print "order 1s intake start\norder 1s harbor stop" }' |
  sed '$s/$/ urgent/' > urgent.txt
"$PROGRAM" honest --duration 2s --jitter 0 --site urgent.txt --log > out
expect_text ' 1. harbor #0 (stop pump)'
expect_text ' 50000. harbor #49999 (stop pump, urgent)'
expect_text ' 50001. intake #0 (start pump)'

# Lost output outranks a late order.
echo 'deadline hilltop 1ms' > tight.txt
if [ -w /dev/full ]; then expect_exit 3 "$PROGRAM" honest --site tight.txt > /dev/full 2> out; fi

mkdir folder
expect_exit 2 "$PROGRAM" honest --site folder 2> out
expect_text '"folder"'
