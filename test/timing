# Helpers for the scripts that check how a run's time grows.

# The CPU seconds that a run of this many minutes takes.
seconds_for() {
  minutes=$1
  shift
  ("$PROGRAM" "$@" --duration "${minutes}m" > out; times) > used
  awk 'NR == 2 { split($1, part, /[ms]/); print part[1] * 60 + part[2] }' used
}

# Compares a run of this many minutes with one that's eight times as long. If the time grew with the
# square of the length, the ratio would be near 64.
expect_linear() {
  length=$1
  shift
  short=$(seconds_for "$length" "$@")
  long=$(seconds_for $((8 * length)) "$@")
  awk "BEGIN { exit !($long < 24 * $short) }" ||
    { echo "$*: ${length}m took ${short}s, but $((8 * length))m took ${long}s"; exit 1; }
}
