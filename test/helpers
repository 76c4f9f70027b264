# What the scripts share. A run leaves its output in the file `out`.

expect_text() {
  grep -qF -- "$1" out || { echo "expected '$1', but got: $(head -n 50 out)" >&2; exit 1; }
}

expect_all_committed() {
  if grep -F uncommitted out >&2; then exit 1; fi
}

# expect_exit CODE COMMAND...
expect_exit() {
  wanted=$1
  shift
  code=0
  "$@" || code=$?
  [ "$code" = "$wanted" ] || { echo "$*: exited with $code, not $wanted" >&2; exit 1; }
}

# run_for LENGTH ARGUMENT...
run_for() {
  length=$1
  shift
  "$PROGRAM" "$@" --duration "$length" > out
}

# Prints the CPU seconds that a command takes.
cpu_seconds() {
  ("$@"; times) > used
  awk 'NR == 2 { split($1, part, /[ms]/); print part[1] * 60 + part[2] }' used
}

# expect_linear MINUTES RUNNER ARGUMENT...
#
# Compares a run of this many minutes with one that's eight times as long. If the time grew with the
# square of the length, the ratio would be near 64. RUNNER is run_for, or is called as that is.
expect_linear() {
  minutes=$1
  runner=$2
  shift 2
  short=$(cpu_seconds "$runner" "${minutes}m" "$@")
  long=$(cpu_seconds "$runner" "$((8 * minutes))m" "$@")
  awk "BEGIN { exit !($long < 24 * $short) }" ||
    { echo "$*: ${minutes}m took ${short}s, but $((8 * minutes))m took ${long}s" >&2; exit 1; }
}
