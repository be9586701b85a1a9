# What the scripts in this folder share. Each runs in an empty folder, with the built program's path
# in $PROGRAM. This file has no #! line, so it isn't run as a test itself.
set -eu

# The seconds that a command may take. That leaves room for a slow machine, but not for work that
# grows faster than the design.
time_limit=${TIME_LIMIT:-60}

fail() { echo "$1" >&2; exit 1; }

# try_gc_on STORE COMMAND... runs a command that may fail, and returns its exit code.
try_gc_on() { timeout "$time_limit" "$PROGRAM" "$@"; }

# gc_on STORE COMMAND... runs one that has to succeed.
gc_on() { try_gc_on "$@" || fail "$* failed, or took over $time_limit s"; }

# The same, on the store "db".
try_gc() { try_gc_on db "$@"; }
gc() { gc_on db "$@"; }

# time_rounds COUNT COMMAND... runs the command with each number from 1 to COUNT as its last
# argument, and prints how many milliseconds that took.
time_rounds() {
  rounds=$1
  shift
  began=$(date +%s%N)
  for round in $(seq "$rounds"); do "$@" "$round"; done
  echo $((($(date +%s%N) - began) / 1000000))
}
