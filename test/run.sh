#!/bin/sh
# Tries the built program, $PROGRAM, on real files. It runs in an empty folder.
set -eu

# Runs a command on the store, and compares what it prints.
expect_output() {
  expected=$1
  shift
  actual=$("$PROGRAM" db "$@")
  [ "$actual" = "$expected" ] || { echo "$*: expected '$expected', but got '$actual'"; exit 1; }
}

expect_output '' init
expect_output '' add screen home
expect_output '' add component card home
expect_output 'component card
  <- home' show card
