#!/bin/sh
# Runs README.md's example, and then puts and gets large contents.
. "$(dirname "$0")/helpers.sh"

# Runs a command on the store, and compares what it prints.
expect_output() {
  expected=$1
  shift
  actual=$(gc "$@")
  [ "$actual" = "$expected" ] || fail "$*: expected '$expected', but got '$actual'"
}

expect_output '' init
expect_output '' apply <<END
add screen home
add screen settings
add component card settings
add style blue card
add component old-menu
add component old-item old-menu
link old-item old-menu
END
expect_output 'collection 1 is marking' start
expect_output 'freed 0; collection 1 is marking' step --work 4
expect_output '' move card settings home
expect_output 'freed 2; collection 1 is finished' collect
expect_output 'blue is kept: screen home -> card -> blue' why blue
expect_output 'component card
  -> blue
  <- home' show card
expect_output '' save v1
expect_output '' unlink card blue
expect_output 'blue is kept: version v1 holds blue' why blue
expect_output '' restore v1 home
expect_output 'blue is kept: screen home -> card -> blue' why blue
expect_output '' rename blue navy
expect_output 'navy is kept: screen home -> card -> navy' why navy
expect_output 'style blue
  <- card' show blue --in v1

# Contents come back byte for byte. The larger take more pages than the cache's 4,096, so it fills
# while they're read, and while the store is checked.
for size in 3000000 30000000; do
  head -c "$size" /dev/urandom > picture
  expect_output '' put card < picture
  gc get card | cmp - picture
done
expect_output '' add style old-photo
expect_output '' put old-photo < picture
expect_output ok check
expect_output 'freed 1; collection 2 is finished' collect --work 1000000
gc get card | cmp - picture
expect_output ok check
