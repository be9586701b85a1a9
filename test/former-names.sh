#!/bin/sh
# Renames many layers in a store with a year of versions, with the built program, $PROGRAM, and
# compares it with a copy that has no renames. The argument is the number of layers in the store
# whose versions all hold them. It runs in an empty folder.
set -eu

count=${1:-5000}

fail() { echo "$1" >&2; exit 1; }
gc() { timeout 60 "$PROGRAM" "$@" || fail "$* failed, or took over a minute"; }

add_layers() { seq "$1" | sed "s|.*|add component 'Frame &' home|" | gc plain apply; }
save_year() { for day in $(seq 365); do gc plain save "day$day"; done; }

rename_layers() {
  cp -r plain renamed
  seq "$1" | sed "s|.*|rename 'Frame &' layer-&|" | gc renamed apply
  growth=$(($(wc -c < renamed/pages) - $(wc -c < plain/pages)))
  [ "$growth" -lt $(($1 * 150)) ] || fail "$1 renames took $growth bytes"
}

# Prints how many milliseconds its command takes on a store, for the days 1 to 10.
time_ten() {
  began=$(date +%s%N)
  for day in $(seq 10); do "$1" "$2" "$day"; done
  echo $((($(date +%s%N) - began) / 1000000))
}

drop_day() { gc "$1" drop "day$2"; }
list_last() { gc "$1" list --in last > "$1.list"; }

# The limit leaves room for a busy machine, but not for work on each version's names.
compare() {
  for command in drop_day list_last; do
    without=$(time_ten "$command" plain)
    with=$(time_ten "$command" renamed)
    [ "$with" -le $((3 * without + 2000)) ] ||
      fail "$command took $with ms, and $without without renames"
  done

  cmp plain.list renamed.list
  gc renamed restore last
  gc renamed list | cmp - plain.list
  [ "$(gc renamed check)" = ok ]
  rm -r plain renamed
}

# Only the last version holds the layers.
gc plain init
gc plain add screen home
save_year
add_layers 100000
gc plain save last
rename_layers 100000
compare

# Every version holds them.
gc plain init
gc plain add screen home
add_layers "$count"
save_year
gc plain save last
rename_layers "$count"
compare
