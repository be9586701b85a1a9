#!/bin/sh
# Renames many layers in a store with a year of versions, and compares it with a copy that has no
# renames. The argument is the number of layers in the store whose versions all hold them.
. "$(dirname "$0")/helpers.sh"

count=${1:-5000}

add_layers() { seq "$1" | sed "s|.*|add component 'Frame &' home|" | gc_on plain apply; }
save_year() { for day in $(seq 365); do gc_on plain save "day$day"; done; }

rename_layers() {
  cp -r plain renamed
  seq "$1" | sed "s|.*|rename 'Frame &' layer-&|" | gc_on renamed apply
  growth=$(($(wc -c < renamed/pages) - $(wc -c < plain/pages)))
  [ "$growth" -lt $(($1 * 150)) ] || fail "$1 renames took $growth bytes"
}

drop_day() { gc_on "$1" drop "day$2"; }
list_last() { gc_on "$1" list --in last > "$1.list"; }

# The limit leaves room for a busy machine, but not for work on each version's names.
compare() {
  for command in drop_day list_last; do
    without=$(time_rounds 10 "$command" plain)
    with=$(time_rounds 10 "$command" renamed)
    [ "$with" -le $((3 * without + 2000)) ] ||
      fail "$command took $with ms, and $without without renames"
  done

  cmp plain.list renamed.list
  gc_on renamed restore last
  gc_on renamed list | cmp - plain.list
  [ "$(gc_on renamed check)" = ok ]
  rm -r plain renamed
}

# Only the last version holds the layers.
gc_on plain init
gc_on plain add screen home
save_year
add_layers 100000
gc_on plain save last
rename_layers 100000
compare

# Every version holds them.
gc_on plain init
gc_on plain add screen home
add_layers "$count"
save_year
gc_on plain save last
rename_layers "$count"
compare
