#!/bin/sh
# Keeps twenty versions of a large design. The argument is the number of objects.
. "$(dirname "$0")/helpers.sh"

count=${1:-200000}

# The objects are one long chain from the screen "far", and each has a random link backward. An old
# theme, which much other garbage uses, links to them too, so a search backward could wander.
gc init
awk -v count="$count" 'BEGIN {
  srand(1)
  print "add screen near\nadd screen far\nadd component theme\nadd component o0 far"
  for (i = 1; i < count; i++) {
    print "add component o" i " o" (i - 1) "\nlink o" i " o" int(rand() * i) "\nlink theme o" i
    if (i % 10 == 0) print "add component old" i "\nlink old" i " theme"
  }
}' | gc apply
garbage=$(((count - 1) / 10 + 1))
head -c 10000000 /dev/urandom > picture
gc put o1 < picture
gc list | grep -v -e ' old' -e ' theme' > expected

# The versions are saved during marking.
size=$(wc -c < db/pages)
gc start > /dev/null
gc save v1
gc collect > /dev/null
gc status | grep -qx "freed by this collection: $garbage" || fail "wrong count: $(gc status)"
gc start > /dev/null
for number in $(seq 2 20); do
  echo "draft $number" | gc put o2
  gc save "v$number"
done
[ "$(gc versions | tail -n 1)" = "v20: screens 2, objects $((count + 2))" ] || fail "$(gc versions)"
[ $(($(wc -c < db/pages) - size)) -lt $((20 * count * 40)) ] || fail "the versions take too much room"

# A hundred edits and steps stay within the time that's allowed for one command.
timeout 60 sh -ec 'for i in $(seq 50); do
  "$PROGRAM" db add style "new$i" "o$i"
  "$PROGRAM" db step
done' > /dev/null || fail "edits and steps are slow"
gc collect > /dev/null

# Every link of the chain is cut, and then comes back during marking.
cut_chain() {
  awk -v count="$count" 'BEGIN { for (i = 1; i < count; i++) print "unlink o" (i - 1) " o" i }' |
    gc apply
  gc retire far
  gc put o1 < /dev/null
  gc start > /dev/null
}

for screen in '' far; do
  cut_chain
  [ "$(gc why "o$((count - 1))")" = "o$((count - 1)) is kept: version v1 holds o$((count - 1))" ]
  gc restore v7 $screen
  [ "$(gc why "o$((count - 1))" | wc -w)" = $((2 * count + 5)) ] || fail "the chain isn't back"
  [ "$(gc get o2)" = "draft 7" ]
  gc get o1 | cmp - picture
  gc collect --work 100000 > /dev/null
done
gc list --in v1 | cmp - expected
gc list | cmp - expected

# A new version goes in the room that a dropped one left.
size=$(wc -c < db/pages)
gc start > /dev/null
gc drop v1
gc save v21
[ $(($(wc -c < db/pages) - size)) -lt 100000 ] || fail "the file grew although it had free pages"
[ "$(gc check)" = ok ]
