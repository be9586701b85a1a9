#!/bin/sh
# Collects a large design while it's edited and killed for real. The argument is the number of
# objects.
. "$(dirname "$0")/helpers.sh"

count=${1:-60000}
live=$((count * 2 / 3))
garbage=$((count - live))

# The live objects are one long chain from the screen "far", and all use one style. The garbage is
# one large circle. Every object also has a random link: backward if it's live, or else anywhere.
awk -v count="$count" -v live="$live" 'BEGIN {
  srand(1)
  print "add screen near\nadd screen far\nadd style base far\nadd component o0 far"
  for (i = 1; i < count; i++) print "add component o" i (i == live ? "" : " o" (i - 1))
  print "link o" (count - 1) " o" live
  for (i = 0; i < count; i++) {
    print "link o" i " base"
    print "link o" i " o" int(rand() * (i < live ? i : count))
  }
}' > edits
gc init
gc apply < edits
gc list | sed -n "1,$((live + 3))p" > expected
[ "$(gc why "o$((live - 1))" | wc -w)" = $((2 * live + 5)) ] || fail "why didn't give the chain"

# Edits get their turn beside a collector that never pauses. Each one moves the only link to the
# rest of the chain onto a screen that marking has passed.
gc start > /dev/null
gc step --work 20 > /dev/null
"$PROGRAM" db collect --work 1 > /dev/null &
collector=$!
trap 'kill -9 "$collector" 2> /dev/null' EXIT
for part in 9 8 7 6 5; do
  at=$((live * part / 10))
  timeout 60 "$PROGRAM" db move "o$at" "o$((at - 1))" near
done
gc status | grep -q marking || fail "the edits waited for marking to end"
kill -9 "$collector"
wait "$collector" 2> /dev/null || true
trap - EXIT

if try_gc link near "o$live" 2> refusal; then fail "garbage was linked during a collection"; fi
grep -q 'is being freed' refusal

# The collector is killed every so often, until it has finished. A slow machine gets longer turns.
kills=0
until gc status | grep -q finished; do
  code=0
  { timeout -s KILL "$((kills / 100)).2" "$PROGRAM" db collect > /dev/null; } 2> /dev/null || code=$?
  [ "$code" = 0 ] || [ "$code" = 137 ] || fail "collect exited with $code"
  kills=$((kills + 1))
  [ "$kills" -lt 1000 ] || fail "the collection makes no progress"
done

gc list | cmp - expected
gc status | grep -qx "freed by all collections: $garbage" || fail "wrong count: $(gc status)"
[ "$(gc check)" = ok ]

# New objects go in the pages that were freed.
size=$(wc -c < db/pages)
awk -v count=$((garbage / 10)) 'BEGIN { for (i = 0; i < count; i++) print "add style s" i " near" }' |
  gc apply
[ "$(wc -c < db/pages)" = "$size" ] || fail "the file grew although it had free pages"
