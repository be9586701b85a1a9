#!/bin/sh
# Renames a style that many layers use, and then every layer. The argument is the number of layers.
. "$(dirname "$0")/helpers.sh"

count=${1:-100000}

link_style() { gc link "spare$1" other; }
rename_style() { gc rename "s$(($1 - 1))" "s$1"; }

gc init
awk -v count="$count" 'BEGIN {
  print "add screen home\nadd component page home\nadd style s0\nadd style other\nadd style junk"
  for (i = 1; i <= 50; i++) print "add component spare" i " home"
  for (i = 0; i < count; i++) print "add component f" i " page\nlink f" i " s0\nlink f" i " other"
}' | gc apply
gc list | grep -v junk > saved
for number in 1 2 3 4 5; do gc save "v$number"; done

# Marking has yet to get to either style. The limit leaves room for a busy machine, but not for
# reading the layers or the versions in each rename.
gc start > /dev/null
linking=$(time_rounds 50 link_style)
renaming=$(time_rounds 50 rename_style)
[ "$renaming" -le $((3 * linking + 1000)) ] || fail "renames took $renaming ms, and links $linking"
[ "$(gc show s50 | wc -l)" = $((count + 1)) ] || fail "the style has lost links"

awk -v count="$count" 'BEGIN { for (i = 0; i < count; i++) print "rename f" i " layer" i }' | gc apply
[ "$(gc collect --work 100000)" = "freed 1; collection 1 is finished" ]
sed 's/ f/ layer/; s/ s0$/ s50/' saved > renamed
gc list | cmp - renamed
gc drop v1
gc list --in v5 | cmp - saved
[ "$(gc check)" = ok ]
