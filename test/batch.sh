#!/bin/sh
# Applies a large batch during marking.
. "$(dirname "$0")/helpers.sh"

count=50000

# Each style is four links below the screen. An old theme, which much other garbage uses, links to
# all of them too, so a search backward from any style wanders through that garbage.
gc init
awk -v count="$count" 'BEGIN {
  print "add screen home\nadd component old-theme"
  for (i = 0; i < count; i++) {
    print "add component old" i "\nlink old" i " old-theme"
    print "add component panel" i " home\nadd component card" i " panel" i
    print "add component button" i " card" i "\nadd style s" i " button" i "\nlink old-theme s" i
  }
}' | gc apply

gc start > /dev/null
awk -v count="$count" 'BEGIN { for (i = 0; i < count; i++) print "link home s" i }' | gc apply
[ "$(gc collect)" = "freed $((count + 1)); collection 1 is finished" ]
[ "$(gc check)" = ok ]
