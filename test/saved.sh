#!/bin/sh
# Has changes fail once they're saved.
. "$(dirname "$0")/helpers.sh"

expect_saved() {
  expected=$1
  shift
  code=0
  "$@" 2> message || code=$?
  [ "$code" = "$expected" ] || fail "$* exited with $code"
  grep -q '; the change was saved$' message || fail "$* said: $(cat message)"
}

gc init
gc add screen home
gc add style photo home
head -c 500000 /dev/zero | gc put photo
gc save v1

# The journal fits under this limit, but the file can't grow.
put_with_limit() (
  ulimit -f $(($(wc -c < db/pages) / 512))
  try_gc put home < picture
)
head -c 50000 /dev/urandom > picture
expect_saved 3 put_with_limit
gc get home | cmp - picture

# These print once their change is saved. Nobody reads the pipe on descriptor 4.
mkfifo pipe
exec 3<> pipe 4> pipe 3<&-
to_full_disk() { try_gc "$@" > /dev/full; }
to_closed_pipe() { try_gc "$@" >&4; }

for output in "3 to_full_disk" "141 to_closed_pipe"; do
  printf 'rename photo old\nadd style photo\n' | gc apply
  for command in "restore v1" start "step --work 1" collect; do expect_saved $output $command; done
  [ "$(gc list)" = "$(printf 'screen home\nstyle photo')" ]
done

# A restore that has nothing to print doesn't fail.
to_closed_pipe restore v1
to_full_disk restore v1
[ "$(gc check)" = ok ]
