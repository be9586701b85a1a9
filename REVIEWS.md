# Reviews

## 2027-01-07, at 2784a4c (after `rename`)
**No bug found.**

### What I tried, with the built program
- 200 random runs of edits, batches, renames, swaps, versions and steps, about 150,000 commands in
  all. Each agreed with a separate model that I wrote from the spec, the tickets and NOTES.md.
- Odd names: emoji, Unicode blanks, quotes, `#`, a leading dash and 100,000 bytes. Each that was
  accepted came back the same through `list`, a shell and `apply`.
- 126 real kills during batches of renames, `save`, `restore`, `drop` and `collect`. Four renames at
  once to one name, beside three collectors. Closed streams, a full output, and a `pages` that
  can't grow.
- A store that's cut short, replaced while a command waits, reached through a link, inside another
  or piped into itself. Stores from two earlier builds, in the middle of a collection.
- A chain of 200,000 objects, renamed, saved, restored and dropped during marking. 200 versions of
  20,000 objects. Contents of 1.2 GB. The slowest command that I timed took 7 s.

### For the owner to decide
README.md or NOTES.md allows each of these, but each could hurt a user. The worst comes first.

1. **After a rename, `restore VERSION SCREEN` can overwrite another screen's unsaved work.** Save v1
   with screens `home` and `draft`. Run `rename home old-home` and `rename draft home`, and `put` new
   contents in both. `restore v1 home` then prints nothing and exits with 0. Today's `home` is
   unchanged, and `old-home` has lost its new contents for good. The ticket says "OLD no longer finds
   it", and only NOTES.md (open question 1) says that `restore` prefers the saved name. Should it be
   refused when the name means one object in the version and another today?
2. **`why` and `--in` can mean different objects by one name.** Save v1, swap the names `light` and
   `dark`, and unlink `light`. `why light` says "version v1 holds light", but `get light --in v1`
   prints the other style's contents. No command says which saved name goes with which of today's.
3. **A journal from another copy can silently undo an edit.** Copy a store. Leave a journal in one
   copy, by a commit that fails, and run `rename h home` in the other. With that journal copied
   beside its `pages`, `list` shows `h` again, and `check` prints "ok". A sync tool that merges two
   machines' folders could do this.
4. **An edit that fails with exit code 3 may have been made, and its message doesn't say so.** Once
   `pages` couldn't grow, `rename a b` printed only "it's too large". A retry was refused with
   "there's no object named a". A retry of a batch that swaps two names would swap them back.
5. **An unquoted `#` cuts a line of `apply` short, as in a shell.** `rename x Button #2` names it
   `Button`. `add component Frame #12 home` adds `Frame` with no link, and the next collection
   frees it.
6. **A stale page in a store from before the ledger is accepted for good.** With its page of contents
   put back from before a `put`, a rename succeeds, `get` prints the older contents, and `check`
   prints "ok".
7. **A leftover journal isn't private.** With `pages` at mode 600, a failed `put` left its contents
   in a journal at mode 644.
8. **The previous build calls a sound store "damaged"** once a held object has been renamed, even
   after the version is dropped. That could lead someone to put an older backup over it.

## 2027-01-07, at c44680c (second review, of the same code)
**One bug found, of time and room.** I saw no lost data and no wrong answer.

### Bug: after many renames, dropping old versions takes minutes, and gigabytes of memory
Keep a version a day for a year, import 100,000 layers, give them their real names, and drop the
oldest month:

    designgc db init
    designgc db add screen home
    for i in $(seq 365); do designgc db save day$i; done
    seq 100000 | sed "s|.*|add component 'Frame &' home|" | designgc db apply
    designgc db save imported
    seq 100000 | sed "s|.*|rename 'Frame &' layer-&|" | designgc db apply
    designgc db drop day1
    time for i in $(seq 2 31); do designgc db drop day$i; done

**The right answer** is that the drops take about as long as they do without the renames, and that
the file grows by a few megabytes. Each dropped version holds just `home`, which was never renamed,
and only `imported` holds any layer.

**What the program did:**

| | Without the renames | With them |
|-|-|-|
| The 30 drops | 0.08 s | 3 min 40 s |
| One drop, while all other commands wait | under 0.01 s, in 1 MB of memory | 7 s, in 2.4 GB |
| `get home --in imported` | 0.02 s | 2.3 s |
| The size of `pages`, which never shrinks | 12 MB | 822 MB |

The renames themselves took 2.4 GB of memory. With 1,000 versions, the file was 2 GB, and one drop
took 20 s and 6 GB.

It also happens when every version holds every layer. With 365 versions of 20,000 layers, named like
`Checkout / Payment / Frame 12` and each renamed once, the 30 drops went from 1.4 s to 97 s, and the
file from 173 MB to 542 MB.

The ticket's figures are for twenty versions, but nothing limits their number. README.md says that a
former name is kept "for each version", and doesn't mention any cost to `drop`.

### What else I tried, with the built program
- 80 random runs against my own model, about 100,000 commands. They had names with equal CRC-32C,
  names and contents on each side of the 1,000-byte pieces, and 927 commits that failed after their
  journal was saved, with more work on top. Then 800 flipped bits, zeroed pages and misplaced pages.
- A 4.8 GB store, large enough for the ledger's third level, with a `put` of 2.3 GB that was killed
  and left a 3.2 GB journal. Then `save`, `restore`, `drop`, `collect` and `check` on it.
- `put` cut off by Ctrl-C, SIGTERM or a terminal's hangup, or reading a folder or a non-blocking
  pipe. A kill while the journal is being saved.
- Sixteen editors beside two collectors, on 200,000 objects. No edit took over 0.3 s.
- Empty arguments, names that look like options, the limits of `--work`, odd paths to a store, and
  batches with other line endings or a byte order mark.

### For the owner to decide
These add to the eight above. The worst comes first.

1. **One damaged page can stop all collection, with no way to repair it.** Flip a bit in a garbage
   object's contents. Every `collect` then fails with exit code 3, and `start` is refused. Flip one
   in today's contents of an object, and both `put` and `restore` fail, though `get --in` still
   prints the version's sound copy. Rule 7 allows this. Should damaged contents be replaceable?
2. **`apply` can take a line differently than it was meant, and exit with 0.** A name with a leading
   dash needs `--` on the command line, but in a batch `--` is itself a name: `add style -- home`
   adds a style named `--`. A batch whose lines end in a bare CR, and whose first is a comment, is
   skipped whole.
3. **A backup by hard links isn't one.** After `cp -al db backup`, a `put` in `db` changes `backup`
   too. README.md says only "copy the whole folder".
4. **Suspending `collect` with Ctrl-Z can hold up every other command,** even `status`. After 10 s,
   the one that's waiting prints a message that says to end the other run.
5. **A store's path can't end in `/.`.** `designgc db/. list` fails with "an invalid path", though
   `.` and `db/` work.
