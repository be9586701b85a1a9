# Reviews

## 2027-01-07, at 2784a4c (after `rename`)
**No bug found.**

### What I tried, with the built program
- 200 random runs of edits, batches, renames, swaps, versions and steps, about 150,000 commands in
  all. Each agreed with a separate model that I wrote from the spec, the tickets and NOTES.md.
- Odd names: emoji, Unicode blanks, quotes, `#`, a leading dash and 100,000 bytes. Each that was
  accepted came back the same through `list`, a shell and `apply`.
- 126 real kills during batches of renames, `save`, `restore`, `drop` and `collect`. Four renames at
  once to one name, beside three collectors. Closed streams, a full output, and a `pages` that
  can't grow.
- A store that's cut short, replaced while a command waits, reached through a link, inside another
  or piped into itself. Stores from two earlier builds, in the middle of a collection.
- A chain of 200,000 objects, renamed, saved, restored and dropped during marking. 200 versions of
  20,000 objects. Contents of 1.2 GB. The slowest command that I timed took 7 s.

### For the owner to decide
README.md or NOTES.md allows each of these, but each could hurt a user. The worst comes first.

1. **After a rename, `restore VERSION SCREEN` can overwrite another screen's unsaved work.** Save v1
   with screens `home` and `draft`. Run `rename home old-home` and `rename draft home`, and `put` new
   contents in both. `restore v1 home` then prints nothing and exits with 0. Today's `home` is
   unchanged, and `old-home` has lost its new contents for good. The ticket says "OLD no longer finds
   it", and only NOTES.md (open question 1) says that `restore` prefers the saved name. Should it be
   refused when the name means one object in the version and another today?
2. **`why` and `--in` can mean different objects by one name.** Save v1, swap the names `light` and
   `dark`, and unlink `light`. `why light` says "version v1 holds light", but `get light --in v1`
   prints the other style's contents. No command says which saved name goes with which of today's.
3. **A journal from another copy can silently undo an edit.** Copy a store. Leave a journal in one
   copy, by a commit that fails, and run `rename h home` in the other. With that journal copied
   beside its `pages`, `list` shows `h` again, and `check` prints "ok". A sync tool that merges two
   machines' folders could do this.
4. **An edit that fails with exit code 3 may have been made, and its message doesn't say so.** Once
   `pages` couldn't grow, `rename a b` printed only "it's too large". A retry was refused with
   "there's no object named a". A retry of a batch that swaps two names would swap them back.
5. **An unquoted `#` cuts a line of `apply` short, as in a shell.** `rename x Button #2` names it
   `Button`. `add component Frame #12 home` adds `Frame` with no link, and the next collection
   frees it.
6. **A stale page in a store from before the ledger is accepted for good.** With its page of contents
   put back from before a `put`, a rename succeeds, `get` prints the older contents, and `check`
   prints "ok".
7. **A leftover journal isn't private.** With `pages` at mode 600, a failed `put` left its contents
   in a journal at mode 644.
8. **The previous build calls a sound store "damaged"** once a held object has been renamed, even
   after the version is dropped. That could lead someone to put an older backup over it.
