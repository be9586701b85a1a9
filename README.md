# designgc

A paged object store for one enormous design file. Its screens, components and styles link to one
another, often in circles. A mark-and-sweep collector frees what's no longer in use, in small
durable steps, so you can keep editing while it runs and kill it at any time. Save the design as a
named version, and you can get it back later, whole or one screen at a time.

Build it with `stet build -o designgc`, and put it on your PATH.

    $ designgc db init
    $ designgc db apply <<END
    add screen home
    add screen settings
    add component card settings
    add style blue card
    add component old-menu
    add component old-item old-menu
    link old-item old-menu
    END
    $ designgc db start
    collection 1 is marking
    $ designgc db step --work 4
    freed 0; collection 1 is marking
    $ designgc db move card settings home
    $ designgc db collect
    freed 2; collection 1 is finished
    $ designgc db why blue
    blue is kept: screen home -> card -> blue
    $ designgc db save v1
    $ designgc db unlink card blue
    $ designgc db why blue
    blue is kept: version v1 holds blue
    $ designgc db restore v1 home
    $ designgc db rename blue navy

## Commands
Each is run as `designgc STORE COMMAND`, where STORE is a folder.

| Command | What it does |
|-|-|
| `init` | Makes an empty store |
| `add KIND NAME [FROM]` | Adds a `screen`, `component` or `style`, with a link to it from FROM |
| `link FROM TO`, `unlink FROM TO` | Adds or removes a link |
| `move NAME FROM TO` | Replaces FROM's link to NAME with one from TO |
| `retire SCREEN` | Turns a screen into an ordinary component |
| `rename OLD NEW` | Gives an object a name that no other has. It keeps its kind, contents and links |
| `apply` | Makes the edits on standard input, one on each line, or none of them. A line that begins with `#` is a comment |
| `put NAME`, `get NAME` | Replaces an object's contents with standard input, or prints them |
| `start` | Starts a collection |
| `step [--work N]` | Does up to N units of its work, 1,000 by default. A unit deals with one link, one object or 1,000 bytes of contents |
| `collect [--work N]` | Steps to the end of the running collection, or of a new one. Other commands get their turn between steps |
| `why NAME` | Explains why an object was kept, by a shortest chain of links from a screen, or else from a held object, with the oldest version that holds it |
| `status`, `list`, `show NAME` | Prints the progress and counts, every object, or one object's links |
| `save VERSION` | Records every object that a screen reaches, with its name, kind, contents and outgoing links. The version *holds* those objects |
| `versions` | Prints each version and its counts, oldest first |
| `list`, `show` or `get` with `--in VERSION` | Answers as if the store had only what that version recorded, with the names of that time |
| `restore VERSION` | Gives each object that it holds its recorded name, kind, contents and outgoing links, and retires any other screen |
| `restore VERSION SCREEN` | Brings back one screen, and leaves shared objects as they are |
| `drop VERSION` | Forgets a version |
| `check` | Reads the whole store and its versions, and reports any damage, including marks or a work list that would mislead the collector |

An object is *in use* if a screen or a held object reaches it by today's links. A collection frees
exactly the objects that weren't in use when it started. While it runs, an edit of one of those is
refused. Link a new object as you add it, or in the same `apply`, since the next collection to start
would otherwise free it.

When you restore one screen, today's other screens are *shared*, and so is whatever they reach
without passing through that screen. The recorded links are followed from it as far as any shared
object, and each other object on the way gets its recorded contents and outgoing links. The screen
becomes a screen again if it was retired, and no other kind changes.

A rename doesn't change a version, so `--in` still uses the names that it was saved with. Either
kind of `restore` gives each object that it brings back its saved name. If an object that isn't
brought back has that name, it gives way, unless it's shared, and then the restored one does. The
one that gives way becomes NAME-N, with the smallest N from 2 that's free after the restore. If that
changes its name, `restore` prints `renamed OLD to NEW`, in `list` order.

SCREEN is the screen's saved name or today's. It's refused if it names one object in the version and
another today.

The exit code is 1 if a command is refused, which changes nothing, and 2 for a wrong command line.
It's 3 if a file can't be used or is damaged. The message then ends with "the change was saved" if
it stands, or with "the change may have been saved" if that can't be known. Otherwise nothing was
changed. A change is never saved in part, though `collect` keeps the steps that it has done.

## How it works
- The file `pages` has 4 KB pages with checksums. They hold B+ trees of the objects, their links in
  both directions, the marks and the work list. Freed pages are reused, so the file never shrinks.
- A ledger in the same file has the checksum that each page was last committed with, and the header
  has the ledger's. So a page that's left over from another commit is reported as damage. A store
  that's put back whole is just an earlier store.
- Each edit or step is saved as the file `journal` before any page is overwritten. A journal that's
  left by a crash is part of the store, so copy the whole folder, between commands, to a new place.
- Commits are numbered, and a journal that's older or newer than `pages` is reported as damage. A
  copy made over another can leave one. Move it out of the folder, and run `check`.
- During marking, an edit first marks both ends of its link. It searches backward from an unmarked
  end for a marked object, and if there's none, that end is garbage. The search is usually short,
  but can cover everything that leads to the object. `apply` does as much marking as it does
  searching, so a large batch can't repeat a long search for each of its edits.
- Marking starts from one list of the screens and the held objects, so more versions of the same
  objects don't slow it. `save`, `restore` and `drop` change that list and the links as edits do.
- A version has each object's kind and links, and names an *edition* of its contents. A `put` writes
  a new edition beside any that are held, and `restore` only switches between them. `drop` frees
  those that only its version held. Small ones share pages, so their room goes to their neighbors.
- Links and versions refer to objects by number, so a rename rewrites none of them. If the object is
  held, its former name is kept once, for all the versions that there are, and `drop` and `--in`
  look only at the names of their own version's objects. During marking, a rename marks its object
  as a link would.

On a million objects with 2.7 million random links, a 99 MB file, an edit or a `why` took a few
milliseconds, and a whole collection took 73 s in 11 MB of memory. Importing them with one `apply`
took 41 s and 350 MB, since a transaction is held in memory.

On 200,000 objects with two links each, `save`, `restore` and `drop` took up to 2 s, and a version
took 6.5 MB. With twenty versions, an edit or a step still took a few milliseconds. `--in` reads the
whole version, in 60 ms, and `why` of an object that no screen reaches may read each one.

With twenty versions, renaming a style that 200,000 layers use took 4 ms, as a link to it did.
With 365 versions of 20,000 layers, renaming every layer in one `apply` took 0.4 s and 0.6 MB of the
file. A `drop` then took 0.07 s, up from 0.04 s, and `--in` took 0.04 s.

## What's proved, and what's tested
**The collector.** These are proved of its own code, for any mix of link edits, new objects and
steps, when it runs on plain sets in memory. They're about calls that don't panic.
- An object in use is never freed, and the collector takes none of its contents or outgoing links.
  When a collection ends, everything that wasn't in use at its start is gone. The freed counts rise
  by exactly the number of objects that it removes (src/guarantees.stet).
- Nothing else is freed: an object that was in use at the start, or is newer, lasts through that
  collection (src/only_garbage.stet).
- A collection ends if it's given enough steps, whatever is edited meanwhile. The proved bound is
  loose, about the square of the number of objects ever added (src/progress.stet).
- The collector refuses an edit of a link only if it's going to free one of the two objects. The
  marking that the edit does first changes no link or contents, nor which objects are freed. This is
  proved of a short copy of the edit, and the real one is proved to make the same calls
  (src/fair_edits.stet).
- The chain that `why` finds really leads to the object from a screen, or failing that from a held
  object. If it finds none, there's none (src/reasons.stet).

These proofs assume that the marks, the counts and the work list are in order. That's proved of a
new store, and after each of the collector's operations. `check` tests it in a real store, by an
audit that's proved to pass exactly the stores that are in order. Three things that they rely on are
only tested:
- The commands keep a correct list of the screens and held objects. That list is all that tells the
  collector what a version needs.
- The collector's state is saved with each change.
- `check` gives the audit a true copy of the store.

**The commands.** The next three lists are proved of the program as it's built. Apart from the
searches and the choice of names, they say which reads and writes a command may ask for, and in what
order. That those find the right object and store the right bytes is only tested.

*Versions*
- Restoring one screen picks the objects to bring back, and never picks or renames a shared one. It
  changes no other object's contents or outgoing links, and no kind but that screen's
  (src/snapshot.stet). If a lookup of the name that you gave finds an object today, it starts from
  no other. That it finds the screen by its saved name, reads today's links correctly and brings
  back all that it should is only tested.
- The search that `save` and that restore use finds all that the links lead to, and nothing else.
  That `save` then records it all is only tested.
- `put`, `restore` and `drop` overwrite or free contents only after reading that no version holds
  them. Keeping count of what versions hold is only tested.
- Only `save` adds a version, and only `drop` removes one. Neither they nor `restore` take a step of
  a collection, which is what frees objects.

*Names*
- No two objects have the same name. What's proved is that `add` and `rename` give a name only after
  a lookup has found it free. That the lookup misses no name is only tested.
- The names that a restore chooses are unique, if today's and the version's are. Each object that's
  brought back gets its saved name unless a shared one has it, and any other keeps its name unless
  that's one of those (src/naming.stet). A restore gives no names but those. That it reads the names
  correctly, gives them all, forms NAME-N rightly and prints the right lines is only tested.
- A rename keeps the object's kind, and writes no contents, no links and no other object's name or
  kind. That the new name then finds the object, and the old one doesn't, is only tested.
- A rename doesn't change which objects a collection frees. What's proved is that its only marking
  is the kind that an edit of a link does first, as above. A rename can also write the collector's
  saved state again, and that this leaves it the same is only tested.
- A version keeps the names that it was saved with. What's proved is that recording an object's
  former name never replaces or hides one that's kept already. That former names are saved, read,
  converted and dropped at the right times is only tested.

*Steps and commits*
- A step does no more units than it's asked for, and no fewer unless the collection ends. A unit
  changes at most one link, mark, object or piece of contents. The units that `apply` does are all
  marking.
- A commit saves this store's `journal` durably before it touches `pages`. It then writes each of
  the journal's records in its place, syncs `pages`, and only then removes the journal. That the
  journal has the right pages, and that a crash therefore loses nothing, is only tested.
- A change that succeeds has committed. A refused command never commits, and nor do `get`, `status`,
  `why`, `list`, `show`, `versions` and `check`. Only `init` and a commit write to a store, and
  `init` never writes over a file.
- A commit that fails reports that the change was saved exactly when its journal was. If saving the
  journal fails, it reports that the change may have been saved, unless it has looked and not found
  it. Apart from `collect`, a command that fails after its commit reports the change as saved. That
  the look is right, the message's words, and what `collect` and `init` report are only tested.
- A command locks `pages` before it looks for a journal. If it finds one, it makes sure that a power
  cut can't take that journal away before it goes on.

**Checked at run time.** Each page that's read from disk is checked against its own checksum, and
against the ledger. The header has only its own. An earlier build's store gets a full ledger with its
first change, once it has passed `check`. A page that was stale already is only noticed if it
disagrees with the rest. The checksums are CRC-32C, which is for accidents and not attacks.

A journal is checked against the commit number in the file's header. That can't catch a stray one if
the header is damaged too, if earlier builds wrote both, or if it's from another store or copy that
happens to be at the same number.

**Only tested.**
- The paged tables give the same answers as those sets, through commits, splits and merges.
- The commands find the right objects by name, keep contents and print the right answers. Drawn
  mixes of them are compared with a model of the spec, on tables whose pages split and are freed.
- A version reads and restores as it was saved, whatever is done or renamed since, and `why` names
  the oldest. Unchanged contents are stored once, and a dropped version's room is used again.
- A former name is stored once, and costs next to nothing to a version that doesn't hold its object.
  Those that an earlier build kept for each version are all still read.
- Once edits stop, a collection takes at most about two units for each object and link, and one for
  each 1,000 bytes that it frees.
- `why`'s chain is a shortest one, and the search for it ends.
- Edits, steps, `save`, `restore` and `drop` are whole and durable through simulated kills, power
  cuts and disk failures, and steps through real kills. Commands that run at once take turns.
- Whichever call to the disk fails, a command that doesn't mention saving has changed nothing, and a
  change that's said to be saved lasts through a power cut.
- The ledger notices any mix of two commits' pages, and a full cache loses no change.
- A journal beside the pages of another time is reported, or else loses no change.
- A batch's searches cover the design only a few times in all.
- Builds without versions refuse a store that has had one, and all earlier builds refuse one in
  which this one has renamed a held object. Those from before commits were numbered refuse any that
  this one has written.

test/versions.sh keeps twenty versions of 200,000 objects, and test/rename.sh renames 100,000 layers
and their style. test/former-names.sh renames as many beside 365 versions. slow/million.sh runs the
largest test, on a million objects.
