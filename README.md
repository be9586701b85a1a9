# designgc

designgc is a store for one enormous design file, whose screens, components and styles link to one
another, often in circles. It finds the objects that are no longer in use, and frees them. It does
that in small durable steps, so you can keep editing while it runs, and kill it at any time. You can
also save the design as a named version, and get it back later, whole or one screen at a time.

## An example
Build it with `stet build -o designgc`, and put it on your PATH. Then make a store in the folder
`db`, with two screens, a card and its style, and two old components that only link to each other.

    $ designgc db init
    $ designgc db apply <<END
    add screen home
    add screen settings
    add component card settings
    add style blue card
    add component old-menu
    add component old-item old-menu
    link old-item old-menu
    END

Collect the garbage, and move the card while that runs. Only the two old components are freed.

    $ designgc db start
    collection 1 is marking
    $ designgc db step --work 4
    freed 0; collection 1 is marking
    $ designgc db move card settings home
    $ designgc db collect
    freed 2; collection 1 is finished
    $ designgc db why blue
    blue is kept: screen home -> card -> blue

Save a version, and use it to undo a slip.

    $ designgc db save v1
    $ designgc db unlink card blue
    $ designgc db why blue
    blue is kept: version v1 holds blue
    $ designgc db restore v1 home
    $ designgc db why blue
    blue is kept: screen home -> card -> blue

## Commands
Each is run as `designgc STORE COMMAND`, where STORE is a folder. NOTES.md has the finer rules.

| Command | What it does |
|-|-|
| `init` | Makes an empty store |
| `add KIND NAME [FROM]` | Adds a `screen`, `component` or `style`, with a link to it from FROM |
| `link FROM TO`, `unlink FROM TO` | Adds or removes a link |
| `move NAME FROM TO` | Replaces FROM's link to NAME with one from TO |
| `retire SCREEN` | Turns a screen into an ordinary component |
| `rename OLD NEW` | Gives an object a name that no other has. It keeps its kind, contents and links |
| `apply` | Makes all the edits on standard input, or none. Each line is one of the six edits above, or a comment that begins with `#` |
| `put NAME`, `get NAME` | Replaces an object's contents with standard input, or prints them |
| `start` | Starts a collection |
| `step [--work N]` | Does up to N units of its work, 1,000 by default. A unit deals with one link, one object or 1,000 bytes of contents |
| `collect [--work N]` | Steps to the end of the running collection, or of a new one. Other commands get their turn between steps |
| `why NAME` | Explains why an object was kept, by a shortest chain of links from a screen, or else from a held object, with the oldest version that holds it |
| `status`, `list`, `show NAME` | Prints the progress and counts, every object, or one object's links |
| `save VERSION` | Records every object that a screen reaches, with its name, kind, contents and outgoing links. The version *holds* those objects |
| `versions` | Prints each version and its counts, oldest first |
| `list`, `show` or `get` with `--in VERSION` | Answers as if the store had only what that version recorded, with the names of that time |
| `restore VERSION` | Gives each object that it holds its recorded name, kind, contents and outgoing links, and retires any other screen |
| `restore VERSION SCREEN` | Brings back one screen, and leaves shared objects as they are |
| `drop VERSION` | Forgets a version |
| `check` | Reads the whole store and its versions, and reports any damage, including marks or a work list that would mislead the collector |

### What a collection frees
An object is *in use* if a screen or a held object reaches it by today's links. A collection frees
exactly the objects that weren't in use when it started. While it runs, an edit of one of those is
refused. Link a new object as you add it, or in the same `apply`, since the next collection to start
would otherwise free it.

### What a restore brings back
When you restore one screen, today's other screens are *shared*, and so is whatever they reach
without passing through that screen. The recorded links are followed from it as far as any shared
object, and each other object on the way gets its recorded contents and outgoing links. The screen
becomes a screen again if it was retired, and no other kind changes.

A rename doesn't change a version, so `--in` still uses the names that it was saved with. Either
kind of `restore` gives each object that it brings back its saved name. If an object that isn't
brought back has that name, it gives way, unless it's shared, and then the restored one does. The
one that gives way becomes NAME-N, with the smallest N from 2 that's free after the restore. If that
changes its name, `restore` prints `renamed OLD to NEW`, in `list` order.

SCREEN is the screen's saved name or today's. It's refused if it names one object in the version and
another today.

### Exit codes
| Code | What it means |
|-|-|
| 0 | The command succeeded. |
| 1 | The command was refused, and changed nothing. |
| 2 | The command line is wrong. |
| 3 | A file or a stream can't be used, or the store is damaged. |
| 101 | The program hit a bug of its own, or couldn't print its help. |
| 102 | The program ran out of memory. |
| 141 | The output went to a pipe that was closed. |

After 3 or 141, the message ends with "the change was saved" if the change stands, or with "the
change may have been saved" if that can't be known. Otherwise nothing was changed. A change is never
saved in part, though `collect` keeps the steps that it has done, and "saved" is about those.

## Limits
- Damaged contents can't be replaced, even by `put` or `restore`. If they belong to garbage, the
  collection can't finish, and no other can start. So keep backups.
- To back a store up, copy its whole folder to a new place, between commands. A copy by hard links,
  as from `cp -al`, is no backup, since it changes with the original.
- Don't let a sync tool merge two copies of a store. A journal from another copy or store that's at the
  same commit number isn't noticed, and can undo an edit.
- A journal gets the system's default permissions, and not those of `pages`. To keep a store
  private, restrict its folder.
- An earlier build calls a sound store "damaged" if its format is too new. Use this build on it,
  and don't put a backup over it.
- The earliest builds kept no full ledger (see below). In their stores, a page that was stale
  already is only noticed if it disagrees with the rest.
- `why` prints today's names and `--in` takes the saved ones, so after a rename they can mean
  different objects by one name. No command pairs them up.
- In `apply`, `--` is a name, and a bare carriage return doesn't end a line.
- Suspending `collect` with Ctrl-Z can hold up every other command.
- A store's path can't end in `/.`.

## How it works
- The file `pages` has 4 KB pages with checksums. They hold B+ trees of the objects, their links in
  both directions, the marks and the work list. Freed pages are reused, so the file never shrinks.
- A ledger in the same file has the checksum that each page was last committed with, and the header
  has the ledger's. So a page that's left over from another commit is reported as damage. A store
  that's put back whole is just an earlier store.
- Each edit or step is saved as the file `journal` before any page is overwritten. A journal that's
  left by a crash is part of the store.
- Commits are numbered, and a journal that's older or newer than `pages` is reported as damage. A
  copy made over another can leave one. Move it out of the folder, and run `check`.
- During marking, an edit first marks both ends of its link. It searches backward from an unmarked
  end for a marked object, and if there's none, that end is garbage. The search is usually short,
  but can cover everything that leads to the object. `apply` does as much marking as it does
  searching, so a large batch can't repeat a long search for each of its edits.
- Marking starts from one list of the screens and the held objects, so more versions of the same
  objects don't slow it. `save`, `restore` and `drop` change that list and the links as edits do.
- A version has each object's kind and links, and names an *edition* of its contents. A `put` writes
  a new edition beside any that are held, and `restore` only switches between them. `drop` frees
  those that only its version held. Small ones share pages, so their room goes to their neighbors.
- Links and versions refer to objects by number, so a rename rewrites none of them. If the object is
  held, its former name is kept once, for all the versions that there are, and `drop` and `--in`
  look only at the names of their own version's objects. During marking, a rename marks its object
  as a link would.

## Speed
On a million objects with 2.7 million random links, a 99 MB file, an edit or a `why` took a few
milliseconds, and a whole collection took 73 s in 11 MB of memory. Importing them with one `apply`
took 41 s and 350 MB, since a transaction is held in memory.

On 200,000 objects with two links each, `save`, `restore` and `drop` took up to 2 s, and a version
took 6.5 MB. With twenty versions, an edit or a step still took a few milliseconds. `--in` reads the
whole version, in 60 ms, and `why` of an object that no screen reaches may read each one.

With twenty versions, renaming a style that 200,000 layers use took 4 ms, as a link to it did.
With 365 versions of 20,000 layers, renaming every layer in one `apply` took 0.4 s and 0.6 MB of the
file. A `drop` then took 0.07 s, up from 0.04 s, and `--in` took 0.04 s.

## What's proved, and what's only tested
Each rule has one row, which says how much of it is proved and what's left to the tests.

### The collector
These proofs are of the collector's own code, for any mix of link edits, new objects and steps. They
run it on plain sets in memory, and are about calls that don't panic. They all rely on the last row.

| Rule | Proved | Only tested |
|-|-|-|
| What's in use is safe. | It's never freed, and the collector takes none of its contents or outgoing links (src/guarantees.stet). | |
| Just the garbage is freed. | What wasn't in use at a collection's start is gone at its end (src/guarantees.stet), and every other object lasts through it (src/only_garbage.stet). | |
| The counts are right. | They rise by exactly the number of objects removed (src/guarantees.stet). | |
| A collection ends. | Given enough steps, it ends whatever is edited meanwhile. The bound is loose, about the square of the number of objects ever added (src/progress.stet). | Once edits stop, it takes at most about two units for each object and link, and one for each 1,000 bytes freed. |
| You can keep editing. | An edit of a link is refused only if one of its ends is going to be freed. Its marking changes no link or contents, nor what's freed. This is proved of a short copy of the edit, and the real one is proved to make the same calls (src/fair_edits.stet). | A batch's searches cover the design only a few times. |
| `why` tells the truth. | Its chain leads to the object from a screen, or failing that from a held object. If it finds none, there's none (src/reasons.stet). | The search ends, the chain is a shortest one, and the version is the oldest. |
| The collector's records are in order. | The marks, counts and work list are in order in a new store, and after each of the collector's operations. The audit in `check` passes exactly the stores where they are. | The paged tables answer as the sets do, the collector's state is saved with each change, and `check` audits a true copy of the store. The commands keep a correct list of the screens and held objects, which is all that tells the collector what a version needs. |

### The commands
These proofs are of the program as it's built. Apart from the searches and the choice of names, they
say which reads and writes a command may ask for, and in what order.

| Rule | Proved | Only tested |
|-|-|-|
| Commands give the right answers. | | They find the right object, store the right bytes and print what a model of the spec does. |
| A step is small. | It does no more units than it's asked for, and no fewer unless the collection ends. A unit changes at most one link, mark, object or piece of contents. The units that `apply` does are all marking. | |
| A version lasts until it's dropped. | Only `save` adds one, and only `drop` removes one. Neither they nor `restore` take a step of a collection. | It reads and restores as it was saved, whatever is done since. |
| A version has all that the screens reach. | The search that `save` uses finds all that the links lead to, and nothing else. | `save` records it all. |
| A version keeps its contents. | `put`, `restore` and `drop` overwrite or free contents only after reading that no version holds them. | That count is right, unchanged contents are stored once, and a dropped version's room is used again. |
| A version keeps its names. | Recording a former name writes it unless one is kept already for the newest version, and never replaces or hides another. | Former names are saved, read, converted and dropped at the right times. Each is stored once, and costs other versions next to nothing. |
| Restoring one screen spares shared objects. | It never picks or renames a shared object. It changes the contents and outgoing links only of those that it picks, by the same search as `save`, and no kind but the screen's (src/snapshot.stet). If a lookup of your name finds an object today, it starts from no other. | It finds the screen by its saved name, reads today's links correctly and brings back all that it should. |
| A restore gives saved names back. | It gives no names but those that it chooses, which are unique if today's and the version's are. A restored object gets its saved name unless a shared one has it, and any other keeps its name unless that's one of those (src/naming.stet). | It reads the names correctly, gives them all, forms NAME-N rightly and prints the right lines. |
| No two objects have the same name. | `add` and `rename` give a name only after a lookup has found it free. | The lookup misses no name. |
| A rename changes only a name. | It keeps the kind, and writes no contents, no links and no other object's name or kind. It marks only as an edit of a link does, which doesn't change what's freed. | The new name finds the object, and the old one doesn't. If it writes the collector's state again, that stays the same. |

### Crashes and damage
These proofs too are of the program as it's built, and are about its reads and writes.

| Rule | Proved | Only tested |
|-|-|-|
| A change is whole and durable. | A change that succeeds has committed. A commit saves this store's journal durably, writes each of its records in place, syncs `pages`, and only then removes the journal. If a command finds a journal, it makes sure that a power cut can't take that away before it goes on. | The journal has the right pages, and a full cache loses none. Changes last through simulated kills, power cuts and disk failures, and steps through real kills. |
| Refusals and questions change nothing. | A refused command never commits, and nor do `get`, `status`, `why`, `list`, `show`, `versions` and `check`. Only `init` and a commit write to a store, and `init` never writes over a file. | |
| A failure says whether the change was saved. | A commit that fails reports "saved" exactly when its journal was. If saving the journal fails, it reports "may have been saved", unless it has looked and not found it. Apart from `collect`, a command that fails after its commit reports "saved". | The look is right, and so are the words and what `collect` and `init` report. Whichever disk call fails, no mention of saving means no change, and "saved" lasts through a power cut. |
| Commands take turns. | A command locks `pages` before it looks for a journal. | Commands that run at once act as if one ran after the other. |
| Damage is reported. | | The ledger notices any mix of two commits' pages. A journal from another time is reported, or else loses no change. |
| Builds don't misread each other's stores. | | This one reads a store from each earlier build, and those refuse the formats that they don't know. |

Damage is also checked for as the program runs. Each page that's read is checked against its own
checksum and against the ledger, though the header has only its own. The checksums are CRC-32C,
which is for accidents and not attacks. A journal is checked against the header's commit number,
which can't catch a stray one if the header is damaged too, or if both are from before commits were
numbered.

## Working on it
`stet prove` checks the proofs, and `stet test --scripts` runs the tests. Those in src/end_to_end/
run the real commands on a simulated machine, and the scripts in test/ run the built program on up
to 200,000 objects. slow/million.sh uses a million, and has to be run by hand. Read src/formats.stet
before you change what's stored.
