# designgc

A paged object store for one enormous design file. Its screens, components and styles link to one
another, often in circles. A mark-and-sweep collector frees what no screen can reach, in small
durable steps, so you can keep editing while it runs and kill it at any time.

Build it with `stet build -o designgc`, and put it on your PATH.

    $ designgc db init
    $ designgc db apply <<END
    add screen home
    add screen settings
    add component card settings
    add style blue card
    add component old-menu
    add component old-item old-menu
    link old-item old-menu
    END
    $ designgc db start
    collection 1 is marking
    $ designgc db step --work 4
    freed 0; collection 1 is marking
    $ designgc db move card settings home
    $ designgc db collect
    freed 2; collection 1 is finished
    $ designgc db why blue
    blue is kept: screen home -> card -> blue

## Commands
Each is run as `designgc STORE COMMAND`, where STORE is a folder.

| Command | What it does |
|-|-|
| `init` | Makes an empty store |
| `add KIND NAME [FROM]` | Adds a `screen`, `component` or `style`, with a link to it from FROM |
| `link FROM TO`, `unlink FROM TO` | Adds or removes a link |
| `move NAME FROM TO` | Replaces FROM's link to NAME with one from TO |
| `retire SCREEN` | Turns a screen into an ordinary component |
| `apply` | Makes the edits on standard input, one on each line, or none of them |
| `put NAME`, `get NAME` | Replaces an object's contents with standard input, or prints them |
| `start` | Starts a collection |
| `step [--work N]` | Does up to N units of its work, 1,000 by default. A unit deals with one link, one object or 1,000 bytes of contents |
| `collect [--work N]` | Steps to the end of the running collection, or of a new one. Other commands get their turn between steps |
| `why NAME` | Explains why an object was kept, by a shortest chain of links from a screen if there's one |
| `status`, `list`, `show NAME` | Prints the progress and counts, every object, or one object's links |
| `check` | Reads the whole store, and reports any damage |

A collection frees exactly the objects that no screen reached when it started. While it runs, an
edit of one of those is refused. Link a new object as you add it, or in the same `apply`, since the
next collection to start would otherwise free it.

The exit code is 1 if a command is refused, which changes nothing, and 2 for a wrong command line.
It's 3 if a file can't be used or is damaged. The change may then have been saved, but never in part.

## How it works
- The file `pages` has 4 KB pages with checksums. They hold B+ trees of the objects, their links in
  both directions, the marks and the work list. Freed pages are reused, so the file never shrinks.
- A ledger in the same file has the checksum that each page was last committed with, and the header
  has the ledger's. So a page that's left over from another commit is reported as damage. A store
  that's put back whole is just an earlier store, and can't be told from one.
- Each edit or step is saved as the file `journal` before any page is overwritten. A journal that's
  left by a crash is part of the store, so copy the whole folder.
- During marking, an edit first marks both ends of its link. It searches backward from an unmarked
  end for a marked object, and if there's none, that end is garbage. The search is usually short, but
  can cover everything that leads to the object.

On a million objects with 2.7 million random links, a 99 MB file, an edit or a `why` took a few
milliseconds, and a whole collection took 73 s in 11 MB of memory. Importing them with one `apply`
took 41 s and 350 MB, since a transaction is held in memory.

## What's proved, and what's tested
src/guarantees.stet proves these of the collector's own code, for any mix of link edits, new objects
and steps, when it runs on plain sets in memory:
- An object that a screen reaches is never freed, and the collector takes none of its contents or
  outgoing links.
- If a collection ends, everything that was unreachable when it started is gone.
- The collector's freed counts rise by exactly the number of objects that it removes.

It's also proved that a commit overwrites no page until it has saved the journal, and doesn't remove
the journal until it has synced a file.

The rest is only tested:
- The paged tables give the same answers as those sets, and the commands find the right objects by
  name and print the right counts.
- A collection does end, a step keeps to its limit, and only garbage is refused or freed.
- `why` gives a real and shortest chain.
- Edits and steps are whole and durable through simulated kills, power cuts and disk failures, and
  through real kills. Commands that run at once take turns.

A page's checksum is checked each time that it's read from disk. slow/million.sh runs the largest
test, on a million objects.
