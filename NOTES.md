# Notes

## Rules that must always hold
An object is *in use* if a screen, or an object that a version holds, reaches it by today's links.

1. Nothing in use is ever freed or loses a part, even if its only link moves during marking.
2. Whatever wasn't in use when a collection started is gone when it ends, circles included.
3. The number that I'm told was freed is the number of objects that were removed.
4. A kill, a power cut or a failing disk leaves each edit, step, `save`, `restore` and `drop` whole
   or not made at all. Whatever was reported as done stays done, and the collection goes on from
   there. An edit that fails without mentioning saving hasn't been made.
5. I can keep editing during a collection. A step does no more work than I asked for, and commands
   that run at the same time take turns.
6. When I ask why an object was kept, I get a chain of links that really leads to it from a screen,
   or failing that from an object that a version holds.
7. A damaged page is reported, and never acted on. That includes a page or a journal that's
   older or newer than the rest, as a lost write or a backup of a busy store leaves. A store that's
   put back whole is just an earlier store.
8. Until I drop it, a version reads and restores exactly as I saved it, whatever has been edited,
   restored, dropped, collected or killed since. After a whole restore, each object that it holds
   has its saved name.
9. Restoring one screen never changes the name, kind, contents or outgoing links of a shared object:
   one that another screen reaches without passing through it, or that is another screen.
10. A rename changes one object's name, and no kind, contents or link. It never changes which
    objects a collection frees.
11. No two objects in the store ever have the same name.

## Other rules
### Names
- A name is compared byte for byte. It can't be blank or have control characters. It's free again
  once its object has been renamed or freed, even if a version has it. Versions' names follow the
  same rules, but are a separate set, and `drop` frees one.
- Names are printed as a shell would need them quoted, and `apply` reads them the same way.
- Renaming an object to its own name does nothing, but is still refused if it's being freed.
- When `restore VERSION SCREEN` refuses a name for meaning two objects, it does so whatever their
  kinds, and gives today's name of the version's. So after two screens swap names, one has to be
  renamed before either is restored alone.
- `list` and `show` print objects in the order that they were added, with `--in` too.

### Links and batches
- One object has at most one link to another, and may link to itself, even as it's added, or to a
  screen. Adding a link that's there does nothing. Removing or moving one that isn't is refused.
- Each line of an `apply` sees what the lines before it did. Blank lines are skipped, and a comment
  may be indented with ASCII blanks. Anywhere but at the start of a line, `#` is an ordinary
  character.
- `apply` may bring marking forward, even to its end. It never frees anything.

### Collections
- Between collections, any object that's still stored can be linked again.
- An object that's added during a collection, or that an edit, a `restore` or a `drop` puts out of
  use during one, lasts until the next one.
- Until the sweep gets to it, garbage still appears in `list` and `show`, perhaps with some links
  gone, and can give way to a restored name. `get` and `put` refuse it from the start of the
  collection.
- `start` is refused while a collection is running, and `step` does nothing when none is.
- `step` and `collect` print what that command freed. `status` has the whole collection's count.

### Versions
- `save`, `restore` and `drop` work at any point in a collection, and free no object.
- An object's contents are stored once, however many versions hold them, even if they're restored or
  `put` again.
- The time and room that renames cost don't multiply by the number of versions. A store with former
  names has room for 16 million saves in its life, dropped or not.

### Files and failures
- Only `init` makes a store, and never over an existing one. Every command needs permission to write
  to it, and waits for its turn for as long as that takes.
- A change stands once its journal is saved. If `pages` then can't grow, the store can be read, but
  every change and step fails until there's room. Each of those still stands if its journal fits.
- Every command that changes a store mentions saving as an edit does, even `init`, and even if all
  that failed was printing. A command that's killed says nothing.

### Earlier builds
- This build reads the store of any earlier one, but an earlier build refuses a store that has moved
  on to a format that it doesn't know, even once the versions are dropped. It says that the
  collector's state can't be read.

  | Builds from before | Refuse a store from | What this build does with their stores |
  |-|-|-|
  | commits were numbered | this build's `init` or first change | The first change, even a step, also does all that `check` does, and isn't made if that finds damage. |
  | versions | its first `save` | It uses them as they are. |
  | `rename` | its first rename of a held object | It uses them as they are. |
  | a former name was kept just once | this build's first rename of a held object, or any `save` or `drop` if the store has their former names | It reads those names, one for each version, as slowly as they did, until a `save` or a `drop` of a version that holds their objects converts them. That one command is slow too. |
