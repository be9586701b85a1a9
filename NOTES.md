# Notes

## Open questions
None.

## Rules that must always hold
An object is *in use* if a screen, or an object that a version holds, reaches it by today's links.

1. Nothing in use is ever freed or loses a part, even if its only link moves during marking.
2. Whatever wasn't in use when a collection started is gone when it ends, circles included.
3. The number that I'm told was freed is the number of objects that were removed.
4. A kill, a power cut or a failing disk leaves each edit, step, `save`, `restore` and `drop` whole
   or not made at all. Whatever was reported as done stays done, and the collection goes on from
   there.
5. I can keep editing during a collection. A step does no more work than I asked for, and commands
   that run at the same time take turns.
6. When I ask why an object was kept, I get a chain of links that really leads to it from a screen,
   or failing that from an object that a version holds.
7. A damaged page is reported, and never acted on. That includes a page or a journal that's
   older or newer than the rest, as a lost write or a backup of a busy store leaves. A store that's
   put back whole is just an earlier store.
8. Until I drop it, a version reads and restores exactly as I saved it, whatever has been edited,
   restored, dropped, collected or killed since.
9. Restoring one screen never changes the name, kind, contents or outgoing links of a shared object:
   one that another screen reaches without passing through it, or that is another screen.
10. A rename changes one object's name, and no kind, contents or link.
11. No two objects in the store ever have the same name.
12. A rename never changes which objects a collection frees.
13. After a whole restore, each object that the version holds has its saved name.
14. An edit that fails without mentioning saving hasn't been made.

## Other rules
- A name is compared byte for byte. It can't be blank or have control characters. It's free again
  once its object has been renamed or freed, even if a version has it.
- Renaming an object to its own name does nothing, but is still refused if it's being freed.
- Later lines of an `apply` see a new name. A renamed object keeps its place in `list`.
- `restore VERSION SCREEN` takes the screen's saved name or today's. It refuses a name that means
  one object in the version and another today, whatever their kinds, and gives today's name of the
  version's. So after two screens swap names, one has to be renamed before either is restored alone.
- `why` always prints today's names.
- Garbage that gives way to a restored name is still freed, under its new one.
- Versions' names follow the same rules, but are a separate set. `drop` frees one.
- Names are printed as a shell would need them quoted. `apply` reads them the same way, and skips
  blank lines and comments. A comment is a whole line whose first character, other than ASCII
  blanks, is `#`. Anywhere else, `#` is an ordinary character.
- One object has at most one link to another, and may link to itself or to a screen. Adding a link
  that's there does nothing. Removing or moving one that isn't there is refused.
- `add style x x` is accepted, and makes an object that links only to itself.
- A retired screen is an ordinary component, which lasts only as long as it's in use.
- Between collections, any object that's still stored can be linked again. During one, an edit that
  names its garbage is refused.
- An object that's added during a collection, or that an edit, a `restore` or a `drop` puts out of
  use during one, lasts until the next one.
- `save`, `restore` and `drop` work at any point in a collection, and free no object. `apply`
  doesn't accept them.
- An object that only a version keeps in use stays in `list`, keeps its name, and can be edited,
  renamed and linked as usual.
- An object's contents are stored once, however many versions hold them, even if they're restored or
  `put` again. `drop` frees the contents that only its version needed.
- Until the sweep gets to it, garbage still appears in `list` and `show`, perhaps with some links
  gone. `get` and `put` refuse it from the start of the collection.
- `apply` may bring marking forward, even to its end. It never frees anything.
- `start` is refused while a collection is running, and `step` does nothing when none is.
- `step` and `collect` print what that command freed. `status` has the whole collection's count.
- `list` and `show` print objects in the order that they were added, with `--in` too.
- A change stands once its journal is saved. If `pages` then can't grow, the store can be read, but
  every change and step fails until there's room. Each of those still stands if its journal fits.
- Every command that changes a store mentions saving as an edit does, even `init`, and even if all
  that failed was printing. After a closed pipe the exit code is 141. For `collect`, "saved" is
  about the steps that it had done. A command that's killed says nothing.
- Only `init` makes a store, and never over an existing one. Every command needs permission to write
  to it, and waits for its turn for as long as that takes.
- The journal gets the system's default permissions, and not those of `pages`. To keep a store
  private, restrict its folder.
- An earlier build's store is still read, with any versions. If that build didn't number its
  commits, the store's first change, even a step, also does all that `check` does, and isn't made if
  that finds damage. Such builds refuse any store that this one has made or changed.
- Builds without versions refuse a store from its first `save` on, and all earlier builds from this
  one's first rename of an object that a version holds, even once the versions are dropped. They say
  that the collector's state can't be read.
- An earlier build kept a former name for each version. A store with such names still reads them, as
  slowly as that build did, until a `save` or a `drop` of a version that holds their objects
  converts them. That one command is slow too. That build refuses such a store after any `save` or
  `drop`.
- The time and room that renames cost don't multiply by the number of versions. A store with former
  names has room for 16 million saves in its life, dropped or not.
