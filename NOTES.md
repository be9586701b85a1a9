# Notes

## Open questions
- **May an edit rescue garbage while a collection is running?** The spec says that a reachable object
  is never freed, and that whatever was unreachable at the start is gone at the end. A link to such
  an object would have to break one of the two. So that edit is refused, and both hold. Between
  collections, any object that's still stored can be linked again.
- **How does a screen go away?** The spec doesn't say. `retire` turns it into an ordinary component,
  which lasts only as long as some other screen reaches it.
- **May `add` name the new object as its own FROM?** Today `add style x x` makes an object that links
  only to itself, which the next collection frees. It's likelier a slip, and could be refused.
- **Should a change that the disk has no room for be undone?** Once its journal is saved, it stands.
  If `pages` then can't grow, the store can be read, but every change and step fails until there's
  room. Reserving the room first would refuse just that change.

## Rules that must always hold
1. Nothing that a screen can reach is ever freed or loses a part, even if its only link moves during
   marking.
2. Whatever no screen could reach when a collection started is gone when it ends, circles included.
3. The number that I'm told was freed is the number of objects that were removed.
4. A kill, a power cut or a failing disk leaves each edit and each step whole or not made at all.
   Whatever was reported as done stays done, and the collection goes on from there.
5. I can keep editing during a collection. A step does no more work than I asked for, and commands
   that run at the same time take turns.
6. When I ask why an object was kept, I get a chain of links that really leads to it from a screen.
7. A damaged page is reported, and never acted on. That includes a page or a journal that's
   older or newer than the rest, as a lost write or a backup of a busy store leaves.

## Other rules
- A name is unique in the store, and is compared byte for byte. It can't be blank or have control
  characters. It's free again once its object has been freed.
- Names are printed as a shell would need them quoted. `apply` reads them the same way, and skips
  blank lines and `#` comments.
- One object has at most one link to another, and may link to itself or to a screen. Adding a link
  that's there does nothing. Removing or moving one that isn't there is refused.
- An object that's added, or loses its last link, during a collection lasts until the next one.
- Until the sweep gets to it, garbage still appears in `list` and `show`, perhaps with some links
  gone. `get` and `put` refuse it from the start of the collection.
- `apply` may bring marking forward, even to its end. It never frees anything.
- `start` is refused while a collection is running, and `step` does nothing when none is.
- `step` and `collect` print what that command freed. `status` has the whole collection's count.
- `list` and `show` print objects in the order that they were added.
- Only `init` makes a store, and never over an existing one. Every command needs permission to write
  to it, and waits for its turn for as long as that takes.
- The journal gets the system's default permissions, and not those of `pages`. To keep a store
  private, restrict its folder.
- An earlier build's store is still read. Its first change, even a step, also does all that `check`
  does, and isn't made if that finds damage. Once this build has made or changed a store, earlier
  builds refuse it, saying that the collector's state can't be read.
