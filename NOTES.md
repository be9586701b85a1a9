# Notes

## Open questions
- **May an edit rescue garbage while a collection is running?** The spec says that a reachable object
  is never freed, and that whatever was unreachable at the start is gone at the end. A link to such
  an object would have to break one of the two. So that edit is refused, and both hold. Between
  collections, any object that's still stored can be linked again.
- **How does a screen go away?** The spec doesn't say. `retire` turns it into an ordinary component,
  which lasts only as long as some other screen reaches it.

## Rules that must always hold
1. Nothing that a screen can reach is ever freed or loses a part, even if its only link moves during
   marking.
2. Whatever no screen could reach when a collection started is gone when it ends, circles included.
3. The number that I'm told was freed is the number of objects that were removed.
4. A kill, a power cut or a failing disk leaves each edit and each step whole or not made at all.
   Whatever was reported as done stays done, and the collection goes on from there.
5. I can keep editing during a collection. A step does no more work than I asked for, and commands
   that run at the same time take turns.
6. When I ask why an object was kept, I get a chain of links that really leads to it from a screen.
7. A damaged page is reported, and never acted on.
