// Decides what each object is called after a restore.
import ./graph { Id }

pub type Names = Map<Id, Text>

spec fn are_unique(names: Names) -> Bool {
  every a, first in names {
    every b, second in names { a == b or first != second }
  }
}

// `today` has every object. `saved` has those that are to get their saved names back, and none of
// them is shared.
pub fn after_restore(today: Names, saved: Names, shared_objects: Set<Id>) -> Names {
  claim every id, _ in today { result.has(id) }
  claim if are_unique(today) and are_unique(saved) { are_unique(result) }

  // An object gets its saved name, unless a shared object has it.
  claim every id, name in saved {
    if every other in shared_objects { today.get(other) != name } { result.get(id) == name }
  }

  // Any other object keeps its name if it's shared, or if that isn't one of the saved names.
  claim every id, name in today {
    if not saved.has(id) and (shared_objects.has(id) or every _, other in saved { other != name }) {
      result.get(id) == name
    }
  }

  saved_names = Set.of(saved.values())
  var names = today.filter(
    (id, name) => not saved.has(id) and (shared_objects.has(id) or not saved_names.has(name))
  )

  // Of those, only a shared object can have one of the saved names.
  kept = Set.of(names.values())
  spec staying = names
  prove every _, name in staying { kept.has(name) }
  prove every _, name in saved {
    if kept.has(name) {
      any other, given in staying { given == name and shared_objects.has(other) }
    }
  }

  for id, name in saved {
    invariant every other, given in names {
      staying.get(other) == given or (saved.get(other) == given and not kept.has(given))
    }

    invariant every other, given in staying { names.get(other) == given }
    invariant every other, given in saved {
      _rest.has(other) or kept.has(given) or names.get(other) == given
    }

    if not kept.has(name) { names[id] = name }
  }

  prove if are_unique(today) and are_unique(saved) { are_unique(names) }

  // Every object that's left has to give way.
  var taken = Set.of(names.values())
  spec winners = names
  for id, name in today {
    invariant every _, given in names { taken.has(given) }
    invariant every winner, given in winners { names.get(winner) == given }
    invariant if are_unique(winners) { are_unique(names) }

    if names.has(id) { continue }
    names[id] = numbered(saved.get(id) else name, taken)
    taken.add(names[id])
  }

  names
}

fn numbered(name: Str, taken: Set<Text>) -> Text {
  claim not taken.has(result)

  var number = 2
  while taken.has("{name}-{number}") { number += 1 }
  "{name}-{number}"
}
