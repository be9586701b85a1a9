// Objects with their kinds, contents and links, as they were at one time.
import bytes { Bytes }
import ./graph { Id, Kind }

// An object may have several editions of its contents: today's, and those that versions hold.
pub type Edition = Size

pub data Record { kind: Kind, edition: Edition = 0, targets: List<Id> = [] }

// The records are in the order that their objects were added.
pub data Snapshot { records: Map<Id, Record> = Map() }

pub Snapshot is Bytes { is_saved = true }

pub fn Snapshot.screens(self) -> List<Id> {
  @records.keys().filter(id => @records[id].kind is :screen)
}

pub fn Snapshot.sources(self, id: Id) -> List<Id> {
  @records.keys().filter(source => @records[source].targets.has(id))
}

// Returns the starts and all that they lead to, without entering any of `barred`. Each object comes
// after one that links to it, unless it's a start.
pub fn Snapshot.reach(self, starts: [Id], barred: Set<Id> = Set()) -> Set<Id> {
  // A Set keeps its order, so this is the search's queue too.
  var reached = Set.of(starts.filter(id => not barred.has(id))), visited = 0
  while visited < reached.size {
    for target in @records[reached.key_at(visited)].targets {
      if not barred.has(target) { reached.add(target) }
    }

    visited += 1
  }

  reached
}

// Returns the objects that restoring one of this snapshot's screens brings back. Today's other
// screens, and what they reach without passing through it, are shared and so are left out.
pub fn Snapshot.part_to_restore(self, screen: Id, today: Snapshot) -> Set<Id> {
  shared_objects = today.reach(today.screens(), Set.of([screen]))
  @reach([screen], shared_objects)
}

pub fn Snapshot.only(take self, ids: Set<Id>) -> Snapshot {
  var records = take @records
  records.retain((id, _) => ids.has(id))
  Snapshot { records }
}
