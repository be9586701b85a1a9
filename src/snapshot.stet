// Objects with their kinds, contents and links, as they were at one time.
import bytes { Bytes }
import ./graph { Id, Kind }

// An object may have several editions of its contents: today's, and those that versions hold.
pub type Edition = Size

pub data Record { kind: Kind, edition: Edition = 0, targets: List<Id> = [] }

// The records are in the order that their objects were added.
pub data Snapshot { records: Map<Id, Record> = Map() }

pub Snapshot is Bytes { is_saved = true }

pub fn Snapshot.screens(self) -> List<Id> {
  @records.keys().filter(id => @records[id].kind is :screen)
}

pub fn Snapshot.sources(self, id: Id) -> List<Id> {
  @records.keys().filter(source => @records[source].targets.has(id))
}

spec fn Snapshot.has_link(self, from: Id, to: Id) -> Bool {
  @records.get(from) is some(record) and record.targets.has(to)
}

// The set has every start and every target of its members, apart from those that are barred.
spec fn Snapshot.is_covered(self, starts: [Id], barred: Set<Id>, ids: Set<Id>) -> Bool {
  every start in starts { barred.has(start) or ids.has(start) } and every from in ids {
    every to: Id {
      if @has_link(from, to) { barred.has(to) or ids.has(to) }
    }
  }
}

// Returns the starts and all that they lead to, without entering any of `barred`. Each object comes
// after one that links to it, unless it's a start.
pub fn Snapshot.reach(self, starts: [Id], barred: Set<Id> = Set()) -> Set<Id> {
  claim @is_covered(starts, barred, result) and every id in result { not barred.has(id) }

  // It has no more than it needs for that.
  claim every other: Set<Id> {
    if @is_covered(starts, barred, other) {
      every id in result { other.has(id) }
    }
  }

  // A Set keeps its order, so this is the search's queue too.
  var reached = Set.of(starts.filter(id => not barred.has(id))), visited = 0
  while visited < reached.size {
    invariant 0 <= visited <= reached.size
    invariant every start in starts { barred.has(start) or reached.has(start) }
    invariant every id in reached { not barred.has(id) }
    invariant every other: Set<Id> {
      if @is_covered(starts, barred, other) {
        every id in reached { other.has(id) }
      }
    }

    invariant every at in 0..visited {
      every to: Id {
        if @has_link(reached.key_at(at), to) { barred.has(to) or reached.has(to) }
      }
    }

    targets = @records[reached.key_at(visited)].targets
    spec before = reached
    for done, target in targets {
      invariant reached.size >= before.size
      invariant every at in 0..before.size { reached.key_at(at) == before.key_at(at) }
      invariant every id in before { reached.has(id) }
      invariant every id in reached { before.has(id) or (targets.has(id) and not barred.has(id)) }
      invariant every id in targets[..done] { barred.has(id) or reached.has(id) }

      if not barred.has(target) { reached.add(target) }
    }

    visited += 1
  }

  reached
}

pub data Part { restored: Set<Id>, shared_objects: Set<Id> }

// Picks the objects that restoring one of this snapshot's screens brings back. Today's other
// screens, and what they reach without passing through it, are shared and so are left out.
pub fn Snapshot.part_to_restore(self, screen: Id, today: Snapshot) -> Part {
  claim result.restored.has(screen)
  claim every id in result.restored { not result.shared_objects.has(id) }
  claim every chain: Chain {
    if today.shares(chain, screen) { result.shared_objects.has(chain.end()) }
  }

  shared_objects = today.reach(today.screens(), Set.of([screen]))
  prove every chain: Chain {
    if today.shares(chain, screen) { shared_objects.has(chain.end()) }
  } by {
    a_chain_stays_inside(today, screen, shared_objects, chain)
  }

  Part { restored: @reach([screen], shared_objects), shared_objects }
}

spec data Chain { ids: List<Id> }

spec fn Chain.end(self) -> Id { @ids.last() else 0 }

// The chain leads from a screen, and doesn't pass through `screen`. So its end is shared.
spec fn Snapshot.shares(self, chain: Chain, screen: Id) -> Bool {
  chain.ids.size > 0
    and (@records.get(chain.ids[0]) is some(first) and first.kind is :screen)
    and every at in 0..chain.ids.size { chain.ids[at] != screen }
    and every at in 1..chain.ids.size { @has_link(chain.ids[at - 1], chain.ids[at]) }
}

proof fn a_chain_stays_inside(today: Snapshot, screen: Id, ids: Set<Id>, chain: Chain) {
  require today.is_covered(today.screens(), Set.of([screen]), ids)
  claim if today.shares(chain, screen) { ids.has(chain.end()) }
  decreases chain.ids.size

  last = chain.ids.size - 1
  if last > 0 {
    a_chain_stays_inside(today, screen, ids, Chain { ids: chain.ids[..last] })
  }
}

pub fn Snapshot.only(take self, ids: Set<Id>) -> Snapshot {
  claim every id: Id {
    result.records.get(id) == if ids.has(id) { (old @records).get(id) } else { none }
  }

  var records = take @records
  records.retain((id, _) => ids.has(id))
  Snapshot { records }
}
