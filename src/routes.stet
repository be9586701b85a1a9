// Searches backward along links, for the objects that lead to one.
import ./graph { Graph, Id, root }

pub spec data Group { ids: List<Id> }

// No link leads into the group from outside it.
pub spec fn is_closed(links: Set<(Id, Id)>, group: Group) -> Bool {
  every (from, to) in links { group.ids.has(from) or not group.ids.has(to) }
}

pub spec fn is_chain(links: Set<(Id, Id)>, ids: [Id]) -> Bool {
  every at in 1..ids.size { links.has((ids[at - 1], ids[at])) }
}

// What the search has been told about links is true of `links`.
pub spec fn has_links(links: Set<(Id, Id)>) -> Bool {
  every next_source(to, least) returned first {
    (first is none or (first is some(source) and links.has((source, to)) and source >= least))
      and every (from, target) in links {
        target != to or from < least or (first is some(source) and source <= from)
      }
  }
}

// A claim can't name a parameter's calls, or a port's under its own `with`, so it names these.
fn next_source(to: Id, least: Id) -> Id? { Graph.first_source(to, least) }
pub fn try_start<E>(id: Id, is_start: fn(Id) -> Bool fails E) -> Bool { is_start(id) }

// Returns a shortest chain of links to `id` from an object that passes `is_start`, with both ends.
pub fn shortest<E>(id: Id, is_start: fn(Id) -> Bool fails E) -> List<Id>? {
  claim if succeeds and result is some(route) {
    route.size > 0 and route[route.size - 1] == id and try_start(route[0]) returned true
  }

  claim every links: Set<(Id, Id)> {
    if succeeds and has_links(links) and result is some(route) { is_chain(links, route) }
  }

  // It only gives up once it has tried all that leads to the object.
  claim every links: Set<(Id, Id)> {
    if succeeds and has_links(links) and result is none {
      any group: Group {
        group.ids.has(id)
          and is_closed(links, group)
          and every member in group.ids { try_start(member) returned false }
      }
    }
  }

  if try_start(id, is_start) { return [id] }

  // Each object that's been seen, with its next hop toward `id`. A Map keeps its order, so this is
  // the search's queue too.
  var next_hops = Map.of_pairs([(id, id)]), visited = 0, least: Id = 0
  while visited < next_hops.size {
    invariant 0 <= visited <= next_hops.size and next_hops.has(id)
    invariant every seen, _ in next_hops { try_start(seen) returned false }
    invariant every links: Set<(Id, Id)> {
      if has_links(links) {
        every seen, hop in next_hops { seen == id or links.has((seen, hop)) }
      }
    }

    invariant every links: Set<(Id, Id)> {
      if has_links(links) {
        every at in 0..next_hops.size {
          every (from, to) in links {
            if to == next_hops.key_at(at) and (at < visited or (at == visited and from < least)) {
              next_hops.has(from)
            }
          }
        }
      }
    }

    current = next_hops.key_at(visited)
    source = next_source(current, least) else {
      (visited, least) = (visited + 1, 0)
      continue
    }

    least = source + 1
    if next_hops.has(source) { continue }
    next_hops[source] = current
    if try_start(source, is_start) { return trace_route(next_hops, source, id) }
  }

  spec tried = Group { ids: next_hops.keys() }
  prove tried.ids.has(id) and every member in tried.ids { try_start(member) returned false }
  prove every links: Set<(Id, Id)> {
    if has_links(links) { is_closed(links, tried) }
  }

  none
}

// Returns a shortest chain of links from a screen to the object.
pub fn from_screen(id: Id) -> List<Id>? { shortest(id, other => Graph.is_screen(other)) }

// The same, from a screen or an object that a version holds.
pub fn from_screen_or_held(id: Id) -> List<Id>? {
  shortest(id, other => Graph.has_link(root, other))
}

fn trace_route(next_hops: Map<Id, Id>, start: Id, end: Id) -> List<Id> {
  claim result.size > 0 and result[0] == start and result[result.size - 1] == end
  claim every at in 1..result.size {
    result[at - 1] != end and next_hops.get(result[at - 1]) == result[at]
  }

  var route: List<Id> = [start], current = start
  while current != end {
    invariant route.size > 0 and route[0] == start and route[route.size - 1] == current

    current = next_hops[current]
    route.push(current)
  }

  route
}
