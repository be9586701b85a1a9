// Searches backward along links, for the objects that lead to one.
import ./graph { Graph, Id }

// Returns a shortest chain of links to `id` from an object that passes `is_start`, with both ends.
pub fn shortest<E>(id: Id, is_start: fn(Id) -> Bool fails E) -> List<Id>? {
  if is_start(id) { return [id] }

  // Each object that's been seen, with its next hop toward `id`. A Map keeps its order, so this is
  // the search's queue too.
  var next_hops = Map.of_pairs([(id, id)]), visited = 0
  while visited < next_hops.size {
    current = next_hops.key_at(visited)
    visited += 1
    var least: Id = 0
    while Graph.first_source(current, least) is some(source) {
      least = source + 1
      if next_hops.has(source) { continue }
      next_hops[source] = current
      if is_start(source) { return trace_route(next_hops, source, id) }
    }
  }

  none
}

fn trace_route(next_hops: Map<Id, Id>, start: Id, end: Id) -> List<Id> {
  var route: List<Id> = [start], current = start
  while current != end {
    current = next_hops[current]
    route.push(current)
  }

  route
}
