// A collector that refused every edit of an unmarked object would meet the claims in
// guarantees.stet. These say that it refuses only garbage.
import ./collector { Collector }
import ./graph { Graph, Id }
import ./guarantees { condemns, has_same_design, is_safe, is_sound, is_stored }
import ./only_garbage { condemns_only, is_cut_off }
import ./plain_graph { PlainGraph }
import ./routes { Group, has_links, is_chain, is_closed, try_start }

spec fn starts_safe(graph: PlainGraph, state: Collector, route: [Id]) -> Bool {
  route.size > 0 and is_safe(graph, state, route[0]) and is_chain(graph.links, route)
}

// The search finds a route to every object that isn't garbage.
pub fn search(edit graph: PlainGraph, state: Collector, id: Id, garbage: Set<Id>) -> List<Id>? {
  proved require is_sound(graph, state), condemns_only(graph, state, garbage), is_stored(graph, id)
  claim succeeds and identical(graph, old graph)
  claim if succeeds and result is none { garbage.has(id) }
  claim if succeeds and result is some(route) {
    starts_safe(graph, state, route) and route[route.size - 1] == id
  }

  found = with Graph = edit graph { state.route_from_kept(id) }
  prove has_links(graph.links)
  prove every try_start(member, _) returned is_kept { is_kept == is_safe(graph, state, member) }

  // A search that fails has found a whole group that marking can't get to.
  prove if found is none and state.phase is :marking {
    any group: Group { group.ids.has(id) and is_out_of_reach(graph, state, group) }
  }

  proof what_is_out_of_reach_is_garbage(graph, state, garbage, id)
  found
}

spec fn is_out_of_reach(graph: PlainGraph, state: Collector, group: Group) -> Bool {
  is_closed(graph.links, group) and every id in group.ids { not is_safe(graph, state, id) }
}

// Following it makes the object safe.
pub fn follow_route(edit graph: PlainGraph, state: Collector, route: [Id], garbage: Set<Id>) {
  proved require is_sound(graph, state),
    condemns(graph, state, garbage),
    condemns_only(graph, state, garbage)
  proved require starts_safe(graph, state, route)
  claim succeeds and is_safe(graph, state, route[route.size - 1])
  claim every id: Id {
    if is_safe(old graph, state, id) { is_safe(graph, state, id) }
  }

  claim has_same_design(old graph, graph)
  claim is_sound(graph, state)
  claim condemns(graph, state, garbage)
  claim condemns_only(graph, state, garbage)

  spec before = graph
  with Graph = edit graph { state.follow_route(route) }
  prove every group: Group {
    if is_cut_off(graph, state, group) { is_cut_off(before, state, group) }
  }
}

// This and `set_link` put those steps together as the collector's functions of the same names do.
// The claims on those functions hold them to that.
fn hurry_marking(edit graph: PlainGraph, state: Collector, id: Id, garbage: Set<Id>) {
  proved require is_sound(graph, state),
    condemns(graph, state, garbage),
    condemns_only(graph, state, garbage)
  proved require is_stored(graph, id)
  claim succeeds and is_safe(graph, state, id) == not garbage.has(id)
  claim every other: Id {
    if is_safe(old graph, state, other) { is_safe(graph, state, other) }
  }

  claim has_same_design(old graph, graph)
  claim is_sound(graph, state),
    condemns(graph, state, garbage),
    condemns_only(graph, state, garbage)

  if search(edit graph, state, id, garbage) is some(route) {
    follow_route(edit graph, state, route, garbage)
  }
}

// An edit of a link is refused exactly if one of its ends is garbage.
pub fn set_link(
  edit graph: PlainGraph,
  state: Collector,
  from: Id,
  to: Id,
  is_linked: Bool,
  garbage: Set<Id>,
) {
  proved require is_sound(graph, state),
    condemns(graph, state, garbage),
    condemns_only(graph, state, garbage)
  proved require is_stored(graph, from), graph.objects.has(to)
  claim fails == (garbage.has(from) or garbage.has(to))

  hurry_marking(edit graph, state, from, garbage)
  hurry_marking(edit graph, state, to, garbage)
  guarantees.set_link(edit graph, state, from, to, is_linked, garbage)
}

proof fn what_is_out_of_reach_is_garbage(
  graph: PlainGraph,
  state: Collector,
  garbage: Set<Id>,
  id: Id,
) {
  require is_sound(graph, state), condemns_only(graph, state, garbage), is_stored(graph, id)
  claim every group: Group {
    if state.phase is :marking and group.ids.has(id) and is_out_of_reach(graph, state, group) {
      garbage.has(id)
    }
  } by {
    stored = Group { ids: group.ids.filter(member => graph.objects.has(member)) }
    prove is_cut_off(graph, state, stored)
  }
}
