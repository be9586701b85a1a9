// A collector that freed or refused too much could meet the claims in guarantees.stet. These say
// that it spares all but `garbage`, the objects that weren't in use when it started.
import ./collector { Collector }
import ./graph { Graph, Id, Object, root }
import ./guarantees { Route, is_intact, is_reachable, is_safe, is_sound, is_stored, leads_to }
import ./plain_graph { PlainGraph }
import ./routes { Group, is_closed }

// Marking can't get to these objects: none of them is safe, and nothing else links to them.
pub spec fn is_cut_off(graph: PlainGraph, state: Collector, group: Group) -> Bool {
  every id in group.ids { graph.objects.has(id) and not is_safe(graph, state, id) }
    and is_closed(graph.links, group)
}

// The collection has given up on nothing but garbage. `start` makes this true, and nothing makes it
// false.
pub spec fn condemns_only(graph: PlainGraph, state: Collector, garbage: Set<Id>) -> Bool {
  if state.phase is :marking {
    every group: Group {
      if is_cut_off(graph, state, group) {
        every id in group.ids { garbage.has(id) }
      }
    }
  } else {
    every id in graph.objects { is_safe(graph, state, id) or garbage.has(id) }
  }
}

pub fn start(edit graph: PlainGraph, edit state: Collector, garbage: Set<Id>) {
  proved require is_sound(graph, state), state.phase is :idle
  proved require every id: Id {
    garbage.has(id) == (graph.objects.has(id) and not is_reachable(graph, id))
  }

  claim condemns_only(graph, state, garbage)

  spec before = graph
  with Graph = edit graph { state.start() }
  prove every group: Group {
    if is_cut_off(graph, state, group) {
      every id in group.ids { not is_reachable(before, id) }
    }
  } by {
    none_is_in_use(before, group)
  }
}

pub fn add_object(edit graph: PlainGraph, edit state: Collector, object: Object, garbage: Set<Id>) {
  proved require is_sound(graph, state), condemns_only(graph, state, garbage)
  claim condemns_only(graph, state, garbage)

  with Graph = edit graph { _ = state.add_object(object) }
}

pub fn follow(edit graph: PlainGraph, state: Collector, from: Id, to: Id, garbage: Set<Id>) {
  proved require is_sound(graph, state), condemns_only(graph, state, garbage)
  claim condemns_only(graph, state, garbage)

  with Graph = edit graph { state.follow(from, to) }
}

pub fn set_link(
  edit graph: PlainGraph,
  state: Collector,
  from: Id,
  to: Id,
  is_linked: Bool,
  garbage: Set<Id>,
) {
  proved require is_sound(graph, state), condemns_only(graph, state, garbage)
  claim condemns_only(graph, state, garbage)

  with Graph = edit graph { state.set_link_if_kept(from, to, is_linked) }
}

// An object that was reachable at the start, or is newer, lasts whole through this collection.
pub fn advance(edit graph: PlainGraph, edit state: Collector, garbage: Set<Id>) {
  proved require is_sound(graph, state), condemns_only(graph, state, garbage)
  claim condemns_only(graph, state, garbage)
  claim every id in old graph.objects { garbage.has(id) or is_intact(old graph, graph, id) }

  spec (before, earlier) = (graph, state)
  prove if state.phase is :marking and graph.work.is_empty() {
    every id in graph.objects { is_safe(graph, state, id) or garbage.has(id) }
  } by {
    marking_leaves_only_garbage(graph, state, garbage)
  }

  with Graph = edit graph { state.advance() }
  prove if state.phase is :marking {
    every group: Group {
      if is_cut_off(graph, state, group) { is_cut_off(before, earlier, group) }
    }
  }
}

proof fn marking_leaves_only_garbage(graph: PlainGraph, state: Collector, garbage: Set<Id>) {
  require is_sound(graph, state), condemns_only(graph, state, garbage)
  require state.phase is :marking, graph.work.is_empty()
  claim every id in graph.objects { is_safe(graph, state, id) or garbage.has(id) }

  unmarked = Group { ids: graph.objects.keys().filter(id => not is_safe(graph, state, id)) }
  prove every id: Id {
    unmarked.ids.has(id) == (graph.objects.has(id) and not is_safe(graph, state, id))
  }

  prove is_cut_off(graph, state, unmarked)
}

proof fn none_is_in_use(graph: PlainGraph, group: Group) {
  require not group.ids.has(root)
  require is_closed(graph.links, group)
  claim every id in group.ids { not is_reachable(graph, id) }

  prove every id in group.ids {
    every route: Route { not leads_to(graph, route, id) }
  } by {
    a_route_stays_outside(graph, group, route, id)
  }
}

proof fn a_route_stays_outside(graph: PlainGraph, group: Group, route: Route, id: Id) {
  require not group.ids.has(root)
  require is_closed(graph.links, group)
  claim if leads_to(graph, route, id) { not group.ids.has(id) }
  decreases route.ids.size

  last = route.ids.size - 1
  if last > 0 {
    a_route_stays_outside(graph, group, Route { ids: route.ids[..last] }, route.ids[last - 1])
  }
}
