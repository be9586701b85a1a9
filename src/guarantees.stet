// What's proved about the collector. Each function here runs one of its real operations on a
// PlainGraph. A new store is sound and every operation keeps it so, so the claims hold after any
// mix of edits and units of work. only_garbage.stet, progress.stet and fair_edits.stet build on
// these.
import ./audit
import ./collector { Collector, Doomed }
import ./graph { Graph, Id, Object, root }
import ./plain_graph { PlainGraph }

// The running collection has decided to keep this object.
pub spec fn is_safe(graph: PlainGraph, state: Collector, id: Id) -> Bool {
  match state.phase {
    :idle => true
    :marking => id == root or id >= state.first_new or graph.marks.has(id)
    :sweeping(next) => id < next or id >= state.first_new or graph.marks.has(id)
  }
}

pub spec fn is_stored(graph: PlainGraph, id: Id) -> Bool { id == root or graph.objects.has(id) }

spec fn is_well_formed(graph: PlainGraph, state: Collector) -> Bool {
  root < state.first_new <= state.next_id
    and state.phase != :sweeping(root)
    and every id in graph.objects { root < id < state.next_id }
    and every (from, to) in graph.links { is_stored(graph, from) and graph.objects.has(to) }
}

// Only stored objects have marks, and the sweep leaves none behind it.
spec fn has_tidy_marks(graph: PlainGraph, state: Collector) -> Bool {
  every id in graph.marks {
    graph.objects.has(id) and id < state.first_new and match state.phase {
      :idle => false
      :marking => true
      :sweeping(next) => id >= next
    }
  }
}

// A link from a safe object to an unsafe one is still ahead on the work list.
spec fn misses_no_link(graph: PlainGraph, state: Collector) -> Bool {
  every id, _ in graph.work {
    state.phase is :marking and (id == root or graph.marks.has(id))
  }
    and every (from, to) in graph.links {
      if is_safe(graph, state, from) and not is_safe(graph, state, to) {
        graph.work.get(from) is some(next_target) and next_target <= to
      }
    }
}

pub spec fn is_sound(graph: PlainGraph, state: Collector) -> Bool {
  is_well_formed(graph, state)
    and has_tidy_marks(graph, state)
    and misses_no_link(graph, state)
    and graph.objects.size == state.next_id - 1 - state.total_freed
}

pub proof fn a_new_store_is_sound() { claim is_sound(PlainGraph {}, Collector.new()) }

// `check` finds a fault in a store exactly if the proofs here don't apply to it.
pub proof fn the_audit_tests_soundness(graph: PlainGraph, state: Collector) {
  claim (audit.find_fault(graph, state) is none) == is_sound(graph, state)
}

// A chain of links from the root, whose first link therefore leads to a screen or a held object. So
// an object is in use exactly if it's reachable.
pub spec data Route { ids: List<Id> }

pub spec fn leads_to(graph: PlainGraph, route: Route, id: Id) -> Bool {
  ids = route.ids
  ids.size > 0
    and ids[0] == root
    and ids[ids.size - 1] == id
    and every at in 1..ids.size { graph.links.has((ids[at - 1], ids[at])) }
}

pub spec fn is_reachable(graph: PlainGraph, id: Id) -> Bool {
  any route: Route { leads_to(graph, route, id) }
}

// The object is still there, with all of its contents and the same links.
pub spec fn is_intact(before: PlainGraph, after: PlainGraph, id: Id) -> Bool {
  is_stored(after, id)
    and after.pieces.get(id) == before.pieces.get(id)
    and every to: Id { after.links.has((id, to)) == before.links.has((id, to)) }
}

// Nothing differs but the marks and the work list.
pub spec fn has_same_design(before: PlainGraph, after: PlainGraph) -> Bool {
  after.objects == before.objects and after.pieces == before.pieces and after.links == before.links
}

// The running collection is bound to free all of `garbage`: none of it is safe, and nothing else
// links to it. `start` makes this true of the unreachable objects, and nothing makes it false.
pub spec fn condemns(graph: PlainGraph, state: Collector, garbage: Set<Id>) -> Bool {
  every id in garbage {
    root < id < state.first_new and not (graph.objects.has(id) and is_safe(graph, state, id))
  } and every (from, to) in graph.links { garbage.has(from) or not garbage.has(to) }
}

pub fn add_object(
  edit graph: PlainGraph,
  edit state: Collector,
  object: Object,
  garbage: Set<Id>,
) -> Id {
  proved require is_sound(graph, state), condemns(graph, state, garbage)
  claim succeeds and is_sound(graph, state) and condemns(graph, state, garbage)
  claim if succeeds {
    graph.objects.has(result) and not (old graph).objects.has(result)
  }

  claim every id in old graph.objects { is_intact(old graph, graph, id) }
  claim state.freed == old state.freed

  with Graph = edit graph { state.add_object(object) }
}

pub fn follow(edit graph: PlainGraph, state: Collector, from: Id, to: Id, garbage: Set<Id>) {
  proved require is_sound(graph, state), condemns(graph, state, garbage)
  claim succeeds and is_sound(graph, state) and condemns(graph, state, garbage)
  claim has_same_design(old graph, graph)

  with Graph = edit graph { state.follow(from, to) }
}

pub fn set_link(
  edit graph: PlainGraph,
  state: Collector,
  from: Id,
  to: Id,
  is_linked: Bool,
  garbage: Set<Id>,
) {
  proved require is_sound(graph, state), condemns(graph, state, garbage)
  proved require is_stored(graph, from), graph.objects.has(to)
  claim is_sound(graph, state) and condemns(graph, state, garbage)
  claim succeeds == (is_safe(old graph, state, from) and is_safe(old graph, state, to))
  claim graph.objects == old graph.objects and graph.pieces == old graph.pieces
  claim every link: (Id, Id) {
    graph.links.has(link)
      == if succeeds and link == (from, to) { is_linked } else { (old graph).links.has(link) }
  }

  with Graph = edit graph { state.set_link_if_kept(from, to, is_linked) }
}

pub fn start(edit graph: PlainGraph, edit state: Collector, garbage: Set<Id>) {
  proved require is_sound(graph, state), state.phase is :idle
  proved require every id: Id {
    garbage.has(id) == (graph.objects.has(id) and not is_reachable(graph, id))
  }

  claim succeeds and is_sound(graph, state) and condemns(graph, state, garbage)
  claim has_same_design(old graph, graph) and state.freed == 0

  prove every (from, to) in graph.links { garbage.has(from) or not garbage.has(to) } by {
    a_link_extends_reach(graph, from, to)
  }

  with Graph = edit graph { state.start() }
}

pub fn advance(edit graph: PlainGraph, edit state: Collector) {
  proved require is_sound(graph, state)
  claim succeeds and is_well_formed(graph, state)
  claim has_tidy_marks(graph, state)
  claim misses_no_link(graph, state)
  claim is_sound(graph, state)

  spec phase = state.phase
  with Graph = edit graph { state.advance() }
  prove if phase is :marking { misses_no_link(graph, state) }
  prove if phase is :sweeping(_) { misses_no_link(graph, state) }
}

// An object in use is never freed, and never loses a part.
pub fn advance_spares_the_reachable(edit graph: PlainGraph, edit state: Collector) {
  proved require is_sound(graph, state)
  claim every id: Id {
    if is_reachable(old graph, id) { is_intact(old graph, graph, id) }
  }

  proof the_reachable_are_spared(graph, state)
  with Graph = edit graph { state.advance() }
}

// When the collection ends, what was unreachable at its start is gone.
pub fn advance_frees_the_garbage(edit graph: PlainGraph, edit state: Collector, garbage: Set<Id>) {
  proved require is_sound(graph, state), condemns(graph, state, garbage)
  claim condemns(graph, state, garbage)
  claim if state.phase is :idle {
    every id in garbage { not graph.objects.has(id) }
  }

  with Graph = edit graph { state.advance() }
}

// The counts rise by the number of objects that were removed.
pub fn advance_counts_what_it_frees(edit graph: PlainGraph, edit state: Collector) {
  proved require is_sound(graph, state)
  claim every id in graph.objects { (old graph).objects.has(id) }
  claim state.freed - old state.freed == old graph.objects.size - graph.objects.size
  claim state.total_freed - old state.total_freed == old graph.objects.size - graph.objects.size

  with Graph = edit graph { state.advance() }
}

proof fn a_link_extends_reach(graph: PlainGraph, from: Id, to: Id) {
  require graph.links.has((from, to))
  claim if from == root or is_reachable(graph, from) { is_reachable(graph, to) }

  prove leads_to(graph, Route { ids: [root] }, root)
  prove every route: Route {
    if leads_to(graph, route, from) { is_reachable(graph, to) }
  } by {
    prove leads_to(graph, Route { ids: route.ids + [to] }, to)
  }
}

proof fn the_reachable_are_spared(graph: PlainGraph, state: Collector) {
  require is_sound(graph, state)
  claim every id: Id {
    if is_reachable(graph, id) {
      is_stored(graph, id) and (state.phase is :marking or is_safe(graph, state, id))
    }
  }

  prove every id: Id {
    every route: Route {
      if leads_to(graph, route, id) {
        is_stored(graph, id) and (state.phase is :marking or is_safe(graph, state, id))
      }
    }
  } by {
    a_route_stays_safe(graph, state, route, id)
  }
}

proof fn a_route_stays_safe(graph: PlainGraph, state: Collector, route: Route, id: Id) {
  require is_sound(graph, state), leads_to(graph, route, id)
  claim is_stored(graph, id) and (state.phase is :marking or is_safe(graph, state, id))
  decreases route.ids.size

  last = route.ids.size - 1
  if last > 0 {
    a_route_stays_safe(graph, state, Route { ids: route.ids[..last] }, route.ids[last - 1])
  }
}
