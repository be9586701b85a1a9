// A collector that never ended would meet the claims in guarantees.stet. These rule that out: each
// unit of work lowers `work_left`, no edit raises it, and it's above zero while a collection runs.
//
// It's a loose bound, since it allows for every link that an edit could add ahead of marking.
import ./collector { Collector }
import ./graph { Graph, Id, Object }
import ./guarantees { condemns, is_safe, is_sound, is_stored }
import ./only_garbage { condemns_only }
import ./plain_graph { PlainGraph }

pub spec fn work_left(graph: PlainGraph, state: Collector, garbage: Set<Id>) -> Int {
  to_free = links_from(graph, garbage) + pieces_of(graph, garbage)
  match state.phase {
    :idle => 0
    :marking => marking_left(graph, state, state.first_new) + 1 + state.first_new + to_free
    :sweeping(next) => max(state.first_new - next, 0) + 1 + to_free
  }
}

spec fn links_from(graph: PlainGraph, garbage: Set<Id>) -> Int {
  graph.links.keys().count(link => garbage.has(link.0))
}

spec fn pieces_of(graph: PlainGraph, garbage: Set<Id>) -> Int {
  graph.pieces.entry_list()
    .sum(entry => if garbage.has(entry.key) { max(entry.value, 1) } else { 0 })
}

// The most units that marking may yet spend on one object: one for each id that it could link to.
spec fn scanning_left(graph: PlainGraph, state: Collector, id: Id) -> Int {
  if not is_safe(graph, state, id) { return state.first_new + 1 }
  next_target = graph.work.get(id) else return 0
  max(state.first_new - next_target, 0) + 1
}

// The same, for all the ids below `end`.
spec fn marking_left(graph: PlainGraph, state: Collector, end: Id) -> Int {
  claim result >= 0

  if end == 0 {
    0
  } else {
    marking_left(graph, state, end - 1) + scanning_left(graph, state, end - 1)
  }
}

pub proof fn a_running_collection_has_work_left(
  graph: PlainGraph,
  state: Collector,
  garbage: Set<Id>,
) {
  claim work_left(graph, state, garbage) >= if state.is_running() { 1 } else { 0 }
}

pub fn advance_lowers_it(edit graph: PlainGraph, edit state: Collector, garbage: Set<Id>) {
  proved require is_sound(graph, state), condemns(graph, state, garbage)
  proved require condemns_only(graph, state, garbage), state.is_running()
  claim terminates
  claim work_left(graph, state, garbage) < work_left(old graph, old state, garbage)

  spec (before, earlier) = (graph, state)
  with Graph = edit graph { state.advance() }
  prove if state.phase is :marking {
    marking_left(graph, state, state.first_new) < marking_left(before, earlier, state.first_new)
  } by {
    prove every id: Id {
      scanning_left(graph, state, id) <= scanning_left(before, earlier, id)
    }

    prove any id in before.work.keys() {
      id < state.first_new and scanning_left(graph, state, id) < scanning_left(before, earlier, id)
    }

    less_scanning_is_less_marking(before, earlier, graph, state, state.first_new)
  }
}

pub fn a_new_object_adds_none(
  edit graph: PlainGraph,
  edit state: Collector,
  object: Object,
  garbage: Set<Id>,
) {
  claim work_left(graph, state, garbage) <= work_left(old graph, old state, garbage)

  with Graph = edit graph { _ = state.add_object(object) }
}

pub fn following_adds_none(
  edit graph: PlainGraph,
  state: Collector,
  from: Id,
  to: Id,
  garbage: Set<Id>,
) {
  claim work_left(graph, state, garbage) <= work_left(old graph, state, garbage)

  spec before = graph
  with Graph = edit graph { state.follow(from, to) }
  proof less_scanning_is_less_marking(before, state, graph, state, state.first_new)
}

pub fn a_link_adds_none(
  edit graph: PlainGraph,
  state: Collector,
  from: Id,
  to: Id,
  is_linked: Bool,
  garbage: Set<Id>,
) {
  proved require condemns(graph, state, garbage), is_stored(graph, from)
  claim work_left(graph, state, garbage) <= work_left(old graph, state, garbage)

  spec before = graph
  {
    with Graph = edit graph { state.set_link_if_kept(from, to, is_linked) }
  } catch _ {}

  proof less_scanning_is_less_marking(before, state, graph, state, state.first_new)
}

proof fn less_scanning_is_less_marking(
  before: PlainGraph,
  earlier: Collector,
  after: PlainGraph,
  later: Collector,
  end: Id,
) {
  require every id: Id {
    scanning_left(after, later, id) <= scanning_left(before, earlier, id)
  }

  claim marking_left(after, later, end) <= marking_left(before, earlier, end)
  claim every id: Id {
    if id < end and scanning_left(after, later, id) < scanning_left(before, earlier, id) {
      marking_left(after, later, end) < marking_left(before, earlier, end)
    }
  }

  decreases end

  if end > 0 {
    less_scanning_is_less_marking(before, earlier, after, later, end - 1)
  }
}
