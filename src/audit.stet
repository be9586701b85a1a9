// Tests a whole store's marks, work list and counts against what the collector relies on.
// guarantees.stet proves that this passes exactly the stores that its other proofs are about.
import ./collector { Collector }
import ./graph { Id, root }
import ./plain_graph { PlainGraph }

pub table Fault | what: Str {
  bad_id        | "an object or a link is outside the collector's records"
  stray_mark    | "a mark is out of place"
  stray_work    | "the work list has an entry that it shouldn't"
  missed_link   | "marking has passed a link without following it"
  wrong_count   | "the freed count doesn't match the objects that are gone"
}

pub fn find_fault(graph: PlainGraph, state: Collector) -> Fault? {
  if not has_valid_ids(graph, state) { return :bad_id }
  if graph.marks.any(id => not may_have_mark(graph, state, id)) { return :stray_mark }
  if graph.work.any((id, _) => not may_have_work(graph, state, id)) { return :stray_work }
  if graph.links.any(((from, to)) => is_missed(graph, state, from, to)) { return :missed_link }
  if graph.objects.size != state.object_count() { return :wrong_count }
  none
}

fn has_valid_ids(graph: PlainGraph, state: Collector) -> Bool {
  root < state.first_new <= state.next_id
    and state.phase != :sweeping(root)
    and graph.objects.all(id => root < id < state.next_id)
    and graph.links.all(
      ((from, to)) => (from == root or graph.objects.has(from)) and graph.objects.has(to)
    )
}

// The collector has yet to decide about the object, unless it's marked.
fn is_pending(state: Collector, id: Id) -> Bool {
  match state.phase {
    :idle => false
    :marking => root < id < state.first_new
    :sweeping(next) => next <= id < state.first_new
  }
}

fn is_kept(graph: PlainGraph, state: Collector, id: Id) -> Bool {
  not is_pending(state, id) or graph.marks.has(id)
}

fn may_have_mark(graph: PlainGraph, state: Collector, id: Id) -> Bool {
  graph.objects.has(id) and is_pending(state, id)
}

fn may_have_work(graph: PlainGraph, state: Collector, id: Id) -> Bool {
  state.phase is :marking and (id == root or graph.marks.has(id))
}

fn is_missed(graph: PlainGraph, state: Collector, from: Id, to: Id) -> Bool {
  is_ahead = graph.work.get(from) is some(next_target) and next_target <= to
  is_kept(graph, state, from) and not is_kept(graph, state, to) and not is_ahead
}
