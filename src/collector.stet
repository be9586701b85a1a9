// Mark and sweep, one unit of work at a time, with edits in between.
//
// A collection frees exactly the objects that the root didn't reach when it started. Newer
// objects count as marked. An edit first marks both ends of its link, so it can neither hide an
// object behind one that's been scanned nor cut the path that marking would have taken. An edit
// that names garbage is refused, since a link to it couldn't be honored.
import bytes { Bytes }
import ./graph { Graph, Id, Object, Work, root }
import ./routes

// The sweep has dealt with every object below `next`.
pub type Phase = idle | marking | sweeping(next: Id)

pub type Collector {
  pub readonly phase: Phase = :idle,
  pub readonly next_id: Id = 1,
  // The objects from here up were added since the latest collection started.
  pub readonly first_new: Id = 1,
  pub readonly collections: Size = 0,  // those that have started
  pub readonly freed: Size = 0,        // by the latest collection, so far
  pub readonly total_freed: Size = 0,
}

pub Collector is Bytes { is_saved = true }

// The running collection is going to free this object.
pub data Doomed { id: Id }

pub fn Collector.new() -> Collector { Collector {} }

pub fn Collector.is_running(self) -> Bool { @phase is not :idle }
pub fn Collector.object_count(self) -> Int { @next_id - 1 - @total_freed }

// Says whether the object is known to survive the running collection.
pub fn Collector.is_kept(self, id: Id) -> Bool {
  match @phase {
    :idle => true
    :marking => id == root or id >= @first_new or Graph.is_marked(id)
    :sweeping(next) => id < next or id >= @first_new or Graph.is_marked(id)
  }
}

fn Collector.shade(self, id: Id) {
  if @is_kept(id) { return }
  Graph.mark(id)
  Graph.put_work(Work { id, next_target: 0 })
}

// Returns the links by which marking would get to the object, or none if it's garbage. An object
// that was reachable at the start is still reachable from a kept one, since no link to an unmarked
// object is ever removed during marking.
pub fn Collector.route_from_kept(self, id: Id) -> List<Id>? {
  if @phase is :marking { return routes.shortest(id, other => @is_kept(other)) }
  if @is_kept(id) { [id] } else { none }
}

pub fn Collector.is_doomed(self, id: Id) -> Bool { @route_from_kept(id) is none }

// Follows one link ahead of its turn. It trusts nothing about its arguments, so a mistake in the
// search for a route couldn't get garbage marked.
pub fn Collector.follow(self, from: Id, to: Id) {
  if @is_kept(from) and Graph.has_link(from, to) { @shade(to) }
}

// Marks the object unless it's garbage. The whole route is marked, so that no later edit searches
// it again.
pub fn Collector.hurry_marking(self, id: Id) {
  // It follows whatever route the search finds.
  claim if succeeds {
    any Collector.route_from_kept(_, end) returned found {
      end == id
        and (found is none
          or (found is some(route) and Collector.follow_route(route: route) returned _))
    }
  }

  if @route_from_kept(id) is some(route) { @follow_route(route) }
}

pub fn Collector.follow_route(self, route: [Id]) {
  for at in 1..route.size { @follow(route[at - 1], route[at]) }
}

pub fn Collector.add_object(edit self, object: Object) -> Id {
  id = @next_id
  @next_id += 1
  Graph.add_object(id, object)
  id
}

// Adds or removes a link between two stored objects, or from the root to one.
pub fn Collector.set_link(self, from: Id, to: Id, is_linked: Bool) {
  // It only writes through the two functions that guarantees.stet proves safe for any arguments.
  claim never uses Graph except [
    Graph.first_source,
    Graph.is_marked,
    Collector.follow,
    Collector.set_link_if_kept,
  ]

  // Both ends are marked first, and nothing but `set_link_if_kept` refuses the edit.
  claim before Collector.set_link_if_kept(_, source, target, is_added) {
    (source, target, is_added) == (from, to, is_linked)
      and Collector.hurry_marking(id: from) returned _
      and Collector.hurry_marking(id: to) returned _
  }

  claim if succeeds { Collector.set_link_if_kept returned _ }
  claim if fails Doomed { Collector.set_link_if_kept failed _ }

  @hurry_marking(from)
  @hurry_marking(to)
  @set_link_if_kept(from, to, is_linked)
}

pub fn Collector.set_link_if_kept(self, from: Id, to: Id, is_linked: Bool) {
  if not @is_kept(from) { fail Doomed { id: from } }
  if not @is_kept(to) { fail Doomed { id: to } }
  if is_linked { Graph.add_link(from, to) } else { Graph.remove_link(from, to) }
}

pub fn Collector.start(edit self) {
  require not @is_running()

  @phase = :marking
  @first_new = @next_id
  @collections += 1
  @freed = 0
  Graph.put_work(Work { id: root, next_target: 0 })
}

// Does one unit of work.
pub fn Collector.advance(edit self) {
  // It changes at most one link, mark, object or piece of contents.
  claim Graph.remove_link.calls.size
      + Graph.mark.calls.size
      + Graph.unmark.calls.size
      + Graph.remove_object.calls.size
      + Graph.remove_piece.calls.count(call => call.result == true)
    <= 1
  claim never uses Graph.add_link
  claim never uses Graph.add_object

  match @phase {
    :idle => {}
    :marking => @advance_marking()
    :sweeping(next) => @advance_sweep(next)
  }
}

fn Collector.advance_marking(edit self) {
  work = Graph.first_work() else {
    @phase = :sweeping(root + 1)
    return
  }

  // Links to new objects are skipped, or a steady stream of them would keep marking from ending.
  target = Graph.first_target(work.id, work.next_target) else @first_new
  if target >= @first_new { return Graph.remove_work(work.id) }
  @shade(target)
  Graph.put_work(Work { id: work.id, next_target: target + 1 })
}

// The sweep clears the marks as it goes. It frees an object's links and contents before the object,
// so that nothing ever dangles.
fn Collector.advance_sweep(edit self, next: Id) {
  id = Graph.first_object(next) else @first_new
  if id >= @first_new {
    @phase = :idle
  } else if Graph.is_marked(id) {
    Graph.unmark(id)
    @phase = :sweeping(id + 1)
  } else if Graph.first_target(id, 0) is some(target) {
    Graph.remove_link(id, target)
  } else if Graph.first_source(id, 0) is some(source) {
    Graph.remove_link(source, id)
  } else if not Graph.remove_piece(id) {
    Graph.remove_object(id)
    @freed += 1
    @total_freed += 1
    @phase = :sweeping(id + 1)
  }
}
