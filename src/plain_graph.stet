// A slow and obvious Graph in memory. The collector is tested and proved on it, and the paged
// tables are tested to give the same answers. The tool only uses it for the copy that `check`
// audits.
import ./graph { Graph, Id, Object, Work }

pub data PlainGraph {
  objects: Set<Id> = Set(),
  screens: Set<Id> = Set(),
  pieces: Map<Id, Size> = Map(),  // how many pieces of contents an object has
  links: Set<(Id, Id)> = Set(),
  marks: Set<Id> = Set(),
  work: Map<Id, Id> = Map(),
}

pub PlainGraph is Graph {
  fn first_object(self, least: Id) -> Id? {
    claim if result is some(first) { @objects.has(first) and first >= least }
    claim every id in @objects { id < least or (result is some(first) and first <= id) }

    @objects.keys().filter(id => id >= least).min()
  }

  fn add_object(edit self, id: Id, object: Object) {
    @objects.add(id)
    if object.kind is :screen { @screens.add(id) }
  }

  fn remove_object(edit self, id: Id) {
    @objects.swap_remove(id)
    @screens.swap_remove(id)
  }

  fn is_screen(self, id: Id) -> Bool { @screens.has(id) }

  fn remove_piece(edit self, id: Id) -> Bool {
    count = @pieces.get(id) else return false
    if count > 1 { @pieces[id] = count - 1 } else { @pieces.swap_remove(id) }
    true
  }

  fn first_target(self, from: Id, least: Id) -> Id? {
    claim if result is some(first) { @links.has((from, first)) and first >= least }
    claim every (source, to) in @links {
      source != from or to < least or (result is some(first) and first <= to)
    }

    @links.keys().filter(link => link.0 == from and link.1 >= least).map(link => link.1).min()
  }

  fn first_source(self, to: Id, least: Id) -> Id? {
    claim if result is some(first) { @links.has((first, to)) and first >= least }
    claim every (from, target) in @links {
      target != to or from < least or (result is some(first) and first <= from)
    }

    @links.keys().filter(link => link.1 == to and link.0 >= least).map(link => link.0).min()
  }

  fn has_link(self, from: Id, to: Id) -> Bool { @links.has((from, to)) }
  fn add_link(edit self, from: Id, to: Id) { @links.add((from, to)) }
  fn remove_link(edit self, from: Id, to: Id) { @links.swap_remove((from, to)) }

  fn is_marked(self, id: Id) -> Bool { @marks.has(id) }
  fn mark(edit self, id: Id) { @marks.add(id) }
  fn unmark(edit self, id: Id) { @marks.swap_remove(id) }

  fn first_work(self) -> Work? {
    id = try @work.keys().min()
    Work { id, next_target: @work[id] }
  }

  fn put_work(edit self, work: Work) { @work[work.id] = work.next_target }
  fn remove_work(edit self, id: Id) { @work.swap_remove(id) }
}
