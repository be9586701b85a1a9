// The objects, their links, and the collector's marks and work list, as the collector sees them.
// stored_graph.stet keeps them in pages, and plain_graph.stet in memory, for tests and proofs.
import io
import ./page { Damaged }

// Objects are numbered from 1 in the order that they're added. An id is never used again.
pub type Id = Size

// The design file itself, which isn't an object. It has a link to each screen, and to each object
// that a version holds. So what it reaches is what's in use, and those objects are marked, added
// and let go by the same code as any other link's target.
pub const root: Id = 0

pub type Kind = screen | component | style
pub data Object { kind: Kind, name: Text }

// An entry in the work list: the links from `id` to `next_target` and above aren't followed yet.
pub data Work { id: Id, next_target: Id }

// Each `first_` operation returns the lowest id that qualifies and is `least` or greater. Adding
// what's there already, or removing what isn't, does nothing.
pub port Graph {
  first_object(least: Id) -> Id? fails Damaged | io.Error
  add_object(id: Id, object: Object) fails Damaged | io.Error
  remove_object(id: Id) fails Damaged | io.Error
  is_screen(id: Id) -> Bool fails Damaged | io.Error

  // Removes one piece of an object's contents. Returns false if there was none.
  remove_piece(id: Id) -> Bool fails Damaged | io.Error

  first_target(from: Id, least: Id) -> Id? fails Damaged | io.Error
  first_source(to: Id, least: Id) -> Id? fails Damaged | io.Error
  has_link(from: Id, to: Id) -> Bool fails Damaged | io.Error
  add_link(from: Id, to: Id) fails Damaged | io.Error
  remove_link(from: Id, to: Id) fails Damaged | io.Error

  is_marked(id: Id) -> Bool fails Damaged | io.Error
  mark(id: Id) fails Damaged | io.Error
  unmark(id: Id) fails Damaged | io.Error

  first_work() -> Work? fails Damaged | io.Error
  put_work(work: Work) fails Damaged | io.Error
  remove_work(id: Id) fails Damaged | io.Error
}
