// The tables as the collector sees them.
part of tables

pub fn Tables.targets(edit self, id: Id) -> List<Id> { @row(:links, id) }
pub fn Tables.sources(edit self, id: Id) -> List<Id> { @row(:backlinks, id) }

pub Tables is Graph {
  fn first_object(edit self, least: Id) -> Id? { (try @first_key(:objects, (least, 0))).0 }

  fn add_object(edit self, id: Id, object: Object) {
    @write_object(id, object)
    @add_key(:names, (name_hash(object.name), id))
  }

  fn remove_object(edit self, id: Id) {
    if @first_in_row(:objects, id, 0) is none { return }
    @remove_key(:names, (name_hash(@object(id).name), id))
    @clear_row(:objects, id)
    @clear_row(:editions, id)
  }

  fn is_screen(edit self, id: Id) -> Bool {
    @get(:objects, (id, 0)) is some(piece) and parse_kind(piece) == :screen
  }

  fn remove_piece(edit self, id: Id) -> Bool {
    piece = @first_in_row(:contents, id, 0) else return false
    @remove_key(:contents, (id, piece))
    true
  }

  fn first_target(edit self, from: Id, least: Id) -> Id? { @first_in_row(:links, from, least) }

  fn first_source(edit self, to: Id, least: Id) -> Id? {
    @backlinks_read += 1
    @first_in_row(:backlinks, to, least)
  }

  fn has_link(edit self, from: Id, to: Id) -> Bool { @first_in_row(:links, from, to) == to }

  fn add_link(edit self, from: Id, to: Id) {
    @add_key(:links, (from, to))
    @add_key(:backlinks, (to, from))
  }

  fn remove_link(edit self, from: Id, to: Id) {
    @remove_key(:links, (from, to))
    @remove_key(:backlinks, (to, from))
  }

  fn is_marked(edit self, id: Id) -> Bool { has_mark(@mark_bits(id), id) }
  fn mark(edit self, id: Id) { @set_mark(id) }
  fn unmark(edit self, id: Id) { @clear_mark(id) }

  fn first_work(edit self) -> Work? {
    (id, next_target) = try @first_key(:work, (0, 0))
    Work { id, next_target }
  }

  fn put_work(edit self, work: Work) {
    @clear_row(:work, work.id)
    @add_key(:work, (work.id, work.next_target))
  }

  fn remove_work(edit self, id: Id) { @clear_row(:work, id) }
}

// Copies all that the collector can see into memory.
pub fn Tables.plain_graph(edit self) -> PlainGraph {
  var pieces = Map<Id, Size>(), work = Map<Id, Id>()
  for (id, _) in @keys(:contents) { pieces.get_or_insert(id, 0) += 1 }
  for (id, next_target) in @keys(:work) {
    if work.has(id) {
      fail Damaged { what: "object {id} is on the work list twice" }
    }

    work[id] = next_target
  }

  ids = @ids()
  PlainGraph {
    objects: Set.of(ids),
    screens: Set.of(ids.filter(id => @object(id).kind is :screen)),
    pieces,
    links: Set.of(@keys(:links)),
    marks: @marks(),
    work,
  }
}
