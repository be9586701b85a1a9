// An object's contents are never copied for a version. The version holds today's edition of them,
// and a `put` then writes another beside it. An edition is stored while it's today's or is held.
part of tables

// Returns today's edition.
pub fn Tables.edition(edit self, id: Id) -> Edition { @first_in_row(:editions, id, 0) else 0 }

pub fn Tables.contents(edit self, id: Id, edition: Edition) -> List<u8> {
  @read_pieces(:contents, id, edition)
}

pub fn Tables.set_contents(edit self, id: Id, bytes: [u8]) {
  // It never writes over an edition that a version holds, or frees one.
  claim before Tables.write_pieces(_, _, row, _, run) { Tables.holds(_, row, run) returned 0 }
  claim before Tables.remove_pieces(_, _, row, run) { Tables.holds(_, row, run) returned 0 }

  for edition in @row(:holds, id) {
    if @has_contents(id, edition, bytes) { return @set_edition(id, edition) }
  }

  var edition: Edition = 0
  while @holds(id, edition) > 0 { edition += 1 }
  @set_edition(id, edition)
  @write_pieces(:contents, id, bytes, edition)
}

// It stops reading at the first piece that differs.
fn Tables.has_contents(edit self, id: Id, edition: Edition, bytes: [u8]) -> Bool {
  first = edition * pieces_per_run
  pieces = bytes.chunks(max_value_size).list()
  if @get(:contents, (id, first + pieces.size)) is not none { return false }
  for number, piece in pieces {
    stored = @get(:contents, (id, first + number)) else return false
    if stored != piece { return false }
  }

  true
}

pub fn Tables.set_edition(edit self, id: Id, edition: Edition) {
  previous = @edition(id)
  if edition == previous { return }
  @remove_key(:editions, (id, previous))
  if edition != 0 { @add_key(:editions, (id, edition)) }
  @free_if_unneeded(id, previous)
}

fn Tables.is_needed(edit self, id: Id, edition: Edition) -> Bool {
  edition == @edition(id) or @holds(id, edition) > 0
}

fn Tables.free_if_unneeded(edit self, id: Id, edition: Edition) {
  // It never frees an edition that a version holds.
  claim before Tables.remove_pieces(_, _, row, run) { last Tables.holds(_, row, run) returned 0 }
  claim never uses Tables.write_pieces

  if not @is_needed(id, edition) { @remove_pieces(:contents, id, edition) }
}

// Returns how many versions hold the edition.
fn Tables.holds(edit self, id: Id, edition: Edition) -> Size {
  value = @get(:holds, (id, edition)) else return 0
  var at = 0
  leb128.read(value, edit at).map(count => Size(count))
    else fail Damaged { what: "object {id}'s count of versions can't be read" }
}

fn Tables.set_holds(edit self, id: Id, edition: Edition, count: Size) {
  if count == 0 { return @remove_key(:holds, (id, edition)) }
  var value = List<u8>()
  leb128.put(edit value, u64(count))
  @put(:holds, (id, edition), value)
}

fn Tables.hold(edit self, id: Id, edition: Edition) {
  @set_holds(id, edition, @holds(id, edition) + 1)
}

fn Tables.let_go(edit self, id: Id, edition: Edition) {
  count = Size.of(@holds(id, edition) - 1) else fail wrong_holds()
  @set_holds(id, edition, count)
  @free_if_unneeded(id, edition)
}

fn wrong_holds() -> Damaged {
  Damaged { what: "the counts of what versions hold are wrong" }
}

pub fn Tables.is_held(edit self, id: Id) -> Bool { @first_in_row(:holds, id, 0) is not none }

fn Tables.check_editions(edit self, stored: Set<Id>) {
  for (id, edition) in @keys(:editions) {
    if not stored.has(id) or edition != @edition(id) {
      fail Damaged { what: "the list of today's contents is wrong" }
    }
  }

  for (id, piece) in @keys(:contents) {
    if not @is_needed(id, piece / pieces_per_run) {
      fail Damaged { what: "some contents are neither today's nor a version's" }
    }
  }
}
