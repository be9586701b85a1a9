// A version reads with the names that it was saved with, but its snapshot has none. So the first
// rename of an object after a `save` keeps the name that it replaces, once, under the newest
// version's number. A version has the first name that's kept under its own number or a later one,
// or else today's.
part of tables

fn Tables.make_former_names(edit self) {
  if @root_of(:former_names) is not none { return }
  newest = @newest_number()
  @move_to(:former_names)
  @record_newest_number(newest)
}

// Returns the first number, from `least` up, that the object has a name under.
fn Tables.first_kept(edit self, id: Id, least: Size) -> Size? {
  (try @first_in_row(:former_names, id, least * pieces_per_run)) / pieces_per_run
}

fn Tables.kept_name(edit self, id: Id, number: Size) -> Text {
  @read_pieces(:former_names, id, number).into_text() else fail unreadable_names(id)
}

fn unreadable_names(id: Id) -> Damaged {
  Damaged { what: "object {id}'s former names can't be read" }
}

// Has every version go on calling the object `name`, unless it has an earlier name for it.
fn Tables.keep_name(edit self, id: Id, name: Str) {
  // The name gets kept under the newest number, unless the object has one there already.
  claim if succeeds {
    last Tables.newest_number returned number
      and (Tables.write_pieces(_, :former_names, id, name, number) returned _
        or last Tables.first_kept(_, id, number) returned some(_))
  }

  // It writes only after all of the object's former names, so it replaces none and hides none.
  claim before Tables.write_pieces(_, table, row, _, run) {
    table is :state or last Tables.first_kept(_, row, run) returned none
  }

  claim before Tables.remove_pieces(_, table, row, run) {
    table is :state or last Tables.first_kept(_, row, run) returned none
  }

  @make_former_names()
  newest = @newest_number()
  if @first_kept(id, newest) is none { @write_pieces(:former_names, id, name, newest) }
}

// Returns those of the snapshot's objects that have a row in the table. It skips from one row to
// the next, so it's quick if either has few.
fn Tables.rows_among(edit self, table: Table, snapshot: Snapshot) -> List<Id> {
  var found = List<Id>(), next_row = root
  for id, _ in snapshot.records {
    if next_row < id { next_row = @first_key(table, (id, 0))?.0 else break }
    if next_row == id { found.push(id) }
  }

  found
}

// Returns the version's names for the objects that it holds and that have been renamed since.
pub fn Tables.names_in(edit self, version: Version, snapshot: Snapshot) -> Map<Id, Text> {
  var names = Map<Id, Text>()
  for id in @rows_among(:former_names, snapshot) {
    if @first_kept(id, version.number) is some(number) { names[id] = @kept_name(id, number) }
  }

  // These come from earlier renames, so they outrank the others.
  for (id, name) in @unconverted_names(version, snapshot) { names[id] = name }
  names
}

// Forgets the names that only a dropped version had. This comes after it has left the catalog, and
// has let go of its objects.
fn Tables.forget_names(edit self, dropped: Version, snapshot: Snapshot) {
  numbers = @versions().map(version => version.number)
  older = numbers.last_where(number => number < dropped.number)
  newer = numbers.first_where(number => number > dropped.number) else @newest_number() + 1
  for id in @rows_among(:former_names, snapshot) {
    if @is_held(id) {
      @forget_names_between(id, older, newer)
    } else {
      @clear_row(:former_names, id)
    }
  }
}

// No version's number is between `older` and `newer`. So of the names that are kept below `newer`,
// none is needed after the one that version `older` has.
fn Tables.forget_names_between(edit self, id: Id, older: Size?, newer: Size) {
  var least: Size = 0
  if older is some(version) {
    // If that version has today's name, there's none after it.
    last_needed = @first_kept(id, version) else return
    least = last_needed + 1
  }

  while @first_kept(id, least) is some(number) and number < newer {
    @remove_pieces(:former_names, id, number)
  }
}

fn Tables.check_former_names(edit self) {
  newest = @newest_number()
  for (id, piece) in @keys_of_former_names() {
    if piece % pieces_per_run != 0 { continue }
    number = piece / pieces_per_run
    _ = @kept_name(id, number)
    if not @is_held(id) or number > newest { fail stray_name() }
  }

  @check_names_by_version(newest)
}

fn stray_name() -> Damaged { Damaged { what: "a former name belongs to no version" } }
