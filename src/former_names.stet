// A version reads with the names that it was saved with, but its snapshot has none. So the first
// rename of an object after a `save` keeps the name that it replaces, once, under the newest
// version's number. A version has the first name that's kept under its own number or a later one,
// or else today's.
part of tables

// Returns the highest number that a name may be kept under. No new version gets it, even after a
// `drop`, since it would then have that name. The table has it in the row that's no object's.
fn Tables.newest_number(edit self) -> Size {
  @first_in_row(:former_names, root, 0) else @versions().last()?.number else catalog_row
}

fn Tables.take_version_number(edit self) -> Size {
  number = @newest_number() + 1
  if @root_of(:former_names) is not none {
    @clear_row(:former_names, root)
    @add_key(:former_names, (root, number))
  }

  number
}

fn Tables.make_former_names(edit self) {
  if @root_of(:former_names) is not none { return }
  newest = @newest_number()
  @make_tables([:former_names])
  @add_key(:former_names, (root, newest))
}

// Returns the first number, from `least` up, that the object has a name under.
fn Tables.first_kept(edit self, id: Id, least: Size) -> Size? {
  (try @first_in_row(:former_names, id, least * pieces_per_run)) / pieces_per_run
}

fn Tables.kept_name(edit self, id: Id, number: Size) -> Text {
  @read_pieces(:former_names, id, number).into_text() else fail unreadable_names(id)
}

fn unreadable_names(id: Id) -> Damaged {
  Damaged { what: "object {id}'s former names can't be read" }
}

// Has every version go on calling the object `name`, unless it has an earlier name for it.
fn Tables.keep_name(edit self, id: Id, name: Str) {
  // It writes only after all of the object's former names, so it replaces none and hides none.
  claim before Tables.write_pieces(_, table, row, _, run) {
    table is :state or last Tables.first_kept(_, row, run) returned none
  }

  @make_former_names()
  newest = @newest_number()
  if @first_kept(id, newest) is none { @write_pieces(:former_names, id, name, newest) }
}

// Returns those of the snapshot's objects that have a row in the table. It skips from one row to
// the next, so it's quick if either has few.
fn Tables.rows_among(edit self, table: Table, saved: Snapshot) -> List<Id> {
  var found = List<Id>(), next_row = root
  for id, _ in saved.records {
    if next_row < id { next_row = @first_key(table, (id, 0))?.0 else break }
    if next_row == id { found.push(id) }
  }

  found
}

// Returns the version's names for the objects that it holds and that have been renamed since.
pub fn Tables.names_in(edit self, version: Version, saved: Snapshot) -> Map<Id, Text> {
  var names = Map<Id, Text>()
  for id in @rows_among(:former_names, saved) {
    if @first_kept(id, version.number) is some(number) { names[id] = @kept_name(id, number) }
  }

  // These come from earlier renames, so they outrank the others.
  for id in @rows_among(:names_by_version, saved) {
    if @names_by_version(id).get(version.number) is some(name) { names[id] = name }
  }

  names
}

// This comes after the version has left the catalog, and has let go of its objects.
fn Tables.forget_names(edit self, version: Version, saved: Snapshot) {
  numbers = @versions().map(other => other.number)
  previous = numbers.last_where(number => number < version.number)
  next = numbers.first_where(number => number > version.number) else @newest_number() + 1
  for id in @rows_among(:former_names, saved) {
    if not @is_held(id) {
      @clear_row(:former_names, id)
      continue
    }

    // No version has a name that's after the previous version's, and before the next one's.
    least = if previous is some(number) { (@first_kept(id, number) else continue) + 1 } else { 0 }
    while @first_kept(id, least) is some(number) and number < next {
      @write_pieces(:former_names, id, [], number)
    }
  }
}

// How an earlier build kept one object's former names: one for each version that there was at its
// latest rename. Some of those may not hold the object, or may have been dropped since.
data FormerNames { by_version: Map<Size, Text> = Map() }

FormerNames is Bytes { is_saved = true }

fn Tables.names_by_version(edit self, id: Id) -> Map<Size, Text> {
  former = bytes.try_decode<FormerNames>(@read_pieces(:names_by_version, id))
    else fail unreadable_names(id)
  former.by_version
}

// Moves an earlier build's names for the snapshot's objects to `former_names`. There can be a great
// many, so only `save` and `drop` do this, for the objects that they have to visit anyway.
fn Tables.convert_names(edit self, saved: Snapshot) {
  if @root_of(:names_by_version) is none { return }

  // The other objects' rows still have the versions' numbers, so those can't be used again.
  @make_former_names()
  numbers = @versions().map(version => version.number)
  for id in @rows_among(:names_by_version, saved) {
    names = @names_by_version(id)
    named = numbers.filter(number => names.has(number))
    for at, number in named {
      if at + 1 == named.size or names[named[at + 1]] != names[number] {
        @write_pieces(:former_names, id, names[number], number)
      }
    }

    @clear_row(:names_by_version, id)
  }
}

fn Tables.check_former_names(edit self) {
  newest = @newest_number()
  if @versions().any(version => version.number > newest) { fail wrong_catalog() }
  for (id, piece) in @keys(:former_names) {
    if id == root or piece % pieces_per_run != 0 { continue }
    number = piece / pieces_per_run
    _ = @kept_name(id, number)
    if not @is_held(id) or number > newest { fail stray_name() }
  }

  for id in @rows_of_pieces(:names_by_version) {
    if not @is_held(id) or @names_by_version(id).any((number, _) => number > newest) {
      fail stray_name()
    }
  }
}

fn stray_name() -> Damaged { Damaged { what: "a former name belongs to no version" } }
