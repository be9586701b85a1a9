// The retired layout of former names, which former_names.stet replaced. Nothing is added to this
// table any more. Its rows are read where they are, until a `save` or a `drop` converts them.
part of tables

// An object's row. It has a name for each version that there was at the object's latest rename.
// Some of those may not hold the object, or may have been dropped since.
data NamesByVersion { by_version: Map<Size, Text> = Map() }

NamesByVersion is Bytes { is_saved = true }

fn Tables.names_by_version(edit self, id: Id) -> Map<Size, Text> {
  row = bytes.try_decode<NamesByVersion>(@read_pieces(:names_by_version, id))
    else fail unreadable_names(id)
  row.by_version
}

// Returns the version's names for those of its objects that still have a row.
fn Tables.unconverted_names(edit self, version: Version, snapshot: Snapshot) -> List<(Id, Text)> {
  var names = List<(Id, Text)>()
  for id in @rows_among(:names_by_version, snapshot) {
    if @names_by_version(id).get(version.number) is some(name) { names.push((id, name)) }
  }

  names
}

// Moves the rows of the snapshot's objects to `former_names`. There can be a great many, so only
// `save` and `drop` do this, for the objects that they have to visit anyway.
fn Tables.convert_names(edit self, snapshot: Snapshot) {
  if @root_of(:names_by_version) is none { return }

  // The other objects' rows still have the versions' numbers, so those can't be used again.
  @make_former_names()
  numbers = @versions().map(version => version.number)
  for id in @rows_among(:names_by_version, snapshot) {
    names = @names_by_version(id)
    named = numbers.filter(number => names.has(number))

    // Versions in a row that have the same name share it, under the last one's number.
    for at, number in named {
      if at + 1 == named.size or names[named[at + 1]] != names[number] {
        @write_pieces(:former_names, id, names[number], number)
      }
    }

    @clear_row(:names_by_version, id)
  }
}

fn Tables.check_names_by_version(edit self, newest: Size) {
  for id in @rows_of_pieces(:names_by_version) {
    if not @is_held(id) or @names_by_version(id).any((number, _) => number > newest) {
      fail stray_name()
    }
  }
}
