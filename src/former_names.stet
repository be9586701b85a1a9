// A version reads with the names that it was saved with, but its snapshot has none. So the first
// rename of an object after a `save` keeps the name that it replaces, for that version.
part of tables

// One object's former names, by the versions' numbers. Any other version has today's name. A rename
// doesn't read the snapshots, so some of these versions may not hold the object.
data FormerNames { by_version: Map<Size, Text> = Map() }

FormerNames is Bytes { is_saved = true }

fn FormerNames.keep(edit self, versions: [Version], name: Str) {
  // Each version is left with the name that it had: a former one, or else the one that's replaced.
  claim every version in versions {
    @by_version.get(version.number) == ((old @by_version).get(version.number) else name)
  }

  for version in versions {
    invariant every number: Size {
      @by_version.get(number) == (old @by_version).get(number)
        or (not (old @by_version).has(number) and @by_version.get(number) == name)
    }

    _ = @by_version.get_or_insert(version.number, name)
  }
}

fn Tables.former_names(edit self, id: Id) -> FormerNames {
  stored = @read_pieces(:former_names, id)
  if stored.is_empty() { return FormerNames {} }
  bytes.try_decode<FormerNames>(stored)
    else fail Damaged { what: "object {id}'s former names can't be read" }
}

fn Tables.set_former_names(edit self, id: Id, former: FormerNames) {
  if former.by_version.is_empty() { return @clear_row(:former_names, id) }
  if @root_of(:former_names) is none { @make_tables([:former_names]) }
  @write_pieces(:former_names, id, bytes.encode(former))
}

fn Tables.renamed_ids(edit self) -> List<Id> { @rows_of_pieces(:former_names) }

// Has every version go on calling the object `name`, unless it has an earlier name for it.
fn Tables.keep_name(edit self, id: Id, name: Str) {
  var former = @former_names(id)
  former.keep(@versions(), name)
  @set_former_names(id, former)
}

// Returns the version's names for the objects that it holds and that have been renamed since.
pub fn Tables.names_in(edit self, version: Version, saved: Snapshot) -> Map<Id, Text> {
  var names = Map<Id, Text>()
  for id in @renamed_ids().filter(id => saved.records.has(id)) {
    if @former_names(id).by_version.get(version.number) is some(name) { names[id] = name }
  }

  names
}

// This comes after the version has let go of its objects. A later one may get its number.
fn Tables.forget_names(edit self, version: Version) {
  for id in @renamed_ids() {
    var former = if @is_held(id) { @former_names(id) } else { FormerNames {} }
    former.by_version.retain((number, _) => number != version.number)
    @set_former_names(id, former)
  }
}

fn Tables.check_former_names(edit self) {
  numbers = Set.of(@versions().map(version => version.number))
  for id in @renamed_ids() {
    if not @is_held(id)
        or @former_names(id).by_version.any((number, _) => not numbers.has(number)) {
      fail Damaged { what: "a former name belongs to no version" }
    }
  }
}
