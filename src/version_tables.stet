// The versions' tables. A version is a snapshot that's written once and never changed. It has no
// names: they're today's, apart from those in former_names.stet.
part of tables

// `number` is the row of its snapshot.
pub data Version { number: Size, name: Text, screens: Size, objects: Size }

data Catalog { versions: List<Version> }

Catalog is Bytes { is_saved = true }

const catalog_row = 0

// The oldest comes first.
pub fn Tables.versions(edit self) -> List<Version> {
  if @root_of(:versions) is none { return [] }
  catalog = bytes.try_decode<Catalog>(@read_pieces(:versions, catalog_row))
    else fail Damaged { what: "the list of versions can't be read" }
  catalog.versions
}

fn Tables.set_versions(edit self, take versions: List<Version>) {
  @write_pieces(:versions, catalog_row, bytes.encode(Catalog { versions }))
}

pub fn Tables.snapshot(edit self, version: Version) -> Snapshot {
  bytes.try_decode<Snapshot>(@read_pieces(:versions, version.number))
    else fail Damaged { what: "a version can't be read" }
}

// Returns every stored object as it is now.
pub fn Tables.today(edit self) -> Snapshot {
  var today = Snapshot {}
  for id in @ids() {
    today.records[id] = Record {
      kind: @object(id).kind,
      edition: @edition(id),
      targets: @targets(id),
    }
  }

  today
}

pub fn Tables.add_version(edit self, name: Str, snapshot: Snapshot) {
  earlier = @versions()
  @convert_names(snapshot)
  number = @take_version_number()
  if @root_of(:versions) is none { @move_to(:versions) }
  version = Version {
    number,
    name,
    screens: snapshot.screens().size,
    objects: snapshot.records.size,
  }

  @set_versions(earlier + [version])
  @write_pieces(:versions, number, bytes.encode(snapshot))
  for id, record in snapshot.records { @hold(id, record.edition) }
}

// Returns the objects that it held.
pub fn Tables.remove_version(edit self, version: Version) -> List<Id> {
  snapshot = @snapshot(version)
  @convert_names(snapshot)
  @set_versions(@versions().filter(other => other != version))
  @clear_row(:versions, version.number)
  for id, record in snapshot.records { @let_go(id, record.edition) }
  @forget_names(version, snapshot)
  snapshot.records.keys()
}

fn Tables.check_versions(edit self, stored: Set<Id>) {
  versions = @versions()
  rows = Set.of(@keys(:versions).map(key => key.0)).keys().filter(row => row != catalog_row)
  names = Set.of(versions.map(version => version.name))
  if rows != versions.map(version => version.number) or names.size != versions.size {
    fail wrong_catalog()
  }

  var counts = Map<Key, Int>()
  for version in versions {
    snapshot = @snapshot(version)
    if not is_whole(version, snapshot, stored) {
      fail Damaged { what: "a version has lost an object" }
    }

    for id, record in snapshot.records { counts.increment((id, record.edition)) }
  }

  if Map.of(@keys(:holds), key => (key, Int(@holds(key.0, key.1)))) != counts { fail wrong_holds() }
}

fn wrong_catalog() -> Damaged { Damaged { what: "the list of versions is wrong" } }

fn is_whole(version: Version, snapshot: Snapshot, stored: Set<Id>) -> Bool {
  (version.screens, version.objects) == (snapshot.screens().size, snapshot.records.size)
    and snapshot.records.all(
      (id, record) => stored.has(id) and record.targets.all(target => snapshot.records.has(target))
    )
}
