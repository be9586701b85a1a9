// Named versions of the design. The root links to each object that one holds, and every link here
// is changed as an edit would change it. So the collector needn't know about versions, and these
// commands work at any point in a collection.
part of store

pub fn Store.versions(edit self) -> List<Version> { @tables.versions() }

fn Store.version(edit self, name: Str) -> Version {
  @versions().first_where(version => version.name == name) else fail Refusal.no_version(name)
}

// All that a version recorded. `former_names` has its names for the objects that have been renamed
// since, and it has today's for the others.
data Recording { snapshot: Snapshot, former_names: Names }

fn Store.recording(edit self, version_name: Str) -> Recording {
  version = @version(version_name)
  snapshot = @tables.snapshot(version)
  former_names = @tables.names_in(version, snapshot)
  Recording { snapshot, former_names }
}

fn Store.name_in(edit self, recording: Recording, id: Id) -> Text {
  recording.former_names.get(id) else @name(id)
}

// Returns the id of the object that was saved with this name.
fn Store.id_in(edit self, recording: Recording, name: Str) -> Id? {
  for id, former in recording.former_names {
    if former == name { return id }
  }

  id = try @tables.find(name)
  if recording.snapshot.records.has(id) and not recording.former_names.has(id) { id } else { none }
}

pub fn Store.save(edit self, name: Str) {
  check_name(name)
  if @versions().any(version => version.name == name) { fail Refusal.version_taken(name) }
  today = @tables.today()
  reached = today.reach(today.screens())

  // This marks each object, even one that's held already, after one that links to it. So no search
  // for a marked object goes back more than one link.
  for id in reached { @set_link(root, id, true) }
  @tables.add_version(name, today.only(reached))
}

// Both kinds of restore return the objects that got a new name because they had to give way.
pub data Displaced { name: Text, new_name: Text }

pub fn Store.restore(edit self, version_name: Str) -> List<Displaced> {
  recording = @recording(version_name)
  snapshot = recording.snapshot
  for id, record in snapshot.records {
    @restore_object(id, record)
    if @tables.object(id).kind != record.kind { @set_kind(id, record.kind) }
  }

  for id in @tables.targets(root) {
    if not snapshot.records.has(id) and @tables.object(id).kind is :screen {
      @set_kind(id, :component)
    }
  }

  @restore_names(recording.former_names, Set())
}

pub fn Store.restore_screen(edit self, version_name: Str, name: Str) -> List<Displaced> {
  // The screen that it picks is the one that any other command would take the name for, if any.
  claim before Snapshot.part_to_restore(_, chosen, _) {
    any Tables.find(_, sought) returned found {
      sought == name and (found is none or found == chosen)
    }
  }

  // It brings back only the objects that `part_to_restore` picks, and renames no shared one.
  claim before Snapshot.part_to_restore(_, _, today) {
    last Tables.today returned found and identical(found, today)
  }

  claim before Tables.set_edition(_, id, _) {
    last Snapshot.part_to_restore returned part and part.restored.has(id)
  }

  claim before Collector.set_link(_, from, _, _) {
    last Snapshot.part_to_restore returned part and (from == root or part.restored.has(from))
  }

  claim before Tables.set_kind(_, id, kind) {
    kind is :screen and last Snapshot.part_to_restore(_, chosen, _) returned _ and id == chosen
  }

  claim before Tables.set_name(_, id, _) {
    last Snapshot.part_to_restore returned part and not part.shared_objects.has(id)
  }

  claim Tables.set_contents never called

  recording = @recording(version_name)
  screen = @screen_meant(recording, version_name, name)
  part = recording.snapshot.part_to_restore(screen, @tables.today())
  for id in part.restored { @restore_object(id, recording.snapshot.records[id]) }
  @set_kind(screen, :screen)
  former_names = recording.former_names.filter((id, _) => part.restored.has(id))
  @restore_names(former_names, part.shared_objects)
}

// Returns the version's screen that has this name, either there or today.
fn Store.screen_meant(edit self, recording: Recording, version_name: Str, name: Str) -> Id {
  current = @tables.find(name)
  id = @id_in(recording, name) else current else fail Refusal.not_in_version(name, version_name)
  record = recording.snapshot.records.get(id) else fail Refusal.not_in_version(name, version_name)
  if current is some(other) and other != id {
    fail Refusal.ambiguous(name, version_name, @name(id))
  }

  if record.kind is not :screen { fail Refusal.not_a_saved_screen(name, version_name) }
  id
}

// `former_names` has only those of the restored objects that were renamed. That's enough, since
// each of the others has its saved name already. A version's names are unique, so no restored
// object wants that name, and `after_restore` leaves it alone as it does any other.
//
// Names mean nothing to the collector, so even garbage can give way.
fn Store.restore_names(edit self, former_names: Names, shared_objects: Set<Id>) -> List<Displaced> {
  claim before Tables.set_name(_, id, given) {
    last naming.after_restore returned names and names.get(id) == given
  }

  if former_names.is_empty() { return [] }
  today = Map.of(@tables.ids(), id => (id, @name(id)))
  names = naming.after_restore(today, former_names, shared_objects)
  var displaced = List<Displaced>()
  for id, name in today {
    new_name = names[id]
    if new_name == name { continue }
    @tables.set_name(id, new_name)
    if former_names.get(id) != new_name { displaced.push(Displaced { name, new_name }) }
  }

  displaced
}

// Gives the object its recorded contents and outgoing links.
fn Store.restore_object(edit self, id: Id, record: Record) {
  @tables.set_edition(id, record.edition)
  (linked, wanted) = (Set.of(@tables.targets(id)), Set.of(record.targets))
  for target in linked.difference(wanted) { @set_link(id, target, false) }
  for target in wanted.difference(linked) { @set_link(id, target, true) }
}

pub fn Store.drop(edit self, name: Str) {
  for id in @tables.remove_version(@version(name)) {
    if not @tables.is_held(id) { @update_root_link(id) }
  }
}

fn Store.recorded_objects(edit self, version_name: Str) -> List<Object> {
  recording = @recording(version_name)
  recording.snapshot.records.map((id, record) => Object {
    kind: record.kind,
    name: @name_in(recording, id),
  })
}

fn Store.recorded_details(edit self, name: Str, version_name: Str) -> Details {
  recording = @recording(version_name)
  id = @id_in(recording, name) else fail Refusal.not_in_version(name, version_name)
  record = recording.snapshot.records[id]
  Details {
    object: Object { kind: record.kind, name },
    targets: record.targets.map(target => @name_in(recording, target)),
    sources: recording.snapshot.sources(id).map(source => @name_in(recording, source)),
  }
}

fn Store.recorded_contents(edit self, name: Str, version_name: Str) -> List<u8> {
  recording = @recording(version_name)
  id = @id_in(recording, name) else fail Refusal.not_in_version(name, version_name)
  @tables.contents(id, recording.snapshot.records[id].edition)
}

fn Store.oldest_holder(edit self, id: Id) -> Version {
  for version in @versions() {
    if @tables.snapshot(version).records.has(id) { return version }
  }

  fail Damaged { what: "object {id} is held by no version" }
}
