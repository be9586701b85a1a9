// Named versions of the design. The root links to each object that one holds, and every link here
// is changed as an edit would change it. So the collector needn't know about versions, and these
// commands work at any point in a collection.
part of store

pub fn Store.versions(edit self) -> List<Version> { @tables.versions() }

fn Store.version(edit self, name: Str) -> Version {
  @versions().first_where(version => version.name == name) else fail Refusal.no_version(name)
}

// A version's snapshot, with its names for the objects that have been renamed since.
data Named { snapshot: Snapshot, former_names: Names }

fn Store.named(edit self, name: Str) -> Named {
  version = @version(name)
  snapshot = @tables.recorded(version)
  former_names = @tables.names_in(version, snapshot)
  Named { snapshot, former_names }
}

fn Store.name_in(edit self, saved: Named, id: Id) -> Text {
  saved.former_names.get(id) else @name(id)
}

// Returns the id of the object that was saved with this name.
fn Store.id_in(edit self, saved: Named, name: Str) -> Id? {
  for id, former in saved.former_names {
    if former == name { return id }
  }

  id = try @tables.find(name)
  if saved.snapshot.records.has(id) and not saved.former_names.has(id) { id } else { none }
}

pub fn Store.save(edit self, name: Str) {
  check_name(name)
  if @versions().any(version => version.name == name) { fail Refusal.version_taken(name) }
  today = @tables.today()
  reached = today.reach(today.screens())

  // This marks each object, even one that's held already, after one that links to it. So no search
  // for a marked object goes back more than one link.
  for id in reached { @set_link(root, id, true) }
  @tables.add_version(name, today.only(reached))
}

// Both kinds of restore return the objects that got a new name because they had to give way.
pub data Displaced { name: Text, new_name: Text }

pub fn Store.restore(edit self, version: Str) -> List<Displaced> {
  named = @named(version)
  saved = named.snapshot
  for id, record in saved.records {
    @restore_object(id, record)
    if @tables.object(id).kind != record.kind { @set_kind(id, record.kind) }
  }

  for id in @tables.targets(root) {
    if not saved.records.has(id) and @tables.object(id).kind is :screen {
      @set_kind(id, :component)
    }
  }

  @restore_names(named.former_names, Set())
}

pub fn Store.restore_screen(edit self, version: Str, name: Str) -> List<Displaced> {
  // The screen that it picks is the one that any other command would take the name for, if any.
  claim before Snapshot.part_to_restore(_, chosen, _) {
    any Tables.find(_, sought) returned found {
      sought == name and (found is none or found == chosen)
    }
  }

  // It brings back only the objects that `part_to_restore` picks, and renames no shared one.
  claim before Snapshot.part_to_restore(_, _, today) {
    last Tables.today returned found and identical(found, today)
  }

  claim before Tables.set_edition(_, id, _) {
    last Snapshot.part_to_restore returned part and part.restored.has(id)
  }

  claim before Collector.set_link(_, from, _, _) {
    last Snapshot.part_to_restore returned part and (from == root or part.restored.has(from))
  }

  claim before Tables.set_kind(_, id, kind) {
    kind is :screen and last Snapshot.part_to_restore(_, chosen, _) returned _ and id == chosen
  }

  claim before Tables.set_name(_, id, _) {
    last Snapshot.part_to_restore returned part and not part.shared_objects.has(id)
  }

  claim Tables.set_contents never called

  named = @named(version)
  saved = named.snapshot
  current = @tables.find(name)
  screen = @id_in(named, name) else current else fail Refusal.not_in_version(name, version)
  if not saved.records.has(screen) { fail Refusal.not_in_version(name, version) }
  if current is some(id) and id != screen { fail Refusal.ambiguous(name, version, @name(screen)) }
  if saved.records[screen].kind is not :screen { fail Refusal.not_a_saved_screen(name, version) }
  part = saved.part_to_restore(screen, @tables.today())
  for id in part.restored { @restore_object(id, saved.records[id]) }
  @set_kind(screen, :screen)
  @restore_names(named.former_names.filter((id, _) => part.restored.has(id)), part.shared_objects)
}

// Names mean nothing to the collector, so even garbage can give way.
fn Store.restore_names(edit self, saved: Names, shared_objects: Set<Id>) -> List<Displaced> {
  claim before Tables.set_name(_, id, given) {
    last naming.after_restore returned names and names.get(id) == given
  }

  if saved.is_empty() { return [] }
  today = Map.of(@tables.ids(), id => (id, @name(id)))
  names = naming.after_restore(today, saved, shared_objects)
  var displaced = List<Displaced>()
  for id, name in today {
    new_name = names[id]
    if new_name == name { continue }
    @tables.set_name(id, new_name)
    if saved.get(id) != new_name { displaced.push(Displaced { name, new_name }) }
  }

  displaced
}

// Gives the object its recorded contents and outgoing links.
fn Store.restore_object(edit self, id: Id, record: Record) {
  @tables.set_edition(id, record.edition)
  (linked, wanted) = (Set.of(@tables.targets(id)), Set.of(record.targets))
  for target in linked.difference(wanted) { @set_link(id, target, false) }
  for target in wanted.difference(linked) { @set_link(id, target, true) }
}

pub fn Store.drop(edit self, name: Str) {
  for id in @tables.remove_version(@version(name)) {
    if not @tables.is_held(id) { @update_root_link(id) }
  }
}

fn Store.recorded_objects(edit self, version: Str) -> List<Object> {
  saved = @named(version)
  saved.snapshot.records.map((id, record) => Object {
    kind: record.kind,
    name: @name_in(saved, id),
  })
}

fn Store.recorded_details(edit self, name: Str, version: Str) -> Details {
  saved = @named(version)
  id = @id_in(saved, name) else fail Refusal.not_in_version(name, version)
  record = saved.snapshot.records[id]
  Details {
    object: Object { kind: record.kind, name },
    targets: record.targets.map(target => @name_in(saved, target)),
    sources: saved.snapshot.sources(id).map(source => @name_in(saved, source)),
  }
}

fn Store.recorded_contents(edit self, name: Str, version: Str) -> List<u8> {
  saved = @named(version)
  id = @id_in(saved, name) else fail Refusal.not_in_version(name, version)
  @tables.contents(id, saved.snapshot.records[id].edition)
}

fn Store.oldest_holder(edit self, id: Id) -> Version {
  for version in @versions() {
    if @tables.recorded(version).records.has(id) { return version }
  }

  fail Damaged { what: "object {id} is held by no version" }
}
