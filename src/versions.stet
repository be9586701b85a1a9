// Named versions of the design. The root links to each object that one holds, and every link here
// is changed as an edit would change it. So the collector needn't know about versions, and these
// commands work at any point in a collection.
part of store

pub fn Store.versions(edit self) -> List<Version> { @tables.versions() }

fn Store.version(edit self, name: Str) -> Version {
  @versions().first_where(version => version.name == name) else fail Refusal.no_version(name)
}

// A version's snapshot, with its names for the objects that have been renamed since.
data Named { snapshot: Snapshot, former_names: Map<Id, Text> }

fn Store.named(edit self, name: Str) -> Named {
  version = @version(name)
  snapshot = @tables.recorded(version)
  former_names = @tables.names_in(version, snapshot)
  Named { snapshot, former_names }
}

fn Store.name_in(edit self, saved: Named, id: Id) -> Text {
  saved.former_names.get(id) else @name(id)
}

// Returns the id of the object that was saved with this name.
fn Store.id_in(edit self, saved: Named, name: Str) -> Id? {
  for id, former in saved.former_names {
    if former == name { return id }
  }

  id = try @tables.find(name)
  if saved.snapshot.records.has(id) and not saved.former_names.has(id) { id } else { none }
}

pub fn Store.save(edit self, name: Str) {
  check_name(name)
  if @versions().any(version => version.name == name) { fail Refusal.version_taken(name) }
  today = @tables.today()
  reached = today.reach(today.screens())

  // This marks each object, even one that's held already, after one that links to it. So no search
  // for a marked object goes back more than one link.
  for id in reached { @set_link(root, id, true) }
  @tables.add_version(name, today.only(reached))
}

pub fn Store.restore(edit self, version: Str) {
  saved = @tables.recorded(@version(version))
  for id, record in saved.records {
    @restore_object(id, record)
    if @tables.object(id).kind != record.kind { @set_kind(id, record.kind) }
  }

  for id in @tables.targets(root) {
    if not saved.records.has(id) and @tables.object(id).kind is :screen {
      @set_kind(id, :component)
    }
  }
}

pub fn Store.restore_screen(edit self, version: Str, name: Str) {
  // The screen that it picks is the one that any other command would take the name for, if any.
  claim before Snapshot.part_to_restore(_, chosen, _) {
    any Tables.find(_, sought) returned found {
      sought == name and (found is none or found == chosen)
    }
  }

  // It changes only the objects in `part_to_restore`, which has no shared one.
  claim before Snapshot.part_to_restore(_, _, today) {
    last Tables.today returned found and identical(found, today)
  }

  claim before Tables.set_edition(_, id, _) {
    last Snapshot.part_to_restore returned ids and ids.has(id)
  }

  claim before Collector.set_link(_, from, _, _) {
    last Snapshot.part_to_restore returned ids and (from == root or ids.has(from))
  }

  claim before Tables.set_kind(_, id, kind) {
    kind is :screen and last Snapshot.part_to_restore(_, chosen, _) returned _ and id == chosen
  }

  claim Tables.set_contents never called

  named = @named(version)
  saved = named.snapshot
  current = @tables.find(name)
  screen = @id_in(named, name) else current else fail Refusal.not_in_version(name, version)
  if not saved.records.has(screen) { fail Refusal.not_in_version(name, version) }
  if current is some(id) and id != screen { fail Refusal.ambiguous(name, version, @name(screen)) }
  if saved.records[screen].kind is not :screen { fail Refusal.not_a_saved_screen(name, version) }
  for id in saved.part_to_restore(screen, @tables.today()) {
    @restore_object(id, saved.records[id])
  }

  @set_kind(screen, :screen)
}

// Gives the object its recorded contents and outgoing links.
fn Store.restore_object(edit self, id: Id, record: Record) {
  @tables.set_edition(id, record.edition)
  (linked, wanted) = (Set.of(@tables.targets(id)), Set.of(record.targets))
  for target in linked.difference(wanted) { @set_link(id, target, false) }
  for target in wanted.difference(linked) { @set_link(id, target, true) }
}

pub fn Store.drop(edit self, name: Str) {
  for id in @tables.remove_version(@version(name)) {
    if not @tables.is_held(id) { @update_root_link(id) }
  }
}

fn Store.recorded_objects(edit self, version: Str) -> List<Object> {
  saved = @named(version)
  saved.snapshot.records.map((id, record) => Object {
    kind: record.kind,
    name: @name_in(saved, id),
  })
}

fn Store.recorded_details(edit self, name: Str, version: Str) -> Details {
  saved = @named(version)
  id = @id_in(saved, name) else fail Refusal.not_in_version(name, version)
  record = saved.snapshot.records[id]
  Details {
    object: Object { kind: record.kind, name },
    targets: record.targets.map(target => @name_in(saved, target)),
    sources: saved.snapshot.sources(id).map(source => @name_in(saved, source)),
  }
}

fn Store.recorded_contents(edit self, name: Str, version: Str) -> List<u8> {
  saved = @named(version)
  id = @id_in(saved, name) else fail Refusal.not_in_version(name, version)
  @tables.contents(id, saved.snapshot.records[id].edition)
}

fn Store.oldest_holder(edit self, id: Id) -> Version {
  for version in @versions() {
    if @tables.recorded(version).records.has(id) { return version }
  }

  fail Damaged { what: "object {id} is held by no version" }
}
