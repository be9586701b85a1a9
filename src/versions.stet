// Named versions of the design. The root links to each object that one holds, and every link here
// is changed as an edit would change it. So the collector needn't know about versions, and these
// commands work at any point in a collection.
part of store

pub fn Store.versions(edit self) -> List<Version> { @tables.versions() }

pub fn Store.save(edit self, name: Str) {
  check_name(name)
  if @versions().any(version => version.name == name) { fail Refusal.version_taken(name) }
  today = @tables.today()
  reached = today.reach(today.screens())

  // This marks each object, even one that's held already, after one that links to it. So no search
  // for a marked object goes back more than one link.
  for id in reached { @set_link(root, id, true) }
  @tables.add_version(name, today.only(reached))
}

fn Store.oldest_holder(edit self, id: Id) -> Version {
  for version in @versions() {
    if @tables.recorded(version).records.has(id) { return version }
  }

  fail Damaged { what: "object {id} is held by no version" }
}
