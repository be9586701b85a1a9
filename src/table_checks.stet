// What `check` asks of the tables. audit.stet has what it asks of the collector.
part of tables

// Reads every page, and checks that the tables agree with each other.
pub fn Tables.check(edit self) {
  var used = List<Number>()
  for table in Table.all {
    if @root_of(table) is some(top) { used.append(tree.check(edit @pager, top)) }
  }

  @pager.check(used)

  ids = @ids()
  var names = List<Key>(), starts = List<Id>()
  for id in ids {
    object = @object(id)
    names.push((name_hash(object.name), id))
    if object.kind is :screen or @is_held(id) { starts.push(id) }
  }

  if names.sorted() != @keys(:names) { fail Damaged { what: "the index of names is wrong" } }
  if starts != @targets(root) {
    fail Damaged { what: "the list of screens and held objects is wrong" }
  }

  links = @keys(:links)
  if links.map(((from, to)) => (to, from)).sorted() != @keys(:backlinks) {
    fail Damaged { what: "the links and the backlinks differ" }
  }

  stored = Set.of(ids)
  if not links.all(((from, to)) => (from == root or stored.has(from)) and stored.has(to)) {
    fail Damaged { what: "a link has lost one of its objects" }
  }

  if not @keys(:contents).all(((id, _)) => stored.has(id)) {
    fail Damaged { what: "some contents belong to no object" }
  }

  @check_versions(stored)
  @check_editions(stored)
  @check_version_numbers()
  @check_former_names()
}
