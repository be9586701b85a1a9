// The store's tables. Each is a B+ tree whose keys are pairs of numbers.
part rows, objects, marks, stored_graph, table_checks
part editions, former_names, names_by_version, version_numbers, version_tables

import bytes { Bytes }
import crc
import io
import leb128
import ./graph { Graph, Id, Kind, Object, Work, root }
import ./page { Damaged, Key, Node, Number, max_value_size }
import ./pager { Pager }
import ./plain_graph { PlainGraph }
import ./snapshot { Edition, Record, Snapshot }
import ./tree

// The tables with no fixed root are made when they're first needed. The state's table then has the
// key (the table's position here, its root), so these rows have to keep their order.
table Table        | fixed_root: Number? {
  objects          | 1     // (id, piece) has a piece of the object's kind and name
  names            | 2     // (the name's hash, id)
  links            | 3     // (from, to)
  backlinks        | 4     // (to, from)
  marks            | 5     // (id / marks_per_entry, 0) has a bit for each of those ids
  work             | 6     // (id, next target)
  state            | 7     // (0, piece) has a piece of the format's name and the collector's state
  contents         | 8     // (id, piece) has a piece of an edition of the object's contents
  versions         | none  // (0, piece) has a piece of the catalog, (number, piece) of a snapshot
  holds            | none  // (id, edition) has the number of versions that hold that edition
  editions         | none  // (id, edition) is today's edition, unless that's 0
  names_by_version | none  // (id, piece) has a piece of the former names that an earlier build kept
  former_names     | none  // (id, piece) has a piece of a name that versions have for the object
}

// Every build decodes the state before it does anything else. An earlier one can't with this in
// front, so it refuses the store, which it would otherwise damage.
const format = "designgc 2"

// A store gets this instead with its first version. The builds that know only the name above would
// free what a version holds.
const format_with_versions = "designgc 3"

// A store has one of these once it has a table of former names, which the builds from before that
// table would leave out of a version.
const format_with_names_by_version = "designgc 4"
const format_with_former_names = "designgc 5"

pub type Tables {
  pager: Pager,
  pub readonly backlinks_read: Size = 0,  // by the collector and its searches, since `open`
}

fn Table.new_root(self) -> Node {
  var leaf = Node.new(0)
  if self is :state { leaf.put((0, 0), format) }
  leaf
}

pub fn create(folder: Path) {
  pager.create(
    folder,
    Table.all.filter(table => table.fixed_root is not none).map(table => table.new_root()),
  )
}

pub fn open(folder: Path) -> Tables { Tables { pager: pager.open(folder) } }
pub fn Tables.commit(take self) { (take @pager).commit() }

// Returns none if the table hasn't been made, and then it reads as empty.
fn Tables.root_of(edit self, table: Table) -> Number? fails Damaged | io.Error {
  table.fixed_root else @first_in_row(:state, Int(table), 0)
}

fn Tables.make_tables(edit self, new_tables: [Table]) {
  state = @state()
  for table in new_tables {
    @add_key(:state, (Int(table), @pager.allocate(table.new_root())))
  }

  // This gives it the new format's name.
  @set_state(state)
}

fn Tables.format(edit self) -> Text {
  if @root_of(:versions) is none { return format }
  if @root_of(:former_names) is not none { return format_with_former_names }
  if @root_of(:names_by_version) is none {
    format_with_versions
  } else {
    format_with_names_by_version
  }
}

// The bytes are empty in a new store.
pub fn Tables.state(edit self) -> List<u8> {
  stored = @read_pieces(:state, 0)
  copy (stored.strip_prefix(@format()) else stored)
}

pub fn Tables.set_state(edit self, bytes: [u8]) {
  @write_pieces(:state, 0, concat([@format(), bytes]))
}

pub fn Tables.is_from_earlier_build(edit self) -> Bool {
  not @read_pieces(:state, 0).starts_with(@format())
}

pub fn Tables.upgrade(edit self) {
  @pager.complete_ledger()
  @set_state(@state())
}
