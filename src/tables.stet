// The store's tables. Each is a B+ tree whose keys are pairs of numbers.
part rows, formats, objects, marks, stored_graph, table_checks
part editions, former_names, names_by_version, version_numbers, version_tables

import bytes { Bytes }
import crc
import io
import leb128
import ./graph { Graph, Id, Kind, Object, Work, root }
import ./page { Damaged, Key, Node, Number, max_value_size }
import ./pager { Pager }
import ./plain_graph { PlainGraph }
import ./snapshot { Edition, Record, Snapshot }
import ./tree

// The tables with no fixed root come with later formats. The state's table then has the key (the
// table's position here, its root), so these rows have to keep their order.
table Table        | fixed_root: Number? {
  objects          | 1     // (id, piece) has a piece of the object's kind and name
  names            | 2     // (the name's hash, id)
  links            | 3     // (from, to)
  backlinks        | 4     // (to, from)
  marks            | 5     // (id / marks_per_entry, 0) has a bit for each of those ids
  work             | 6     // (id, next target)
  state            | 7     // (0, piece) has a piece of the format's label and the collector's state
  contents         | 8     // (id, piece) has a piece of an edition of the object's contents
  versions         | none  // (0, piece) has a piece of the catalog, (number, piece) of a snapshot
  holds            | none  // (id, edition) has the number of versions that hold that edition
  editions         | none  // (id, edition) is today's edition, unless that's 0
  names_by_version | none  // (id, piece) has a piece of its former names, in a retired layout
  former_names     | none  // (id, piece) has a piece of a name that versions have for the object
}

pub type Tables {
  pager: Pager,
  pub readonly backlinks_read: Size = 0,  // by the collector and its searches, since `open`
}

fn Table.new_root(self) -> Node {
  var leaf = Node.new(0)
  if self is :state { leaf.put((0, 0), new_store_format.label) }
  leaf
}

pub fn create(folder: Path) {
  pager.create(
    folder,
    Table.all.filter(table => table.fixed_root is not none).map(table => table.new_root()),
  )
}

pub fn open(folder: Path) -> Tables { Tables { pager: pager.open(folder) } }
pub fn Tables.commit(take self) { (take @pager).commit() }

// Returns none if the table hasn't been made, and then it reads as empty.
fn Tables.root_of(edit self, table: Table) -> Number? fails Damaged | io.Error {
  table.fixed_root else @first_in_row(:state, Int(table), 0)
}

fn Tables.make_table(edit self, table: Table) {
  @add_key(:state, (Int(table), @pager.allocate(table.new_root())))
}
