// The store's tables. Each is a B+ tree whose keys are pairs of numbers.
part editions, former_names, names_by_version, version_numbers, version_tables

import bytes { Bytes }
import crc
import io
import leb128
import ./graph { Graph, Id, Kind, Object, Work, root }
import ./page { Damaged, Key, Node, Number, max_value_size }
import ./pager { Pager }
import ./plain_graph { PlainGraph }
import ./snapshot { Edition, Record, Snapshot }
import ./tree

// The tables with no fixed root are made when they're first needed. The state's table then has the
// key (the table's position here, its root), so these rows have to keep their order.
table Table        | fixed_root: Number? {
  objects          | 1     // (id, piece) has a piece of the object's kind and name
  names            | 2     // (the name's hash, id)
  links            | 3     // (from, to)
  backlinks        | 4     // (to, from)
  marks            | 5     // (id / marks_per_entry, 0) has a bit for each of those ids
  work             | 6     // (id, next target)
  state            | 7     // (0, piece) has a piece of the format's name and the collector's state
  contents         | 8     // (id, piece) has a piece of an edition of the object's contents
  versions         | none  // (0, piece) has a piece of the catalog, (number, piece) of a snapshot
  holds            | none  // (id, edition) has the number of versions that hold that edition
  editions         | none  // (id, edition) is today's edition, unless that's 0
  names_by_version | none  // (id, piece) has a piece of the former names that an earlier build kept
  former_names     | none  // (id, piece) has a piece of a name that versions have for the object
}

const marks_per_entry = 512

// Every build decodes the state before it does anything else. An earlier one can't with this in
// front, so it refuses the store, which it would otherwise damage.
const format = "designgc 2"

// A store gets this instead with its first version. The builds that know only the name above would
// free what a version holds.
const format_with_versions = "designgc 3"

// A store has one of these once it has a table of former names, which the builds from before that
// table would leave out of a version.
const format_with_names_by_version = "designgc 4"
const format_with_former_names = "designgc 5"

pub type Tables {
  pager: Pager,
  pub readonly backlinks_read: Size = 0,  // by the collector and its searches, since `open`
}

fn Table.new_root(self) -> Node {
  var leaf = Node.new(0)
  if self is :state { leaf.put((0, 0), format) }
  leaf
}

pub fn create(folder: Path) {
  pager.create(
    folder,
    Table.all.filter(table => table.fixed_root is not none).map(table => table.new_root()),
  )
}

pub fn open(folder: Path) -> Tables { Tables { pager: pager.open(folder) } }
pub fn Tables.commit(take self) { (take @pager).commit() }

// Returns none if the table hasn't been made, and then it reads as empty.
fn Tables.root_of(edit self, table: Table) -> Number? fails Damaged | io.Error {
  table.fixed_root else @first_in_row(:state, Int(table), 0)
}

fn Tables.make_tables(edit self, new_tables: [Table]) {
  state = @state()
  for table in new_tables {
    @add_key(:state, (Int(table), @pager.allocate(table.new_root())))
  }

  // This gives it the new format's name.
  @set_state(state)
}

fn Tables.get(edit self, table: Table, key: Key) -> List<u8>? {
  top = try @root_of(table)
  tree.get(edit @pager, top, key)
}

fn Tables.put(edit self, table: Table, key: Key, value: [u8]) {
  top = @root_of(table) else panic("a table is made before it's written to")
  tree.put(edit @pager, top, key, value)
}

fn Tables.add_key(edit self, table: Table, key: Key) { @put(table, key, []) }

fn Tables.remove_key(edit self, table: Table, key: Key) {
  if @root_of(table) is some(top) { tree.remove(edit @pager, top, key) }
}

fn Tables.first_key(edit self, table: Table, least: Key) -> Key? {
  top = try @root_of(table)
  tree.first_key(edit @pager, top, least)
}

// A row is the keys that have the same first number. Returns the least second number in one.
fn Tables.first_in_row(edit self, table: Table, row: Size, least: Size) -> Size? {
  key = try @first_key(table, (row, least))
  if key.0 == row { key.1 } else { none }
}

fn Tables.row(edit self, table: Table, row: Size) -> List<Size> {
  var found = List<Size>(), least: Size = 0
  while @first_in_row(table, row, least) is some(number) {
    found.push(number)
    least = number + 1
  }

  found
}

fn Tables.clear_row(edit self, table: Table, row: Size) {
  for number in @row(table, row) { @remove_key(table, (row, number)) }
}

// Bytes of any length are kept as a run of numbered pieces. A row has one run, but for contents,
// where each edition has its own, and former names, where each name has. A run has room for 4 TB.
const pieces_per_run = 1 << 32

fn Tables.remove_pieces(edit self, table: Table, row: Size, run: Size) {
  first = run * pieces_per_run
  while @first_in_row(table, row, first) is some(number) and number < first + pieces_per_run {
    @remove_key(table, (row, number))
  }
}

fn Tables.write_pieces(edit self, table: Table, row: Size, bytes: [u8], run: Size = 0) {
  @remove_pieces(table, row, run)
  first = run * pieces_per_run
  for number, piece in bytes.chunks(max_value_size).list() {
    @put(table, (row, first + number), piece)
  }
}

fn Tables.read_pieces(edit self, table: Table, row: Size, run: Size = 0) -> List<u8> {
  var bytes = List<u8>(), number: Size = run * pieces_per_run
  while @get(table, (row, number)) is some(piece) {
    bytes.extend(piece)
    number += 1
  }

  bytes
}

fn Tables.format(edit self) -> Text {
  if @root_of(:versions) is none { return format }
  if @root_of(:former_names) is not none { return format_with_former_names }
  if @root_of(:names_by_version) is none {
    format_with_versions
  } else {
    format_with_names_by_version
  }
}

// The bytes are empty in a new store.
pub fn Tables.state(edit self) -> List<u8> {
  stored = @read_pieces(:state, 0)
  copy (stored.strip_prefix(@format()) else stored)
}

pub fn Tables.set_state(edit self, bytes: [u8]) {
  @write_pieces(:state, 0, concat([@format(), bytes]))
}

pub fn Tables.is_from_earlier_build(edit self) -> Bool {
  not @read_pieces(:state, 0).starts_with(@format())
}

pub fn Tables.upgrade(edit self) {
  @pager.complete_ledger()
  @set_state(@state())
}

fn name_hash(name: Str) -> Size { crc.crc32c(0, name) }

fn parse_kind(bytes: [u8]) -> Kind? { Kind.all.get(try bytes.first()) }

fn parse_object(bytes: [u8]) -> Object? {
  Object { kind: try parse_kind(bytes), name: try bytes[1..].utf8() }
}

pub fn Tables.object(edit self, id: Id) -> Object {
  parse_object(@read_pieces(:objects, id)) else fail Damaged { what: "object {id} can't be read" }
}

fn Tables.write_object(edit self, id: Id, object: Object) {
  @write_pieces(:objects, id, concat([[u8(Int(object.kind))], object.name]))
}

pub fn Tables.set_kind(edit self, id: Id, kind: Kind) {
  @write_object(id, Object { ..@object(id), kind })
}

// The entry has to do with this object's name.
spec fn is_about_name(table: Table, key: Key, id: Id) -> Bool {
  match table {
    :objects | :former_names => key.0 == id
    :names => key.1 == id
    else => false
  }
}

pub fn Tables.set_name(edit self, id: Id, name: Str) {
  // It writes no contents, links, marks or snapshots.
  claim before Tables.put(_, table, key, _) {
    is_about_name(table, key, id) or is_bookkeeping(table, key)
  }

  claim before Tables.remove_key(_, table, key) {
    is_about_name(table, key, id) or is_bookkeeping(table, key)
  }

  // The object keeps its kind.
  claim before Tables.write_object(_, _, written) {
    written.name == name and last Tables.object(_, id) returned found and written.kind == found.kind
  }

  object = @object(id)
  if @is_held(id) { @keep_name(id, object.name) }
  @remove_key(:names, (name_hash(object.name), id))
  @write_object(id, Object { ..object, name })
  @add_key(:names, (name_hash(name), id))
}

pub fn Tables.find(edit self, name: Str) -> Id? {
  for id in @row(:names, name_hash(name)) {
    if @object(id).name == name { return id }
  }

  none
}

fn Tables.keys(edit self, table: Table) -> List<Key> {
  top = @root_of(table) else return []
  tree.keys(edit @pager, top)
}

fn Tables.rows_of_pieces(edit self, table: Table) -> List<Size> {
  @keys(table).filter(key => key.1 == 0).map(key => key.0)
}

pub fn Tables.ids(edit self) -> List<Id> { @rows_of_pieces(:objects) }

pub fn Tables.targets(edit self, id: Id) -> List<Id> { @row(:links, id) }
pub fn Tables.sources(edit self, id: Id) -> List<Id> { @row(:backlinks, id) }

fn mark_key(id: Id) -> Key { (id / marks_per_entry, 0) }

// An entry with no marks is left out of the table.
fn Tables.mark_bits(edit self, id: Id) -> List<u8> {
  bits = @get(:marks, mark_key(id)) else return List.filled(marks_per_entry / 8, u8(0))
  if bits.size != marks_per_entry / 8 { fail Damaged { what: "object {id}'s mark can't be read" } }
  bits
}

fn mark_byte(id: Id) -> Int { id % marks_per_entry / 8 }
fn mark_mask(id: Id) -> u8 { u8(1) << (id % 8) }
fn has_mark(bits: [u8], id: Id) -> Bool { (bits[mark_byte(id)] & mark_mask(id)) != 0 }

pub Tables is Graph {
  fn first_object(edit self, least: Id) -> Id? { (try @first_key(:objects, (least, 0))).0 }

  fn add_object(edit self, id: Id, object: Object) {
    @write_object(id, object)
    @add_key(:names, (name_hash(object.name), id))
  }

  fn remove_object(edit self, id: Id) {
    if @first_in_row(:objects, id, 0) is none { return }
    @remove_key(:names, (name_hash(@object(id).name), id))
    @clear_row(:objects, id)
    @clear_row(:editions, id)
  }

  fn is_screen(edit self, id: Id) -> Bool {
    @get(:objects, (id, 0)) is some(piece) and parse_kind(piece) == :screen
  }

  fn remove_piece(edit self, id: Id) -> Bool {
    piece = @first_in_row(:contents, id, 0) else return false
    @remove_key(:contents, (id, piece))
    true
  }

  fn first_target(edit self, from: Id, least: Id) -> Id? { @first_in_row(:links, from, least) }

  fn first_source(edit self, to: Id, least: Id) -> Id? {
    @backlinks_read += 1
    @first_in_row(:backlinks, to, least)
  }

  fn has_link(edit self, from: Id, to: Id) -> Bool { @first_in_row(:links, from, to) == to }

  fn add_link(edit self, from: Id, to: Id) {
    @add_key(:links, (from, to))
    @add_key(:backlinks, (to, from))
  }

  fn remove_link(edit self, from: Id, to: Id) {
    @remove_key(:links, (from, to))
    @remove_key(:backlinks, (to, from))
  }

  fn is_marked(edit self, id: Id) -> Bool { has_mark(@mark_bits(id), id) }

  fn mark(edit self, id: Id) {
    var bits = @mark_bits(id)
    bits[mark_byte(id)] |= mark_mask(id)
    @put(:marks, mark_key(id), bits)
  }

  fn unmark(edit self, id: Id) {
    var bits = @mark_bits(id)
    bits[mark_byte(id)] &= ~mark_mask(id)
    if bits.all(byte => byte == 0) {
      @remove_key(:marks, mark_key(id))
    } else {
      @put(:marks, mark_key(id), bits)
    }
  }

  fn first_work(edit self) -> Work? {
    (id, next_target) = try @first_key(:work, (0, 0))
    Work { id, next_target }
  }

  fn put_work(edit self, work: Work) {
    @clear_row(:work, work.id)
    @add_key(:work, (work.id, work.next_target))
  }

  fn remove_work(edit self, id: Id) { @clear_row(:work, id) }
}

fn Tables.marks(edit self) -> Set<Id> {
  var marked = Set<Id>()
  for (entry, _) in @keys(:marks) {
    first = entry * marks_per_entry
    bits = @mark_bits(first)
    for id in first..first + marks_per_entry {
      if has_mark(bits, id) { marked.add(id) }
    }
  }

  marked
}

// Copies all that the collector can see into memory.
pub fn Tables.plain_graph(edit self) -> PlainGraph {
  var pieces = Map<Id, Size>(), work = Map<Id, Id>()
  for (id, _) in @keys(:contents) { pieces.get_or_insert(id, 0) += 1 }
  for (id, next_target) in @keys(:work) {
    if work.has(id) {
      fail Damaged { what: "object {id} is on the work list twice" }
    }

    work[id] = next_target
  }

  ids = @ids()
  PlainGraph {
    objects: Set.of(ids),
    screens: Set.of(ids.filter(id => @object(id).kind is :screen)),
    pieces,
    links: Set.of(@keys(:links)),
    marks: @marks(),
    work,
  }
}

// Reads every page, and checks that the tables agree with each other.
pub fn Tables.check(edit self) {
  var used = List<Number>()
  for table in Table.all {
    if @root_of(table) is some(top) { used.append(tree.check(edit @pager, top)) }
  }

  @pager.check(used)

  ids = @ids()
  var names = List<Key>(), starts = List<Id>()
  for id in ids {
    object = @object(id)
    names.push((name_hash(object.name), id))
    if object.kind is :screen or @is_held(id) { starts.push(id) }
  }

  if names.sorted() != @keys(:names) { fail Damaged { what: "the index of names is wrong" } }
  if starts != @targets(root) {
    fail Damaged { what: "the list of screens and held objects is wrong" }
  }

  links = @keys(:links)
  if links.map(((from, to)) => (to, from)).sorted() != @keys(:backlinks) {
    fail Damaged { what: "the links and the backlinks differ" }
  }

  stored = Set.of(ids)
  if not links.all(((from, to)) => (from == root or stored.has(from)) and stored.has(to)) {
    fail Damaged { what: "a link has lost one of its objects" }
  }

  if not @keys(:contents).all(((id, _)) => stored.has(id)) {
    fail Damaged { what: "some contents belong to no object" }
  }

  @check_versions(stored)
  @check_editions(stored)
  @check_version_numbers()
  @check_former_names()
}
