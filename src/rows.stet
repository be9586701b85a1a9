// Reads and writes any table by its keys, by its rows, or as runs of bytes.
part of tables

fn Tables.get(edit self, table: Table, key: Key) -> List<u8>? {
  top = try @root_of(table)
  tree.get(edit @pager, top, key)
}

fn Tables.put(edit self, table: Table, key: Key, value: [u8]) {
  top = @root_of(table) else panic("a table is made before it's written to")
  tree.put(edit @pager, top, key, value)
}

fn Tables.add_key(edit self, table: Table, key: Key) { @put(table, key, []) }

fn Tables.remove_key(edit self, table: Table, key: Key) {
  if @root_of(table) is some(top) { tree.remove(edit @pager, top, key) }
}

fn Tables.first_key(edit self, table: Table, least: Key) -> Key? {
  top = try @root_of(table)
  tree.first_key(edit @pager, top, least)
}

fn Tables.keys(edit self, table: Table) -> List<Key> {
  top = @root_of(table) else return []
  tree.keys(edit @pager, top)
}

// A row is the keys that have the same first number. Returns the least second number in one.
fn Tables.first_in_row(edit self, table: Table, row: Size, least: Size) -> Size? {
  key = try @first_key(table, (row, least))
  if key.0 == row { key.1 } else { none }
}

fn Tables.row(edit self, table: Table, row: Size) -> List<Size> {
  var found = List<Size>(), least: Size = 0
  while @first_in_row(table, row, least) is some(number) {
    found.push(number)
    least = number + 1
  }

  found
}

fn Tables.clear_row(edit self, table: Table, row: Size) {
  for number in @row(table, row) { @remove_key(table, (row, number)) }
}

// Bytes of any length are kept as a run of numbered pieces. A row has one run, but for contents,
// where each edition has its own, and former names, where each name has. A run has room for 4 TB.
const pieces_per_run = 1 << 32

fn Tables.remove_pieces(edit self, table: Table, row: Size, run: Size) {
  first = run * pieces_per_run
  while @first_in_row(table, row, first) is some(number) and number < first + pieces_per_run {
    @remove_key(table, (row, number))
  }
}

fn Tables.write_pieces(edit self, table: Table, row: Size, bytes: [u8], run: Size = 0) {
  @remove_pieces(table, row, run)
  first = run * pieces_per_run
  for number, piece in bytes.chunks(max_value_size).list() {
    @put(table, (row, first + number), piece)
  }
}

fn Tables.read_pieces(edit self, table: Table, row: Size, run: Size = 0) -> List<u8> {
  var bytes = List<u8>(), number: Size = run * pieces_per_run
  while @get(table, (row, number)) is some(piece) {
    bytes.extend(piece)
    number += 1
  }

  bytes
}

fn Tables.rows_of_pieces(edit self, table: Table) -> List<Size> {
  @keys(table).filter(key => key.1 == 0).map(key => key.0)
}
