// What a page holds, and how it's laid out on disk: a checksum, a byte for its kind, its fields as
// LEB128 numbers, and zeros up to the page's size.
import crc
import cursor
import leb128

pub const page_size = 4096
const checksum_size = 4

// The room for a node's entries, after the checksum, the kind, the level and a two-byte count.
pub const node_capacity = page_size - checksum_size - 4

// No entry takes over a quarter of a node, so both halves of a split node fit, and neither is
// empty.
pub const max_value_size = 1000

// This is the same in every format.
const signature = "designgc 1"

pub type Number = Size
pub type Key = (Size, Size)

// Page 0. It's never free, so a `first_free` or a `free` link of 0 ends the list of free pages.
// `commit` is the number of the commit that wrote it. An unlabeled store (formats.stet) has zeros
// in its place, and may have them in the ledger's too, which read as none.
pub data Header { page_count: Number, first_free: Number, ledger: Seal?, commit: Size = 0 }

// Where a sheet of the ledger is, and the checksum that it has to have.
pub data Seal { number: Number, checksum: u32 } where number > 0

// These fill a page, even if every seal has the longest number.
pub const pages_per_sheet = 896
pub const children_per_sheet = 32

// One page of the ledger, which ledger.stet describes.
pub data Sheet { checksums: List<u32>, children: List<Seal?> }

pub fn Sheet.new() -> Sheet {
  Sheet {
    checksums: List.filled(pages_per_sheet, u32(0)),
    children: List.filled<Seal?>(children_per_sheet, none),
  }
}

// A node of a B+ tree. Level 0 is a leaf. Its entries stay in their disk layout, in key order: two
// numbers for the key, one for the value's size, and the value. `starts` says where each begins.
pub type Node { pub readonly level: u8, bytes: List<u8> = [], starts: List<u16> = [] }

pub type Page = header(Header) | node(Node) | free(next: Number) | sheet(Sheet)

// The files don't hold what this program wrote.
pub data Damaged { what: Text }

pub fn Damaged.message(self) -> Text { "the store is damaged: {@what}" }

pub fn Node.new(level: u8) -> Node { Node { level } }

pub fn Node.count(self) -> Size { @starts.size }
pub fn Node.size(self) -> Size { @bytes.size }

// Returns where an entry begins, or where the next one would.
fn Node.offset(self, index: Int) -> Int {
  if index == @count() { @size() } else { @starts[index] }
}

inline fn read_number(bytes: [u8], edit at: Int) -> Size? {
  Size.of(try leb128.read(bytes, edit at))
}

inline fn read_key(bytes: [u8], edit at: Int) -> Key? {
  (try read_number(bytes, edit at), try read_number(bytes, edit at))
}

inline fn Node.key_from(self, start: u16) -> Key {
  var at = Int(start)
  read_key(@bytes, edit at) else panic("entries are checked when their page is read")
}

// Returns none if the index is outside the node.
pub fn Node.key(self, index: Int) -> Key? { @key_from(try @starts.get(index)) }
pub fn Node.keys(self) -> List<Key> { @starts.map(start => @key_from(start)) }

pub fn Node.value(self, index: Int) -> [u8] {
  var at = @offset(index)
  for _ in 0..3 { _ = read_number(@bytes, edit at) }
  @bytes[at..@offset(index + 1)]
}

// Returns the index of the first entry whose key is `key` or greater.
pub fn Node.position(self, key: Key) -> Int {
  @starts.partition_point(start => @key_from(start) < key)
}

pub fn Node.find(self, key: Key) -> Int? {
  index = @position(key)
  if @key(index) == key { index } else { none }
}

// Adds an entry, or replaces its value. The node may then be too large to save until it's split.
pub fn Node.put(edit self, key: Key, value: [u8]) {
  require value.size <= max_value_size

  index = @position(key)
  if @key(index) == key { @remove(index) }
  var entry = List<u8>()
  leb128.put(edit entry, u64(key.0))
  leb128.put(edit entry, u64(key.1))
  cursor.put_length_prefixed(edit entry, value)

  at = @offset(index)
  moved = @size() - at
  @bytes.grow_by(entry.size, 0)
  @bytes.copy_items(at, at + entry.size, moved)
  @bytes[at..at + entry.size].copy_from(entry)
  for edit start in @starts[index..] { start += u16(entry.size) }
  @starts.insert(index, u16(at))
}

pub fn Node.remove(edit self, index: Int) {
  (from, to) = (@offset(index), @offset(index + 1))
  @bytes.remove_range(from, to)
  @starts.remove(index)
  for edit start in @starts[index..] { start -= u16(to - from) }
}

// Removes about half of the node's bytes from its end, and returns them as a node.
pub fn Node.split(edit self) -> Node {
  index = @starts.partition_point(start => start < @size() / 2)
  at = @offset(index)
  starts = @starts.split_off(index).map(start => start - u16(at))
  Node { level: @level, bytes: @bytes.split_off(at), starts }
}

// Undoes a split.
pub fn Node.append(edit self, upper: Node) {
  for start in upper.starts { @starts.push(start + u16(@size())) }
  @bytes.extend(upper.bytes)
}

// The checksum covers the page's number too, so a page that's in the wrong place is noticed.
fn checksum(number: Number, body: [u8]) -> u32 {
  crc.crc32c(crc.crc32c(0, u64(number).le_bytes()), body)
}

pub fn stored_checksum(bytes: [u8]) -> u32 { bytes.load_le32(0) }
pub fn checksum_of(number: Number, page: Page) -> u32 { stored_checksum(encode(number, page)) }

fn put_seal(edit bytes: List<u8>, seal: Seal?) {
  leb128.put(edit bytes, u64(seal?.number else 0))
  bytes.put_le32(seal?.checksum else 0)
}

fn parse_seal(edit input: cursor.Cursor) -> Seal? {
  (number, sum) = (input.varint_size(), input.le32())
  if number == 0 { none } else { Seal { number, checksum: sum } }
}

pub fn encode(number: Number, page: Page) -> List<u8> {
  var bytes = List.filled(checksum_size, u8(0))
  match page {
    :header(header) => {
      bytes.push('H')
      bytes.extend(signature)
      leb128.put(edit bytes, u64(header.page_count))
      leb128.put(edit bytes, u64(header.first_free))
      put_seal(edit bytes, header.ledger)
      leb128.put(edit bytes, u64(header.commit))
    }
    :node(node) => {
      bytes.extend(['N', node.level])
      bytes.put_le16(u16(node.count()))
      bytes.extend(node.bytes)
    }
    :free(next) => {
      bytes.push('F')
      leb128.put(edit bytes, u64(next))
    }
    :sheet(sheet) => {
      bytes.push('L')
      for sum in sheet.checksums { bytes.put_le32(sum) }
      for seal in sheet.children { put_seal(edit bytes, seal) }
    }
  }

  if bytes.size > page_size { panic("a node has to be split before it's saved") }
  bytes.grow_to(page_size, 0)
  bytes.store_le32(0, checksum(number, bytes[checksum_size..]))
  bytes
}

pub fn decode(number: Number, bytes: [u8]) -> Page {
  if bytes.size != page_size or stored_checksum(bytes) != checksum(number, bytes[checksum_size..]) {
    fail Damaged { what: "page {number} doesn't match its checksum" }
  }

  page = parse(bytes[checksum_size..]) catch cursor.Error(_) { none }
  page else fail Damaged { what: "page {number} isn't in this program's format" }
}

fn parse(body: [u8]) -> Page? {
  var input = cursor.new(body)
  match input.u8() {
    'H' => {
      if input.bytes(signature.size) != signature.bytes { return none }
      :header(Header {
        page_count: input.varint_size(),
        first_free: input.varint_size(),
        ledger: parse_seal(edit input),
        commit: input.varint_size(),
      })
    }
    'N' => :node(try parse_node(edit input))
    'F' => :free(input.varint_size())
    'L' => :sheet(Sheet {
      checksums: List.filled_by(pages_per_sheet, _ => input.le32()),
      children: List.filled_by(children_per_sheet, _ => parse_seal(edit input)),
    })
    else => none
  }
}

fn parse_node(edit input: cursor.Cursor) -> Node? {
  level = input.u8()
  var starts = List.filled(input.le16(), u16(0)), at = 0, previous: Key? = none
  bytes = input.rest
  for edit start in starts {
    start = u16(at)
    key = try read_key(bytes, edit at)
    value_size = try read_number(bytes, edit at)
    if value_size > min(max_value_size, bytes.size - at) { return none }
    if previous is some(lower) and lower >= key { return none }
    previous = key
    at += value_size
  }

  Node { level, bytes: bytes[..at], starts }
}
