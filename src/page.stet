// What a page holds, and how it's laid out on disk: a checksum, a byte for its kind, its fields as
// LEB128 numbers, and zeros up to the page's size.
import crc
import cursor
import leb128

pub const page_size = 4096
const checksum_size = 4

// The room for a node's entries, after the checksum, the kind, the level and a two-byte count.
pub const node_capacity = page_size - checksum_size - 4

// No entry takes over a quarter of a node, so both halves of a split node fit, and neither is
// empty.
pub const max_value_size = 1000

const signature = "designgc 1"

pub type Number = Size
pub type Key = (Size, Size)
pub type Value = List<u8> where it.size <= max_value_size
pub data Entry { key: Key, value: Value }

// Page 0. It's never free, so a `first_free` or a `free` link of 0 ends the list of free pages.
pub data Header { page_count: Number, first_free: Number }

// A node of a B+ tree. Level 0 is a leaf. `size` is the number of bytes that its entries take.
pub type Node { pub readonly level: u8, pub readonly entries: List<Entry>, pub readonly size: Int }
  claim @size == @entries.sum(entry => entry.size())

pub type Page = header(Header) | node(Node) | free(next: Number)

// The files don't hold what this program wrote.
pub data Damaged { what: Text }

fn number_size(number: Size) -> Int { max(u64(number).bit_width(), 1).ceil_div(7) }

fn Entry.size(self) -> Int {
  number_size(@key.0) + number_size(@key.1) + number_size(@value.size) + @value.size
}

pub fn Node.new(level: u8, take entries: List<Entry>) -> Node {
  size = entries.sum(entry => entry.size())
  Node { level, entries, size }
}

// Returns the position of the first entry whose key is `key` or greater.
pub fn Node.position(self, key: Key) -> Int { @entries.partition_point(entry => entry.key < key) }

pub fn Node.insert(edit self, at: Int, take entry: Entry) {
  @size += entry.size()
  @entries.insert(at, entry)
}

pub fn Node.remove(edit self, at: Int) {
  @size -= @entries[at].size()
  @entries.remove(at)
}

// Removes about half of the node's bytes from its end, and returns them as a node.
pub fn Node.split(edit self) -> Node {
  var kept = 0, kept_size = 0
  while kept_size < @size / 2 {
    kept_size += @entries[kept].size()
    kept += 1
  }

  upper = Node.new(@level, @entries.split_off(kept))
  @size -= upper.size
  upper
}

// The checksum covers the page's number too, so a page that's in the wrong place is noticed.
fn checksum(number: Number, body: [u8]) -> u32 {
  crc.crc32c(crc.crc32c(0, u64(number).le_bytes()), body)
}

pub fn encode(number: Number, page: Page) -> List<u8> {
  var bytes = List.filled(checksum_size, u8(0))
  match page {
    :header(header) => {
      bytes.push('H')
      bytes.extend(signature)
      leb128.put(edit bytes, u64(header.page_count))
      leb128.put(edit bytes, u64(header.first_free))
    }
    :node(node) => {
      bytes.extend(['N', node.level])
      bytes.put_le16(u16(node.entries.size))
      for entry in node.entries {
        leb128.put(edit bytes, u64(entry.key.0))
        leb128.put(edit bytes, u64(entry.key.1))
        cursor.put_length_prefixed(edit bytes, entry.value)
      }
    }
    :free(next) => {
      bytes.push('F')
      leb128.put(edit bytes, u64(next))
    }
  }

  if bytes.size > page_size { panic("a node has to be split before it's saved") }
  bytes.grow_to(page_size, 0)
  bytes.store_le32(0, checksum(number, bytes[checksum_size..]))
  bytes
}

pub fn decode(number: Number, bytes: [u8]) -> Page {
  if bytes.size != page_size or bytes.load_le32(0) != checksum(number, bytes[checksum_size..]) {
    fail Damaged { what: "page {number} doesn't match its checksum" }
  }

  page = parse(bytes[checksum_size..]) catch cursor.Error(_) { none }
  page else fail Damaged { what: "page {number} isn't in this program's format" }
}

fn parse(body: [u8]) -> Page? {
  var input = cursor.new(body)
  match input.u8() {
    'H' => {
      if input.bytes(signature.size) != signature.bytes { return none }
      :header(Header { page_count: input.varint_size(), first_free: input.varint_size() })
    }
    'N' => :node(try parse_node(edit input))
    'F' => :free(input.varint_size())
    else => none
  }
}

fn parse_node(edit input: cursor.Cursor) -> Node? {
  level = input.u8()
  var entries = List<Entry>()
  for _ in 0..input.le16() {
    key: Key = (input.varint_size(), input.varint_size())
    value = input.length_prefixed()
    if value.size > max_value_size { return none }
    if entries.last() is some(previous) and previous.key >= key { return none }
    entries.push(Entry { key, value })
  }

  Node.new(level, entries)
}
