// Returns a node with as many of the entries as fit in `room` bytes.
fn node_of(level: u8, items: [(Key, u16)], room: Int) -> Node {
  var node = Node.new(level)
  for (key, length) in items {
    if node.find(key) is not none { continue }
    node.put(key, List.filled(Int(length) % (max_value_size + 1), u8(7)))
    if node.size() > room { node.remove(node.position(key)) }
  }

  node
}

fn entries(node: Node) -> List<(Key?, List<u8>)> {
  List.filled_by(node.count(), index => (node.key(index), copy node.value(index)))
}

test "a node reads back" (number: Number, level: u8, items: List<(Key, u16)>) {
  page = Page.node(node_of(level, items, node_capacity))
  expect decode(number, encode(number, page)) == page
}

test "a header and a free page read back" (header: Header, next: Number) {
  expect decode(0, encode(0, :header(header))) == :header(header)
  expect decode(9, encode(9, :free(next))) == :free(next)
}

test "a sheet reads back, and fits with the longest numbers" (sum: u32, seal: Seal?, at: u16) {
  longest = some(Seal { number: 1 << 56, checksum: sum })
  var sheet = Sheet { ..Sheet.new(), children: List.filled(children_per_sheet, longest) }
  sheet.checksums[Int(at) % pages_per_sheet] = sum
  sheet.children[Int(at) % children_per_sheet] = seal
  expect decode(9, encode(9, :sheet(sheet))) == :sheet(sheet)
}

test "a node that's exactly full fits in its page" {
  items = List.filled_by(5, i => (Key((i, 0)), u16(if i < 4 { 1000 } else { 69 })))
  node = node_of(0, items, node_capacity)
  expect node.size() == node_capacity
  expect decode(1, encode(1, :node(node))) == :node(node)
}

test "a split keeps every entry, and both halves fit" (items: List<(Key, u16)>) {
  large = List.filled_by(5, i => (Key((i, 5)), u16(max_value_size)))
  whole = node_of(0, large[..4] + items + large[4..], node_capacity * 5 / 4)
  var lower = copy whole
  upper = lower.split()
  expect entries(lower) + entries(upper) == entries(whole)
  expect 0 < lower.size() <= node_capacity and 0 < upper.size() <= node_capacity
  lower.append(upper)
  expect lower == whole
}

test "any changed byte is noticed" (at: u16, flip: u8) {
  var bytes = encode(3, :free(8))
  bytes[Int(at) % page_size] ^= max(flip, 1)
  expect decode(3, bytes) fails Damaged { what: "page 3 doesn't match its checksum" }
}

test "a page that's misplaced, short or blank is noticed" {
  bytes = encode(3, :free(8))
  expect decode(4, bytes) fails Damaged { .. }
  expect decode(3, bytes[..100]) fails Damaged { .. }
  expect decode(0, List.filled(page_size, u8(0))) fails Damaged { .. }
}

test "a page in another format is refused, though its checksum is right" {
  out_of_order = "N\0\x02\0\x05\0\0\x04\0\0"
  too_many = "N\0\x7f\x7f"
  var bytes = concat(["....", each("X", "Hdesigngc 2", out_of_order, too_many)])
  bytes.grow_to(page_size, 0)
  bytes.store_le32(0, checksum(1, bytes[4..]))
  expect decode(1, bytes) fails Damaged { what: "page 1 isn't in this program's format" }
}
