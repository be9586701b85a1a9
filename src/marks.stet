// The collector's marks, which take one bit for each object.
part of tables

const marks_per_entry = 512

fn mark_key(id: Id) -> Key { (id / marks_per_entry, 0) }

// An entry with no marks is left out of the table.
fn Tables.mark_bits(edit self, id: Id) -> List<u8> {
  bits = @get(:marks, mark_key(id)) else return List.filled(marks_per_entry / 8, u8(0))
  if bits.size != marks_per_entry / 8 { fail Damaged { what: "object {id}'s mark can't be read" } }
  bits
}

fn mark_byte(id: Id) -> Int { id % marks_per_entry / 8 }
fn mark_mask(id: Id) -> u8 { u8(1) << (id % 8) }
fn has_mark(bits: [u8], id: Id) -> Bool { (bits[mark_byte(id)] & mark_mask(id)) != 0 }

fn Tables.set_mark(edit self, id: Id) {
  var bits = @mark_bits(id)
  bits[mark_byte(id)] |= mark_mask(id)
  @put(:marks, mark_key(id), bits)
}

fn Tables.clear_mark(edit self, id: Id) {
  var bits = @mark_bits(id)
  bits[mark_byte(id)] &= ~mark_mask(id)
  if bits.all(byte => byte == 0) {
    @remove_key(:marks, mark_key(id))
  } else {
    @put(:marks, mark_key(id), bits)
  }
}

fn Tables.marks(edit self) -> Set<Id> {
  var marked = Set<Id>()
  for (entry, _) in @keys(:marks) {
    first = entry * marks_per_entry
    bits = @mark_bits(first)
    for id in first..first + marks_per_entry {
      if has_mark(bits, id) { marked.add(id) }
    }
  }

  marked
}
