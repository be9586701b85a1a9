// Each object's kind and name, and the index that finds an object by its name.
part of tables

fn name_hash(name: Str) -> Size { crc.crc32c(0, name) }

fn parse_kind(bytes: [u8]) -> Kind? { Kind.all.get(try bytes.first()) }

fn parse_object(bytes: [u8]) -> Object? {
  Object { kind: try parse_kind(bytes), name: try bytes[1..].utf8() }
}

pub fn Tables.object(edit self, id: Id) -> Object {
  parse_object(@read_pieces(:objects, id)) else fail Damaged { what: "object {id} can't be read" }
}

fn Tables.write_object(edit self, id: Id, object: Object) {
  @write_pieces(:objects, id, concat([[u8(Int(object.kind))], object.name]))
}

pub fn Tables.set_kind(edit self, id: Id, kind: Kind) {
  @write_object(id, Object { ..@object(id), kind })
}

// The entry has to do with this object's name.
spec fn is_about_name(table: Table, key: Key, id: Id) -> Bool {
  match table {
    :objects | :former_names => key.0 == id
    :names => key.1 == id
    else => false
  }
}

pub fn Tables.set_name(edit self, id: Id, name: Str) {
  // It writes no contents, links, marks or snapshots.
  claim before Tables.put(_, table, key, _) {
    is_about_name(table, key, id) or is_bookkeeping(table, key)
  }

  claim before Tables.remove_key(_, table, key) {
    is_about_name(table, key, id) or is_bookkeeping(table, key)
  }

  // The object keeps its kind.
  claim before Tables.write_object(_, _, written) {
    written.name == name and last Tables.object(_, id) returned found and written.kind == found.kind
  }

  object = @object(id)
  if @is_held(id) { @keep_name(id, object.name) }
  @remove_key(:names, (name_hash(object.name), id))
  @write_object(id, Object { ..object, name })
  @add_key(:names, (name_hash(name), id))
}

pub fn Tables.find(edit self, name: Str) -> Id? {
  for id in @row(:names, name_hash(name)) {
    if @object(id).name == name { return id }
  }

  none
}

pub fn Tables.ids(edit self) -> List<Id> { @rows_of_pieces(:objects) }
