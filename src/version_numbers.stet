// Versions are numbered in the order that they're saved, and former names are kept under those
// numbers. A new version that took a dropped one's number would get its names too. So once a store
// has former names, it records the newest number, and never uses one again.
//
// Stores keep that record in the table `former_names`, in the one row that's no object's. Only this
// file knows that it's there.
part of tables

const newest_number_row = root

// Returns the highest number that a version may have, or that a name may be kept under.
fn Tables.newest_number(edit self) -> Size {
  recorded = @first_in_row(:former_names, newest_number_row, 0)
  recorded else @versions().last()?.number else catalog_row
}

fn Tables.record_newest_number(edit self, number: Size) {
  @clear_row(:former_names, newest_number_row)
  @add_key(:former_names, (newest_number_row, number))
}

fn Tables.take_version_number(edit self) -> Size {
  number = @newest_number() + 1
  if @root_of(:former_names) is not none { @record_newest_number(number) }
  number
}

// Returns the table's keys without the newest number's.
fn Tables.keys_of_former_names(edit self) -> List<Key> {
  var keys = @keys(:former_names)
  keys.retain(key => key.0 != newest_number_row)
  keys
}

// The entry is about no object. It's in the state's table, or has the newest number.
spec fn is_bookkeeping(table: Table, key: Key) -> Bool {
  table is :state or (table is :former_names and key.0 == root)
}

fn Tables.check_version_numbers(edit self) {
  newest = @newest_number()
  if @versions().any(version => version.number > newest) { fail wrong_catalog() }
}
