// The formats that a store can be in, and how it moves from one to another.
//
// A format's label is stored in front of the collector's state, which every build decodes before it
// does anything else. A build that doesn't know the label fails there, so it refuses a store that
// it would otherwise damage. A store moves to a later format only when it needs to, and never back.
part of tables

// The oldest comes first, and this build reads them all.
table Format       | label: Str   | new_tables: List<Table> {
  // Its commits aren't numbered, and its ledger is missing or has gaps. Its first change checks the
  // whole store, and then calls `upgrade_unlabeled`.
  unlabeled        | ""           | []

  // `init` makes a store in this one.
  numbered_commits | "designgc 2" | []

  // The first `save` moves a store here. Builds from before it would free what a version holds.
  versions         | "designgc 3" | [:versions, :holds, :editions]

  // This one is retired, so no store moves here now. A store leaves it for the next format at any
  // `save` or `drop`, and names_by_version.stet converts its names a version at a time.
  names_by_version | "designgc 4" | [:names_by_version]

  // The first rename of a held object moves a store here, from either of the last two. Builds from
  // before it would leave those names out of a version.
  former_names     | "designgc 5" | [:former_names]
}

const new_store_format = Format.numbered_commits

// Returns the format whose label the store has, or gets with its next change if it's unlabeled.
fn Tables.format_of_tables(edit self) -> Format {
  if @root_of(:versions) is none { return :numbered_commits }
  if @root_of(:former_names) is not none { return :former_names }
  if @root_of(:names_by_version) is none { :versions } else { :names_by_version }
}

fn Tables.format(edit self) -> Format {
  due = @format_of_tables()
  if @read_pieces(:state, 0).starts_with(due.label) { due } else { :unlabeled }
}

pub fn Tables.is_unlabeled(edit self) -> Bool { @format() is :unlabeled }

// This takes every page as it finds it, so the store has to have been checked.
pub fn Tables.upgrade_unlabeled(edit self) {
  @pager.complete_ledger()
  @set_state(@state())
}

// Makes the format's new tables, and changes the label to match.
fn Tables.move_to(edit self, format: Format) {
  state = @state()
  for table in format.new_tables { @make_table(table) }
  @set_state(state)
}

// Returns the collector's state, without the label. It's empty in a new store.
pub fn Tables.state(edit self) -> List<u8> {
  stored = @read_pieces(:state, 0)
  copy (stored.strip_prefix(@format_of_tables().label) else stored)
}

pub fn Tables.set_state(edit self, bytes: [u8]) {
  @write_pieces(:state, 0, concat([@format_of_tables().label, bytes]))
}
