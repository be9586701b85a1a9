import random
import system { FakeDisk }

with Fs, Disk, FileInfo, FileControl = FakeDisk.new()

fn new_tables() -> Tables {
  create("db")
  open("db")
}

// These ids are on both sides of the edges of a byte and of an entry of marks.
table Pick | id: Id | kind: Kind {
  a        | 0      | :style
  b        | 7      | :screen
  c        | 8      | :component
  d        | 511    | :style
  e        | 512    | :screen
}

type Change =
  | add_object(Pick)
  | remove_object(Pick)
  | remove_piece(Pick)
  | add_link(Pick, Pick)
  | remove_link(Pick, Pick)
  | mark(Pick)
  | unmark(Pick)
  | put_work(Pick, Pick)
  | remove_work(Pick)

// Makes the change, and then asks every question that a Graph answers.
fn answers_after(change: Change) -> Text {
  var answers = ""
  match change {
    :add_object(pick) => Graph.add_object(pick.id, Object { kind: pick.kind, name: pick.name })
    :remove_object(pick) => Graph.remove_object(pick.id)
    :remove_piece(pick) => answers.add("{Graph.remove_piece(pick.id)}")
    :add_link(from, to) => Graph.add_link(from.id, to.id)
    :remove_link(from, to) => Graph.remove_link(from.id, to.id)
    :mark(pick) => Graph.mark(pick.id)
    :unmark(pick) => Graph.unmark(pick.id)
    :put_work(pick, next) => Graph.put_work(Work { id: pick.id, next_target: next.id })
    :remove_work(pick) => Graph.remove_work(pick.id)
  }

  answers.add("{[Graph.first_work()]}")
  for a in Pick.all {
    answers.add("{(Graph.first_object(a.id), Graph.is_marked(a.id), Graph.is_screen(a.id))}")
    for b in Pick.all {
      answers.add("{(Graph.first_target(a.id, b.id), Graph.first_source(a.id, b.id))}")
      answers.add("{Graph.has_link(a.id, b.id)}")
    }
  }

  answers
}

test "the paged tables answer as the plain graph does" (changes: List<Change>) {
  var tables = new_tables(), plain = PlainGraph {}
  for pick in Pick.all {
    tables.set_contents(pick.id, "x".repeat(600 * Int(pick)))
    if pick != :a {
      plain.pieces[pick.id] = (600 * Int(pick)).ceil_div(max_value_size)
    }
  }

  for change in changes {
    paged_answers = with Graph = edit tables { answers_after(change) }
    plain_answers = with Graph = edit plain { answers_after(change) }
    expect paged_answers == plain_answers
    expect tables.plain_graph() == plain
  }
}

// Ids this large have long keys, so a few hundred of them split the pages of every table. They come
// in runs that cross from one entry of marks to the next.
fn wide_id(edit rng: random.Rng) -> Id { (1 << 55) + rng.below(100) * 4096 + 509 + rng.below(6) }

// Adds something, or else removes the next thing of its kind. Then it asks about what's nearby.
fn answers_after_draw(kind: Int, is_adding: Bool, a: Id, b: Id) -> Text {
  var answers = ""
  match (kind, is_adding) {
    (0, true) => Graph.add_object(a, Object { kind: :style, name: "object {a}" })
    (0, false) => Graph.remove_object(Graph.first_object(a) else a)
    (1, true) => Graph.add_link(a, b)
    (1, false) => Graph.remove_link(a, Graph.first_target(a, 0) else b)
    (2, true) => Graph.mark(a)
    (2, false) => Graph.unmark(a)
    (3, true) => Graph.put_work(Work { id: a, next_target: b })
    (3, false) => Graph.remove_work(Graph.first_work()?.id else a)
    else => answers.add("{Graph.remove_piece(a)}")
  }

  answers.add("{(Graph.first_object(b), Graph.first_work(), Graph.is_marked(b))}")
  answers.add("{(Graph.first_target(a, b), Graph.first_source(b, a), Graph.has_link(a, b))}")
  answers
}

fn Tables.page_counts(edit self) -> List<Int> {
  roots = Table.all.filter(table => table != :state).filter_map(table => table.fixed_root)
  roots.map(top => tree.check(edit @pager, top).size)
}

test "the paged tables answer as the plain graph does, through commits, splits and merges" (
  seed: u32,
) {
  set_time_limit(120s)
  var tables = new_tables(), plain = PlainGraph {}, rng = random.new(seed)
  for _ in 0..20 {
    id = wide_id(edit rng)
    plain.pieces[id] = 1 + rng.below(3)
    tables.set_contents(id, "x".repeat(plain.pieces[id] * max_value_size))
  }

  for adds_in_ten in [10, 2] {
    for _ in 0..3000 {
      (kind, is_adding) = (rng.below(5), rng.below(10) < adds_in_ten)
      if kind == 4 and is_adding { continue }
      (a, b) = (wide_id(edit rng), wide_id(edit rng))
      paged_answers = with Graph = edit tables { answers_after_draw(kind, is_adding, a, b) }
      plain_answers = with Graph = edit plain { answers_after_draw(kind, is_adding, a, b) }
      expect paged_answers == plain_answers
      if rng.below(100) == 0 {
        tables.commit()
        tables = open("db")
        expect tables.plain_graph() == plain
      }
    }

    if adds_in_ten == 10 { expect tables.page_counts().all(count => count > 1) }
  }

  // Emptying the tables gives back every page but their roots.
  with Graph = edit tables {
    for id in plain.objects { Graph.remove_object(id) }
    for (from, to) in plain.links { Graph.remove_link(from, to) }
    for id in plain.marks { Graph.unmark(id) }
    for id, _ in plain.work { Graph.remove_work(id) }
    for id, count in plain.pieces {
      for _ in 0..count { expect Graph.remove_piece(id) }
    }
  }

  tables.commit()
  tables = open("db")
  expect tables.plain_graph() == PlainGraph {} and tables.page_counts().all(count => count == 1)
  tables.check()
}

test "a name of any length finds its object" {
  object = Object { kind: :screen, name: "é".repeat(each(1, 499, 500, 9000)) + each("", "x") }
  var tables = new_tables()
  with Graph = edit tables { Graph.add_object(3, object) }
  tables.commit()

  tables = open("db")
  expect tables.find(object.name) == 3 and tables.object(3) == object
  expect tables.find("other") is none
}

test "names with the same hash are told apart" {
  (first, second) = ("vrsvxkqp", "edknxurb")
  expect name_hash(first) == name_hash(second)
  var tables = new_tables()
  with Graph = edit tables {
    Graph.add_object(1, Object { kind: :style, name: first })
    Graph.add_object(2, Object { kind: :style, name: second })
  }

  expect tables.find(first) == 1 and tables.find(second) == 2
  with Graph = edit tables { Graph.remove_object(1) }
  expect tables.find(first) is none and tables.find(second) == 2
}

test "a new name may be longer, shorter or have the same hash" {
  names: List<Text> = ["vrsvxkqp", "edknxurb", "é".repeat(2000), "x"]
  (name, new_name) = (names[each(0..4)], names[each(0..4)])
  var tables = new_tables()
  with Graph = edit tables { Graph.add_object(3, Object { kind: :style, name }) }
  tables.set_name(3, new_name)
  expect tables.object(3) == Object { kind: :style, name: new_name }
  for other in names { expect (tables.find(other) == 3) == (other == new_name) }
  tables.check()
}

table Mistake | what: Str {
  lost_page   | "a page is lost, or used twice"
  lost_name   | "the index of names is wrong"
  lost_screen | "the list of screens and held objects is wrong"
  half_a_link | "the links and the backlinks differ"
  dangling    | "a link has lost one of its objects"
  stray_piece | "some contents belong to no object"
}

test "check finds tables that disagree" {
  var tables = new_tables()
  with Graph = edit tables {
    Graph.add_object(1, Object { kind: :screen, name: "home" })
    Graph.add_link(root, 1)
  }

  tables.check()
  mistake = each(Mistake.all)
  match mistake {
    :lost_page => _ = tables.pager.allocate(page.Node.new(0))
    :lost_name => tables.clear_row(:names, name_hash("home"))
    :lost_screen => tables.set_kind(1, :style)
    :half_a_link => tables.add_key(:links, (1, 1))
    :dangling => with Graph = edit tables { Graph.add_link(1, 2) }
    :stray_piece => tables.set_contents(2, "x")
  }

  expect tables.check() fails Damaged { what: mistake.what }
}

test "an object that's on the work list twice is reported" {
  var tables = new_tables()
  for next_target in [2, 5] { tables.add_key(:work, (1, next_target)) }
  expect tables.plain_graph() fails Damaged { what: "object 1 is on the work list twice" }
}

table VersionMistake     | what: Str {
  lost_catalog           | "the list of versions can't be read"
  unlisted               | "the list of versions is wrong"
  same_name              | "the list of versions is wrong"
  torn_snapshot          | "a version can't be read"
  lost_record            | "a version has lost an object"
  freed_object           | "a version has lost an object"
  wrong_count            | "the counts of what versions hold are wrong"
  lost_count             | "the counts of what versions hold are wrong"
  unprotected            | "the list of screens and held objects is wrong"
  two_editions           | "the list of today's contents is wrong"
  stray_edition          | "some contents are neither today's nor a version's"
  torn_names             | "object 1's former names can't be read"
  name_of_no_version     | "a former name belongs to no version"
  name_of_no_object      | "a former name belongs to no version"
  number_in_use          | "the list of versions is wrong"
  torn_old_names         | "object 1's former names can't be read"
  old_name_of_no_version | "a former name belongs to no version"
  old_name_of_no_object  | "a former name belongs to no version"
}

fn Tables.write_old_names(edit self, id: Id, row: [u8]) {
  @make_table(:names_by_version)
  @write_pieces(:names_by_version, id, row)
}

fn old_name_in(number: Size) -> List<u8> {
  bytes.encode(NamesByVersion { by_version: Map.of_pairs([(number, "home")]) })
}

test "check finds versions that disagree with the rest" {
  var tables = new_tables()
  with Graph = edit tables {
    Graph.add_object(1, Object { kind: :screen, name: "home" })
    Graph.add_object(2, Object { kind: :style, name: "blue" })
    for id in [1, 2] { Graph.add_link(root, id) }
  }

  tables.add_version("v1", tables.today())
  tables.set_contents(1, "x")
  tables.set_name(1, "start")
  tables.check()
  mistake = each(VersionMistake.all)
  match mistake {
    :lost_catalog => tables.clear_row(:versions, catalog_row)
    :unlisted => tables.set_versions([])
    :same_name => tables.add_version("v1", tables.today())
    :torn_snapshot => tables.write_pieces(:versions, 1, "x")
    :lost_record =>
      tables.write_pieces(:versions, 1, bytes.encode(tables.today().only(Set.of<Id>([1]))))
    :freed_object => with Graph = edit tables {
      Graph.remove_link(root, 2)
      Graph.remove_object(2)
    }
    :wrong_count => tables.set_holds(2, 0, 2)
    :lost_count => tables.clear_row(:holds, 1)
    :unprotected => with Graph = edit tables { Graph.remove_link(root, 2) }
    :two_editions => tables.add_key(:editions, (1, 2))
    :stray_edition => tables.write_pieces(:contents, 2, "x", 1)
    :torn_names => tables.write_pieces(:former_names, 1, [0xff], 1)
    :name_of_no_version => tables.write_pieces(:former_names, 1, "home", 2)
    :name_of_no_object => tables.keep_name(3, "gone")
    :number_in_use => tables.add_key(:former_names, (newest_number_row, 0))
    :torn_old_names => tables.write_old_names(1, "x")
    :old_name_of_no_version => tables.write_old_names(1, old_name_in(2))
    :old_name_of_no_object => tables.write_old_names(3, old_name_in(1))
  }

  expect tables.check() fails Damaged { what: mistake.what }
}

// Objects 1 to 9 have names of over 100 bytes.
fn tables_with_long_names() -> Tables {
  var tables = new_tables()
  with Graph = edit tables {
    for id in 1..=9 {
      Graph.add_object(id, Object { kind: :screen, name: "{id}".repeat(150) })
      Graph.add_link(root, id)
    }
  }

  tables
}

fn Tables.room_for_former_names(edit self) -> Int {
  @keys(:former_names).map(key => @get(:former_names, key)?.size else 0).sum()
}

test "versions keep their names in no more room than the renames replaced, and give it back" (
  seed: u32,
) {
  var tables = tables_with_long_names(), rng = random.new(seed)
  var saved_names = Map<Text, Map<Id, Text>>(), replaced = 0
  for turn in 0..120 {
    match rng.below(5) {
      0 | 1 => {
        snapshot = tables.today().only(Set.of(tables.ids().filter(_ => rng.below(3) > 0)))
        tables.add_version("v{turn}", snapshot)
        saved_names["v{turn}"] = Map.of(snapshot.records.keys(), id => (id, tables.object(id).name))
      }
      2 => {
        // Half of the time it's the newest, whose place the next one takes.
        versions = tables.versions()
        version =
          (if rng.below(2) == 0 { versions.last() } else { rng.choice(versions) }) else continue
        _ = tables.remove_version(version)
      }
      else => {
        id = 1 + rng.below(9)
        replaced += tables.object(id).name.size
        tables.set_name(id, "{turn},".repeat(50 + rng.below(400)))
      }
    }

    expect tables.room_for_former_names() <= replaced * 11 / 10
    for version in tables.versions() {
      former = tables.names_in(version, tables.snapshot(version))
      for id, name in saved_names[version.name] {
        expect (former.get(id) else tables.object(id).name) == name
      }
    }
  }

  tables.check()
  for version in tables.versions() { _ = tables.remove_version(version) }
  expect tables.room_for_former_names() == 0
}
