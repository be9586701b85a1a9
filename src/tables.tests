import system { FakeDisk }

with Fs, Disk, FileInfo, FileControl = FakeDisk.new()

fn new_tables() -> Tables {
  create("db")
  open("db")
}

// These ids are on both sides of the edges of a byte and of an entry of marks.
table Pick | id: Id {
  a        | 0
  b        | 7
  c        | 8
  d        | 511
  e        | 512
}

type Change =
  | add_object(Pick)
  | remove_object(Pick)
  | remove_piece(Pick)
  | add_link(Pick, Pick)
  | remove_link(Pick, Pick)
  | mark(Pick)
  | unmark(Pick)
  | put_work(Pick, Pick)
  | remove_work(Pick)

// Makes the change, and then asks every question that a Graph answers.
fn answers_after(change: Change) -> Text {
  var answers = ""
  match change {
    :add_object(pick) => Graph.add_object(pick.id, Object { kind: :style, name: pick.name })
    :remove_object(pick) => Graph.remove_object(pick.id)
    :remove_piece(pick) => answers.add("{Graph.remove_piece(pick.id)}")
    :add_link(from, to) => Graph.add_link(from.id, to.id)
    :remove_link(from, to) => Graph.remove_link(from.id, to.id)
    :mark(pick) => Graph.mark(pick.id)
    :unmark(pick) => Graph.unmark(pick.id)
    :put_work(pick, next) => Graph.put_work(Work { id: pick.id, next_target: next.id })
    :remove_work(pick) => Graph.remove_work(pick.id)
  }

  answers.add("{[Graph.first_work()]}")
  for a in Pick.all {
    answers.add("{(Graph.first_object(a.id), Graph.is_marked(a.id))}")
    for b in Pick.all {
      answers.add("{(Graph.first_target(a.id, b.id), Graph.first_source(a.id, b.id))}")
      answers.add("{Graph.has_link(a.id, b.id)}")
    }
  }

  answers
}

test "the paged tables answer as the plain graph does" (changes: List<Change>) {
  var tables = new_tables(), plain = PlainGraph {}
  for pick in Pick.all {
    tables.set_contents(pick.id, "x".repeat(600 * Int(pick)))
    if pick != :a {
      plain.pieces[pick.id] = (600 * Int(pick)).ceil_div(max_value_size)
    }
  }

  for change in changes {
    paged_answers = with Graph = edit tables { answers_after(change) }
    plain_answers = with Graph = edit plain { answers_after(change) }
    expect paged_answers == plain_answers
    expect tables.plain_graph() == plain
  }
}

test "a name of any length finds its object" {
  object = Object { kind: :screen, name: "é".repeat(each(1, 499, 500, 9000)) + each("", "x") }
  var tables = new_tables()
  with Graph = edit tables { Graph.add_object(3, object) }
  tables.commit()

  tables = open("db")
  expect tables.find(object.name) == 3 and tables.object(3) == object
  expect tables.find("other") is none
}

test "names with the same hash are told apart" {
  (first, second) = ("vrsvxkqp", "edknxurb")
  expect name_hash(first) == name_hash(second)
  var tables = new_tables()
  with Graph = edit tables {
    Graph.add_object(1, Object { kind: :style, name: first })
    Graph.add_object(2, Object { kind: :style, name: second })
  }

  expect tables.find(first) == 1 and tables.find(second) == 2
  with Graph = edit tables { Graph.remove_object(1) }
  expect tables.find(first) is none and tables.find(second) == 2
}

table Mistake | what: Str {
  lost_page   | "a page is lost, or used twice"
  lost_name   | "the index of names is wrong"
  lost_screen | "the list of screens is wrong"
  half_a_link | "the links and the backlinks differ"
  dangling    | "a link has lost one of its objects"
  stray_piece | "some contents belong to no object"
}

test "check finds tables that disagree" {
  var tables = new_tables()
  with Graph = edit tables {
    Graph.add_object(1, Object { kind: :screen, name: "home" })
    Graph.add_link(root, 1)
  }

  tables.check()
  mistake = each(Mistake.all)
  match mistake {
    :lost_page => _ = tables.pager.allocate(page.Node.new(0))
    :lost_name => tables.clear_row(:names, name_hash("home"))
    :lost_screen => tables.set_kind(1, :style)
    :half_a_link => tables.add_key(:links, (1, 1))
    :dangling => with Graph = edit tables { Graph.add_link(1, 2) }
    :stray_piece => tables.set_contents(2, "x")
  }

  expect tables.check() fails Damaged { what: mistake.what }
}

test "an object that's on the work list twice is reported" {
  var tables = new_tables()
  for next_target in [2, 5] { tables.add_key(:work, (1, next_target)) }
  expect tables.plain_graph() fails Damaged { what: "object 1 is on the work list twice" }
}
