import random
import system { FakeDisk }
import ./audit { Fault }
import ./batch
import ./graph { Work }

with Fs, Disk, FileInfo, FileControl = FakeDisk.new()

// Objects 1 to 4. Marking has passed home, and card is on the work list.
fn store_while_marking() -> Store {
  tables.create("db")
  var design = open("db")
  design.apply(:add(:screen, "home", none))
  design.apply(:add(:component, "card", "home"))
  design.apply(:add(:style, "blue", "card"))
  design.apply(:add(:style, "junk", none))
  design.start()
  _ = design.step(4)
  design
}

table Slip        | fault: Fault {
  lost_mark       | :missed_link
  lost_work       | :missed_link
  skipped_target  | :missed_link
  unmarked_work   | :stray_work
  mark_of_nothing | :stray_mark
  unnumbered      | :bad_id
  uncounted       | :wrong_count
}

test "check finds marks, work and counts that would mislead the collector" {
  var design = store_while_marking()
  design.check()
  slip = each(Slip.all)
  with Graph = edit design.tables {
    match slip {
      :lost_mark => Graph.unmark(1)
      :lost_work => Graph.remove_work(2)
      :skipped_target => Graph.put_work(Work { id: 2, next_target: 4 })
      :unmarked_work => Graph.unmark(2)
      :mark_of_nothing => Graph.mark(9)
      :unnumbered => Graph.add_object(5, Object { kind: :style, name: "extra" })
      :uncounted => Graph.remove_object(4)
    }
  }

  expect design.check() fails Damaged { what: slip.fault.what }
}

// The objects s1 and up hang from the screen s0 in chains, and g0 and up are garbage. Each piece of
// garbage links to a hub, which may be of either kind, and a hub links to each live object.
fn tangled_design(edit rng: random.Rng, count: Int) -> Text {
  chain_size = 1 + rng.below(12)
  var text = "add screen s0\nadd style g0\n"
  for at in 1..count {
    parent = if at % chain_size == 0 { 0 } else { at - 1 }
    text.add("add style s{at} s{parent}\nadd style g{at}\n")
  }

  hubs = List.filled_by(2, _ => "{["s", "g"][rng.below(2)]}{rng.below(count)}")
  for at in 0..count {
    text.add("link g{at} {hubs[rng.below(2)]}\nlink {hubs[rng.below(2)]} s{at}\n")
  }

  text
}

test "however a batch edits during marking, it only searches the design a few times" (seed: u32) {
  count = 300
  var rng = random.new(seed)
  tables.create("db")
  var design = open("db")
  batch.apply(edit design, tangled_design(edit rng, count))
  design.start()
  _ = design.step(rng.below(20))

  edits = List.filled_by(count, at => match rng.below(3) {
    0 => "link s{rng.below(count)} s{rng.below(count)}"
    1 => "add style new{at} s{rng.below(count)}"
    else => "link s0 s{at}\nmove s{at} s0 s{rng.below(count)}"
  })

  batch.apply(edit design, edits.join("\n"))
  graph = design.tables.plain_graph()
  expect design.tables.backlinks_read <= 3 * (graph.objects.size + graph.links.size)
  expect design.collector.total_freed == 0
  design.check()
}

// Returns how many links the edits search, at the start of marking. Many layers use the style s0.
fn links_searched(folder: Path, edits: [Edit]) -> Int {
  tables.create(folder)
  var design = open(folder)
  layers = List.filled_by(300, at => "add component layer{at} page\nlink layer{at} s0")
  batch.apply(edit design, "add screen home\nadd component page home\nadd style s0")
  batch.apply(edit design, layers.join("\n"))
  design.start()
  for change in edits { design.apply(change) }
  design.tables.backlinks_read
}

test "ten renames of a shared style search no more than one link to it does" {
  renames = List.filled_by(10, at => Edit.rename("s{at}", "s{at + 1}"))
  expect links_searched("renamed", renames) <= links_searched("linked", [:link("s0", "s0")])
}

// Returns how many pages it takes to read and drop a version that holds none of the layers.
fn pages_read_for_old_version(folder: Path, is_renamed: Bool) -> Int {
  tables.create(folder)
  change(folder, (edit design) => {
    design.apply(:add(:screen, "home", none))
    design.save("old")
    names = List.filled_by(300, at => "{at},".repeat(200))
    for name in names { design.apply(:add(:component, name, "home")) }
    design.save("new")
    if is_renamed {
      for name in names { design.apply(:rename(name, "{name}!")) }
    }
  })

  before = Disk.read_at.calls.size
  change(folder, (edit design) => {
    _ = design.objects("old")
    design.drop("old")
  })

  Disk.read_at.calls.size - before
}

test "renames cost a version that doesn't hold them next to nothing" {
  expect pages_read_for_old_version("renamed", true)
    <= pages_read_for_old_version("plain", false) + 5
}
