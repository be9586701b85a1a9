import system { FakeDisk }
import ./audit { Fault }
import ./graph { Work }

with Fs, Disk, FileInfo, FileControl = FakeDisk.new()

// Objects 1 to 4. Marking has passed home, and card is on the work list.
fn store_while_marking() -> Store {
  tables.create("db")
  var design = open("db")
  design.apply(:add(:screen, "home", none))
  design.apply(:add(:component, "card", "home"))
  design.apply(:add(:style, "blue", "card"))
  design.apply(:add(:style, "junk", none))
  design.start()
  _ = design.step(4)
  design
}

table Slip        | fault: Fault {
  lost_mark       | :missed_link
  lost_work       | :missed_link
  skipped_target  | :missed_link
  unmarked_work   | :stray_work
  mark_of_nothing | :stray_mark
  unnumbered      | :bad_id
  uncounted       | :wrong_count
}

test "check finds marks, work and counts that would mislead the collector" {
  var design = store_while_marking()
  design.check()
  slip = each(Slip.all)
  with Graph = edit design.tables {
    match slip {
      :lost_mark => Graph.unmark(1)
      :lost_work => Graph.remove_work(2)
      :skipped_target => Graph.put_work(Work { id: 2, next_target: 4 })
      :unmarked_work => Graph.unmark(2)
      :mark_of_nothing => Graph.mark(9)
      :unnumbered => Graph.add_object(5, Object { kind: :style, name: "extra" })
      :uncounted => Graph.remove_object(4)
    }
  }

  expect design.check() fails Damaged { what: slip.fault.what }
}
