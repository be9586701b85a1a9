import system { FakeDisk }

with Fs, Disk, FileInfo, FileControl = FakeDisk.new()

// The tests tell nodes apart by their levels.
fn node(level: u8) -> Node { Node.new(level) }

fn levels() -> List<u8> {
  var pager = open("db")
  count = pager.header().page_count
  List.filled_by(count - 1, i => pager.node(i + 1).level)
}

// Changes one page in place, and adds two.
fn change(level: u8) {
  var pager = open("db")
  pager.node_to_change(1) = node(level)
  for _ in 0..2 { _ = pager.allocate(node(level)) }
  pager.commit()
}

test "only a commit saves changes" {
  create("db", 2)
  change(5)
  var pager = open("db")
  pager.node_to_change(2) = node(6)
  _ = take pager
  expect levels() == [5, 0, 5, 5]
  expect not io.exists("db/journal")
}

test "a store isn't created over another" {
  create("db", 1)
  expect create("db", 2) fails io.Error { reason: :exists, .. }
}

test "a store isn't created beside another's journal" {
  Fs.files["db/journal"] = encode_journal(2, Map())
  expect create("db", 1) fails io.Error { reason: :exists, .. }
}

test "freed pages are used before the file grows" {
  create("db", 1)
  change(5)
  var pager = open("db")
  expect pager.release(2) == node(5) and pager.release(3) == node(5)
  expect pager.node(2) fails Damaged { what: "page 2 is of the wrong kind" }
  pager.commit()
  change(6)
  expect levels() == [6, 6, 6]
}

test "a power cut leaves a commit whole or not made" {
  create("db", 1)
  Disk.power_loss_after = each(0..14)
  is_done = {
    change(5)
    true
  } catch _ {
    false
  }

  Disk.restart(each(0..10))
  expect levels() == [5, 5, 5] or (not is_done and levels() == [0])
}

test "the commit after a failed one keeps its pages through a power cut" {
  create("db", 1)
  Fs.failing_changes = [each(0..14)]
  change(5) catch _ {}
  Fs.failing_changes = []
  expected: List<u8> = if levels() == [0] { [6, 6, 6] } else { [6, 5, 5, 6, 6] }
  change(6)
  Disk.restart(each(0..10))
  expect levels() == expected
}

test "a journal overrides a torn page, and is refused if it's damaged itself" {
  create("db", 1)
  var journal = encode_journal(2, Map.of_pairs([(Number(1), Page.node(node(7)))]))
  Fs.files["db/pages"][page_size + 9] ^= 1
  Fs.files["db/journal"] = journal
  expect levels() == [7]

  if each(true, false) { journal[20] ^= 1 } else { journal.truncate(each(0, 3, 12, 4000)) }
  Fs.files["db/journal"] = journal
  expect levels() fails Damaged { what: "the journal doesn't match its checksum" }
}

test "a file that was cut short is noticed" {
  create("db", 2)
  Fs.files["db/pages"].truncate(3 * page_size - 1)
  expect levels() fails Damaged { what: "page 2 is missing" }
}
