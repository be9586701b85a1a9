import random
import system { FakeDisk }

with Fs, Disk, FileInfo, FileControl = FakeDisk.new()

// The tests tell nodes apart by their levels.
fn node(level: u8) -> Node { Node.new(level) }
fn leaves(count: Size) -> List<Node> { List.filled(count, node(0)) }

// Reads every page but the header and the ledger's.
fn levels() -> List<u8> {
  var pager = open("db")
  ledger = pager.ledger_pages()
  all = List.filled_by(pager.header().page_count - 1, i => Number(i + 1))
  all.filter(number => not ledger.has(number)).map(number => pager.node(number).level)
}

// Changes one page in place, and adds two.
fn change(level: u8) {
  var pager = open("db")
  pager.node_to_change(1) = node(level)
  for _ in 0..2 { _ = pager.allocate(node(level)) }
  pager.commit()
}

test "only a commit saves changes" {
  create("db", leaves(2))
  change(5)
  var pager = open("db")
  pager.node_to_change(2) = node(6)
  _ = take pager
  expect levels() == [5, 0, 5, 5]
  expect not io.exists("db/journal")
}

test "a store isn't created over another" {
  create("db", leaves(1))
  expect create("db", leaves(2)) fails io.Error { reason: :exists, .. }
}

test "a store isn't created beside another's journal" {
  Fs.files["db/journal"] = encode_journal(2, 0, Map())
  expect create("db", leaves(1)) fails io.Error { reason: :exists, .. }
}

test "freed pages are used before the file grows" {
  create("db", leaves(1))
  change(5)
  var pager = open("db")
  expect pager.release(3) == node(5) and pager.release(4) == node(5)
  expect pager.node(3) fails Damaged { what: "page 3 is of the wrong kind" }
  pager.commit()
  change(6)
  expect levels() == [6, 6, 6]
}

test "a power cut leaves a commit whole or not made" {
  create("db", leaves(1))
  Disk.power_loss_after = each(0..14)
  is_done = {
    change(5)
    true
  } catch _ {
    false
  }

  Disk.restart(each(0..10))
  expect levels() == [5, 5, 5] or (not is_done and levels() == [0])
}

test "the commit after a failed one keeps its pages through a power cut" {
  create("db", leaves(1))
  Fs.failing_changes = [each(0..14)]
  change(5) catch _ {}
  Fs.failing_changes = []
  expected: List<u8> = if levels() == [0] { [6, 6, 6] } else { [6, 5, 5, 6, 6] }
  change(6)
  Disk.restart(each(0..10))
  expect levels() == expected
}

test "what's read after a failed commit is still there after a power cut" {
  create("db", leaves(1))
  Fs.failing_changes = [each(0..14)]
  change(5) catch _ {}
  Fs.failing_changes = []
  seen = levels()
  Disk.restart(each(0..10))
  expect levels() == seen
}

test "a journal overrides a torn page, and is refused if it's damaged itself" {
  create("db", leaves(1))
  var journal = encode_journal(3, 0, Map.of_pairs([(Number(1), Page.node(node(7)))]))
  Fs.files["db/pages"][page_size + 9] ^= 1
  Fs.files["db/journal"] = journal
  expect levels() == [7]

  if each(true, false) { journal[20] ^= 1 } else { journal.truncate(each(0, 3, 12, 4000)) }
  Fs.files["db/journal"] = journal
  expect levels() fails Damaged { what: "the journal doesn't match its checksum" }
}

test "a journal mends a torn header" {
  create("db", leaves(1))
  var pager = open("db")
  header = Header { ..pager.header(), commit: 1 }
  _ = take pager
  Fs.files["db/journal"] = encode_journal(3, 0, Map.of_pairs([(Number(0), Page.header(header))]))
  Fs.files["db/pages"][9] ^= 1
  change(5)
  expect levels() == [5, 5, 5] and not io.exists("db/journal")
}

// The files between two commands, what they hold, and the level of the last change that succeeded.
data Backup { pages: List<u8>, journal: List<u8>?, levels: List<u8>, done: u8 }

// Makes changes with rising levels. Most fail at some point, and the power may be cut after any.
fn backups_through_faults(seed: u32) -> List<Backup> {
  create("db", leaves(1))
  var backups = List<Backup>(), done: u8 = 0, rng = random.new(seed)
  for level in u8(1)..=12 {
    Fs.failing_changes = [rng.below(18)]
    {
      change(level)
      done = level
    } catch e {
      expect e is io.Error(_) | LateFailure(_)
    }

    Fs.failing_changes = []
    if rng.below(3) == 0 { Disk.restart(rng.below(10)) }
    found = levels()
    expect found[0] >= done
    backups.push(Backup {
      pages: Fs.files["db/pages"],
      journal: Fs.files.get("db/journal"),
      levels: found,
      done,
    })
  }

  backups
}

test "a journal beside the pages of any other time is reported at once, or loses nothing" (
  seed: u32,
) {
  backups = backups_through_faults(seed)
  for first in backups {
    Fs.files["db/journal"] = first.journal else continue
    for second in backups {
      Fs.files["db/pages"] = second.pages
      _ = open("db") catch Damaged(_) { continue }
      expect levels() == first.levels and first.levels[0] >= second.done
    }
  }
}

test "a file that was cut short is noticed" {
  create("db", leaves(2))
  Fs.files["db/pages"].truncate(4 * page_size - 1)
  expect levels() fails Damaged { what: "page 3 is missing" }
}

fn put_back(number: Number, earlier: [u8]) {
  (from, to) = (number * page_size, (number + 1) * page_size)
  Fs.files["db/pages"][from..to].copy_from(earlier[from..to])
}

test "pages of two commits are never read together, even under different sheets" {
  create("db", leaves(1))
  var pager = open("db")
  for _ in 0..2 * pages_per_sheet { _ = pager.allocate(node(1)) }
  pager.commit()
  earlier = copy Fs.files["db/pages"]

  nodes: List<Number> = [1, pages_per_sheet, 2 * pages_per_sheet]
  pager = open("db")
  for number in nodes { pager.node_to_change(number) = node(2) }
  written = pager.ledger_pages() + nodes + [0]
  pager.commit()
  later = copy Fs.files["db/pages"]
  expect written.size == 7

  all_lost = (1 << written.size) - 1
  for lost in 0..=all_lost {
    for at, number in written {
      put_back(number, if ((lost >> at) & 1) == 1 { earlier } else { later })
    }

    var reader = open("db")
    found = nodes.map(number => reader.node(number).level) catch Damaged(_) { List<u8>() }
    expected: List<u8> = if lost == 0 {
      [2, 2, 2]
    } else if lost == all_lost {
      [0, 1, 1]
    } else {
      []
    }

    expect found == expected
  }
}

test "a sheet that's three levels down is found again, and so is its lost write" {
  create("db", leaves(1))
  far = (children_per_sheet + 2) * pages_per_sheet
  var pager = open("db")

  // The pages in between are never written.
  pager.put(0, :header(Header { ..pager.header(), page_count: far }))
  expect pager.allocate(node(1)) == far
  pager.commit()
  pager = open("db")
  expect pager.ledger_pages() == [2, far + 2, far + 1]
  expect pager.node(far) == node(1)
  _ = take pager

  Fs.files["db/pages"][far * page_size..(far + 1) * page_size].copy_from(
    page.encode(far, :node(node(0)))
  )
  pager = open("db")
  expect pager.node(far) fails Damaged {
    what: "page {far} is older or newer than the rest of the store",
  }
}

test "a ledger is completed for a store of several sheets that had none" {
  count = 2 * pages_per_sheet + 1
  version = List.filled_by(count, number => match number {
    0 => Page.header(Header { page_count: count, first_free: 2, ledger: none })
    2 => Page.free(0)
    else => Page.node(node(1))
  })

  Fs.files["db/pages"] =
    List.filled_by(count, number => page.encode(number, version[number])).join([])
  var pager = open("db")
  pager.complete_ledger()
  pager.commit()

  pager = open("db")
  for number in 1..count {
    expect pager.committed_checksum(number) == page.checksum_of(number, version[number])
  }

  expect pager.ledger_pages() == [count, count + 1, count + 2]
}

test "a free page from an earlier commit isn't used" {
  create("db", leaves(1))
  change(5)
  var pager = open("db")
  _ = pager.release(3)
  pager.commit()
  earlier = copy Fs.files["db/pages"]
  change(6)
  pager = open("db")
  for number in [Number(4), 3] { _ = pager.release(number) }
  pager.commit()

  // This version of the page would end the list early.
  put_back(3, earlier)
  expect change(7) fails Damaged { what: "page 3 is older or newer than the rest of the store" }
}

// Each page gets a level that differs from its neighbors', and from its own in another round.
fn level_of(number: Number, round: Int) -> u8 { u8((number + round) % 251) }

test "a full cache keeps to its limit, and loses no change" {
  set_time_limit(120s)
  create("db", leaves(1))
  var pager = open("db"), expected = Map<Number, u8>()
  for _ in 0..max_cached_pages * 3 / 2 {
    number = pager.allocate(node(0))
    expected[number] = level_of(number, 0)
    pager.node_to_change(number) = node(expected[number])
  }

  pager.commit()

  // Pages are changed both straight from the file and from the cache, before and after it empties.
  pager = open("db")
  var most_cached = 0
  for round in 1..=2 {
    for number in expected.keys() {
      if number % 20 != round { expect pager.node(number).level == expected[number] }
      if number % 10 == round {
        expected[number] = level_of(number, round)
        pager.node_to_change(number) = node(expected[number])
      }

      most_cached = max(most_cached, pager.cached.size)
    }
  }

  expect most_cached == max_cached_pages
  pager.commit()
  expect levels() == [0] + expected.values()
}
