// Pages that are damaged or stale, and journals from another time.
import crc
import random
import server/scenarios { CommandResult, run_command, write_file }
import ../page
import ./drawn_commands { Session }
import ./scenes { all_objects, ok, with_edited_version, with_machine, with_sample, with_store }
import ./store_files {
  FirstPage, damage_report, pages_file, put_back, stale_report, stored_header, stray_journal,
}

test "damage to any page is reported, and nothing is freed because of it" with scenarios {
  with_sample(() => {
    good = pages_file()
    number = each(FirstPage.all).number
    var bad = copy good
    bad[number * page.page_size + 9] ^= 1
    write_file("db/pages", bad)

    reported = damage_report("page {number} doesn't match its checksum")
    expect run_command("db check") == reported

    // It may have started the collection before it gets to that page.
    collected = run_command("db collect")
    saving = if pages_file() == bad { "" } else { "; the change was saved" }
    expect collected == damage_report("page {number} doesn't match its checksum{saving}")

    var repaired = pages_file()
    repaired[number * page.page_size + 9] ^= 1
    write_file("db/pages", repaired)
    expect ok("list") == all_objects
  })
}

test "damage to any page of a store with versions is reported" with scenarios {
  with_edited_version(() => {
    good = pages_file()
    for number in 0..good.size / page.page_size {
      var bad = copy good
      bad[number * page.page_size + 9] ^= 1
      write_file("db/pages", bad)
      reported = damage_report("page {number} doesn't match its checksum")
      expect run_command("db check") == reported
      outcome = run_command("db get card --in v1")
      expect outcome == reported
        or outcome == CommandResult { exit_code: 0, stdout: "y".repeat(6000) }
    }

    write_file("db/pages", good)
  })
}

test "a page from before a step is reported, and nothing is freed because of it" with scenarios {
  with_store(() => {
    _ = ok("apply", "add screen home\nadd component card home\nadd style blue card\nadd style junk")
    _ = ok("start")
    before = pages_file()
    _ = ok("step --work 4")
    after = pages_file()

    // The step wrote the header, the marks, the work list and the ledger. An old header is noticed
    // when the ledger doesn't match it.
    stale = each(FirstPage.header, FirstPage.marks, FirstPage.work, FirstPage.ledger)
    noticed = if stale is :header { FirstPage.ledger } else { stale }
    put_back(stale.number, before)
    damaged = pages_file()
    expect run_command("db check") == stale_report(noticed.number)
    expect run_command("db collect") == stale_report(noticed.number)
    expect pages_file() == damaged

    put_back(stale.number, after)
    expect ok("collect") == "freed 1; collection 1 is finished\n"
    expect ok("list") == "screen home\ncomponent card\nstyle blue\n"
  })
}

// Returns what's left after collecting a store with these pages, or none if damage is reported.
fn collect_copy(file: [u8]) -> Text? {
  write_file("db/pages", file)
  (collected, listed) = (run_command("db collect"), run_command("db list"))
  if collected.exit_code == 3 or listed.exit_code == 3 {
    none
  } else {
    collected.stdout + listed.stdout
  }
}

// A backup reads the file from front to back, so it has the front of one commit and the back of a
// later one. Lost writes could leave any mix.
test "a mix of two commits' pages is reported, or is read as one of them" (seed: u32)
    with scenarios {
  set_time_limit(120s)
  with_store(() => {
    var session = Session.new(seed), rng = random.new(seed)
    for kind in ["screen", "style", "screen"] { session.import_part(kind, 8, 0) }
    for _ in 0..20 { session.act(8) }
    earlier = pages_file()
    for _ in 0..1 + rng.below(6) { session.act(30) }
    later = pages_file()
    outcomes = [earlier, later].map(file => collect_copy(file))
    expect outcomes.all(outcome => outcome is not none)

    for _ in 0..10 {
      write_file("db/pages", later)
      count = earlier.size / page.page_size
      from = if rng.below(2) == 0 { 0 } else { rng.below(count) }
      for number in from..=from + rng.below(count - from) { put_back(number, earlier) }
      mixed = pages_file()
      expect (run_command("db check").exit_code == 3) == (mixed != earlier and mixed != later)
      outcome = collect_copy(mixed)
      expect outcome is none or outcomes.has(outcome)
    }

    write_file("db/pages", later)
  })
}

// Runs the command, and returns the journal that a kill just before its end would have left.
fn journal_of(command: Str) -> List<u8> {
  before = pages_file()
  settled = stored_header()
  _ = ok(command)
  after = pages_file()

  var journal = List<u8>()
  journal.put_le64(u64(before.size / page.page_size))
  for number, contents in after.chunks(page.page_size).list() {
    if before.slice(number * page.page_size, (number + 1) * page.page_size) != contents {
      journal.put_le64(u64(number))
      journal.extend(contents)
    }
  }

  journal.put_le64(u64(settled.commit))
  journal.put_le32(crc.crc32c(0, journal))
  journal
}

// A backup that's copied over an earlier one keeps any journal that the earlier one caught.
test "a journal from an earlier backup is reported, and the newer work isn't lost" with scenarios {
  with_machine(() => {
    _ = ok("init")
    journal = journal_of("add screen home")
    write_file("db/journal", journal)
    expect ok("list") == "screen home\n"

    _ = ok("add style photo home")
    _ = ok("put photo", "x".repeat(50_000))
    newest = pages_file()
    write_file("db/journal", journal)
    for command in ["list", "check", "add style red home", "collect"] {
      expect run_command("db {command}") == damage_report(stray_journal)
    }

    expect pages_file() == newest
  })
}
