// The stores that earlier builds wrote, and which of this one's they refuse.
import bytes
import random
import server/scenarios { run_command, write_file }
import ../collector { Collector }
import ../page
import ./scenes {
  Interrupted, all_objects, live_objects, ok, reads, version_reads, with_machine, with_store,
}
import ./store_files {
  damage_report, pages_file, put_back, stale_report, stored_page, stray_journal, write_page,
}

// The sample, four units into its first collection, as a build with no ledger left it, and as the
// first build with one did.
const old_store: [u8] = embed "golden/before-the-ledger.pages"
const first_ledger_store: [u8] = embed "golden/first-ledger.pages"

type EarlierBuild = before_the_ledger | first_ledger

fn EarlierBuild.pages(self) -> List<u8> {
  copy if self is :before_the_ledger { old_store } else { first_ledger_store }
}

test "a store from before the ledger still works, and is protected from its next change"
    with scenarios {
  with_store(() => {
    write_file("db/pages", old_store)
    expect ok("check") == "ok\n" and ok("list") == all_objects
    _ = ok("step --work 4")
    after = pages_file()

    number = each(0, 5, 6)
    put_back(number, old_store)
    expect run_command("db collect") == stale_report(number)

    put_back(number, after)
    expect ok("collect") == "freed 2; collection 1 is finished\n"
    expect ok("list") == live_objects
  })
}

// What a kill left of the next four units. The first has no header.
const old_journal: [u8] = embed "golden/before-the-ledger.journal"
const first_ledger_journal: [u8] = embed "golden/first-ledger.journal"

fn EarlierBuild.journal(self) -> List<u8> {
  copy if self is :before_the_ledger { old_journal } else { first_ledger_journal }
}

test "an earlier build's journal is finished once, and then no longer fits" with scenarios {
  with_machine(() => {
    build = each(EarlierBuild.all)
    write_file("db/pages", build.pages())
    write_file("db/journal", build.journal())

    // Marking takes twelve units in all.
    expect ok("step --work 3") == "freed 0; collection 1 is marking\n"
    expect ok("step --work 1") == "freed 0; collection 1 is sweeping\n"
    expect ok("check") == "ok\n"
    write_file("db/journal", build.journal())
    expect run_command("db collect") == damage_report(stray_journal)
  })
}

// Each earlier build begins a command by reading the collector's state from page 7. It goes on if
// there's none, or if it's a Collector.
fn would_earlier_builds_open() -> Bool {
  :node(node) = stored_page(7) else panic("a table's root is a node")
  node.count() == 0 or bytes.try_decode<Collector>(node.value(0)) is not none
}

test "earlier builds refuse a new store" with scenarios {
  with_store(() => {
    expect not would_earlier_builds_open()
    _ = ok("add screen home")
    expect not would_earlier_builds_open()
  })
}

test "earlier builds refuse their own store once any command of this one has changed it"
    with scenarios {
  with_store(() => {
    write_file("db/pages", each(EarlierBuild.all).pages())
    expect ok("check") == "ok\n" and ok("list") == all_objects
    expect would_earlier_builds_open()

    _ = ok(each(Interrupted.all).command, "x")
    expect not would_earlier_builds_open()
    expect ok("step").ends_with("collection 1 is finished\n")
    expect ok("status").ends_with("freed by all collections: 2\n")
  })
}

test "an earlier build's store that has lost its marks isn't collected" with scenarios {
  with_store(() => {
    write_file("db/pages", old_store)
    write_page(5, :node(page.Node.new(0)))
    damaged = pages_file()
    expect run_command("db collect")
      == damage_report("the work list has an entry that it shouldn't")
    expect pages_file() == damaged
    write_file("db/pages", old_store)
  })
}

// A valid page that no table of the sample has.
fn stray_leaf() -> page.Page {
  var leaf = page.Node.new(0)
  leaf.put((9, 9), "x")
  :node(leaf)
}

test "no command changes an earlier build's store in which check finds damage" with scenarios {
  with_store(() => {
    write_file("db/pages", old_store)
    write_page(each(1..=8), stray_leaf())
    damaged = pages_file()
    report = run_command("db check")
    expect report.exit_code == 3
    for chosen in Interrupted.all { expect run_command("db {chosen.command}") == report }
    expect pages_file() == damaged
    write_file("db/pages", old_store)
  })
}

test "one change protects every page of an earlier build's store" with scenarios {
  with_store(() => {
    write_file("db/pages", each(EarlierBuild.all).pages())
    _ = ok("step --work 1")
    good = pages_file()
    for number in 1..=8 {
      write_page(number, stray_leaf())
      expect run_command("db check") == stale_report(number)
      write_file("db/pages", good)
    }
  })
}

test "whatever fails, an older store gets its ledger with a whole step or not at all"
    with scenarios {
  set_time_limit(120s)
  with_store(() => {
    write_file("db/pages", old_store)
    scenarios.check_all_or_nothing("db step --work 4", reads: reads)
  })
}

// The sample, four units into its first collection, as the last build without versions left it.
const unversioned_store: [u8] = embed "golden/before-versions.pages"

// That build skips its own name for the format, and then decodes the collector's state.
fn would_unversioned_build_open() -> Bool {
  :node(node) = stored_page(7) else panic("a table's root is a node")
  state = node.value(0).strip_prefix("designgc 2") else node.value(0)
  state.is_empty() or bytes.try_decode<Collector>(state) is not none
}

test "an earlier build's store has no versions, and earlier builds refuse it once it has one"
    with scenarios {
  with_store(() => {
    write_file(
      "db/pages",
      [copy unversioned_store, copy old_store, copy first_ledger_store][each(0..3)],
    )
    expect ok("versions") == "" and ok("check") == "ok\n" and would_unversioned_build_open()
    _ = ok("save v1")
    expect not would_unversioned_build_open() and not would_earlier_builds_open()
    expect ok("collect") == "freed 2; collection 1 is finished\n"
    expect not would_unversioned_build_open() and not would_earlier_builds_open()
    expect ok("versions") == "v1: screens 2, objects 5\n"
  })
}

test "earlier builds refuse even a version of nothing" with scenarios {
  with_store(() => {
    _ = ok("save empty")
    expect ok("versions") == "empty: screens 0, objects 0\n"
    expect not would_unversioned_build_open()
  })
}

test "whatever fails, a store's first version is saved whole or not at all" with scenarios {
  set_time_limit(120s)
  with_store(() => {
    write_file("db/pages", unversioned_store)
    scenarios.check_all_or_nothing("db save v1", reads: reads + version_reads)
    _ = run_command("db save v1")
    expect ok("get card --in v1") == "rounded"
  })
}

// The sample, saved as v1 and then four units into a collection, by the last build without
// `rename`.
const store_before_renames: [u8] = embed "golden/before-renames.pages"

// That build skips its own name for the format, as the one before it did.
fn would_build_before_renames_open() -> Bool {
  :node(node) = stored_page(7) else panic("a table's root is a node")
  state = node.value(0).strip_prefix("designgc 3") else node.value(0)
  state.is_empty() or bytes.try_decode<Collector>(state) is not none
}

test "an earlier build's version keeps its names, and that build then refuses the store"
    with scenarios {
  with_store(() => {
    write_file("db/pages", store_before_renames)
    _ = ok("apply", "add style red home\nrename red ruby")
    expect would_build_before_renames_open()
    _ = ok("rename card tile")
    expect not would_build_before_renames_open() and not would_unversioned_build_open()
    expect not would_build_with_names_by_version_open()
    expect ok("list --in v1") == live_objects
    expect ok("get card --in v1") == "rounded" and ok("get tile") == "rounded"
    expect ok("collect") == "freed 2; collection 1 is finished\n"
  })
}

// By the last build that kept a former name for each version. Today's objects are the retired
// screen a1, and its styles b2 and c3.
const store_with_names_by_version: [u8] = embed "golden/names-by-version.pages"

fn names_in_that_store() -> Map<Text, Text> {
  Map.of_pairs([
    ("v1", "screen a1\nstyle b1\n"),
    ("v2", "screen a1\nstyle b1\n"),
    ("v3", "screen a2\nstyle b1\nstyle c1\n"),
    ("v4", "screen a3\nstyle b2\nstyle c2\n"),
    ("empty", ""),
  ])
}

// That build skips its own name for the format, which depends on the tables that it knows.
fn would_build_with_names_by_version_open() -> Bool {
  :node(node) = stored_page(7) else panic("a table's root is a node")
  node.value(0).starts_with("designgc 4") or would_build_before_renames_open()
}

test "an earlier build's former names last through any renames, saves, restores and drops" (
  seed: u32,
) with scenarios {
  set_time_limit(120s)
  with_store(() => {
    write_file("db/pages", store_with_names_by_version)
    expect would_build_with_names_by_version_open()
    var listings = names_in_that_store(), rng = random.new(seed)
    for turn in 0..15 {
      for version, listing in listings { expect ok("list --in {version}") == listing }
      expect ok("check") == "ok\n"

      version = copy (rng.choice(listings.keys()) else break)
      today = ok("list")
      match rng.below(6) {
        0 | 1 => {
          _ = ok("drop {version}")
          listings.retain((other, _) => other != version)
          expect not would_build_with_names_by_version_open()
        }
        2 => {
          _ = ok("save w{turn}")
          listings["w{turn}"] = ok("list --in w{turn}")
          expect today.starts_with(listings["w{turn}"])
        }
        3 => {
          _ = ok("restore {version}")
          expect ok("list").starts_with(listings[version])
        }
        else => _ = ok("rename {today.lines()[rng.below(3)].cut(' ').1 else ""} n{turn}")
      }
    }
  })
}

test "whatever fails, an earlier build's former names are kept through a drop" with scenarios {
  set_time_limit(120s)
  with_store(() => {
    write_file("db/pages", store_with_names_by_version)
    listings = names_in_that_store().keys().map(version => "db list --in {version}")
    scenarios.check_all_or_nothing("db drop v3", reads: listings + ["db check"])
  })
}
