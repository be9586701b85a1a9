// The stores that earlier builds wrote, and which of this one's they refuse.
import bytes
import random
import server/scenarios { run_command, write_file }
import ../collector { Collector }
import ../page
import ./scenes {
  Interrupted, all_objects, live_objects, ok, reads, version_reads, with_machine, with_store,
}
import ./store_files {
  FirstPage, damage_report, pages_file, put_back, stale_report, stored_root, stray_journal,
  table_roots, write_root,
}

// Each build left a store in golden/, and the oldest comes first. All but the last are of the
// sample, four units into its first collection, and `before_renames` had saved it as v1 by then.
// A build knows its own label, which goes before the collector's state, and those above it.
table EarlierBuild  | label: Str?  | file_name: Str {
  before_the_ledger | none         | "before-the-ledger"
  first_ledger      | none         | "first-ledger"
  before_versions   | "designgc 2" | "before-versions"
  before_renames    | "designgc 3" | "before-renames"
  names_by_version  | "designgc 4" | "names-by-version"
}

const unlabeled_builds: List<EarlierBuild> = [:before_the_ledger, :first_ledger]

const golden = embed "golden/"

fn golden_file(name: Str) -> List<u8> {
  file = golden.first_where(file => file.0 == name) else panic("golden/ has no {name}")
  file.1
}

fn EarlierBuild.pages(self) -> List<u8> { golden_file("{@file_name}.pages") }

// Each unlabeled build also has the journal that a kill left of the next four units. The first
// build's has no header.
fn EarlierBuild.journal(self) -> List<u8> { golden_file("{@file_name}.journal") }

// Replaces the store with the one that the build left.
fn use_store_of(build: EarlierBuild) { write_file("db/pages", build.pages()) }

// A build begins each command by skipping a label that it knows, and reading the collector's state.
// It goes on if there's none, or if it's a Collector.
fn EarlierBuild.would_open(self) -> Bool {
  node = stored_root(:state)
  if node.count() == 0 { return true }
  labels = EarlierBuild.all[..=Int(self)].filter_map(build => build.label)
  label = labels.first_where(known => node.value(0).starts_with(known)) else ""
  state = node.value(0)[label.size..]
  state.is_empty() or bytes.try_decode<Collector>(state) is not none
}

// Returns none if every earlier build would refuse the store.
fn oldest_build_to_open() -> EarlierBuild? {
  EarlierBuild.all.first_where(build => build.would_open())
}

test "every earlier build's store is sound, and reading it shuts no build out" with scenarios {
  with_store(() => {
    build = each(EarlierBuild.all)
    use_store_of(build)
    for command in ["check", "status", "list", "versions"] { _ = ok(command) }
    expect pages_file() == build.pages() and build.would_open()
  })
}

test "builds without labels refuse a new store" with scenarios {
  with_store(() => {
    expect oldest_build_to_open() == :before_versions
    _ = ok("add screen home")
    expect oldest_build_to_open() == :before_versions
  })
}

test "builds without labels refuse their own store once any command of this one has changed it"
    with scenarios {
  with_store(() => {
    use_store_of(each(unlabeled_builds))
    expect ok("check") == "ok\n" and ok("list") == all_objects
    expect oldest_build_to_open() == :before_the_ledger

    _ = ok(each(Interrupted.all).command, "x")
    expect oldest_build_to_open() == :before_versions
    expect ok("step").ends_with("collection 1 is finished\n")
    expect ok("status").ends_with("freed by all collections: 2\n")
  })
}

test "a store from before the ledger still works, and is protected from its next change"
    with scenarios {
  with_store(() => {
    use_store_of(:before_the_ledger)
    expect ok("check") == "ok\n" and ok("list") == all_objects
    _ = ok("step --work 4")
    after = pages_file()

    number = each(FirstPage.header, FirstPage.marks, FirstPage.work).number
    put_back(number, EarlierBuild.before_the_ledger.pages())
    expect run_command("db collect") == stale_report(number)

    put_back(number, after)
    expect ok("collect") == "freed 2; collection 1 is finished\n"
    expect ok("list") == live_objects
  })
}

test "an unlabeled store's journal is finished once, and then no longer fits" with scenarios {
  with_machine(() => {
    build = each(unlabeled_builds)
    use_store_of(build)
    write_file("db/journal", build.journal())

    // Marking takes twelve units in all.
    expect ok("step --work 3") == "freed 0; collection 1 is marking\n"
    expect ok("step --work 1") == "freed 0; collection 1 is sweeping\n"
    expect ok("check") == "ok\n"
    write_file("db/journal", build.journal())
    expect run_command("db collect") == damage_report(stray_journal)
  })
}

test "an unlabeled store that has lost its marks isn't collected" with scenarios {
  with_store(() => {
    use_store_of(:before_the_ledger)
    write_root(:marks, page.Node.new(0))
    damaged = pages_file()
    expect run_command("db collect")
      == damage_report("the work list has an entry that it shouldn't")
    expect pages_file() == damaged
    use_store_of(:before_the_ledger)
  })
}

// A valid page that no table of the sample has.
fn stray_leaf() -> page.Node {
  var leaf = page.Node.new(0)
  leaf.put((9, 9), "x")
  leaf
}

test "no command changes an unlabeled store in which check finds damage" with scenarios {
  with_store(() => {
    use_store_of(:before_the_ledger)
    write_root(each(table_roots()), stray_leaf())
    damaged = pages_file()
    report = run_command("db check")
    expect report.exit_code == 3
    for chosen in Interrupted.all { expect run_command("db {chosen.command}") == report }
    expect pages_file() == damaged
    use_store_of(:before_the_ledger)
  })
}

test "one change protects every page of an unlabeled store" with scenarios {
  with_store(() => {
    use_store_of(each(unlabeled_builds))
    _ = ok("step --work 1")
    good = pages_file()
    for table in table_roots() {
      write_root(table, stray_leaf())
      expect run_command("db check") == stale_report(table.number)
      write_file("db/pages", good)
    }
  })
}

test "whatever fails, an unlabeled store gets its ledger with a whole step or not at all"
    with scenarios {
  set_time_limit(120s)
  with_store(() => {
    use_store_of(:before_the_ledger)
    scenarios.check_all_or_nothing("db step --work 4", reads: reads)
  })
}

test "a store from before versions has none, and builds without them refuse it once it has one"
    with scenarios {
  with_store(() => {
    use_store_of(each(unlabeled_builds + [:before_versions]))
    expect ok("versions") == "" and ok("check") == "ok\n"
    expect EarlierBuild.before_versions.would_open()
    _ = ok("save v1")
    expect oldest_build_to_open() == :before_renames
    expect ok("collect") == "freed 2; collection 1 is finished\n"
    expect oldest_build_to_open() == :before_renames
    expect ok("versions") == "v1: screens 2, objects 5\n"
  })
}

test "builds without versions refuse even a version of nothing" with scenarios {
  with_store(() => {
    _ = ok("save empty")
    expect ok("versions") == "empty: screens 0, objects 0\n"
    expect oldest_build_to_open() == :before_renames
  })
}

test "whatever fails, a store's first version is saved whole or not at all" with scenarios {
  set_time_limit(120s)
  with_store(() => {
    use_store_of(:before_versions)
    scenarios.check_all_or_nothing("db save v1", reads: reads + version_reads)
    _ = run_command("db save v1")
    expect ok("get card --in v1") == "rounded"
  })
}

test "a version from before renames keeps its names, and every earlier build then refuses it"
    with scenarios {
  with_store(() => {
    use_store_of(:before_renames)
    _ = ok("apply", "add style red home\nrename red ruby")
    expect oldest_build_to_open() == :before_renames
    _ = ok("rename card tile")
    expect oldest_build_to_open() is none
    expect ok("list --in v1") == live_objects
    expect ok("get card --in v1") == "rounded" and ok("get tile") == "rounded"
    expect ok("collect") == "freed 2; collection 1 is finished\n"
  })
}

// What each version lists in the store of `names_by_version`. Today's objects there are the retired
// screen a1, and its styles b2 and c3.
fn listings_with_names_by_version() -> Map<Text, Text> {
  Map.of_pairs([
    ("v1", "screen a1\nstyle b1\n"),
    ("v2", "screen a1\nstyle b1\n"),
    ("v3", "screen a2\nstyle b1\nstyle c1\n"),
    ("v4", "screen a3\nstyle b2\nstyle c2\n"),
    ("empty", ""),
  ])
}

test "names that were kept by version last through any renames, saves, restores and drops" (
  seed: u32,
) with scenarios {
  set_time_limit(120s)
  with_store(() => {
    use_store_of(:names_by_version)
    expect oldest_build_to_open() == :names_by_version
    var listings = listings_with_names_by_version(), rng = random.new(seed)
    for turn in 0..15 {
      for version, listing in listings { expect ok("list --in {version}") == listing }
      expect ok("check") == "ok\n"

      version = copy (rng.choice(listings.keys()) else break)
      today = ok("list")
      match rng.below(6) {
        0 | 1 => {
          _ = ok("drop {version}")
          listings.retain((other, _) => other != version)
          expect oldest_build_to_open() is none
        }
        2 => {
          _ = ok("save w{turn}")
          listings["w{turn}"] = ok("list --in w{turn}")
          expect today.starts_with(listings["w{turn}"])
        }
        3 => {
          _ = ok("restore {version}")
          expect ok("list").starts_with(listings[version])
        }
        else => _ = ok("rename {today.lines()[rng.below(3)].cut(' ').1 else ""} n{turn}")
      }
    }
  })
}

test "whatever fails, names that were kept by version last through a drop" with scenarios {
  set_time_limit(120s)
  with_store(() => {
    use_store_of(:names_by_version)
    listings = listings_with_names_by_version().keys().map(version => "db list --in {version}")
    scenarios.check_all_or_nothing("db drop v3", reads: listings + ["db check"])
  })
}
