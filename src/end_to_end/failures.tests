// Kills, power cuts and failing disks: what they leave of a change, and what the command says of
// it.
import tasks
import server/scenarios { CommandResult, read_file_bytes, run_command, write_file }
import ./scenes {
  Interrupted, VersionChange, live_objects, ok, reads, status_text, version_reads,
  with_edited_version, with_machine, with_sample,
}
import ./store_files { pages_file }

test "whatever fails, a store is made whole or not at all" with scenarios {
  with_machine(() => {
    scenarios.check_all_or_nothing("db init", reads: ["db status", "db check"])
  })
}

test "whatever fails, an edit or a step is whole or not made" with scenarios {
  set_time_limit(120s)
  with_sample(() => {
    // These take several pages, so the sweep frees some, and a put makes the file grow.
    _ = ok("put old-menu", "y".repeat(6000))
    _ = ok("start")
    chosen = each(Interrupted.all)
    _ = ok("step --work {chosen.head_start}")
    scenarios.check_all_or_nothing("db {chosen.command}", input: "x".repeat(6000), reads: reads)
  })
}

test "whatever fails, a collection beside a move frees just the garbage" with scenarios {
  set_time_limit(120s)
  with_sample(() => {
    _ = ok("put old-menu", "y".repeat(6000))
    _ = ok("start")
    commands: List<Text> = ["db collect --work 8", "db move button card home"]
    outcomes = simulate(() => tasks.map(commands, command => run_command(command)))
    scenarios.power_loss()

    if outcomes[1].exit_code == 0 { expect ok("show home") == "screen home\n  -> button\n" }
    if outcomes[0].exit_code == 0 {
      expect outcomes[0].stdout == "freed 2; collection 1 is finished\n"
    } else {
      _ = ok("step")
    }

    expect ok("list") == live_objects
    expect ok("status") == status_text("collection 1 is finished", 5, 2, 2)
  })
}

test "whatever fails, a change to a store with versions is whole or not made" with scenarios {
  set_time_limit(120s)
  with_edited_version(() => {
    command = each(VersionChange.all).command
    scenarios.check_all_or_nothing("db {command}", input: "x", reads: reads + version_reads)
  })
}

test "whatever fails, a version's former names are dropped with it or not at all" with scenarios {
  set_time_limit(120s)
  with_edited_version(() => {
    _ = ok("rename blue navy")
    scenarios.check_all_or_nothing("db drop v1", reads: reads + version_reads)
  })
}

test "whatever fails, a restore brings back names with the rest or not at all" with scenarios {
  set_time_limit(120s)
  with_edited_version(() => {
    _ = ok("apply", "rename button knob\nadd style button promo")
    scenarios.check_all_or_nothing("db restore v1", reads: reads + version_reads)
  })
}

fn limit_files_to(size: Int) {
  scenarios.main_host().edit_disk(disk => { disk.max_file_size = size })
}

test "an edit that's saved says so if the store then can't grow" with scenarios {
  with_sample(() => {
    _ = ok("put old-menu", "y".repeat(100_000))
    limit_files_to(pages_file().size)
    saved = CommandResult {
      exit_code: 3,
      stderr: "designgc: db/pages: it's too large; the change was saved\n",
    }

    expect run_command("db put card", input: "x".repeat(20_000)) == saved
    expect run_command("db apply", input: "rename card x\nrename blue card\nrename x blue") == saved

    // Even the journal has no room for this one.
    expect run_command("db put blue", input: "z".repeat(200_000))
      == CommandResult { exit_code: 3, stderr: "designgc: db/journal: it's too large\n" }
    expect ok("get blue") == "x".repeat(20_000)
  })
}

fn state_of_store() -> List<CommandResult> {
  (reads + version_reads).map(read => run_command(read))
}

// Has each of the command's calls to the disk fail in turn, alone or with those that follow, and
// compares what it says with what it did.
fn expect_failures_to_tell(command: Str, is_one_change: Bool = true) {
  (burst, is_power_cut) = (each(1, 2, 100), each(false, true))
  (pages, before) = (read_file_bytes("db/pages"), state_of_store())
  _ = ok(command, "x".repeat(6000))
  after = state_of_store()
  expect after != before

  var passing = 0
  loop {
    // This settles the last run's journal, which could otherwise come back beside the earlier
    // pages.
    scenarios.power_loss()
    if pages is some(file) {
      write_file("db/pages", file)
    } else {
      scenarios.remove_file("db/pages")
    }

    if read_file_bytes("db/journal") is not none { scenarios.remove_file("db/journal") }
    host = scenarios.main_host()
    host.edit_disk(disk => { disk.failing_calls = [passing] + List.filled(burst - 1, 0) })
    outcome = run_command("db {command}", input: "x".repeat(6000))
    unused = host.edit_disk(disk => replace(edit disk.failing_calls, []))
    if unused.size == burst { break }
    if is_power_cut { scenarios.power_loss() }

    state = state_of_store()
    expect outcome.exit_code is 0 | 3
    if outcome.exit_code == 0 {
      expect state == after
    } else if outcome.stderr.ends_with("; the change was saved\n") {
      expect if is_one_change { state == after } else { state != before }
    } else if not outcome.stderr.ends_with("; the change may have been saved\n") {
      expect state == before and not outcome.stderr.contains("sav")
    }

    passing += 1
  }

  expect passing > 5
}

test "whatever fails, a change that doesn't mention saving wasn't made, and one that's saved was"
    with scenarios {
  set_time_limit(120s)
  with_edited_version(() => expect_failures_to_tell(each(VersionChange.all).command))
}

test "whatever fails, collect mentions saving if any of its steps was saved" with scenarios {
  set_time_limit(120s)
  with_sample(() => {
    if each(true, false) { _ = ok("start") }
    _ = ok("step --work 11")
    expect_failures_to_tell("collect --work 12", is_one_change: false)
  })
}

test "whatever fails, init mentions saving if it made the store" with scenarios {
  with_machine(() => expect_failures_to_tell("init"))
}
