// Drawn mixes of commands, which drawn_commands.tests compares with design_model.tests.
import server/scenarios
import ./drawn_commands { Session }
import ./scenes { with_store }
import ./store_files { FirstPage, stored_header, stored_root }

test "any mix of commands on a small design agrees with the model" (seed: u32) with scenarios {
  set_time_limit(120s)
  with_store(() => {
    var session = Session.new(seed)
    for kind in ["screen", "style", "screen"] { session.import_part(kind, 4, 0) }
    for _ in 0..100 { session.act(8) }
    session.collect()
    for name in session.model.items.keys() { session.inspect(name) }
  })
}

// Says whether the table has outgrown one page.
fn has_split(table: FirstPage) -> Bool { stored_root(table).level > 0 }
fn has_free_page() -> Bool { stored_header().first_free != 0 }

test "any mix of commands agrees with the model while pages split and are freed" (seed: u32)
    with scenarios {
  set_time_limit(120s)
  with_store(() => {
    var session = Session.new(seed)
    session.import_part("style", 200, 0)
    session.import_part("screen", 1200, 1100)
    session.import_part("style", 200, 0)

    session.step(1100)
    expect [FirstPage.objects, :names, :links, :backlinks, :work].all(has_split)

    // Later commands may use the freed pages again, so this looks after each one.
    var has_freed = false
    for _ in 0..60 {
      session.act(600)
      has_freed = has_freed or has_free_page()
    }

    session.collect()
    expect has_freed or has_free_page()

    session.import_part("screen", 200, 0)
    for _ in 0..10 { session.act(600) }
    session.collect()
  })
}

test "any mix of commands with versions agrees with the model" (seed: u32) with scenarios {
  set_time_limit(120s)
  with_store(() => {
    var session = Session.new(seed)
    for kind in ["screen", "style", "screen", "screen"] { session.import_part(kind, 4, 0) }
    for _ in 0..150 { session.act_with_versions(16) }
    session.inspect_all()

    // Once its versions are gone, the store keeps only what a screen reaches.
    for version in session.model.versions.keys() {
      session.use_version(["restore", version])
      session.collect()
      session.inspect_all()
      session.use_version(["drop", version])
    }

    session.collect()
  })
}

test "versions agree with the model while their pages split and are freed" (seed: u32)
    with scenarios {
  set_time_limit(120s)
  with_store(() => {
    var session = Session.new(seed)
    for kind in ["screen", "style", "screen"] { session.import_part(kind, 500, 0) }
    session.step(500)
    session.use_version(["save", "v0"])
    for _ in 0..50 { session.act_with_versions(1500) }
    for version in session.model.versions.keys() { session.use_version(["drop", version]) }
    session.collect()
  })
}

test "restores agree with the model when objects keep taking each other's names" (seed: u32)
    with scenarios {
  set_time_limit(120s)
  with_store(() => {
    var session = Session.new(seed)
    for kind in ["screen", "style", "screen"] { session.import_part(kind, 2, 0) }
    for _ in 0..150 { session.act_with_few_names() }
    session.inspect_all()
    session.collect()
  })
}
