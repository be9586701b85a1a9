// Collections, the edits that are made during them, and why an object was kept.
import server/scenarios { run_command }
import ./scenes { expect_refusal, live_objects, ok, status_text, with_sample, with_store }

test "a collection frees what no screen reaches, and counts it" with scenarios {
  with_sample(() => {
    expect ok("status") == status_text("no collection has started", 7, 0, 0)
    expect ok("collect --work {each(1, 1000)}") == "freed 2; collection 1 is finished\n"
    expect ok("list") == live_objects
    expect ok("show blue") == "style blue\n  <- button\n"

    _ = ok("retire settings")
    expect ok("collect") == "freed 4; collection 2 is finished\n"
    expect ok("list") == "screen home\n"
    expect ok("status") == status_text("collection 2 is finished", 1, 4, 6)
    _ = ok("add style blue home")
  })
}

test "an empty store can be collected" with scenarios {
  with_store(() => {
    expect ok("collect") == "freed 0; collection 1 is finished\n"
  })
}

test "steps do only the work that they're asked for" with scenarios {
  with_sample(() => {
    expect ok("step") == "freed 0; no collection has started\n"
    expect ok("start") == "collection 1 is marking\n"
    expect_refusal("start", "a collection is running already")

    // There are five links to follow, and six entries to take off the work list.
    expect ok("step --work 11") == "freed 0; collection 1 is marking\n"
    expect ok("step --work 1") == "freed 0; collection 1 is sweeping\n"

    // Five objects are passed, and then old-menu loses its two links and is freed.
    expect ok("step --work 7") == "freed 0; collection 1 is sweeping\n"
    expect ok("step --work 1") == "freed 1; collection 1 is sweeping\n"
    expect ok("status") == status_text("collection 1 is sweeping", 6, 1, 1)
    expect ok("collect") == "freed 1; collection 1 is finished\n"
    expect ok("status") == status_text("collection 1 is finished", 5, 2, 2)
    expect run_command("db step --work 0").exit_code == 2
  })
}

test "large contents are freed over many steps, and never read in part" with scenarios {
  with_store(() => {
    _ = ok("add style photo")
    _ = ok("put photo", "x".repeat(50_000))
    _ = ok("start")
    expect ok("step --work 52") == "freed 0; collection 1 is sweeping\n"
    message = "photo is being freed: no screen reached it when the collection started"
    expect_refusal("get photo", message)
    expect_refusal("put photo", message)
    expect ok("step --work 2") == "freed 1; collection 1 is finished\n"
  })
}

test "an object whose only link moves during a collection is kept" with scenarios {
  with_sample(() => {
    _ = ok("start")
    _ = ok("step --work {each(1..=14)}")
    _ = ok("move button card home")
    expect ok("collect") == "freed 2; collection 1 is finished\n"
    expect ok("list") == live_objects
  })
}

test "garbage can be linked between collections, but not during one" with scenarios {
  with_sample(() => {
    _ = ok("start")
    _ = ok("step --work {each(1, 13)}")
    message = "old-item is being freed: no screen reached it when the collection started"
    expect_refusal("link home old-item", message)
    expect_refusal("unlink old-item blue", message)
    expect_refusal("add style red old-item", message)

    _ = ok("add style green")
    expect ok("collect") == "freed 2; collection 1 is finished\n"
    _ = ok("link home green")
    expect ok("collect") == "freed 0; collection 2 is finished\n"
  })
}

test "why gives a shortest chain of links from a screen" with scenarios {
  with_sample(() => {
    expect ok("why home") == "home is kept: it's a screen\n"
    expect ok("why blue") == "blue is kept: screen settings -> card -> button -> blue\n"
    _ = ok("link blue card")
    _ = ok("link home button")
    expect ok("why blue") == "blue is kept: screen home -> button -> blue\n"
    expect_refusal("why nothing", "there's no object named nothing")
  })
}

test "why explains an object that no screen reaches" with scenarios {
  with_sample(() => {
    for_now = "is kept until the next collection: no screen reaches it, but"
    expect ok("why old-menu") == "old-menu {for_now} no collection has started\n"
    _ = ok("start")
    _ = ok("unlink settings card")
    _ = ok("add style green")
    expect ok("why old-menu")
      == "old-menu is being freed: no screen reached it when collection 1 started\n"

    if each(true, false) { _ = ok("collect") }
    expect ok("why blue") == "blue {for_now} it was in use when collection 1 started\n"
    expect ok("why green") == "green {for_now} it was added after collection 1 started\n"
  })
}
