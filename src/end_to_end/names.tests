// Renames, and the names that a version reads and restores with.
import server/scenarios
import ./scenes {
  all_objects, expect_refusal, live_objects, ok, status_text, with_sample, with_store,
}
import ./store_files { pages_file }

test "a renamed object keeps its kind, contents, links and place" with scenarios {
  with_sample(() => {
    _ = ok("put card", "rounded")
    expect ok("rename card 'Price card'") == "" and ok("rename settings Settings") == ""
    expect ok("list") == all_objects.replace("card", "'Price card'").replace("settings", "Settings")
    expect ok("show 'Price card'") == "component 'Price card'\n  -> button\n  <- Settings\n"
    expect ok("get 'Price card'") == "rounded"
    expect ok("why button") == "button is kept: screen Settings -> 'Price card' -> button\n"
    expect_refusal("show card", "there's no object named card")
    _ = ok("add style card")
  })
}

test "a rename that's refused, or is to the same name, changes nothing" with scenarios {
  with_sample(() => {
    before = pages_file()
    expect_refusal("rename nothing {each("x", "nothing")}", "there's no object named nothing")
    for bad in ["''", "' '", "'a\nb'"] {
      expect_refusal("rename card {bad}", "a name can't be blank, or have control characters")
    }

    expect_refusal("rename card old-menu", "there's already an object named old-menu")
    expect_refusal("apply", "line 2: there's no object named card", "rename card x\nrename card y")
    expect_refusal("apply", "line 1: it isn't an edit", "rename card")
    expect ok("rename card card") == ""
    expect pages_file() == before
  })
}

test "a rename at any point in a collection leaves it freeing the same objects" with scenarios {
  with_sample(() => {
    _ = ok("rename old-item scrap")
    _ = ok("start")

    // The next unit after these would free scrap.
    for _ in 0..each(0..=21) { _ = ok("step --work 1") }
    message = "scrap is being freed: no screen reached it when the collection started"
    for name in ["keep", "scrap"] { expect_refusal("rename scrap {name}", message) }
    expect_refusal("rename blue scrap", "there's already an object named scrap")
    _ = ok("rename blue navy")

    // These two are out of use, but last until the next collection.
    _ = ok("apply", "unlink button navy\nadd style red\nrename red ruby\nrename navy teal")
    _ = ok("step")
    expect ok("status") == status_text("collection 1 is finished", 6, 2, 2)
    expect ok("list") == live_objects.replace("blue", "teal") + "style ruby\n"
    _ = ok("rename teal scrap")
    expect ok("collect") == "freed 2; collection 2 is finished\n"
  })
}

test "a version reads with the names that it was saved with" with scenarios {
  with_sample(() => {
    _ = ok("put card", "rounded")
    _ = ok("save v1")
    _ = ok("apply", "rename card x\nrename button card\nrename x button\nrename blue navy")
    _ = ok("add style blue home")
    _ = ok("save v2")
    _ = ok("rename navy teal")

    expect ok("list --in v1") == live_objects
    expect ok("show button --in v1") == "component button\n  -> blue\n  <- card\n"
    expect ok("show card --in v2") == "component card\n  -> navy\n  <- button\n"
    expect ["card --in v1", "button --in v2", "button"].all(args => ok("get {args}") == "rounded")
    (command, name) = (each("show", "get"), each("navy", "teal", "x"))
    expect_refusal("{command} {name} --in v1", "version v1 has no object named {name}")
  })
}

test "a dropped version's names go with it, and the others keep theirs" with scenarios {
  with_store(() => {
    _ = ok("add screen n1")
    for number in 1..=3 {
      _ = ok("save v{number}")
      _ = ok("rename n{number} n{number + 1}")
    }

    dropped = each(1..=3)
    _ = ok("drop v{dropped}")
    _ = ok("save v{dropped}")
    _ = ok("rename n4 n5")
    for number in 1..=3 {
      expect ok("list --in v{number}") == "screen n{if number == dropped { 4 } else { number }}\n"
    }
  })
}

test "restoring a version undoes a swap of names" with scenarios {
  with_store(() => {
    _ = ok("apply", "add screen home\nadd style light home\nadd style dark home")
    for name in ["light", "dark"] { _ = ok("put {name}", name) }
    _ = ok("save v1")
    _ = ok("apply", "rename light spare\nrename dark light\nrename spare dark")
    _ = ok("save v2")
    expect ok(each("restore v1", "restore v1 home")) == ""
    expect ok("get light") == "light" and ok("get light --in v1") == "light"
    expect ok("get dark") == "dark" and ok("get dark --in v2") == "light"
  })
}

test "why prints today's names, until a restore brings back the saved ones" with scenarios {
  with_sample(() => {
    _ = ok("save v1")
    _ = ok("apply", "rename settings options\nretire options\nrename card tile\nadd style card")
    _ = ok("unlink tile button")
    expect ok("why tile") == "tile is kept: version v1 holds tile\n"
    expect ok(each("restore v1", "restore v1 settings", "restore v1 options"))
      == "renamed card to card-2\n"
    expect ok("why button") == "button is kept: screen settings -> card -> button\n"
    expect ok("show card-2") == "style card-2\n" and ok("list --in v1") == live_objects
  })
}

test "an object that gives way gets the least number that's free after the restore" with scenarios {
  with_store(() => {
    _ = ok("apply", "add screen 'a b'\nadd screen 'a b-2'\nadd screen c")
    _ = ok("save v1")
    _ = ok("apply", "rename 'a b' x\nrename 'a b-2' y\nrename c 'a b-4'")
    _ = ok("apply", "add style c\nadd style 'a b'\nadd style 'a b-3'")
    expect ok("restore v1") == "renamed c to c-2\nrenamed 'a b' to 'a b-4'\n"
    expect ok("list")
      == "screen 'a b'\nscreen 'a b-2'\nscreen c\nstyle c-2\nstyle 'a b-4'\nstyle 'a b-3'\n"
  })
}

test "when one screen is restored, a shared object keeps its name" with scenarios {
  with_sample(() => {
    _ = ok("save v1")
    _ = ok("apply", "rename card tile\nadd style card home")
    expect ok("restore v1 settings") == "renamed tile to card-2\n"
    expect ok("show card") == "style card\n  <- home\n"

    // It gives way again, but already has the name that it would get.
    expect ok("restore v1 settings") == ""
    expect ok("why button") == "button is kept: screen settings -> card-2 -> button\n"
    expect ok("restore v1") == "renamed card to card-2\n"
  })
}

test "garbage gives way at any point in a collection, and is still freed" with scenarios {
  with_sample(() => {
    _ = ok("save v1")
    _ = ok("apply", "rename blue navy\nrename old-item blue")
    _ = ok("start")

    // The next unit after these would free it.
    for _ in 0..each(0..=24) { _ = ok("step --work 1") }
    expect ok(each("restore v1", "restore v1 settings")) == "renamed blue to blue-2\n"
    expect ok("why blue-2").starts_with("blue-2 is being freed") and ok("check") == "ok\n"
    _ = ok("step")
    expect ok("status") == status_text("collection 1 is finished", 5, 2, 2)
    expect ok("list") == live_objects
  })
}

test "a name that means one object in the version and another today restores neither"
    with scenarios {
  with_sample(() => {
    _ = ok("save v1")
    _ = ok("rename home 'old home'")
    _ = ok(each("rename settings home", "rename card home", "add screen home", "add style home"))
    for name in ["home", "'old home'"] { _ = ok("put {name}", "unsaved") }
    if each(true, false) { _ = ok("start") }

    before = pages_file()
    expect_refusal(
      "restore v1 home",
      "home is another object today: the one in version v1 is now named 'old home'",
    )
    expect pages_file() == before
  })
}
