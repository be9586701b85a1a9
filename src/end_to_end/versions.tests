// Saving, reading, dropping and restoring versions. What those do to names is in names.tests.
import server/scenarios
import ./scenes { all_objects, expect_refusal, live_objects, ok, with_sample }
import ./store_files { pages_file }

test "a version keeps what it holds in use, and all that those objects link to today"
    with scenarios {
  with_sample(() => {
    expect ok("versions") == "" and ok("save v1") == ""
    _ = ok("apply", "retire settings\nunlink button blue\nadd style red button")
    expect ok("collect --work {each(1, 1000)}") == "freed 2; collection 1 is finished\n"
    expect ok("list")
      == live_objects.replace("screen settings", "component settings") + "style red\n"
    expect ok("show blue") == "style blue\n"
    expect_refusal("add style blue", "there's already an object named blue")
    _ = ok("link home blue")
    _ = ok("save 'second try'")
    expect ok("versions") == "v1: screens 2, objects 5\n'second try': screens 1, objects 2\n"
  })
}

test "a version's name has to be good and free, but may be an object's" with scenarios {
  with_sample(() => {
    _ = ok("save home")
    expect_refusal("save home", "there's already a version named home")
    expect_refusal("save ' '", "a name can't be blank, or have control characters")
    expect_refusal("save 'a\nb'", "a name can't be blank, or have control characters")
    expect_refusal(
      "apply",
      "line 1: it isn't an edit",
      each("save v1", "restore home", "drop home"),
    )
    expect ok("versions") == "home: screens 2, objects 5\n"
  })
}

test "why prefers a screen, and then the nearest held object and its oldest version"
    with scenarios {
  with_sample(() => {
    _ = ok("save v1")
    _ = ok("add style gold button")
    _ = ok("save 'v 2'")
    _ = ok("save v3")
    _ = ok("add style red gold")
    expect ok("why red") == "red is kept: screen settings -> card -> button -> gold -> red\n"
    _ = ok("retire settings")
    expect ok("why settings") == "settings is kept: version v1 holds settings\n"
    expect ok("why red") == "red is kept: version 'v 2' holds gold -> red\n"
  })
}

test "list, show and get answer from a version as if the store had nothing else" with scenarios {
  with_sample(() => {
    _ = ok("put card", "rounded")
    _ = ok("save v1")
    _ = ok("apply", "retire settings\nmove blue button home\nadd style red button")
    _ = ok("put card", "square")
    _ = ok("put blue", "#00f")
    if each(true, false) { _ = ok("collect") }

    expect ok("list --in v1") == live_objects
    expect ok("show blue --in v1") == "style blue\n  <- button\n"
    expect ok("show --in v1 settings") == "screen settings\n  -> card\n"
    expect ok("get card --in v1") == "rounded" and ok("get card") == "square"
    expect ok("get blue --in v1") == "" and ok("get blue") == "#00f"

    (command, name) = (each("show", "get"), each("red", "old-menu", "nothing"))
    expect_refusal("{command} {name} --in v1", "version v1 has no object named {name}")
    expect_refusal("{command} card --in v2", "there's no version named v2")
    expect_refusal("list --in v2", "there's no version named v2")
  })
}

test "a put that's much like a version's contents is told from them" with scenarios {
  with_sample(() => {
    choices: List<Text> = [
      "",
      "x".repeat(1000),
      "x".repeat(1001),
      "x".repeat(2000),
      "x".repeat(1999) + "y",
    ]
    (saved, later) = (choices[each(0..5)], choices[each(0..5)])
    _ = ok("put card", saved)
    _ = ok("save v1")
    _ = ok("put card", later)
    expect ok("get card --in v1") == saved and ok("get card") == later
  })
}

const photo_size = 100_000

test "contents that haven't changed are stored once, even if they're put again" with scenarios {
  with_sample(() => {
    _ = ok("put card", "x".repeat(photo_size))
    size = pages_file().size
    for number in 1..=5 {
      _ = ok("save v{number}")
      _ = ok("put card", "draft {number}")
      _ = ok("put card", "x".repeat(photo_size))
    }

    expect pages_file().size < size + photo_size / 4
  })
}

test "dropping a version frees its name, and leaves the others as they were" with scenarios {
  with_sample(() => {
    _ = ok("put card", "rounded")
    for name in ["v1", "v2"] { _ = ok("save {name}") }
    _ = ok("put card", "square")
    _ = ok("retire settings")
    expect ok("drop v1") == ""
    expect_refusal("drop v1", "there's no version named v1")
    _ = ok("save v1")
    expect ok("versions") == "v2: screens 2, objects 5\nv1: screens 1, objects 1\n"
    expect ok("collect") == "freed 2; collection 1 is finished\n"
    expect ok("get card --in v2") == "rounded"

    _ = ok("drop v2")
    expect ok("get card") == "square"
    expect ok("collect") == "freed 4; collection 2 is finished\n"
    _ = ok("drop v1")
    expect ok("collect") == "freed 0; collection 3 is finished\n"
    expect ok("list") == "screen home\n" and ok("versions") == ""
  })
}

test "what a drop puts out of use lasts until the next collection to start" with scenarios {
  with_sample(() => {
    _ = ok("save v1")
    _ = ok("retire settings")
    _ = ok("start")
    for _ in 0..each(0..26) { _ = ok("step --work 1") }
    before = ok("status")
    _ = ok("drop v1")
    expect ok("status") == before
    _ = ok("step")
    expect ok("why blue")
      == "blue is kept until the next collection: no screen reaches it, but it was in use when collection 1 started\n"
    expect ok("collect") == "freed 4; collection 2 is finished\n"
  })
}

test "room that only a dropped version needed is used again" with scenarios {
  with_sample(() => {
    sizes = List.filled_by(8, number => {
      _ = ok("put card", "{number}".repeat(photo_size))
      if number > 0 { _ = ok("drop v") }
      _ = ok("save v")
      pages_file().size
    })

    expect sizes[7] < sizes[1] + photo_size / 10
  })
}

test "restoring a version brings back what it holds, and only retires the rest" with scenarios {
  with_sample(() => {
    _ = ok("put card", "rounded")
    _ = ok("save v1")
    _ = ok(
      "apply",
      "retire settings\nmove button card home\nadd style red card\nadd screen promo\nlink promo blue",
    )
    for name in ["card", "blue", "promo"] { _ = ok("put {name}", "new") }
    expect ok("collect") == "freed 2; collection 1 is finished\n"
    expect_refusal("restore v2", "there's no version named v2")

    expect ok("restore v1") == ""
    expect ok("list") == live_objects + "style red\ncomponent promo\n"
    expect ok("show button") == "component button\n  -> blue\n  <- card\n"
    expect ok("show promo") == "component promo\n  -> blue\n"
    expect ["card", "blue", "promo"].map(name => ok("get {name}")).join(",") == "rounded,,new"

    _ = ok("put card", "square")
    expect ok("get card --in v1") == "rounded"
    expect ok("collect") == "freed 2; collection 2 is finished\n"
  })
}

test "what a restore puts out of use lasts until the next collection to start" with scenarios {
  with_sample(() => {
    _ = ok("save v1")
    _ = ok("apply", "unlink card button\nadd screen promo\nadd style red card\nadd style gold red")
    _ = ok("start")
    for _ in 0..each(0..36) { _ = ok("step --work 1") }
    before = ok("status")
    _ = ok("restore v1")
    expect ok("status") == before and ok("check") == "ok\n"
    _ = ok("step")
    expect ok("list") == live_objects + "component promo\nstyle red\nstyle gold\n"
    expect ok("collect") == "freed 3; collection 2 is finished\n"
  })
}

test "restored contents are stored once" with scenarios {
  with_sample(() => {
    for name in ["a", "b"] {
      _ = ok("put card", name.repeat(photo_size))
      _ = ok("save {name}")
    }

    size = pages_file().size
    for number in 0..6 {
      name = ["a", "b"][number % 2]
      _ = ok("restore {name}")
      _ = ok("save v{number}")
      expect ok("get card") == name.repeat(photo_size)
    }

    expect pages_file().size < size + photo_size / 10
  })
}

test "restoring a screen brings back what others reach only through it, and stops at the rest"
    with scenarios {
  with_sample(() => {
    _ = ok("apply", "link home settings\nlink settings home\nadd screen help settings")
    _ = ok("save v1")

    // Now button is shared, and blue is only behind it in the version.
    _ = ok("apply", "link home button\nunlink button blue\nunlink card button\nretire help")
    if each(true, false) { _ = ok("retire settings") }
    names: List<Text> = ["home", "settings", "card", "button", "blue", "help"]
    for name in names { _ = ok("put {name}", "new") }

    _ = ok("restore v1 settings")
    expect names.filter(name => ok("get {name}") == "new").join(" ") == "home button blue"
    expect ok("show button") == "component button\n  <- home\n  <- card\n"
    expect ok("list") == all_objects + "component help\n"
  })
}

test "only what was a screen in a version can be restored by itself" with scenarios {
  with_sample(() => {
    _ = ok("save v1")
    _ = ok("add screen promo")
    expect_refusal("restore v1 card", "card wasn't a screen in version v1")
    expect_refusal("restore v1 promo", "version v1 has no object named promo")
    expect_refusal("restore v1 nothing", "version v1 has no object named nothing")
    expect_refusal("restore v2 home", "there's no version named v2")
  })
}
