// The command line, and the owner's worked examples. The other tests that run the real main are in
// end_to_end/, by subject.
import server/scenarios { CommandResult, run_command }
import ./end_to_end/scenes { all_objects, expect_refusal, ok, status_text, with_sample, with_store }

test "a store has to be made once, and a command has to be known" with scenarios {
  with_sample(() => {
    expect run_command("other list")
      == CommandResult { exit_code: 3, stderr: "designgc: other/pages: no such file or folder\n" }
    expect run_command("db init").exit_code == 3
    expect run_command("db add gadget x").exit_code == 2
    expect ok("list") == all_objects
  })
}

test "a moved card is saved in a version, and its style is read back from there" with scenarios {
  with_store(() => {
    edits = "add screen home\nadd screen about\nadd component card about\nadd style blue card\n"
      + "add component old\nlink old old\nmove card about home\nretire about\n"
    expect ok("apply", edits) == ""
    expect ok("put blue", "#00f\n") == ""
    expect ok("save 'first draft'") == ""
    expect ok("put blue", "#f00\n") == ""
    expect ok("get blue --in 'first draft'") == "#00f\n"
    expect ok("versions") == "'first draft': screens 1, objects 3\n"
    expect ok("status") == status_text("no collection has started", 5, 0, 0)
  })
}

test "a retired screen is brought back, and the card that it shares is left alone" with scenarios {
  with_store(() => {
    _ = ok(
      "apply",
      "add screen home\nadd screen promo\nadd component card home\nlink promo card\n"
        + "add component banner promo\nadd style gold banner\nadd style stray\n",
    )
    expect ok("save v1") == ""
    _ = ok(
      "apply",
      "retire promo\nunlink banner gold\nadd style red banner\nadd style blue card\nadd style scrap\n",
    )
    expect ok("collect") == "freed 2; collection 1 is finished\n"
    expect ok("why banner") == "banner is kept: version v1 holds banner\n"
    expect ok("why red") == "red is kept: version v1 holds banner -> red\n"
    expect ok("restore v1 promo") == ""
    expect ok("collect") == "freed 1; collection 2 is finished\n"
    expect ok("why gold") == "gold is kept: screen promo -> banner -> gold\n"
    expect ok("show card") == "component card\n  -> blue\n  <- home\n  <- promo\n"
  })
}

test "two names are swapped in a batch, and an object is renamed during marking" with scenarios {
  with_store(() => {
    _ = ok(
      "apply",
      "add screen home\nadd component 'Frame 12' home\nlink 'Frame 12' 'Frame 12'\n"
        + "add style light 'Frame 12'\nadd style dark 'Frame 12'\nadd style scrap\n"
        + "rename light spare\nrename dark light\nrename spare dark\n"
        + "rename home home\nrename home Home\n",
    )
    expect ok("start") == "collection 1 is marking\n"
    expect ok("rename 'Frame 12' card") == ""
    expect_refusal(
      "rename scrap keep",
      "scrap is being freed: no screen reached it when the collection started",
    )
    expect_refusal("rename card scrap", "there's already an object named scrap")
    expect ok("collect") == "freed 1; collection 1 is finished\n"
    expect ok("show card")
      == "component card\n  -> card\n  -> dark\n  -> light\n  <- Home\n  <- card\n"
  })
}

test "a screen and then its whole version are restored, with contested names" with scenarios {
  with_store(() => {
    _ = ok(
      "apply",
      "add screen home\nadd screen draft\n  # The styles\nadd style light home\n"
        + "add style dark home\nadd style #ff0000 draft\n",
    )
    _ = ok("save v1")
    _ = ok(
      "apply",
      "rename light spare\nrename dark light\nrename spare dark\nrename home old-home\n"
        + "rename draft home\nrename #ff0000 red\nadd style #ff0000 home\nadd style #ff0000-2 home\n",
    )
    expect_refusal(
      "restore v1 home",
      "home is another object today: the one in version v1 is now named old-home",
    )
    expect ok("restore v1 old-home") == "renamed old-home to home-2\n"
    expect ok("restore v1") == "renamed '#ff0000' to '#ff0000-3'\n"
    expect ok("list")
      == "screen home\nscreen draft\nstyle light\nstyle dark\n"
        + "style '#ff0000'\nstyle '#ff0000-3'\nstyle '#ff0000-2'\n"
  })
}
