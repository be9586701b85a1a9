// Edits, one at a time and in batches, and the contents of objects.
import random
import shlex
import server/scenarios { read_file_bytes, run_command }
import ./scenes { all_objects, expect_refusal, ok, sample, with_sample, with_store }
import ./store_files { pages_file }

test "objects and links are kept from one command to the next" with scenarios {
  with_store(() => {
    for command in sample { _ = ok(command) }
    expect ok("list") == all_objects
    expect ok("show blue") == "style blue\n  <- button\n  <- old-item\n"
    _ = ok("move button card home")
    _ = ok("link home button")
    expect ok("show button") == "component button\n  -> blue\n  <- home\n"
    _ = ok("unlink settings card")
    expect ok("show card") == "component card\n"
    _ = ok("retire home")
    _ = ok("add screen 'Sign in'")
    _ = ok("link 'Sign in' home")
    expect ok("show home") == "component home\n  -> button\n  <- 'Sign in'\n"
  })
}

test "a refused edit changes nothing" with scenarios {
  with_sample(() => {
    expect_refusal("add style card", "there's already an object named card")
    expect_refusal("add style red nowhere", "there's no object named nowhere")
    expect_refusal("add style ' '", "a name can't be blank, or have control characters")
    expect_refusal("add style 'a\nb'", "a name can't be blank, or have control characters")
    expect_refusal("unlink home card", "home has no link to card")
    expect_refusal("move button card nowhere", "there's no object named nowhere")
    expect_refusal("retire card", "card isn't a screen")
    expect ok("list") == all_objects
    expect ok("show card") == "component card\n  -> button\n  <- settings\n"
  })
}

test "a batch can have every kind of edit, comments and quoted names" with scenarios {
  with_sample(() => {
    _ = ok(
      "apply",
      "# A new screen\r\nadd screen 'Sign in'\n\nmove button card \"Sign in\"\n \t# That's it\n"
        + "unlink button blue\nretire home\nlink button home\nadd style red#1 button",
    )
    expect ok("show button") == "component button\n  -> home\n  -> 'red#1'\n  <- 'Sign in'\n"
    expect ok("why home") == "home is kept: screen 'Sign in' -> button -> home\n"
  })
}

test "a # that doesn't begin its line is an ordinary character" with scenarios {
  with_sample(() => {
    for line in ["rename card Button #2", "add component Frame #12 home", "link home blue # now"] {
      expect_refusal("apply", "line 1: it isn't an edit", line)
    }

    expect_refusal("apply", "line 1: there's no object named '#new'", "add style red #new")
    _ = ok("apply", "add style #ff0000 home")
    expect ok("show home") == "screen home\n  -> '#ff0000'\n"
  })
}

// A shell would give most of these a meaning.
const odd_characters: List<Text> = ["a", "#", "#", ";", "&", "|", ">", "(", "$", "*", "~", "!", "é"]

test "a line of a batch does what a command with the same words does" (seed: u32) with scenarios {
  with_store(() => {
    var rng = random.new(seed)
    expect run_command("other init").exit_code == 0
    for _ in 0..30 {
      verb = ["add screen", "add style", "rename", "link", "retire"][rng.below(5)]
      names = List.filled_by(1 + rng.below(3), _ => {
        List
          .filled_by(1 + rng.below(2), _ => odd_characters[rng.below(odd_characters.size)])
          .join("")
      })

      batch = run_command("db apply", input: "{verb} {names.join(" ")}")
      command = run_command("other {verb} {shlex.join(names.map(name => name[..]))}")
      expect (batch.exit_code == 0) == (command.exit_code == 0)
      expect pages_file() == read_file_bytes("other/pages")
    }
  })
}

test "one bad line refuses the whole batch" with scenarios {
  with_sample(() => {
    good = "add style red home\n"
    expect_refusal("apply", "line 2: there's no object named x", good + "link red x")
    expect_refusal("apply", "line 3: it isn't an edit", good + "\nadd gadget x")
    expect_refusal("apply", "line 2: it isn't an edit", good + "link red")
    expect_refusal("apply", "line 2: a quote is left open", good + "add style 'x")
    expect run_command("db apply", input: [0xff]).stderr == "designgc: line 1: it isn't UTF-8\n"
    expect ok("list") == all_objects
  })
}

test "contents of any size are kept, replaced, and untouched by a collection" with scenarios {
  with_sample(() => {
    contents = "0123456".repeat(3000)[..each(0, 1, 1000, 1001, 21_000)] + ""
    expect ok("get card") == ""
    _ = ok("put card", "x".repeat(5000))
    _ = ok("put card", contents)
    _ = ok("put old-menu", "y".repeat(9000))
    _ = ok("collect")
    expect ok("get card") == contents
  })
}
