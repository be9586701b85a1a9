// What the end-to-end tests share. Each runs the real main on a simulated machine, with a store in
// the folder "db".
import server/scenarios { CommandResult, run_command }
import ../main

// Runs a command on the store, expects it to succeed, and returns what it printed.
pub fn ok(command: Str, input: Str = "") -> Text {
  outcome = run_command("db {command}", input: input)
  expect (outcome.exit_code, outcome.stderr) == (0, "")
  outcome.stdout
}

pub fn expect_refusal(command: Str, message: Str, input: Str = "") {
  expect run_command("db {command}", input: input)
    == CommandResult { exit_code: 1, stderr: "designgc: {message}\n" }
}

pub fn status_text(progress: Str, objects: Int, freed: Int, total: Int) -> Text {
  "{progress}\nobjects: {objects}\nfreed by this collection: {freed}\n"
    + "freed by all collections: {total}\n"
}

// Two screens are in use, and two components only refer to each other and to a style.
pub const sample: List<Text> = [
  "add screen home",
  "add screen settings",
  "add component card settings",
  "add component button card",
  "add style blue button",
  "add component old-menu",
  "add component old-item old-menu",
  "link old-item old-menu",
  "link old-item blue",
]

pub const live_objects =
  "screen home\nscreen settings\ncomponent card\ncomponent button\nstyle blue\n"

pub const all_objects = live_objects + "component old-menu\ncomponent old-item\n"

// These show what state the sample is in.
pub const reads: List<Text> = ["db status", "db list", "db show button", "db get card", "db check"]

// These show what state its version v1 is in.
pub const version_reads: List<Text> = [
  "db versions",
  "db list --in v1",
  "db get card --in v1",
  "db show button --in v1",
]

// The machine has no store yet.
pub fn with_machine(scene: fn()) { scenarios.run(main.main, autostart: false, scene) }

// Whatever the scene does, it has to leave the store in order.
pub fn with_store(scene: fn()) {
  with_machine(() => {
    _ = ok("init")
    scene()
    expect ok("check") == "ok\n"
  })
}

pub fn with_sample(scene: fn()) {
  with_store(() => {
    _ = ok("apply", sample.join("\n"))
    scene()
  })
}

// Version v1 is the sample. It alone needs some pages of contents, and a collection is marking.
pub fn with_edited_version(scene: fn()) {
  with_sample(() => {
    _ = ok("put card", "y".repeat(6000))
    _ = ok("save v1")
    _ = ok("put card", "square")
    _ = ok("apply", "retire settings\nunlink button blue\nadd screen promo")
    _ = ok("start")
    _ = ok("step --work 2")
    scene()
  })
}

// `head_start` is how much of a collection is done first.
pub table Interrupted | command: Str            | head_start: Int {
  add                 | "add style red button"  | 2
  move                | "move button card home" | 2
  retire              | "retire settings"       | 2
  rename              | "rename blue navy"      | 2
  put                 | "put card"              | 2
  marking             | "step --work 4"         | 2
  sweeping            | "step --work 100"       | 13
}

pub table VersionChange | command: Str {
  save                  | "save v2"
  restore               | "restore v1"
  restore_screen        | "restore v1 settings"
  drop                  | "drop v1"
  put                   | "put card"
  rename                | "rename button knob"
  step                  | "step --work 100"
}
