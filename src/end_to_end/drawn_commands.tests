// Draws commands, runs each on the store "db" and on the model, and compares what they answer.
import random
import server/scenarios { run_command }
import ./design_model { Design }
import ./scenes { ok }

pub type Session { rng: random.Rng, pub readonly model: Design = Design {}, names_made: Int = 0 }

pub fn Session.new(seed: u32) -> Session { Session { rng: random.new(seed) } }

// Runs a command that prints nothing, and expects it to be accepted or else refused.
fn expect_verdict(is_accepted: Bool, command: Str, input: Str = "") {
  outcome = run_command("db {command}", input: input)
  expect (command, outcome.exit_code, outcome.stdout)
    == (command, if is_accepted { 0 } else { 1 }, "")
}

// Some names take more than one piece.
fn name_of(number: Int) -> Text {
  "o{number}" + if number % 40 == 7 { "x".repeat(1100) } else { "" }
}

fn Session.new_name(edit self) -> Text {
  @names_made += 1
  name_of(@names_made)
}

// Now and then it's a name that has been freed, or was never used.
fn Session.any_name(edit self) -> Text {
  if @model.items.is_empty() or @rng.below(12) == 0 { return name_of(@rng.below(@names_made + 1)) }
  @model.items.key_at(@rng.below(@model.items.size))
}

// If it can, it picks one that an object used to have.
fn Session.unused_name(edit self) -> Text {
  names = List.filled_by(@names_made, at => name_of(at + 1))
  @rng.choice(names.filter(name => not @model.items.has(name))) else @new_name()
}

fn Session.any_link(edit self) -> (Text, Text) {
  from = @any_name()
  targets = @model.items.get(from).map(item => item.targets.keys()) else []
  (from, @rng.choice(targets) else @any_name())
}

fn Session.any_edit(edit self) -> List<Text> {
  kind = ["screen", "component", "style"][@rng.below(3)]
  (from, to) = @any_link()
  match @rng.below(13) {
    0 => ["add", kind, if @rng.below(2) == 0 { @new_name() } else { @any_name() }]
    1 => {
      name = @new_name()
      ["add", kind, name, if @rng.below(8) == 0 { name } else { from }]
    }
    2 | 3 => ["link", from, @any_name()]
    4 | 5 => ["unlink", from, to]
    6 => ["retire", @rng.choice(@model.screens()) else from]
    7 => ["rename", from, @new_name()]
    8 => ["rename", from, if @rng.below(4) == 0 { from } else { @any_name() }]

    // This name may be one that a version has for another object.
    9 => ["rename", from, @unused_name()]
    else => ["move", to, from, @any_name()]
  }
}

fn Session.apply(edit self, edits: [List<Text>]) {
  var changed = copy @model, is_accepted = true
  for words in edits { is_accepted = is_accepted and changed.apply(words) }
  expect_verdict(is_accepted, "apply", edits.map(words => words.join(" ")).join("\n"))
  if is_accepted { @model = changed }
}

// Adds a tree of objects below a new screen or else as garbage, and some links that make circles.
// The first object links to `hub_size` of the others, which makes for a long work list.
pub fn Session.import_part(edit self, kind: Str, size: Int, hub_size: Int) {
  names = List.filled_by(size, _ => @new_name())
  var edits: List<List<Text>> = [["add", kind, names[0]]]
  for at in 1..size {
    edits.push([
      "add",
      "component",
      names[at],
      names[if at <= hub_size { 0 } else { @rng.below(at) }],
    ])
    if @rng.below(3) == 0 { edits.push(["link", names[at], names[@rng.below(at + 1)]]) }
  }

  @apply(edits)
}

pub fn Session.start(edit self) {
  if @model.is_collecting { return expect_verdict(false, "start") }
  @model.start()
  expect ok("start") == "collection {@model.collections} is marking\n"
}

// Runs `step` or `collect`. Only garbage may be gone afterward, and all of it once it says that
// the collection is finished.
fn Session.advance(edit self, command: Str) {
  (count, some(progress)) = ok(command).cut_text("; ") else panic("it prints two parts")
  listing = ok("list")
  stored = Set.of(listing.lines().map(line => Text(line.cut(' ').1 else "")))
  expect count == "freed {@model.free_all_but(stored)}"
  expect listing == @model.listing()

  @model.is_collecting = not progress.ends_with("is finished\n")
  expect @model.is_collecting or @model.garbage.is_empty()
  expect progress.starts_with("collection {@model.collections} is ")
  expect ok("status")
    == "{progress}objects: {stored.size}\nfreed by this collection: {@model.freed}\nfreed by all collections: {@model.total_freed}\n"
}

pub fn Session.step(edit self, work: Int) {
  if not @model.is_collecting { @start() }
  @advance("step --work {work}")
}

pub fn Session.collect(edit self) {
  if not @model.is_collecting { @model.start() }
  @advance("collect")
  expect not @model.is_collecting
}

fn Session.put(edit self, name: Str) {
  @put_contents(name, "{@rng.below(1000)},".repeat(@rng.below(3000)))
}

fn Session.put_contents(edit self, name: Str, contents: Str) {
  expect_verdict(@model.may_use(name), "put {name}", contents)
  if @model.may_use(name) { @model.items[name].contents = contents }
}

fn Session.expect_reason(self, name: Str) {
  reason = ok("why {name}").trim_end() + ""
  distance = @model.distances(@model.screens()).get(name) else {
    if @model.distances(@model.held()).get(name) is some(hops) {
      return @expect_holder(name, reason, hops)
    }

    verdict = if @model.garbage.has(name) { "is being freed" } else { "is kept until the next" }
    expect reason.starts_with("{name} {verdict}")
    return
  }

  if distance == 0 {
    expect reason == "{name} is kept: it's a screen"
    return
  }

  chain = reason.trim_prefix("{name} is kept: screen ").split_text(" -> ").list()
  @expect_chain(chain, name, distance)
  expect @model.items[chain[0]].kind == "screen"
}

fn Session.expect_holder(self, name: Str, reason: Str, distance: Int) {
  (version, rest) = reason.trim_prefix("{name} is kept: version ").cut_text(" holds ")
  chain = (rest else panic("{reason}")).split_text(" -> ").list()
  @expect_chain(chain, name, distance)
  expect @model.versions.keys().first_where(other => @model.to_restore[other].has(chain[0]))
    == version
}

fn Session.expect_chain(self, chain: [Str], name: Str, distance: Int) {
  expect chain.size == distance + 1 and chain.last() == name
  for at in 1..chain.size { expect @model.has_link(chain[at - 1], chain[at]) }
}

// Asks all that there is to ask about one object.
pub fn Session.inspect(self, name: Str) {
  if not @model.items.has(name) { return expect_verdict(false, "why {name}") }
  @expect_reason(name)
  if not @model.may_use(name) { return expect_verdict(false, "get {name}") }
  expect ok("get {name}") == @model.items[name].contents
  shown = ok("show {name}")
  lines = shown.lines().filter(line => not @model.garbage.has(line.trim_prefix("  <- ")))
  expect lines.join("\n") + "\n" == @model.details(name)
}

// Runs one command of any kind. A step does up to `most_work` units.
pub fn Session.act(edit self, most_work: Int) {
  match @rng.below(20) {
    0..=7 => {
      words = @any_edit()
      expect_verdict(@model.apply(words), words.join(" "))
    }
    8 => @apply(List.filled_by(3, _ => @any_edit()))
    9 | 10 => @put(@any_name())
    11 | 12 => @inspect(@any_name())
    13 => @start()
    14 => expect ok("check") == "ok\n"
    else => @step(1 + @rng.below(most_work))
  }
}

// Asks a version all that there is to ask about one object.
pub fn Session.inspect_version(self, version: Str, name: Str) {
  saved = @model.in_version(version) else return expect_verdict(false, "list --in {version}")
  expect ok("list --in {version}") == saved.listing()
  if not saved.items.has(name) {
    for command in ["get", "show"] { expect_verdict(false, "{command} {name} --in {version}") }
    return
  }

  expect ok("get {name} --in {version}") == saved.items[name].contents
  expect ok("show {name} --in {version}") == saved.details(name)
}

// Runs `save`, `restore` or `drop`, which frees nothing.
pub fn Session.use_version(edit self, words: [Text]) {
  command = words.join(" ")
  if @model.use_version(words) is some(printed) {
    expect ok(command) == printed
  } else {
    expect_verdict(false, command)
  }

  expect ok("versions") == @model.catalog() and ok("list") == @model.listing()
  expect ok("check") == "ok\n"

  // Whatever the model says, a whole restore leaves each saved name on an object of the saved kind.
  if words.size == 2 and words[0] == "restore" and @model.versions.has(words[1]) {
    (saved, stored) = (ok("list --in {words[1]}"), ok("list"))
    expect Set.of(stored.lines()).has_all(Set.of(saved.lines()))
  }
}

fn Session.swap(edit self, first: Str, second: Str) -> List<List<Text>> {
  spare = @new_name()
  [["rename", first, spare], ["rename", second, first], ["rename", spare, second]]
}

// Like `act`, but half of the commands are about versions.
pub fn Session.act_with_versions(edit self, most_work: Int) {
  version = "v{@rng.below(4)}"
  saved = @model.in_version(version) else Design {}
  name = @rng.choice(saved.items.keys()) else @any_name()
  match @rng.below(26) {
    0..=2 => @use_version(["save", version])
    3 => @use_version(["drop", version])
    4 => @use_version(["restore", version])
    5 | 6 => @use_version([
      "restore",
      version,
      @rng.choice(saved.screens() + [name, @any_name()]) else name,
    ])
    7 => @inspect_version(version, @any_name())
    8 => @inspect(name)
    9 | 10 => @put(name)
    11 => if saved.items.get(name) is some(item) { @put_contents(name, item.contents) }
    12 | 13 => @apply(@swap(name, @any_name()))
    else => @act(most_work)
  }
}

// Few enough that objects often get a name that a version has for another.
const few_names: List<Text> = ["a", "b", "c", "d", "a-2", "a-3", "a-2-2", "a-02", "b-2", "c-3"]

// Like `act_with_versions`, but most of the commands give a name, or restore.
pub fn Session.act_with_few_names(edit self) {
  version = "v{@rng.below(3)}"
  (name, other) = (few_names[@rng.below(few_names.size)], @any_name())
  saved = @model.in_version(version) else Design {}
  match @rng.below(16) {
    0..=3 => @apply([["rename", other, name]])
    4 => @apply(@swap(other, @any_name()))
    5 => @apply([["add", "screen", name]])
    6 => @apply([["add", "style", name] + if @rng.below(2) == 0 { [other] } else { List<Text>() }])
    7 | 8 => @use_version([if @model.versions.has(version) { "restore" } else { "save" }, version])
    9..=11 => @use_version(["restore", version, @rng.choice(saved.screens() + [other]) else other])
    12 => @inspect_version(version, name)
    13 => @start()
    else => @act_with_versions(16)
  }
}

pub fn Session.inspect_all(self) {
  for name in @model.items.keys() {
    @inspect(name)
    for version in @model.versions.keys() { @inspect_version(version, name) }
  }

  for version, items in @model.versions {
    for name in items.keys().filter(name => not @model.items.has(name)) {
      @inspect_version(version, name)
    }
  }
}
