// SPEC.md, README.md and NOTES.md in memory, by name, with no ids, marks or pages. A collection
// decides what's garbage the moment that it starts. The model doesn't say when each piece of it
// goes.

pub data Item { kind: Text, targets: Set<Text> = Set(), contents: Text = "" }

pub data Design {
  items: Map<Text, Item> = Map(),                // in the order that they were added
  garbage: Set<Text> = Set(),                    // what the running collection has yet to free
  versions: Map<Text, Map<Text, Item>> = Map(),  // whole copies, oldest first
  // The same objects in the same order, but with today's names.
  to_restore: Map<Text, Map<Text, Item>> = Map(),
  is_collecting: Bool = false,
  collections: Int = 0,
  freed: Int = 0,
  total_freed: Int = 0,
}

pub fn Design.may_use(self, name: Str) -> Bool { @items.has(name) and not @garbage.has(name) }

pub fn Design.has_link(self, from: Str, to: Str) -> Bool {
  @items.get(from) is some(item) and item.targets.has(to)
}

// Makes an edit, given as its words. Returns false, and changes nothing, if it has to be refused.
pub fn Design.apply(edit self, words: [Text]) -> Bool {
  match words.map(word => word[..])[..] {
    ["add", kind, name] if not @items.has(name) => @items[name] = Item { kind }
    ["add", kind, name, from] if not @items.has(name) and (from == name or @may_use(from)) => {
      @items[name] = Item { kind }
      @items[from].targets.add(name)
    }
    ["link", from, to] if @may_use(from) and @may_use(to) => @items[from].targets.add(to)
    ["unlink", from, to] if @may_use(from) and @has_link(from, to) =>
      @items[from].targets.swap_remove(to)
    ["move", name, from, to] if @may_use(from) and @may_use(to) and @has_link(from, name) => {
      @items[from].targets.swap_remove(name)
      @items[to].targets.add(name)
    }
    ["retire", name] if @items.get(name)?.kind == "screen" => @items[name].kind = "component"
    ["rename", name, new_name]
      if @may_use(name) and (new_name == name or not @items.has(new_name)) =>
        @rename(Map.of_pairs([(Text(name), Text(new_name))]))
    else => return false
  }

  true
}

// Gives the new names all at once.
fn Design.rename(edit self, new_names: Map<Text, Text>) {
  @items = renamed(@items, new_names)
  for version in @versions.keys() {
    @to_restore[version] = renamed(@to_restore[version], new_names)
  }

  @garbage = Set.of(@garbage.map(name => name_after(name, new_names)))
}

fn name_after(name: Str, new_names: Map<Text, Text>) -> Text { new_names.get(name) else name }

fn renamed(items: Map<Text, Item>, new_names: Map<Text, Text>) -> Map<Text, Item> {
  var changed = Map<Text, Item>()
  for name, item in items {
    targets = Set.of(item.targets.map(target => name_after(target, new_names)))
    changed[name_after(name, new_names)] = Item { ..item, targets }
  }

  expect changed.size == items.size
  changed
}

pub fn Design.screens(self) -> List<Text> {
  @items.keys().filter(name => @items[name].kind == "screen")
}

pub fn Design.held(self) -> List<Text> { @to_restore.values().flat_map(items => items.keys()) }

// Each object that the starts reach, with the fewest links that it takes.
pub fn Design.distances(self, starts: [Text]) -> Map<Text, Int> {
  var found = Map<Text, Int>(), visited = 0
  for name in starts { found[name] = 0 }
  while visited < found.size {
    (name, distance) = (copy found.key_at(visited), found.value_at(visited))
    for target in @items[name].targets { _ = found.get_or_insert(target, distance + 1) }
    visited += 1
  }

  found
}

// A store that has only what the version recorded.
pub fn Design.in_version(self, version: Str) -> Design? {
  Design { items: try @versions.get(version) }
}

// Like `apply`, for `save`, `drop` and `restore`. Returns what it prints, or none if it's refused.
pub fn Design.use_version(edit self, words: [Text]) -> Text? {
  match words.map(word => word[..])[..] {
    ["save", version] if not @versions.has(version) => {
      reached = @distances(@screens())
      @versions[version] = @items.filter((name, _) => reached.has(name))
      @to_restore[version] = @versions[version]
    }
    ["drop", version] if @versions.has(version) => {
      @versions.retain((name, _) => name != version)
      @to_restore.retain((name, _) => name != version)
    }
    ["restore", version] if @versions.has(version) => {
      for name in @screens() { @items[name].kind = "component" }
      for name, item in @to_restore[version] { @items[name] = item }
      return @restore_names(version, Set.of(@to_restore[version].keys()), Set())
    }
    ["restore", version, name] if @versions.has(version) => {
      saved = Design { items: @to_restore[version] }
      at = @versions[version].keys().find(name)
      screen = at.map(position => Text(saved.items.key_at(position))) else Text(name)
      if not saved.screens().has(screen) or (screen != name and @items.has(name)) { return none }
      return @restore_screen(version, saved, screen)
    }
    else => return none
  }

  ""
}

fn Design.restore_screen(edit self, version: Str, saved: Design, screen: Str) -> Text {
  // A chain that passes through the screen needs one of its links.
  var without = Design { items: @items }
  without.items[screen].targets.clear()
  shared_names = Set.of(without.distances(@screens()).keys().filter(name => name != screen))

  var waiting: List<Text> = [screen], met = Set<Text>()
  while waiting.pop() is some(name) {
    if shared_names.has(name) or not met.add(name) { continue }
    @items[name] = Item { ..saved.items[name], kind: @items[name].kind }
    waiting.extend(saved.items[name].targets.keys())
  }

  @items[screen].kind = "screen"
  @restore_names(version, met, shared_names)
}

// Both sets have today's names. Returns what `restore` prints.
fn Design.restore_names(
  edit self,
  version: Str,
  brought_back: Set<Text>,
  shared_names: Set<Text>,
) -> Text {
  var wanted = Map.of(@items.keys(), name => (copy name, copy name)), giving_way = Set<Text>()
  for at, name in @to_restore[version].keys() {
    if not brought_back.has(name) { continue }
    saved_name = @versions[version].key_at(at)
    wanted[name] = saved_name
    if @items.has(saved_name) and not brought_back.has(saved_name) {
      giving_way.add(if shared_names.has(saved_name) { name } else { saved_name })
    }
  }

  var new_names = wanted.filter((name, _) => not giving_way.has(name)), printed = ""
  for name in @items.keys().filter(name => giving_way.has(name)) {
    var number = 2
    while new_names.values().has("{wanted[name]}-{number}") { number += 1 }
    new_names[name] = "{wanted[name]}-{number}"
    if new_names[name] != name { printed.add("renamed {name} to {new_names[name]}\n") }
  }

  @rename(new_names)
  printed
}

// What `versions` prints.
pub fn Design.catalog(self) -> Text {
  @versions
    .map((name, items) => {
      "{name}: screens {items.count((_, item) => item.kind == "screen")}, objects {items.size}\n"
    })
    .join("")
}

pub fn Design.start(edit self) {
  in_use = @distances(@screens() + @held())
  @garbage = Set.of(@items.keys().filter(name => not in_use.has(name)))
  @is_collecting = true
  @collections += 1
  @freed = 0
}

// Frees the garbage that's not among `stored`, and returns how much that was.
pub fn Design.free_all_but(edit self, stored: Set<Text>) -> Int {
  gone = (copy @garbage).difference(stored)
  @garbage.remove_all(gone)
  @items.retain((name, _) => not gone.has(name))
  @freed += gone.size
  @total_freed += gone.size
  gone.size
}

// What `list` prints.
pub fn Design.listing(self) -> Text { @items.map((name, item) => "{item.kind} {name}\n").join("") }

// What `show` prints of an object that isn't garbage, apart from any links to it from garbage.
pub fn Design.details(self, name: Str) -> Text {
  var text = "{@items[name].kind} {name}\n"
  for other, _ in @items {
    if @has_link(name, other) { text.add("  -> {other}\n") }
  }

  for other, item in @items {
    if item.targets.has(name) and not @garbage.has(other) { text.add("  <- {other}\n") }
  }

  text
}
