// SPEC.md, README.md and NOTES.md in memory, by name, with no ids, marks or pages. A collection
// decides what's garbage the moment that it starts. The model doesn't say when each piece of it
// goes.

pub data Item { kind: Text, targets: Set<Text> = Set(), contents: Text = "" }

pub data Design {
  items: Map<Text, Item> = Map(),                // in the order that they were added
  garbage: Set<Text> = Set(),                    // what the running collection has yet to free
  versions: Map<Text, Map<Text, Item>> = Map(),  // whole copies, oldest first
  // The same objects in the same order, but with today's names.
  to_restore: Map<Text, Map<Text, Item>> = Map(),
  is_collecting: Bool = false,
  collections: Int = 0,
  freed: Int = 0,
  total_freed: Int = 0,
}

pub fn Design.may_use(self, name: Str) -> Bool { @items.has(name) and not @garbage.has(name) }

pub fn Design.has_link(self, from: Str, to: Str) -> Bool {
  @items.get(from) is some(item) and item.targets.has(to)
}

// Makes an edit, given as its words. Returns false, and changes nothing, if it has to be refused.
pub fn Design.apply(edit self, words: [Text]) -> Bool {
  match words.map(word => word[..])[..] {
    ["add", kind, name] if not @items.has(name) => @items[name] = Item { kind }
    ["add", kind, name, from] if not @items.has(name) and (from == name or @may_use(from)) => {
      @items[name] = Item { kind }
      @items[from].targets.add(name)
    }
    ["link", from, to] if @may_use(from) and @may_use(to) => @items[from].targets.add(to)
    ["unlink", from, to] if @may_use(from) and @has_link(from, to) =>
      @items[from].targets.swap_remove(to)
    ["move", name, from, to] if @may_use(from) and @may_use(to) and @has_link(from, name) => {
      @items[from].targets.swap_remove(name)
      @items[to].targets.add(name)
    }
    ["retire", name] if @items.get(name)?.kind == "screen" => @items[name].kind = "component"
    ["rename", name, new_name]
        if @may_use(name) and (new_name == name or not @items.has(new_name)) => {
      @items = renamed(@items, name, new_name)
      for version in @versions.keys() {
        @to_restore[version] = renamed(@to_restore[version], name, new_name)
      }
    }
    else => return false
  }

  true
}

fn renamed(items: Map<Text, Item>, name: Str, new_name: Str) -> Map<Text, Item> {
  var changed = Map<Text, Item>()
  for other, item in items {
    targets =
      Set.of(item.targets.map(target => Text(if target == name { new_name } else { target[..] })))
    changed[if other == name { new_name } else { other[..] }] = Item { ..item, targets }
  }

  changed
}

pub fn Design.screens(self) -> List<Text> {
  @items.keys().filter(name => @items[name].kind == "screen")
}

pub fn Design.held(self) -> List<Text> { @to_restore.values().flat_map(items => items.keys()) }

// Each object that the starts reach, with the fewest links that it takes.
pub fn Design.distances(self, starts: [Text]) -> Map<Text, Int> {
  var found = Map<Text, Int>(), visited = 0
  for name in starts { found[name] = 0 }
  while visited < found.size {
    (name, distance) = (copy found.key_at(visited), found.value_at(visited))
    for target in @items[name].targets { _ = found.get_or_insert(target, distance + 1) }
    visited += 1
  }

  found
}

// A store that has only what the version recorded.
pub fn Design.in_version(self, version: Str) -> Design? {
  Design { items: try @versions.get(version) }
}

// Like `apply`, for `save`, `drop` and `restore`.
pub fn Design.use_version(edit self, words: [Text]) -> Bool {
  match words.map(word => word[..])[..] {
    ["save", version] if not @versions.has(version) => {
      reached = @distances(@screens())
      @versions[version] = @items.filter((name, _) => reached.has(name))
      @to_restore[version] = @versions[version]
    }
    ["drop", version] if @versions.has(version) => {
      @versions.retain((name, _) => name != version)
      @to_restore.retain((name, _) => name != version)
    }
    ["restore", version] if @versions.has(version) => {
      for name in @screens() { @items[name].kind = "component" }
      for name, item in @to_restore[version] { @items[name] = item }
    }
    ["restore", version, name] if @versions.has(version) => {
      saved = Design { items: @to_restore[version] }
      at = @versions[version].keys().find(name)
      screen = at.map(position => Text(saved.items.key_at(position))) else Text(name)
      if not saved.screens().has(screen) or (screen != name and @items.has(name)) { return false }
      @restore_screen(saved, screen)
    }
    else => return false
  }

  true
}

fn Design.restore_screen(edit self, saved: Design, screen: Str) {
  // A chain that passes through the screen needs one of its links.
  var without = Design { items: @items }
  without.items[screen].targets.clear()
  reached = without.distances(@screens())

  var waiting: List<Text> = [screen], met = Set<Text>()
  while waiting.pop() is some(name) {
    is_shared = name != screen and reached.has(name)
    if is_shared or not met.add(name) { continue }
    @items[name] = Item { ..saved.items[name], kind: @items[name].kind }
    waiting.extend(saved.items[name].targets.keys())
  }

  @items[screen].kind = "screen"
}

// What `versions` prints.
pub fn Design.catalog(self) -> Text {
  @versions
    .map((name, items) => {
      "{name}: screens {items.count((_, item) => item.kind == "screen")}, objects {items.size}\n"
    })
    .join("")
}

pub fn Design.start(edit self) {
  in_use = @distances(@screens() + @held())
  @garbage = Set.of(@items.keys().filter(name => not in_use.has(name)))
  @is_collecting = true
  @collections += 1
  @freed = 0
}

// Frees the garbage that's not among `stored`, and returns how much that was.
pub fn Design.free_all_but(edit self, stored: Set<Text>) -> Int {
  gone = (copy @garbage).difference(stored)
  @garbage.remove_all(gone)
  @items.retain((name, _) => not gone.has(name))
  @freed += gone.size
  @total_freed += gone.size
  gone.size
}

// What `list` prints.
pub fn Design.listing(self) -> Text { @items.map((name, item) => "{item.kind} {name}\n").join("") }

// What `show` prints of an object that isn't garbage, apart from any links to it from garbage.
pub fn Design.details(self, name: Str) -> Text {
  var text = "{@items[name].kind} {name}\n"
  for other, _ in @items {
    if @has_link(name, other) { text.add("  -> {other}\n") }
  }

  for other, item in @items {
    if item.targets.has(name) and not @garbage.has(other) { text.add("  <- {other}\n") }
  }

  text
}
