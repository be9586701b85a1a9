// A design file, in its user's terms: objects have names, and edits can be refused.
part versions

import bytes
import shlex
import ./audit
import ./collector { Collector, Doomed }
import ./graph { Graph, Id, Kind, Object, root }
import ./late_failure { after_saving }
import ./naming { Names }
import ./page { Damaged }
import ./pager { Pager }
import ./routes
import ./snapshot { Record, Snapshot }
import ./tables { Tables, Version }

pub type Store { tables: Tables, pub readonly collector: Collector }

pub type Edit =
  | add(kind: Kind, name: Text, from: Text?)
  | link(from: Text, to: Text)
  | unlink(from: Text, to: Text)
  | move(name: Text, from: Text, to: Text)
  | retire(screen: Text)
  | rename(name: Text, new_name: Text)

pub type Refusal =
  | bad_name
  | name_taken(Text)
  | no_object(Text)
  | no_link(from: Text, to: Text)
  | not_a_screen(Text)
  | doomed(Text)
  | already_collecting
  | version_taken(Text)
  | no_version(Text)
  | not_in_version(name: Text, version: Text)
  | not_a_saved_screen(name: Text, version: Text)
  | ambiguous(name: Text, version: Text, todays_name: Text)

pub fn Refusal.message(self) -> Text {
  match self {
    :bad_name => "a name can't be blank, or have control characters"
    :name_taken(name) => "there's already an object named {shlex.quote(name)}"
    :no_object(name) => "there's no object named {shlex.quote(name)}"
    :no_link(from, to) => "{shlex.quote(from)} has no link to {shlex.quote(to)}"
    :not_a_screen(name) => "{shlex.quote(name)} isn't a screen"
    :doomed(name) =>
      "{shlex.quote(name)} is being freed: no screen reached it when the collection started"
    :already_collecting => "a collection is running already"
    :version_taken(name) => "there's already a version named {shlex.quote(name)}"
    :no_version(name) => "there's no version named {shlex.quote(name)}"
    :not_in_version(name, version) =>
      "version {shlex.quote(version)} has no object named {shlex.quote(name)}"
    :not_a_saved_screen(name, version) =>
      "{shlex.quote(name)} wasn't a screen in version {shlex.quote(version)}"
    :ambiguous(name, version, todays_name) => "{shlex.quote(name)} is another object today: "
      + "the one in version {shlex.quote(version)} is now named {shlex.quote(todays_name)}"
  }
}

// Runs `work` as one transaction, with no other command on the store. If that fails, nothing is
// saved, unless the failure is a `LateFailure`.
pub fn change<T: Owned, E>(folder: Path, work: fn(edit Store) -> T fails E) -> T {
  claim if succeeds { Pager.commit returned _ }

  var store = open(folder)
  if store.tables.is_unlabeled() {
    // Its ledger may be missing pages, so only the whole store can show that one is stale.
    store.check()
    store.tables.upgrade_unlabeled()
  }

  before = store.collector
  answer = work(edit store)
  Store { tables, collector } = take store
  var changed = take tables
  if collector != before { changed.set_state(bytes.encode(collector)) }
  changed.commit()
  answer
}

// Like `change`, but it never saves. Reading takes `edit` because it fills the cache of pages.
pub fn read<T: Owned, E>(folder: Path, work: fn(edit Store) -> T fails E) -> T {
  var store = open(folder)
  work(edit store)
}

fn open(folder: Path) -> Store {
  var opened = tables.open(folder)
  state = opened.state()
  collector = if state.is_empty() {
    Collector.new()
  } else {
    bytes.try_decode<Collector>(state)
      else fail Damaged { what: "the collector's state can't be read" }
  }

  Store { tables: opened, collector }
}

fn Store.id(edit self, name: Str) -> Id { @tables.find(name) else fail Refusal.no_object(name) }
fn Store.name(edit self, id: Id) -> Text { @tables.object(id).name }

pub fn Store.apply(edit self, change: Edit) {
  match change {
    :add(kind, name, from) => {
      id = @add(Object { kind, name })
      if from is some(source) { @set_link(@id(source), id, true) }
    }
    :link(from, to) => @set_link(@id(from), @id(to), true)
    :unlink(from, to) => @unlink(from, to)
    :move(name, from, to) => {
      @unlink(from, name)
      @set_link(@id(to), @id(name), true)
    }
    :retire(name) => {
      id = @id(name)
      if @tables.object(id).kind is not :screen { fail Refusal.not_a_screen(name) }
      @set_kind(id, :component)
    }
    :rename(name, new_name) => @rename(name, new_name)
  }
}

fn Store.set_kind(edit self, id: Id, kind: Kind) {
  @tables.set_kind(id, kind)
  @update_root_link(id)
}

// The root links to the screens and the held objects, and to no others.
fn Store.update_root_link(edit self, id: Id) {
  @set_link(root, id, @tables.object(id).kind is :screen or @tables.is_held(id))
}

// Like `apply`, but it then does a unit of marking for each link that the edit had to search. Edits
// could otherwise search the same objects again and again. This way, marking ends first.
pub fn Store.apply_in_batch(edit self, change: Edit) {
  // It never sweeps, so only steps free objects.
  claim before Collector.advance(state) { state.phase is :marking }

  before = @tables.backlinks_read
  @apply(change)
  searched = @tables.backlinks_read - before
  with Graph = edit @tables {
    for _ in 0..searched {
      if @collector.phase is not :marking { break }
      @collector.advance()
    }
  }
}

fn check_name(name: Str) {
  if name.is_blank() or name.chars.any(c => c.is_unsafe_to_print()) { fail Refusal.bad_name }
}

fn Store.add(edit self, object: Object) -> Id {
  claim before Collector.add_object(_, added) { last Tables.find(_, added.name) returned none }

  name = object.name
  check_name(name)
  if @tables.find(name) is not none { fail Refusal.name_taken(name) }
  id = with Graph = edit @tables { @collector.add_object(object) }
  if object.kind is :screen { @set_link(root, id, true) }
  id
}

fn Store.rename(edit self, name: Str, new_name: Str) {
  // It names only the object that was asked for, and only once it has found the new name free.
  claim before Tables.set_name(_, id, given) {
    given == new_name
      and Tables.find(_, name) returned some(id)
      and last Tables.find(_, new_name) returned none
  }

  claim if succeeds and new_name != name { Tables.set_name returned _ }

  // All else that it writes is marking, which fair_edits.stet proves to free the same objects.
  claim never uses Tables.put except [Tables.set_name, Collector.hurry_marking]
  claim never uses Tables.remove_key except [Tables.set_name, Collector.hurry_marking]
  claim @collector == old @collector

  id = @id(name)

  // As with a link's ends, marking it spares later edits the search that shows it isn't garbage.
  with Graph = edit @tables { @collector.hurry_marking(id) }
  if @is_doomed(id) { fail Refusal.doomed(name) }

  check_name(new_name)
  if new_name == name { return }
  if @tables.find(new_name) is not none { fail Refusal.name_taken(new_name) }
  @tables.set_name(id, new_name)
}

fn Store.unlink(edit self, from: Str, to: Str) {
  (source, target) = (@id(from), @id(to))
  is_linked = with Graph = edit @tables { Graph.has_link(source, target) }
  if not is_linked { fail Refusal.no_link(from, to) }
  @set_link(source, target, false)
}

fn Store.set_link(edit self, from: Id, to: Id, is_linked: Bool) {
  {
    with Graph = edit @tables { @collector.set_link(from, to, is_linked) }
  } catch Doomed(doomed) {
    fail Refusal.doomed(@name(doomed.id))
  }
}

// The sweep may have taken part of a doomed object's contents already.
fn Store.surviving_id(edit self, name: Str) -> Id {
  id = @id(name)
  if @is_doomed(id) { fail Refusal.doomed(name) }
  id
}

pub fn Store.contents(edit self, name: Str, in_version: Str?) -> List<u8> {
  if in_version is some(version_name) { return @recorded_contents(name, version_name) }
  id = @surviving_id(name)
  @tables.contents(id, @tables.edition(id))
}

pub fn Store.set_contents(edit self, name: Str, contents: [u8]) {
  @tables.set_contents(@surviving_id(name), contents)
}

pub fn Store.start(edit self) {
  if @collector.is_running() { fail Refusal.already_collecting }
  with Graph = edit @tables { @collector.start() }
}

// Does up to `units` of the running collection's work, and returns how many objects that freed.
pub fn Store.step(edit self, units: Int) -> Int {
  claim Collector.advance.calls.size <= max(units, 0)
  claim if succeeds and @collector.is_running() { Collector.advance.calls.size >= units }
  claim if succeeds {
    result == @collector.total_freed - old @collector.total_freed
  }

  before = @collector.total_freed
  with Graph = edit @tables {
    for _ in 0..units {
      if not @collector.is_running() { break }
      @collector.advance()
    }
  }

  @collector.total_freed - before
}

// Finishes the running collection, or else a new one, and returns its number and how many objects
// this call freed. Each step is its own transaction, so other commands run in between. They may
// even finish this collection and start the next, which is then left alone.
pub fn collect(folder: Path, units: Int) -> (Size, Int) {
  (number, is_new) = change(folder, (edit store) => {
    was_idle = not store.collector.is_running()
    if was_idle { store.start() }
    (store.collector.collections, was_idle)
  })

  // This command's first change is the start, or else a step. Any failure after that one is late.
  first = if is_new {
    0
  } else {
    step_collection(folder, number, units) else return (number, 0)
  }

  (number, first + after_saving(() => finish_collection(folder, number, units)))
}

fn finish_collection(folder: Path, number: Size, units: Int) -> Int {
  var freed = 0
  while step_collection(folder, number, units) is some(count) { freed += count }
  freed
}

// Returns how many objects the step freed, or none if that collection has ended.
fn step_collection(folder: Path, number: Size, units: Int) -> Int? {
  change(folder, (edit store) => {
    is_ours = store.collector.is_running() and store.collector.collections == number
    if is_ours { some(store.step(units)) } else { none }
  })
}

// Lists of objects are in the order that they were added.
pub fn Store.objects(edit self, in_version: Str?) -> List<Object> {
  if in_version is some(version_name) { return @recorded_objects(version_name) }
  @tables.ids().map(id => @tables.object(id))
}

pub data Details { object: Object, targets: List<Text>, sources: List<Text> }

pub fn Store.details(edit self, name: Str, in_version: Str?) -> Details {
  if in_version is some(version_name) { return @recorded_details(name, version_name) }
  id = @id(name)
  Details {
    object: @tables.object(id),
    targets: @tables.targets(id).map(target => @name(target)),
    sources: @tables.sources(id).filter(source => source != root).map(source => @name(source)),
  }
}

// Why an object is still stored. A number is that of the latest collection.
pub type Reason =
  | reached(route: List<Text>)  // a shortest chain of links, from a screen to the object
  | held(version: Text, route: List<Text>)  // the same, from an object that the version holds
  | never_collected
  | added_since(Size)
  | in_use_at_start(Size)
  | not_swept_yet(Size)

pub fn Store.why(edit self, name: Str) -> Reason {
  id = @id(name)
  route = with Graph = edit @tables { routes.from_screen(id) }
  if route is some(ids) { return :reached(ids.map(hop => @name(hop))) }

  held_route = with Graph = edit @tables { routes.from_screen_or_held(id) }
  if held_route is some(ids) {
    return :held(@oldest_holder(ids[0]).name, ids.map(hop => @name(hop)))
  }

  latest = @collector.collections
  if latest == 0 { return :never_collected }
  if id >= @collector.first_new { return :added_since(latest) }
  if @is_doomed(id) { :not_swept_yet(latest) } else { :in_use_at_start(latest) }
}

fn Store.is_doomed(edit self, id: Id) -> Bool {
  with Graph = edit @tables { @collector.is_doomed(id) }
}

// Fails with `Damaged` unless the whole store is in order.
pub fn Store.check(edit self) {
  @tables.check()
  if audit.find_fault(@tables.plain_graph(), @collector) is some(fault) {
    fail Damaged { what: fault.what }
  }
}
