import random
import ./plain_graph { PlainGraph }

const any_object = Object { kind: :component, name: "" }

// The spec, with no marks and no steps: a collection decides what's garbage the moment it starts.
data Model { objects: Set<Id> = Set(), links: Set<(Id, Id)> = Set(), garbage: Set<Id> = Set() }

fn Model.reachable(self) -> Set<Id> {
  var reached = Set.of([root])
  for _ in @objects {
    for (from, to) in @links {
      if reached.has(from) { reached.add(to) }
    }
  }

  reached
}

// A collector and the model, side by side.
data World {
  graph: PlainGraph = PlainGraph {},
  collector: Collector = Collector {},
  model: Model = Model {},
}

fn World.add(edit self) {
  id = with Graph = edit @graph { @collector.add_object(any_object) }
  expect @model.objects.add(id)
}

fn World.set_link(edit self, from: Id, to: Id, is_linked: Bool) {
  is_done = with Graph = edit @graph {
    expect @collector.is_doomed(to) == @model.garbage.has(to)
    {
      @collector.set_link(from, to, is_linked)
      true
    } catch Doomed(_) {
      false
    }
  }

  expect is_done == not (@model.garbage.has(from) or @model.garbage.has(to))
  if not is_done { return }
  if is_linked { @model.links.add((from, to)) } else { @model.links.swap_remove((from, to)) }
}

fn World.start(edit self) {
  with Graph = edit @graph { @collector.start() }
  @model.garbage = (copy @model.objects).difference(@model.reachable())
}

fn World.advance(edit self) {
  if not @collector.is_running() { return }
  with Graph = edit @graph { @collector.advance() }
  expect @model.reachable().all(id => id == root or @graph.objects.has(id))
  expect @collector.freed == @model.objects.size - @graph.objects.size
  expect @collector.object_count() == @graph.objects.size
  if @collector.is_running() { return }

  garbage = replace(edit @model.garbage, Set())
  @model.objects.remove_all(garbage)
  @model.links.retain(((from, _)) => not garbage.has(from))
  expect @graph == PlainGraph { objects: @model.objects, links: @model.links }
}

// Marking takes a unit for each link and object, and so does the sweep.
fn World.finish(edit self) {
  for _ in 0..2 * (@graph.objects.size + @graph.links.size) + 3 { @advance() }
  expect not @collector.is_running()
}

fn world_of(count: Size, links: [(Id, Id)]) -> World {
  var world = World {}
  for _ in 0..count { world.add() }
  for (from, to) in links { world.set_link(from, to, true) }
  world
}

test "a circle that no screen reaches is freed, and one that a screen reaches is kept" {
  var world = world_of(6, [(root, 1), (1, 2), (2, 3), (3, 2), (4, 5), (5, 4), (5, 2), (6, 6)])
  world.start()
  world.finish()
  expect world.graph.objects == Set.of<Id>([1, 2, 3]) and world.collector.freed == 3
}

test "an object survives when its only link moves, at any point and in either order" {
  var world = world_of(5, [(root, 1), (root, 2), (2, 3), (3, 4), (4, 5)])
  world.start()
  for _ in 0..each(0..20) { world.advance() }
  links_first = each(true, false)
  if links_first { world.set_link(1, 4, true) } else { world.set_link(3, 4, false) }
  for _ in 0..each(0..4) { world.advance() }
  if links_first { world.set_link(3, 4, false) } else { world.set_link(1, 4, true) }
  world.finish()
  expect world.collector.freed == 0
}

test "every graph of three objects survives every edit at every point" {
  set_time_limit(120s)
  pairs: List<(Id, Id)> = [(root, 1), (root, 3), (1, 2), (1, 3), (2, 1), (2, 3), (3, 1), (3, 2)]
  for chosen in 0..1 << pairs.size {
    var before = world_of(3, pairs.filter(pair => ((chosen >> (pairs.find(pair) else 0)) & 1) == 1))
    before.start()
    while before.collector.is_running() {
      for (from, to) in pairs {
        if not before.graph.objects.has(to) { continue }
        if from != root and not before.graph.objects.has(from) { continue }
        var world = copy before
        world.set_link(from, to, not world.model.links.has((from, to)))
        world.finish()
      }

      before.advance()
    }
  }
}

test "collections agree with the model, whatever is edited meanwhile" (seed: u32) {
  var world = World {}, rng = random.new(seed)
  for _ in 0..400 {
    ids = world.graph.objects.keys()
    match rng.below(12) {
      0 => world.add()
      1..=3 => if rng.choice(ids) is some(to) {
        world.set_link(rng.choice(ids + [root]) else root, to, true)
      }
      4 => if rng.choice(world.graph.links.keys()) is some((from, to)) {
        world.set_link(from, to, false)
      }
      5 => if not world.collector.is_running() { world.start() }
      else => for _ in 0..rng.below(3) { world.advance() }
    }
  }

  world.finish()
}

test "a collection ends even if objects are added faster than it works" {
  var world = world_of(2, [(root, 1)])
  world.start()
  for _ in 0..9 {
    for _ in 0..2 {
      world.add()
      world.set_link(1, world.collector.next_id - 1, true)
    }

    world.advance()
  }

  expect not world.collector.is_running()
}
