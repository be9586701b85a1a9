// What's proved about the searches behind `why`.
import ./graph { Graph, Id, root }
import ./plain_graph { PlainGraph }
import ./routes { Group, has_links, is_chain, is_closed, try_start }

// A chain that it gives really leads from a screen to the object. If it gives none, there's none.
pub fn from_screen(edit graph: PlainGraph, id: Id) -> List<Id>? {
  claim succeeds and identical(graph, old graph)
  claim if succeeds and result is some(route) {
    route.size > 0 and graph.screens.has(route[0]) and route[route.size - 1] == id
  }

  claim if succeeds and result is some(route) { is_chain(graph.links, route) }
  claim every chain: Group {
    if succeeds and result is none and ends_at(graph, chain, id) {
      not graph.screens.has(chain.ids[0])
    }
  }

  found = with Graph = edit graph { routes.from_screen(id) }
  prove has_links(graph.links)
  prove every try_start(member, _) returned is_screen { is_screen == graph.screens.has(member) }
  proof chains_start_inside(graph, id)
  found
}

// The same, from an object that the root links to, as it does to those that versions hold.
pub fn from_screen_or_held(edit graph: PlainGraph, id: Id) -> List<Id>? {
  claim succeeds and identical(graph, old graph)
  claim if succeeds and result is some(route) {
    route.size > 0 and graph.links.has((root, route[0])) and route[route.size - 1] == id
  }

  claim if succeeds and result is some(route) { is_chain(graph.links, route) }
  claim every chain: Group {
    if succeeds and result is none and ends_at(graph, chain, id) {
      not graph.links.has((root, chain.ids[0]))
    }
  }

  found = with Graph = edit graph { routes.from_screen_or_held(id) }
  prove has_links(graph.links)
  prove every try_start(member, _) returned is_start { is_start == graph.links.has((root, member)) }
  proof chains_start_inside(graph, id)
  found
}

spec fn ends_at(graph: PlainGraph, chain: Group, id: Id) -> Bool {
  chain.ids.size > 0 and chain.ids[chain.ids.size - 1] == id and is_chain(graph.links, chain.ids)
}

// A search that fails has tried a closed group, so it has tried the start of every chain.
proof fn chains_start_inside(graph: PlainGraph, id: Id) {
  claim every group: Group {
    every chain: Group {
      if group.ids.has(id) and is_closed(graph.links, group) and ends_at(graph, chain, id) {
        group.ids.has(chain.ids[0])
      }
    }
  } by {
    a_chain_starts_inside(graph, group, chain, id)
  }
}

proof fn a_chain_starts_inside(graph: PlainGraph, group: Group, chain: Group, id: Id) {
  claim if group.ids.has(id) and is_closed(graph.links, group) and ends_at(graph, chain, id) {
    group.ids.has(chain.ids[0])
  }

  decreases chain.ids.size

  last = chain.ids.size - 1
  if last > 0 {
    a_chain_starts_inside(graph, group, Group { ids: chain.ids[..last] }, chain.ids[last - 1])
  }
}
