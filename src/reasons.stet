// What's proved about the search behind `why`.
import ./graph { Graph, Id, root }
import ./guarantees { is_reachable }
import ./only_garbage { no_screen_reaches }
import ./plain_graph { PlainGraph }
import ./routes { Group, has_links, is_chain, is_closed, try_start }

// A chain that it gives really leads from a screen to the object. If it gives none, there's none.
pub fn from_screen(edit graph: PlainGraph, id: Id) -> List<Id>? {
  proved require id != root
  claim succeeds and identical(graph, old graph)
  claim if succeeds and result is some(route) {
    route.size > 0 and graph.links.has((root, route[0])) and route[route.size - 1] == id
  }

  claim if succeeds and result is some(route) { is_chain(graph.links, route) }
  claim if succeeds and result is none { not is_reachable(graph, id) }

  found = with Graph = edit graph { routes.from_screen(id) }
  prove has_links(graph.links)
  prove every try_start(member, _) returned is_screen {
    is_screen == graph.links.has((root, member))
  }

  prove if found is none {
    any group: Group { group.ids.has(id) and has_no_way_in(graph, group) }
  }

  proof what_has_no_way_in_is_unreachable(graph, id)
  found
}

// The group has all that leads to its members, and no screen.
spec fn has_no_way_in(graph: PlainGraph, group: Group) -> Bool {
  is_closed(graph.links, group) and every id in group.ids { not graph.links.has((root, id)) }
}

proof fn what_has_no_way_in_is_unreachable(graph: PlainGraph, id: Id) {
  require id != root
  claim every group: Group {
    if group.ids.has(id) and has_no_way_in(graph, group) { not is_reachable(graph, id) }
  } by {
    objects = Group { ids: group.ids.filter(member => member != root) }
    no_screen_reaches(graph, objects)
  }
}
