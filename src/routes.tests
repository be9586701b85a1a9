import ./plain_graph { PlainGraph }

type Small = Id where it < 7

test "a route is real, and as short as any" (links: List<(Small, Small)>, end: Small) {
  var graph = PlainGraph { links: Set.of(links.map(((a, b)) => (Id(a), Id(b)))) }
  route = with Graph = edit graph { shortest(end, id => id < 2) }

  // The ids that are within each number of links from a start.
  var within: List<Set<Id>> = [Set.of<Id>([0, 1])]
  for hops in 0..7 {
    next = graph.links.filter_map(((from, to)) => if within[hops].has(from) { to } else { none })
    within.push(Set.of(next).union(within[hops]))
  }

  expect route.map(ids => ids.size - 1) == within.find_where(ids => ids.has(end))
  if route is some(ids) {
    expect ids[0] < 2 and ids.last() == end
    for at in 1..ids.size { expect graph.links.has((ids[at - 1], ids[at])) }
  }
}
