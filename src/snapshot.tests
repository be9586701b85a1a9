type Small = Id where it < 6

fn snapshot_of(screens: [Small], links: [(Small, Small)]) -> Snapshot {
  var snapshot = Snapshot {}
  for id in 0..6 { snapshot.records[id] = Record { kind: :component } }
  for id in screens { snapshot.records[id].kind = :screen }
  for (from, to) in links { snapshot.records[from].targets.push_unique(to) }
  snapshot
}

test "a search finds what the screens lead to, each after an object that links to it" (
  screens: List<Small>,
  links: List<(Small, Small)>,
  barred: List<Small>,
) {
  snapshot = snapshot_of(screens, links)
  reached = snapshot.reach(snapshot.screens(), Set.of(barred.map(id => Id(id))))

  var expected = Set.of(screens.filter(id => not barred.has(id)).map(id => Id(id)))
  for _ in 0..6 {
    for (from, to) in links {
      if expected.has(from) and not barred.has(to) { expected.add(to) }
    }
  }

  expect reached == expected
  order = reached.keys()
  for at, id in order {
    expect snapshot.records[id].kind is :screen
      or order[..at].any(earlier => snapshot.records[earlier].targets.has(id))
  }

  expect snapshot.only(reached).records.keys() == order.sorted()
}
