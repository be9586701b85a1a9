stet 55 sha384:26ddffcae810c9e652173bd82c143449b901fbec22662ef3d37be99e9c436ea6b13803723d2f2c6d0cbd96cded67af8a

// All that this program may access. If its code needs more, stet check says what to add.
limits src/main.stet
  may edit $1
  only src/pager may use files

  // The proofs in src/guarantees.stet cover the collector's edits, so nothing may go around it.
  only src/collector may use src/graph.Graph except src/graph.Graph.has_link, src/graph.Graph.first_source, src/graph.Graph.is_screen
  only src/collector, src/routes, src/store may use src/graph.Graph.has_link
  only src/collector, src/routes may use src/graph.Graph.first_source
  only src/routes may use src/graph.Graph.is_screen
