type Node = Int where 0 <= it < 7

test "each node is blamed on a start that really leads to it" (
  links: List<(Node, Node)>,
  starts: List<Node>,
) {
  var edges = List.filled(7, List<Size>())
  var leads_to = Set.of(starts.map(start => (start, start)))
  for (from, to) in links { edges[to].push(from) }
  for _ in 0..7 {
    for (from, to) in links {
      for start in starts {
        if leads_to.has((start, from)) { leads_to.add((start, to)) }
      }
    }
  }

  for node, source in spread(reversed(edges), starts.map(start => Size(start))) {
    match source {
      some(start) => expect leads_to.has((start, node))
      none => expect not starts.any(start => leads_to.has((start, node)))
    }
  }
}
