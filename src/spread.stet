// The one search that ancestry, doubt and staleness all travel by.

// Returns, for each node, one of `starts` that leads to it, or none if none does. A node is a
// position in `edges`, which lists the nodes that it leads to.
pub fn spread(edges: [List<Size>], starts: [Size]) -> List<Size?> {
  claim result.size == edges.size

  // Nothing is missed, however long the path and whatever cycles it has.
  claim all_reached(result, starts)
  claim every node in 0..edges.size { result[node] is none or all_reached(result, edges[node]) }

  // Nothing is reached without a start to blame.
  claim comes_from(result, starts)

  var sources = List<Size?>.filled(edges.size, none), waiting = List<Size>()
  for start in starts {
    sources[start] = start
    waiting.push(start)
  }

  while waiting.pop() is some(node) {
    // A node that has been reached is either waiting its turn, or has passed its source on.
    invariant every other in 0..edges.size {
      sources[other] is none or waiting.has(other) or all_reached(sources, edges[other])
    }

    source = sources[node] else panic("a waiting node has been reached")
    for position, next in edges[node] {
      invariant all_reached(sources, edges[node][..position])
      invariant every other in 0..edges.size {
        other == node
          or sources[other] is none
          or waiting.has(other)
          or all_reached(sources, edges[other])
      }

      if sources[next] is none {
        sources[next] = source
        waiting.push(next)
      }
    }
  }

  sources
}

spec fn all_reached(sources: [Size?], nodes: [Size]) -> Bool {
  every node in nodes { node < sources.size and sources[node] is not none }
}

spec fn comes_from(sources: [Size?], starts: [Size]) -> Bool {
  every source in sources {
    if source is some(start) { starts.has(start) }
  }
}

// Returns the same graph with every edge turned around.
pub fn reversed(edges: [List<Size>]) -> List<List<Size>> {
  var turned = List.filled(edges.size, List<Size>())
  for node, targets in edges {
    for target in targets { turned[target].push(node) }
  }

  turned
}
