// A plain search of a graph, from many nodes at once. It finds a version's ancestors, and the
// results that are "can't tell". Staleness has a node to go around, so it uses flood.stet's search.
// The claims of both are in terms of `leads_to`, below.
part lemmas/spread

// Returns, for each node, one of `starts` that leads to it, or none if none does. A node is a
// position in `edges`, which lists the nodes that it leads to.
pub fn spread(edges: [List<Size>], starts: [Size]) -> List<Size?> {
  claim result.size == edges.size

  // Nothing is missed, however long the path and whatever cycles it has.
  claim all_reached(result, starts)
  claim every node in 0..edges.size { result[node] is none or all_reached(result, edges[node]) }
  claim every start in starts {
    every node in 0..edges.size {
      if leads_to(edges, start, node, none) { result[node] is not none }
    }
  } by {
    reaches_all_it_leads_to(edges, result, start)
  }

  // Nothing is reached without a start to blame, and that start really leads to it.
  claim comes_from(result, starts)
  claim are_led_to(edges, result)

  var sources = List<Size?>.filled(edges.size, none), waiting = List<Size>()
  for start in starts {
    sources[start] = start
    waiting.push(start)
  }

  while waiting.pop() is some(node) {
    // A node that has been reached is either waiting its turn, or has passed its source on.
    invariant every other in 0..edges.size {
      sources[other] is none or waiting.has(other) or all_reached(sources, edges[other])
    }

    invariant are_led_to(edges, sources)

    source = sources[node] else panic("a waiting node has been reached")
    for position, next in edges[node] {
      invariant all_reached(sources, edges[node][..position])
      invariant every other in 0..edges.size {
        other == node
          or sources[other] is none
          or waiting.has(other)
          or all_reached(sources, edges[other])
      }

      if sources[next] is none {
        proof leads_on(edges, source, node, next, none)
        sources[next] = source
        waiting.push(next)
      }
    }
  }

  sources
}

spec fn all_reached(sources: [Size?], nodes: [Size]) -> Bool {
  every node in nodes { node < sources.size and sources[node] is not none }
}

spec fn comes_from(sources: [Size?], starts: [Size]) -> Bool {
  every source in sources {
    if source is some(start) { starts.has(start) }
  }
}

spec fn are_led_to(edges: [List<Size>], sources: [Size?]) -> Bool {
  every node, source in sources {
    if source is some(start) { leads_to(edges, start, node, none) }
  }
}

pub spec data Steps { count: Int }

// No edge that leaves the barrier counts.
pub spec fn leads_to(edges: [List<Size>], from: Size, to: Size, barrier: Size?) -> Bool {
  opaque
  any steps: Steps { leads_in(edges, from, to, steps.count, barrier) }
}

pub spec fn leads_in(
  edges: [List<Size>],
  from: Size,
  to: Size,
  steps: Int,
  barrier: Size?,
) -> Bool {
  if steps <= 0 { return from == to }
  any node: Size {
    node != barrier
      and has_edge(edges, node, to)
      and leads_in(edges, from, node, steps - 1, barrier)
  }
}

pub spec fn has_edge(edges: [List<Size>], from: Int, to: Int) -> Bool {
  0 <= from < edges.size and edges[from].any(target => target == to)
}

// Returns the same graph with every edge turned around.
pub fn reversed(edges: [List<Size>]) -> List<List<Size>> {
  claim result.size == edges.size and are_opposite(edges, result)

  var turned = List.filled(edges.size, List<Size>())
  for node, targets in edges {
    for position, target in targets {
      invariant every from: Size, to: Size {
        has_edge(turned, to, from)
          == if from == node {
            targets[..position].has(to)
          } else {
            from < node and has_edge(edges, from, to)
          }
      }

      turned[target].push(node)
    }
  }

  turned
}

pub spec fn are_opposite(edges: [List<Size>], turned: [List<Size>]) -> Bool {
  every from: Size, to: Size { has_edge(turned, to, from) == has_edge(edges, from, to) }
}
