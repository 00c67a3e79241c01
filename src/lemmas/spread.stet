// Facts about paths in a graph.
part of spread

pub proof fn leads_on(edges: [List<Size>], from: Size, node: Size, next: Size, barrier: Size?) {
  require leads_to(edges, from, node, barrier) and node != barrier and has_edge(edges, node, next)
  claim leads_to(edges, from, next, barrier)

  prove every steps: Steps {
    if leads_in(edges, from, node, steps.count, barrier) {
      leads_in(edges, from, next, Steps { count: max(steps.count, 0) + 1 }.count, barrier)
    }
  }
}

pub proof fn leads_back(edges: [List<Size>], first: Size, from: Size, to: Size, barrier: Size?) {
  require first != barrier and has_edge(edges, first, from) and leads_to(edges, from, to, barrier)
  claim leads_to(edges, first, to, barrier)

  prove every steps: Steps {
    if leads_in(edges, from, to, steps.count, barrier) {
      leads_in(edges, first, to, Steps { count: max(steps.count, 0) + 1 }.count, barrier)
    }
  } by {
    one_step_earlier(edges, first, from, to, max(steps.count, 0), barrier)
  }
}

proof fn reaches_all_it_leads_to(edges: [List<Size>], sources: [Size?], start: Size) {
  require sources.size == edges.size and all_reached(sources, [start])
  require every node in 0..edges.size { sources[node] is none or all_reached(sources, edges[node]) }
  claim every node in 0..edges.size {
    if leads_to(edges, start, node, none) { sources[node] is not none }
  }

  prove every node: Size, steps: Steps {
    if leads_in(edges, start, node, steps.count, none) {
      node < edges.size and sources[node] is not none
    }
  } by {
    reaches_in(edges, sources, start, node, steps.count)
  }
}

proof fn reaches_in(edges: [List<Size>], sources: [Size?], start: Size, to: Size, steps: Int) {
  require sources.size == edges.size and all_reached(sources, [start])
  require every node in 0..edges.size { sources[node] is none or all_reached(sources, edges[node]) }
  require leads_in(edges, start, to, steps, none)
  claim to < edges.size and sources[to] is not none

  if steps > 0 {
    prove every node: Size {
      if leads_in(edges, start, node, steps - 1, none) {
        node < edges.size and sources[node] is not none
      }
    } by {
      reaches_in(edges, sources, start, node, steps - 1)
    }
  }
}

pub proof fn paths_turn_around(edges: [List<Size>], turned: [List<Size>], from: Size, to: Size) {
  require are_opposite(edges, turned)
  claim leads_to(edges, from, to, none) == leads_to(turned, to, from, none)

  prove every steps: Steps {
    if leads_in(edges, from, to, steps.count, none) {
      leads_in(turned, to, from, steps.count, none)
    }
  } by {
    path_turns_around(edges, turned, from, to, steps.count)
  }
}

proof fn path_turns_around(
  edges: [List<Size>],
  turned: [List<Size>],
  from: Size,
  to: Size,
  steps: Int,
) {
  require are_opposite(edges, turned) and leads_in(edges, from, to, steps, none)
  claim leads_in(turned, to, from, steps, none)

  if steps > 0 {
    prove every node: Size {
      if has_edge(edges, node, to) and leads_in(edges, from, node, steps - 1, none) {
        leads_in(turned, to, from, steps, none)
      }
    } by {
      path_turns_around(edges, turned, from, node, steps - 1)
      one_step_earlier(turned, to, node, from, steps - 1, none)
    }
  }
}

proof fn one_step_earlier(
  edges: [List<Size>],
  first: Size,
  from: Size,
  to: Size,
  steps: Int,
  barrier: Size?,
) {
  require steps >= 0 and first != barrier and has_edge(edges, first, from)
  require leads_in(edges, from, to, steps, barrier)
  claim leads_in(edges, first, to, steps + 1, barrier)

  if steps > 0 {
    prove every node: Size {
      if leads_in(edges, from, node, steps - 1, barrier) {
        leads_in(edges, first, node, steps, barrier)
      }
    } by {
      one_step_earlier(edges, first, from, node, steps - 1, barrier)
    }
  }
}
