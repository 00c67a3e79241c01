// What the graph's edges are, and why its paths between versions are just the lines of descent.
part of ancestry

pub spec fn Ancestry.is_graph(self, edges: [List<Size>], least: Confidence) -> Bool {
  edges.size >= @contributions.size
    and (every node in 0..@contributions.size { @are_version_edges(edges[node], node, least) })
    and every run, inputs in @inputs { @has_input_edges(edges, run, inputs.size, least) }
}

spec fn Ancestry.are_version_edges(self, targets: [Size], node: Size, least: Confidence) -> Bool {
  opaque
  node < @contributions.size and every to: Size {
    targets.has(to)
      == (@keeps(node, to, least)
        or any part in @contributions[node] { @enters_at(part, to, least) })
  }
}

// Whether that's the node of the last input that a run contributes.
spec fn Ancestry.enters_at(self, part: Contribution, node: Size, least: Confidence) -> Bool {
  is_within(part, @inputs)
    and part.count > 0
    and part.confidence.rank >= least.rank
    and node == @first_nodes[Int(part.run)] + part.count - 1
}

spec fn Ancestry.has_input_edges(
  self,
  edges: [List<Size>],
  run: Size,
  count: Int,
  least: Confidence,
) -> Bool {
  run < @inputs.size and @first_nodes[run] + count <= edges.size and every position in 0..count {
    @are_input_edges(edges[@first_nodes[run] + position], run, position, least)
  }
}

spec fn Ancestry.are_input_edges(
  self,
  targets: [Size],
  run: Size,
  position: Int,
  least: Confidence,
) -> Bool {
  opaque
  inputs = @inputs.get(run) else return false
  input = inputs.get(position) else return false
  every to: Size {
    targets.has(to)
      == ((position > 0 and to == @first_nodes[run] + position - 1)
        or (input.counts(least) and to == Int(input.read.version)))
  }
}

pub proof fn paths_are_descent(
  ancestry: Ancestry,
  edges: [List<Size>],
  least: Confidence,
  child: Size,
  ancestor: Size,
) {
  require ancestry.is_graph(edges, least)
  require child < ancestry.history.versions.size and ancestor < ancestry.history.versions.size
  claim leads_to(edges, child, ancestor) == ancestry.descends(child, ancestor, least)

  prove every steps: Steps {
    if ancestry.descends_in(child, ancestor, least, steps.count) {
      leads_to(edges, child, ancestor)
    }
  } by {
    descent_is_a_path(ancestry, edges, least, child, ancestor, steps.count)
  }

  prove every steps: Steps {
    if leads_in(edges, child, ancestor, steps.count) { ancestry.descends(child, ancestor, least) }
  } by {
    path_is_descent(ancestry, edges, least, child, ancestor, steps.count)
  }
}

proof fn descent_is_a_path(
  ancestry: Ancestry,
  edges: [List<Size>],
  least: Confidence,
  child: Size,
  ancestor: Size,
  steps: Int,
) {
  require ancestry.is_graph(edges, least) and ancestry.descends_in(child, ancestor, least, steps)
  claim leads_to(edges, child, ancestor)

  if steps > 0 {
    prove every between: Size {
      if ancestry.is_made_from(between, ancestor, least)
          and ancestry.descends_in(child, between, least, steps - 1) {
        leads_to(edges, child, ancestor)
      }
    } by {
      descent_is_a_path(ancestry, edges, least, child, between, steps - 1)
      link_is_a_path(ancestry, edges, least, child, between, ancestor)
    }
  }
}

proof fn link_is_a_path(
  ancestry: Ancestry,
  edges: [List<Size>],
  least: Confidence,
  start: Size,
  child: Size,
  parent: Size,
) {
  require ancestry.is_graph(edges, least)
  require leads_to(edges, start, child) and ancestry.is_made_from(child, parent, least)
  claim leads_to(edges, start, parent)

  prove ancestry.are_version_edges(edges[child], child, least)

  if ancestry.keeps(child, parent, least) {
    leads_on(edges, start, child, parent)
  } else {
    prove every part in ancestry.contributions[child] {
      if ancestry.brings(part, parent, least) { leads_to(edges, start, parent) }
    } by {
      last = ancestry.first_nodes[Int(part.run)] + part.count - 1
      prove ancestry.enters_at(part, last, least)
      inputs_are_chained(ancestry, edges, least, start, part, parent)
    }
  }
}

proof fn inputs_are_chained(
  ancestry: Ancestry,
  edges: [List<Size>],
  least: Confidence,
  start: Size,
  part: Contribution,
  parent: Size,
) {
  require ancestry.is_graph(edges, least) and ancestry.brings(part, parent, least)
  require leads_to(edges, start, ancestry.first_nodes[Int(part.run)] + part.count - 1)
  claim leads_to(edges, start, parent)
  decreases part.count

  node = ancestry.first_nodes[Int(part.run)] + part.count - 1
  input = ancestry.inputs[Int(part.run)][part.count - 1]
  if input.counts(least) and Int(input.read.version) == parent {
    prove edges[node].has(parent)
    leads_on(edges, start, node, parent)
  } else {
    prove edges[node].has(node - 1)
    inputs_are_chained(
      ancestry,
      edges,
      least,
      start,
      Contribution { ..part, count: part.count - 1 },
      parent,
    )
  }
}

// A node on a path from a version is an ancestor, or else an input that was contributed to one.
spec fn Ancestry.is_behind(self, child: Size, node: Size, least: Confidence) -> Bool {
  if node < @contributions.size { return @descends(child, node, least) }
  any ancestor in 0..@contributions.size {
    @descends(child, ancestor, least)
      and any part in @contributions[ancestor] { @covers(part, node, least) }
  }
}

spec fn Ancestry.covers(self, part: Contribution, node: Size, least: Confidence) -> Bool {
  is_within(part, @inputs)
    and part.confidence.rank >= least.rank
    and 0 <= node - @first_nodes[Int(part.run)] < part.count
}

proof fn path_is_descent(
  ancestry: Ancestry,
  edges: [List<Size>],
  least: Confidence,
  child: Size,
  to: Size,
  steps: Int,
) {
  require ancestry.is_graph(edges, least) and child < ancestry.history.versions.size
  require leads_in(edges, child, to, steps)
  claim ancestry.is_behind(child, to, least)

  if steps > 0 {
    prove every node: Size {
      if has_edge(edges, node, to) and leads_in(edges, child, node, steps - 1) {
        ancestry.is_behind(child, to, least)
      }
    } by {
      path_is_descent(ancestry, edges, least, child, node, steps - 1)
      edge_stays_behind(ancestry, edges, least, child, node, to)
    }
  }
}

proof fn edge_stays_behind(
  ancestry: Ancestry,
  edges: [List<Size>],
  least: Confidence,
  child: Size,
  node: Size,
  to: Size,
) {
  require ancestry.is_graph(edges, least)
  require ancestry.is_behind(child, node, least) and has_edge(edges, node, to)
  claim ancestry.is_behind(child, to, least)

  prove edges[node].has(to)

  if node < ancestry.contributions.size {
    // A version leads to its earlier contents, or to a contribution's last input.
    prove ancestry.are_version_edges(edges[node], node, least)
    if ancestry.keeps(node, to, least) {
      descends_further(ancestry, child, node, to, least)
    } else {
      prove any part in ancestry.contributions[node] { ancestry.covers(part, to, least) }
    }
  } else {
    // An input leads to the one before it, or to the version that was read.
    prove every ancestor in 0..ancestry.contributions.size {
      every part in ancestry.contributions[ancestor] {
        if ancestry.descends(child, ancestor, least) and ancestry.covers(part, node, least) {
          ancestry.is_behind(child, to, least)
        }
      }
    } by {
      position = node - ancestry.first_nodes[Int(part.run)]
      prove ancestry.are_input_edges(edges[node], Int(part.run), position, least)
      if position > 0 and to == node - 1 {
        prove ancestry.covers(part, to, least)
      } else {
        prove ancestry.brings(part, to, least)
        descends_further(ancestry, child, ancestor, to, least)
      }
    }
  }
}

pub proof fn descends_further(
  ancestry: Ancestry,
  child: Size,
  ancestor: Size,
  parent: Size,
  least: Confidence,
) {
  require ancestry.descends(child, ancestor, least)
    and ancestry.is_made_from(ancestor, parent, least)
  claim ancestry.descends(child, parent, least)

  prove every steps: Steps {
    if ancestry.descends_in(child, ancestor, least, steps.count) {
      ancestry.descends_in(child, parent, least, Steps { count: max(steps.count, 0) + 1 }.count)
    }
  }
}

// A child may descend from all that its parent does, by links of any strength.
pub proof fn descent_is_inherited(
  ancestry: Ancestry,
  child: Size,
  parent: Size,
  ancestor: Size,
  least: Confidence,
) {
  require ancestry.is_made_from(child, parent, :possible)
  require ancestry.descends(parent, ancestor, least)
  claim ancestry.descends(child, ancestor, :possible)

  prove every steps: Steps {
    if ancestry.descends_in(parent, ancestor, least, steps.count) {
      ancestry.descends(child, ancestor, :possible)
    }
  } by {
    steps_are_inherited(ancestry, child, parent, ancestor, least, steps.count)
  }
}

proof fn steps_are_inherited(
  ancestry: Ancestry,
  child: Size,
  parent: Size,
  ancestor: Size,
  least: Confidence,
  steps: Int,
) {
  require ancestry.is_made_from(child, parent, :possible)
  require ancestry.descends_in(parent, ancestor, least, steps)
  claim ancestry.descends(child, ancestor, :possible)

  if steps <= 0 {
    descends_further(ancestry, child, child, parent, :possible)
  } else {
    prove every between: Size {
      if ancestry.is_made_from(between, ancestor, least)
          and ancestry.descends_in(parent, between, least, steps - 1) {
        ancestry.descends(child, ancestor, :possible)
      }
    } by {
      // The last link is added to a shorter line.
      steps_are_inherited(ancestry, child, parent, between, least, steps - 1)
      descends_further(ancestry, child, between, ancestor, :possible)
    }
  }
}
