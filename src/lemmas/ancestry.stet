// What the graph's edges are, and why its paths between versions are just the lines of descent.
part of ancestry

pub spec fn Ancestry.is_graph(self, edges: [List<Size>], least: Confidence) -> Bool {
  edges.size >= @contributions.size
    and (every node in 0..@contributions.size { @are_version_edges(edges[node], node, least) })
    and every run, inputs in @inputs { @has_input_edges(edges, run, inputs.size, least) }
}

spec fn Ancestry.are_version_edges(self, targets: [Size], node: Size, least: Confidence) -> Bool {
  opaque
  node < @contributions.size and every to: Size {
    targets.has(to)
      == (@keeps(node, to, least)
        or any part in @contributions[node] { @enters_at(part, to, least) })
  }
}

// Whether that's the node of the last input that a run contributes.
spec fn Ancestry.enters_at(self, part: Contribution, node: Size, least: Confidence) -> Bool {
  is_within(part, @inputs)
    and part.count > 0
    and part.confidence.rank >= least.rank
    and node == @first_nodes[Int(part.run)] + part.count - 1
}

spec fn Ancestry.has_input_edges(
  self,
  edges: [List<Size>],
  run: Size,
  count: Int,
  least: Confidence,
) -> Bool {
  run < @inputs.size and @first_nodes[run] + count <= edges.size and every position in 0..count {
    @are_input_edges(edges[@first_nodes[run] + position], run, position, least)
  }
}

spec fn Ancestry.are_input_edges(
  self,
  targets: [Size],
  run: Size,
  position: Int,
  least: Confidence,
) -> Bool {
  opaque
  inputs = @inputs.get(run) else return false
  input = inputs.get(position) else return false
  every to: Size {
    targets.has(to)
      == ((position > 0 and to == @first_nodes[run] + position - 1)
        or (input.counts(least) and to == Int(input.read.version)))
  }
}

pub spec fn Ancestry.is_version(self, barrier: Size?) -> Bool {
  if barrier is some(node) { node < @history.versions.size }
}

pub proof fn paths_are_descent(
  ancestry: Ancestry,
  edges: [List<Size>],
  least: Confidence,
  child: Size,
  ancestor: Size,
  barrier: Size?,
) {
  require ancestry.is_graph(edges, least)
  require child < ancestry.history.versions.size and ancestor < ancestry.history.versions.size
  require ancestry.is_version(barrier)
  claim leads_to(edges, child, ancestor, barrier)
    == ancestry.descends(child, ancestor, least, barrier)

  prove every steps: Steps {
    if ancestry.descends_in(child, ancestor, least, steps.count, barrier) {
      leads_to(edges, child, ancestor, barrier)
    }
  } by {
    descent_is_a_path(ancestry, edges, least, child, ancestor, steps.count, barrier)
  }

  prove every steps: Steps {
    if leads_in(edges, child, ancestor, steps.count, barrier) {
      ancestry.descends(child, ancestor, least, barrier)
    }
  } by {
    path_is_descent(ancestry, edges, least, child, ancestor, steps.count, barrier)
  }
}

proof fn descent_is_a_path(
  ancestry: Ancestry,
  edges: [List<Size>],
  least: Confidence,
  child: Size,
  ancestor: Size,
  steps: Int,
  barrier: Size?,
) {
  require ancestry.is_graph(edges, least)
    and ancestry.descends_in(child, ancestor, least, steps, barrier)
  require ancestry.is_version(barrier)
  claim leads_to(edges, child, ancestor, barrier)

  if steps > 0 {
    prove every between: Size {
      if between != barrier
          and ancestry.is_made_from(between, ancestor, least)
          and ancestry.descends_in(child, between, least, steps - 1, barrier) {
        leads_to(edges, child, ancestor, barrier)
      }
    } by {
      descent_is_a_path(ancestry, edges, least, child, between, steps - 1, barrier)
      link_is_a_path(ancestry, edges, least, child, between, ancestor, barrier)
    }
  }
}

proof fn link_is_a_path(
  ancestry: Ancestry,
  edges: [List<Size>],
  least: Confidence,
  start: Size,
  child: Size,
  parent: Size,
  barrier: Size?,
) {
  require ancestry.is_graph(edges, least)
  require leads_to(edges, start, child, barrier) and ancestry.is_made_from(child, parent, least)
  require child != barrier and ancestry.is_version(barrier)
  claim leads_to(edges, start, parent, barrier)

  prove ancestry.are_version_edges(edges[child], child, least)

  if ancestry.keeps(child, parent, least) {
    leads_on(edges, start, child, parent, barrier)
  } else {
    prove every part in ancestry.contributions[child] {
      if ancestry.brings(part, parent, least) { leads_to(edges, start, parent, barrier) }
    } by {
      last = ancestry.first_nodes[Int(part.run)] + part.count - 1
      prove ancestry.enters_at(part, last, least)
      inputs_are_chained(ancestry, edges, least, start, part, parent, barrier)
    }
  }
}

proof fn inputs_are_chained(
  ancestry: Ancestry,
  edges: [List<Size>],
  least: Confidence,
  start: Size,
  part: Contribution,
  parent: Size,
  barrier: Size?,
) {
  require ancestry.is_graph(edges, least) and ancestry.brings(part, parent, least)
  require ancestry.is_version(barrier)
  require leads_to(edges, start, ancestry.first_nodes[Int(part.run)] + part.count - 1, barrier)
  claim leads_to(edges, start, parent, barrier)
  decreases part.count

  node = ancestry.first_nodes[Int(part.run)] + part.count - 1
  input = ancestry.inputs[Int(part.run)][part.count - 1]
  if input.counts(least) and Int(input.read.version) == parent {
    prove edges[node].has(parent)
    leads_on(edges, start, node, parent, barrier)
  } else {
    prove edges[node].has(node - 1)
    inputs_are_chained(
      ancestry,
      edges,
      least,
      start,
      Contribution { ..part, count: part.count - 1 },
      parent,
      barrier,
    )
  }
}

// A node on a path from a version is an ancestor, or else an input that was contributed to one.
spec fn Ancestry.is_behind(
  self,
  child: Size,
  node: Size,
  least: Confidence,
  barrier: Size?,
) -> Bool {
  if node < @contributions.size { return @descends(child, node, least, barrier) }
  any ancestor in 0..@contributions.size {
    ancestor != barrier
      and @descends(child, ancestor, least, barrier)
      and any part in @contributions[ancestor] { @covers(part, node, least) }
  }
}

spec fn Ancestry.covers(self, part: Contribution, node: Size, least: Confidence) -> Bool {
  is_within(part, @inputs)
    and part.confidence.rank >= least.rank
    and 0 <= node - @first_nodes[Int(part.run)] < part.count
}

proof fn path_is_descent(
  ancestry: Ancestry,
  edges: [List<Size>],
  least: Confidence,
  child: Size,
  to: Size,
  steps: Int,
  barrier: Size?,
) {
  require ancestry.is_graph(edges, least) and child < ancestry.history.versions.size
  require leads_in(edges, child, to, steps, barrier)
  claim ancestry.is_behind(child, to, least, barrier)

  if steps > 0 {
    prove every node: Size {
      if node != barrier
          and has_edge(edges, node, to)
          and leads_in(edges, child, node, steps - 1, barrier) {
        ancestry.is_behind(child, to, least, barrier)
      }
    } by {
      path_is_descent(ancestry, edges, least, child, node, steps - 1, barrier)
      edge_stays_behind(ancestry, edges, least, child, node, to, barrier)
    }
  }
}

proof fn edge_stays_behind(
  ancestry: Ancestry,
  edges: [List<Size>],
  least: Confidence,
  child: Size,
  node: Size,
  to: Size,
  barrier: Size?,
) {
  require ancestry.is_graph(edges, least)
  require ancestry.is_behind(child, node, least, barrier)
    and node != barrier
    and has_edge(edges, node, to)
  claim ancestry.is_behind(child, to, least, barrier)

  if node < ancestry.contributions.size {
    // A version leads to its earlier contents, or to a contribution's last input.
    prove ancestry.are_version_edges(edges[node], node, least)
    if ancestry.keeps(node, to, least) {
      descends_further(ancestry, child, node, to, least, barrier)
    } else {
      // It's among the inputs of a run that went into the version.
      prove any part in ancestry.contributions[node] { ancestry.covers(part, to, least) }
    }
  } else {
    // An input leads to the one before it, or to the version that was read.
    prove every ancestor in 0..ancestry.contributions.size {
      every part in ancestry.contributions[ancestor] {
        if ancestor != barrier
            and ancestry.descends(child, ancestor, least, barrier)
            and ancestry.covers(part, node, least) {
          ancestry.is_behind(child, to, least, barrier)
        }
      }
    } by {
      position = node - ancestry.first_nodes[Int(part.run)]
      prove ancestry.are_input_edges(edges[node], Int(part.run), position, least)
      if position > 0 and to == node - 1 {
        // It's still among the same run's inputs.
        prove ancestry.covers(part, to, least)
      } else {
        // It's a version that the run brought into the ancestor.
        prove ancestry.brings(part, to, least)
        descends_further(ancestry, child, ancestor, to, least, barrier)
      }
    }
  }
}

pub proof fn descends_from_itself(
  ancestry: Ancestry,
  node: Size,
  least: Confidence,
  barrier: Size?,
) {
  claim ancestry.descends(node, node, least, barrier)
}

pub proof fn descends_further(
  ancestry: Ancestry,
  child: Size,
  ancestor: Size,
  parent: Size,
  least: Confidence,
  barrier: Size?,
) {
  require ancestry.descends(child, ancestor, least, barrier)
    and ancestor != barrier
    and ancestry.is_made_from(ancestor, parent, least)
  claim ancestry.descends(child, parent, least, barrier)

  prove every steps: Steps {
    if ancestry.descends_in(child, ancestor, least, steps.count, barrier) {
      ancestry.descends_in(
        child,
        parent,
        least,
        Steps { count: max(steps.count, 0) + 1 }.count,
        barrier,
      )
    }
  }
}

// A child may descend from all that its parent does, by links of any strength.
pub proof fn descent_is_inherited(
  ancestry: Ancestry,
  child: Size,
  parent: Size,
  ancestor: Size,
  least: Confidence,
  barrier: Size?,
) {
  require child != barrier and ancestry.is_made_from(child, parent, :possible)
  require ancestry.descends(parent, ancestor, least, barrier)
  claim ancestry.descends(child, ancestor, :possible, barrier)

  prove every steps: Steps {
    if ancestry.descends_in(parent, ancestor, least, steps.count, barrier) {
      ancestry.descends(child, ancestor, :possible, barrier)
    }
  } by {
    steps_are_inherited(ancestry, child, parent, ancestor, least, steps.count, barrier)
  }
}

proof fn steps_are_inherited(
  ancestry: Ancestry,
  child: Size,
  parent: Size,
  ancestor: Size,
  least: Confidence,
  steps: Int,
  barrier: Size?,
) {
  require child != barrier and ancestry.is_made_from(child, parent, :possible)
  require ancestry.descends_in(parent, ancestor, least, steps, barrier)
  claim ancestry.descends(child, ancestor, :possible, barrier)

  if steps <= 0 {
    descends_further(ancestry, child, child, parent, :possible, barrier)
  } else {
    prove every between: Size {
      if between != barrier
          and ancestry.is_made_from(between, ancestor, least)
          and ancestry.descends_in(parent, between, least, steps - 1, barrier) {
        ancestry.descends(child, ancestor, :possible, barrier)
      }
    } by {
      // The last link is added to a shorter line.
      steps_are_inherited(ancestry, child, parent, between, least, steps - 1, barrier)
      descends_further(ancestry, child, between, ancestor, :possible, barrier)
    }
  }
}
