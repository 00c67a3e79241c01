// What the graph's edges are, and why its paths between versions are just the lines of descent.
part of ancestry

pub spec fn Ancestry.is_graph(self, edges: [List<Size>], least: Confidence) -> Bool {
  edges.size >= @contributions.size
    and (every node in 0..@contributions.size { @are_version_edges(edges[node], node, least) })
    and every run, inputs in @inputs { @has_input_edges(edges, run, inputs.size, least) }
}

spec fn Ancestry.are_version_edges(self, targets: [Size], node: Size, least: Confidence) -> Bool {
  opaque
  node < @contributions.size and every to: Size {
    targets.has(to)
      == (@keeps(node, to, least)
        or any part in @contributions[node] { @enters_at(part, to, least) })
  }
}

// Whether that's the node of the last input that a run contributes.
spec fn Ancestry.enters_at(self, part: Contribution, node: Size, least: Confidence) -> Bool {
  is_within(part, @inputs)
    and part.count > 0
    and part.confidence.rank >= least.rank
    and node == @first_nodes[Int(part.run)] + part.count - 1
}

spec fn Ancestry.has_input_edges(
  self,
  edges: [List<Size>],
  run: Size,
  count: Int,
  least: Confidence,
) -> Bool {
  run < @inputs.size and @first_nodes[run] + count <= edges.size and every position in 0..count {
    @are_input_edges(edges[@first_nodes[run] + position], run, position, least)
  }
}

spec fn Ancestry.are_input_edges(
  self,
  targets: [Size],
  run: Size,
  position: Int,
  least: Confidence,
) -> Bool {
  opaque
  inputs = @inputs.get(run) else return false
  input = inputs.get(position) else return false
  every to: Size {
    targets.has(to)
      == ((position > 0 and to == @first_nodes[run] + position - 1)
        or (input.counts(least) and to == Int(input.read.version)))
  }
}
