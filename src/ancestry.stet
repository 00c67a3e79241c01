// Works out what went into each version, as a graph. The doubts about that are in doubts.stet.
part lemmas/ancestry

import ./changes { Change }
import ./contributions { Contribution, contributions_to, has_makers_inputs, is_within }
import ./drift { Drift, drift_of }
import ./history { History, RunId, VersionId }
import ./inputs { Confidence, Input, are_judged, inputs_by_run }
import ./lookups { Lookups }
import ./remains { Remains, keeps_contents, remains_by_version }
import ./reruns { Reruns }
import ./spread {
  Steps, has_edge, leads_in, leads_on, leads_to, paths_turn_around, reversed, spread,
}

// A graph with a node for each version, and after those, a node for each input of each run. An
// input's node leads to its version and to the run's input before it, so a run with many inputs and
// many outputs doesn't need an edge for every pair.
pub type Ancestry {
  pub readonly history: read History,
  pub readonly lookups: read Lookups,
  pub readonly inputs: List<List<Input>>,  // By run.
  pub readonly drifts: List<Drift>,  // By run.
  pub readonly contributions: List<List<Contribution>>,  // By version.
  pub readonly remains: List<Remains>,  // By version.
  pub readonly layers: List<List<(VersionId, Contribution)>>,  // By version, from its remains.
  leftovers: List<List<VersionId>>,  // By version. Its remains hold these, or come from them.
  pub readonly unexplained_bases: List<VersionId?>,  // By version.
  last_drafts: Map<VersionId, VersionId>,
  first_nodes: List<Size>,  // By run, and then the number of nodes.
}
  claim @inputs.size == @history.runs.size and @contributions.size == @history.versions.size
  claim @unexplained_bases.size == @history.versions.size and @drifts.size == @history.runs.size
  claim @remains.size == @history.versions.size and @layers.size == @history.versions.size
  claim @leftovers.size == @history.versions.size
  claim every ids in @leftovers {
    every id in ids { Int(id) < @history.versions.size }
  }
  claim every base in @unexplained_bases {
    if base is some(id) { Int(id) < @history.versions.size }
  }
  claim are_numbered(@inputs, @first_nodes, from: @history.versions.size)
  claim every inputs in @inputs {
    every input in inputs { Int(input.read.version) < @history.versions.size }
  }
  claim every parts in @contributions {
    every part in parts { is_within(part, @inputs) }
  }
  claim every parts in @layers {
    every layer in parts { is_within(layer.1, @inputs) }
  }

spec fn are_numbered(inputs: [List<Input>], first_nodes: [Size], from: Int) -> Bool {
  first_nodes.size == inputs.size + 1
    and first_nodes[0] == from
    and (every first in first_nodes { first >= from })
    and every run, found in inputs { first_nodes[run + 1] == first_nodes[run] + found.size }
}

// Whether it has all the links that its history calls for.
pub spec fn Ancestry.is_complete(self) -> Bool {
  (every run, inputs in @inputs { are_judged(@history, @lookups, run, inputs) })
    and (every node, version in @history.versions { keeps_contents(@remains, node, version) })
    and (every drift in @drifts { drift.has_no_successor() })
    and (every node, remains in @remains {
      if remains.base is some(base) { @leftovers[node].has(base) }
    })
    and every node, version in @history.versions {
      has_makers_inputs(@history, @contributions[node], @inputs, version)
        and if @history.is_written_across_gap(version) {
          @unexplained_bases[node] == version.gap_base
        }
    }
}

pub fn Ancestry.of(history: History, lookups: Lookups) -> Ancestry {
  claim result.is_complete()
  claim identical(result.history, history)
    and identical(result.lookups, lookups)
    and identical(
      result.inputs,
      inputs_by_run(history, lookups, Reruns.of(history), result.remains),
    )
  claim every node, parts in result.contributions {
    parts == contributions_to(history, result.inputs, history.versions[node])
      and result.unexplained_bases[node] == history.unexplained_base(history.versions[node])
  }

  reruns = Reruns.of(history)
  remains = remains_by_version(history, reruns)
  inputs = inputs_by_run(history, lookups, reruns, remains)
  contributions = history.versions.map(version => contributions_to(history, inputs, version))
  unexplained_bases = history.versions.map(version => history.unexplained_base(version))
  layers = remains.map(left => left.layers.map(layer => {
    part = contributions[Int(layer.version)].first_where(part => part.run == layer.run)
    (layer.version, part else panic("a layer's run contributed to it"))
  }))

  leftovers = List.filled_by(remains.size, node => {
    leftovers_of(history, remains, inputs, remains[node].base, layers[node])
  })

  var first_nodes: List<Size> = [history.versions.size]
  for run, found in inputs { first_nodes.push(first_nodes[run] + found.size) }

  Ancestry {
    history,
    lookups,
    inputs,
    drifts: history.runs.map(run => drift_of(lookups, run)),
    contributions,
    remains,
    layers,
    leftovers,
    unexplained_bases,
    last_drafts: last_drafts_in(history),
    first_nodes,
  }
}

// For each version that a run is known to have made and then replaced, what it left in the end.
fn last_drafts_in(history: History) -> Map<VersionId, VersionId> {
  var found = Map<VersionId, VersionId>()
  for path, name in history.names {
    for at in reverse 1..name.versions.size {
      (id, next) = (name.versions[at - 1], name.versions[at])
      if history.versions[id].path == path
          and history.versions[id].authorship.is_attested()
          and history.makers(id) == history.makers(next) {
        last = found.get(next) else next
        found[id] = last
      }
    }
  }

  found
}

// The node of the version that took a changed input's place. The change doesn't outdate that, or
// anything by way of it.
pub fn Ancestry.replacement(self, change: Change) -> Size? {
  claim @is_version(result) and (result is none or change.successor() is not none)

  successor = try change.successor()
  id = @last_drafts.get(successor) else successor

  // The claims ask this of every conceivable change, so a panic here would make them say nothing.
  if Int(id) < @history.versions.size { Int(id) } else { none }
}

// A version's base, and the results that went into its layers. This leaves out the files that a
// layer's run wrote, since those would bring back the earlier contents that a rerun has replaced.
fn leftovers_of(
  history: History,
  remains: [Remains],
  inputs: [List<Input>],
  base: VersionId?,
  layers: [(VersionId, Contribution)],
) -> List<VersionId> {
  require if base is some(id) { Int(id) < history.versions.size }
  claim every id in result { Int(id) < history.versions.size }
  claim if base is some(id) { result.has(id) }

  var ids = List<VersionId>()
  for (made, part) in layers {
    for input in inputs[Int(part.run)][..part.count] {
      id = input.read.version
      if input.role != :source or not remains[Int(id)].is_result { continue }
      is_same_file = history.versions[made].has_had(history.versions[id].path)
      if not is_same_file and history.makers(id) != [part.run] { ids.push(id) }
    }
  }

  if base is some(id) { ids.push(id) }
  ids
}

// The earlier contents that a version still holds, as far as that can be trusted.
fn Ancestry.kept_contents(self, node: Size, least: Confidence) -> List<Size> {
  require node < @history.versions.size
  claim every other: Size { result.has(other) == @keeps(node, other, least) }

  version = @history.versions[node]
  var kept = List<Size>()
  if version.overwrote is some(earlier) and version.is_appended {
    if least is :possible or version.is_surely_appended() { kept.push(Int(earlier)) }
  }

  if @unexplained_bases[node] is some(base) { kept.push(Int(base)) }
  if least is :possible { kept.append(@leftovers[node].map(id => Size(Int(id)))) }
  kept
}

spec fn Ancestry.keeps(self, child: Size, parent: Size, least: Confidence) -> Bool {
  version = @history.versions.get(child) else return false
  is_appended = if least is :possible { version.is_appended } else { version.is_surely_appended() }
  (is_appended and version.overwrote is some(earlier) and Int(earlier) == parent)
    or (@unexplained_bases[child] is some(base) and Int(base) == parent)
    or (least is :possible and any id in @leftovers[child] { Int(id) == parent })
}

// Whether one version went straight into another, by a link that can be trusted at least this far.
pub spec fn Ancestry.is_made_from(self, child: Size, parent: Size, least: Confidence) -> Bool {
  child < @history.versions.size
    and (@keeps(child, parent, least)
      or any part in @contributions[child] { @brings(part, parent, least) })
}

spec fn Ancestry.brings(self, part: Contribution, version: Size, least: Confidence) -> Bool {
  is_within(part, @inputs)
    and part.confidence.rank >= least.rank
    and any position in 0..part.count {
      @inputs[Int(part.run)][position].counts(least)
        and Int(@inputs[Int(part.run)][position].read.version) == version
    }
}

// The same, in any number of steps, including none. What went into the barrier doesn't count.
pub spec fn Ancestry.descends(
  self,
  child: Size,
  ancestor: Size,
  least: Confidence,
  barrier: Size?,
) -> Bool {
  opaque
  any steps: Steps { @descends_in(child, ancestor, least, steps.count, barrier) }
}

spec fn Ancestry.descends_in(
  self,
  child: Size,
  ancestor: Size,
  least: Confidence,
  steps: Int,
  barrier: Size?,
) -> Bool {
  if steps <= 0 { return child == ancestor }
  any between: Size {
    between != barrier
      and @is_made_from(between, ancestor, least)
      and @descends_in(child, between, least, steps - 1, barrier)
  }
}

// What each node was derived from, by the links that can be trusted at least this far.
pub fn Ancestry.edges(self, least: Confidence) -> List<List<Size>> {
  claim @is_graph(result, least)

  var edges = List<List<Size>>()
  for node in 0..@contributions.size {
    invariant edges.size == node
    invariant every done in 0..node { @are_version_edges(edges[done], done, least) }

    edges.push(@version_edges(node, least))
  }

  for run, inputs in @inputs {
    invariant every node in 0..@contributions.size { @are_version_edges(edges[node], node, least) }

    for position, input in inputs {
      invariant edges.size == @first_nodes[run] + position

      invariant every done in 0..run { @has_input_edges(edges, done, @inputs[done].size, least) }
      invariant @has_input_edges(edges, run, position, least)

      var sources = List<Size>()
      if position > 0 { sources.push(edges.size - 1) }
      if input.counts(least) { sources.push(Int(input.read.version)) }
      edges.push(sources)
    }
  }

  edges
}

fn Ancestry.version_edges(self, node: Size, least: Confidence) -> List<Size> {
  require node < @history.versions.size
  claim @are_version_edges(result, node, least)

  var sources = @kept_contents(node, least)
  for at, part in @contributions[node] {
    invariant every to: Size {
      sources.has(to)
        == (@keeps(node, to, least)
          or any done in @contributions[node][..at] { @enters_at(done, to, least) })
    }

    if part.count > 0 and part.confidence.rank >= least.rank {
      sources.push(@first_nodes[Int(part.run)] + part.count - 1)
    }
  }

  sources
}

// Returns, for each version, one of `suspects` that it may descend from, or none if there's none.
pub fn Ancestry.find_ancestors_among(self, suspects: [Size]) -> List<Size?> {
  proved require every suspect in suspects { suspect < @contributions.size }
  claim result.size >= @contributions.size
  claim every node in 0..@contributions.size {
    match result[node] {
      some(suspect) => suspects.has(suspect) and @descends(node, suspect, :possible, none)
      none => every suspect in suspects { not @descends(node, suspect, :possible, none) }
    }
  }

  edges = @edges(:possible)
  users = reversed(edges)
  prove every node in 0..@contributions.size {
    every suspect in suspects {
      leads_to(users, suspect, node, none) == @descends(node, suspect, :possible, none)
    }
  } by {
    paths_are_descent(self, edges, :possible, node, suspect, none)
    paths_turn_around(edges, users, node, suspect)
  }

  spread(users, suspects)
}

// The runs that may have gone into a version, or into its layers.
pub fn Ancestry.runs_behind(self, node: Size) -> List<RunId> {
  claim node < @contributions.size and every part in @contributions[node] { result.has(part.run) }

  @contributions[node].map(part => part.run) + @layers[node].map(((_, part)) => part.run)
}

// A version, then all that it may have been derived from, newest first.
pub fn Ancestry.ancestors(self, start: VersionId) -> List<VersionId> {
  require Int(start) < @history.versions.size
  claim result.first() == start
  claim every id: VersionId {
    result.has(id)
      == (Int(id) < @history.versions.size and @descends(Int(start), Int(id), :possible, none))
  }

  edges = @edges(:possible)
  reached = spread(edges, [Int(start)])
  prove every node in 0..@history.versions.size {
    (reached[node] is not none) == @descends(Int(start), node, :possible, none)
  } by {
    paths_are_descent(self, edges, :possible, Int(start), node, none)
  }

  var versions: List<VersionId> = [start]
  for node in reverse 0..@history.versions.size {
    if reached[node] is not none and node != Int(start) {
      versions.push(VersionId.at(@history.versions, node))
    }
  }

  versions
}
