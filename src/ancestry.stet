// Works out what went into each version, and the doubts about that.
part lemmas/ancestry

import ./changes { Change }
import ./contributions { Contribution, contributions_to, has_makers_inputs, is_within }
import ./declarations { DeclaredInput }
import ./drift { Drift, drift_of }
import ./history { GapId, History, RunId, Version, VersionId }
import ./inputs { Confidence, Input, are_judged, inputs_by_run }
import ./lookups { Lookups }
import ./remains { Remains, is_afresh, keeps_contents, remains_by_version }
import ./reruns { Reruns }
import ./spread {
  Steps, has_edge, leads_in, leads_on, leads_to, paths_turn_around, reversed, spread,
}

pub type Doubt =
  | several_makers(VersionId)
  | unseen_write(VersionId)
  | other_writer(VersionId)
  | changed_in_gap(VersionId, GapId)
  | changed_outside_runs(VersionId)
  | missed_rival(VersionId, GapId)
  | may_keep_contents(VersionId, of: VersionId)
  | may_hold(VersionId, of: VersionId)  // The same, but the earlier contents are traced.
  | interrupted(RunId, GapId)
  | recorded_late(RunId)
  | hidden_process(RunId)
  | unrecorded_pipe(RunId)
  | unseen_read(RunId, VersionId)
  | taken_for_output(RunId, VersionId)
  | covers_nothing(RunId, given: Text)
  | unreadable_input(RunId, given: Text)
  | unwatched_input(RunId, given: Text)

// A graph with a node for each version, and after those, a node for each input of each run. An
// input's node leads to its version and to the run's input before it, so a run with many inputs and
// many outputs doesn't need an edge for every pair.
pub type Ancestry {
  pub readonly history: read History,
  pub readonly lookups: read Lookups,
  pub readonly inputs: List<List<Input>>,  // By run.
  pub readonly drifts: List<Drift>,  // By run.
  pub readonly contributions: List<List<Contribution>>,  // By version.
  pub readonly remains: List<Remains>,  // By version.
  pub readonly layers: List<List<(VersionId, Contribution)>>,  // By version, from its remains.
  leftovers: List<List<VersionId>>,  // By version. Its remains hold these, or come from them.
  unexplained_bases: List<VersionId?>,  // By version.
  last_drafts: Map<VersionId, VersionId>,
  first_nodes: List<Size>,  // By run, and then the number of nodes.
}
  claim @inputs.size == @history.runs.size and @contributions.size == @history.versions.size
  claim @unexplained_bases.size == @history.versions.size and @drifts.size == @history.runs.size
  claim @remains.size == @history.versions.size and @layers.size == @history.versions.size
  claim @leftovers.size == @history.versions.size
  claim every ids in @leftovers {
    every id in ids { Int(id) < @history.versions.size }
  }
  claim every base in @unexplained_bases {
    if base is some(id) { Int(id) < @history.versions.size }
  }
  claim are_numbered(@inputs, @first_nodes, from: @history.versions.size)
  claim every inputs in @inputs {
    every input in inputs { Int(input.read.version) < @history.versions.size }
  }
  claim every parts in @contributions {
    every part in parts { is_within(part, @inputs) }
  }
  claim every parts in @layers {
    every layer in parts { is_within(layer.1, @inputs) }
  }

spec fn are_numbered(inputs: [List<Input>], first_nodes: [Size], from: Int) -> Bool {
  first_nodes.size == inputs.size + 1
    and first_nodes[0] == from
    and (every first in first_nodes { first >= from })
    and every run, found in inputs { first_nodes[run + 1] == first_nodes[run] + found.size }
}

// Whether it has all the links that its history calls for.
pub spec fn Ancestry.is_complete(self) -> Bool {
  (every run, inputs in @inputs { are_judged(@history, @lookups, run, inputs) })
    and (every node, version in @history.versions { keeps_contents(@remains, node, version) })
    and (every drift in @drifts { drift.has_no_successor() })
    and (every node, remains in @remains {
      if remains.base is some(base) { @leftovers[node].has(base) }
    })
    and every node, version in @history.versions {
      has_makers_inputs(@history, @contributions[node], @inputs, version)
        and if @history.is_written_across_gap(version) {
          @unexplained_bases[node] == version.gap_base
        }
    }
}

pub fn Ancestry.of(history: History, lookups: Lookups) -> Ancestry {
  claim result.is_complete()
  claim identical(result.history, history)
    and identical(result.lookups, lookups)
    and identical(
      result.inputs,
      inputs_by_run(history, lookups, Reruns.of(history), result.remains),
    )
  claim every node, parts in result.contributions {
    parts == contributions_to(history, result.inputs, history.versions[node])
      and result.unexplained_bases[node] == history.unexplained_base(history.versions[node])
  }

  reruns = Reruns.of(history)
  remains = remains_by_version(history, reruns)
  inputs = inputs_by_run(history, lookups, reruns, remains)
  contributions = history.versions.map(version => contributions_to(history, inputs, version))
  unexplained_bases = history.versions.map(version => history.unexplained_base(version))
  layers = remains.map(left => left.layers.map(layer => {
    part = contributions[Int(layer.version)].first_where(part => part.run == layer.run)
    (layer.version, part else panic("a layer's run contributed to it"))
  }))

  leftovers = List.filled_by(remains.size, node => {
    leftovers_of(history, remains, inputs, remains[node].base, layers[node])
  })

  var first_nodes: List<Size> = [history.versions.size]
  for run, found in inputs { first_nodes.push(first_nodes[run] + found.size) }

  Ancestry {
    history,
    lookups,
    inputs,
    drifts: history.runs.map(run => drift_of(lookups, run)),
    contributions,
    remains,
    layers,
    leftovers,
    unexplained_bases,
    last_drafts: last_drafts_in(history),
    first_nodes,
  }
}

// For each version that a run is known to have made and then replaced, what it left in the end.
fn last_drafts_in(history: History) -> Map<VersionId, VersionId> {
  var found = Map<VersionId, VersionId>()
  for path, name in history.names {
    for at in reverse 1..name.versions.size {
      (id, next) = (name.versions[at - 1], name.versions[at])
      if history.versions[id].path == path
          and history.versions[id].authorship.is_attested()
          and history.makers(id) == history.makers(next) {
        last = found.get(next) else next
        found[id] = last
      }
    }
  }

  found
}

// The node of the version that took a changed input's place. The change doesn't outdate that, or
// anything by way of it.
pub fn Ancestry.replacement(self, change: Change) -> Size? {
  claim @is_version(result) and (result is none or change.successor() is not none)

  successor = try change.successor()
  id = @last_drafts.get(successor) else successor

  // The claims ask this of every conceivable change, so a panic here would make them say nothing.
  if Int(id) < @history.versions.size { Int(id) } else { none }
}

// A version's base, and the results that went into its layers. This leaves out the files that a
// layer's run wrote, since those would bring back the earlier contents that a rerun has replaced.
fn leftovers_of(
  history: History,
  remains: [Remains],
  inputs: [List<Input>],
  base: VersionId?,
  layers: [(VersionId, Contribution)],
) -> List<VersionId> {
  require if base is some(id) { Int(id) < history.versions.size }
  claim every id in result { Int(id) < history.versions.size }
  claim if base is some(id) { result.has(id) }

  var ids = List<VersionId>()
  for (made, part) in layers {
    for input in inputs[Int(part.run)][..part.count] {
      id = input.read.version
      if input.role != :source or not remains[Int(id)].is_result { continue }
      is_same_file = history.versions[made].has_had(history.versions[id].path)
      if not is_same_file and history.makers(id) != [part.run] { ids.push(id) }
    }
  }

  if base is some(id) { ids.push(id) }
  ids
}

// The earlier contents that a version still holds, as far as that can be trusted.
fn Ancestry.kept_contents(self, node: Size, least: Confidence) -> List<Size> {
  require node < @history.versions.size
  claim every other: Size { result.has(other) == @keeps(node, other, least) }

  version = @history.versions[node]
  var kept = List<Size>()
  if version.overwrote is some(earlier) and version.is_appended {
    if least is :possible or version.is_surely_appended() { kept.push(Int(earlier)) }
  }

  if @unexplained_bases[node] is some(base) { kept.push(Int(base)) }
  if least is :possible { kept.append(@leftovers[node].map(id => Size(Int(id)))) }
  kept
}

spec fn Ancestry.keeps(self, child: Size, parent: Size, least: Confidence) -> Bool {
  version = @history.versions.get(child) else return false
  is_appended = if least is :possible { version.is_appended } else { version.is_surely_appended() }
  (is_appended and version.overwrote is some(earlier) and Int(earlier) == parent)
    or (@unexplained_bases[child] is some(base) and Int(base) == parent)
    or (least is :possible and any id in @leftovers[child] { Int(id) == parent })
}

// Whether one version went straight into another, by a link that can be trusted at least this far.
pub spec fn Ancestry.is_made_from(self, child: Size, parent: Size, least: Confidence) -> Bool {
  child < @history.versions.size
    and (@keeps(child, parent, least)
      or any part in @contributions[child] { @brings(part, parent, least) })
}

spec fn Ancestry.brings(self, part: Contribution, version: Size, least: Confidence) -> Bool {
  is_within(part, @inputs)
    and part.confidence.rank >= least.rank
    and any position in 0..part.count {
      @inputs[Int(part.run)][position].counts(least)
        and Int(@inputs[Int(part.run)][position].read.version) == version
    }
}

// The same, in any number of steps, including none. What went into the barrier doesn't count.
pub spec fn Ancestry.descends(
  self,
  child: Size,
  ancestor: Size,
  least: Confidence,
  barrier: Size?,
) -> Bool {
  opaque
  any steps: Steps { @descends_in(child, ancestor, least, steps.count, barrier) }
}

spec fn Ancestry.descends_in(
  self,
  child: Size,
  ancestor: Size,
  least: Confidence,
  steps: Int,
  barrier: Size?,
) -> Bool {
  if steps <= 0 { return child == ancestor }
  any between: Size {
    between != barrier
      and @is_made_from(between, ancestor, least)
      and @descends_in(child, between, least, steps - 1, barrier)
  }
}

// What each node was derived from, by the links that can be trusted at least this far.
pub fn Ancestry.edges(self, least: Confidence) -> List<List<Size>> {
  claim @is_graph(result, least)

  var edges = List<List<Size>>()
  for node in 0..@contributions.size {
    invariant edges.size == node
    invariant every done in 0..node { @are_version_edges(edges[done], done, least) }

    edges.push(@version_edges(node, least))
  }

  for run, inputs in @inputs {
    invariant every node in 0..@contributions.size { @are_version_edges(edges[node], node, least) }

    for position, input in inputs {
      invariant edges.size == @first_nodes[run] + position

      invariant every done in 0..run { @has_input_edges(edges, done, @inputs[done].size, least) }
      invariant @has_input_edges(edges, run, position, least)

      var sources = List<Size>()
      if position > 0 { sources.push(edges.size - 1) }
      if input.counts(least) { sources.push(Int(input.read.version)) }
      edges.push(sources)
    }
  }

  edges
}

fn Ancestry.version_edges(self, node: Size, least: Confidence) -> List<Size> {
  require node < @history.versions.size
  claim @are_version_edges(result, node, least)

  var sources = @kept_contents(node, least)
  for at, part in @contributions[node] {
    invariant every to: Size {
      sources.has(to)
        == (@keeps(node, to, least)
          or any done in @contributions[node][..at] { @enters_at(done, to, least) })
    }

    if part.count > 0 and part.confidence.rank >= least.rank {
      sources.push(@first_nodes[Int(part.run)] + part.count - 1)
    }
  }

  sources
}

// Returns, for each version, one of `suspects` that it may descend from, or none if there's none.
pub fn Ancestry.find_ancestors_among(self, suspects: [Size]) -> List<Size?> {
  proved require every suspect in suspects { suspect < @contributions.size }
  claim result.size >= @contributions.size
  claim every node in 0..@contributions.size {
    match result[node] {
      some(suspect) => suspects.has(suspect) and @descends(node, suspect, :possible, none)
      none => every suspect in suspects { not @descends(node, suspect, :possible, none) }
    }
  }

  edges = @edges(:possible)
  users = reversed(edges)
  prove every node in 0..@contributions.size {
    every suspect in suspects {
      leads_to(users, suspect, node, none) == @descends(node, suspect, :possible, none)
    }
  } by {
    paths_are_descent(self, edges, :possible, node, suspect, none)
    paths_turn_around(edges, users, node, suspect)
  }

  spread(users, suspects)
}

pub data Lineage { versions: List<VersionId>, doubts: Set<Doubt> }

// A version, then all that it may have been derived from, newest first, and the doubts about any of
// them.
pub fn Ancestry.lineage(self, start: VersionId) -> Lineage {
  require Int(start) < @history.versions.size

  // It lists every ancestor, and nothing else.
  claim result.versions.first() == start
  claim every id: VersionId {
    result.versions.has(id)
      == (Int(id) < @history.versions.size and @descends(Int(start), Int(id), :possible, none))
  }

  // A doubt about any ancestor, or about what its makers read, is a doubt about the result.
  claim every id in result.versions {
    every doubt in @own_doubts(id) { result.doubts.has(doubt) }
  }

  claim every id in result.versions {
    every part in @contributions[Int(id)] {
      @has_input_doubts(result.doubts, start, part.run, part.count)
    }
  }

  claim every id in result.versions { @has_declared_doubts(result.doubts, id) }

  // So an overlap or a gap shows on everything that comes after it.
  claim every id in result.versions { @shows_overlap_and_gap(result.doubts, id) }

  versions = @ancestors(start)
  var doubts = @declared_doubts(versions)
  spec declared = doubts
  for position, id in versions {
    invariant every doubt in declared { doubts.has(doubt) }
    invariant every done in versions[..position] {
      every doubt in @own_doubts(done) { doubts.has(doubt) }
    }

    invariant every done in versions[..position] { @shows_overlap_and_gap(doubts, done) }

    doubts.extend(@own_doubts(id))
    for (made, _) in @layers[Int(id)] { doubts.extend(@own_doubts(made)) }
  }

  counts = @inputs_used(versions)
  for run: RunId, _ in @history.runs {
    invariant every doubt in declared { doubts.has(doubt) }
    invariant every done: RunId {
      if Int(done) < run { @has_input_doubts(doubts, start, done, counts[Int(done)]) }
    }

    @add_input_doubts(edit doubts, start, run, counts[Int(run)])
  }

  Lineage { versions, doubts }
}

// The runs that may have gone into a version, or into its layers.
pub fn Ancestry.runs_behind(self, node: Size) -> List<RunId> {
  claim node < @contributions.size and every part in @contributions[node] { result.has(part.run) }

  @contributions[node].map(part => part.run) + @layers[node].map(((_, part)) => part.run)
}

fn Ancestry.declared_doubts(self, versions: [VersionId]) -> Set<Doubt> {
  claim every id in versions { @has_declared_doubts(result, id) }

  var runs = Set<RunId>(), doubts = Set<Doubt>()
  for at, id in versions {
    invariant every done in versions[..at] {
      Int(done) < @contributions.size
        and every part in @contributions[Int(done)] { runs.has(part.run) }
    }

    runs.extend(@runs_behind(Int(id)))
  }

  for run in runs {
    invariant every done in runs { _rest.has(done) or @doubts_declarations(doubts, done) }

    add_declared_doubts(edit doubts, run, @history.runs[run].launch.declared.inputs)
  }

  doubts
}

spec fn Ancestry.has_declared_doubts(self, doubts: Set<Doubt>, id: VersionId) -> Bool {
  Int(id) < @contributions.size
    and every part in @contributions[Int(id)] { @doubts_declarations(doubts, part.run) }
}

spec fn Ancestry.doubts_declarations(self, doubts: Set<Doubt>, id: RunId) -> Bool {
  run = @history.runs.get(Int(id)) else return false
  every input in run.launch.declared.inputs { is_doubted(doubts, id, input) }
}

// Whether a declared input has a doubt if it covered nothing, or a file that isn't watched.
spec fn is_doubted(doubts: Set<Doubt>, run: RunId, input: DeclaredInput) -> Bool {
  (not input.listing.files.is_empty()
      or doubts.has(:covers_nothing(run, input.given))
      or doubts.has(:unreadable_input(run, input.given)))
    and every file in input.listing.files {
      file.standing != :outside or doubts.has(:unwatched_input(run, input.given))
    }
}

fn add_declared_doubts(edit doubts: Set<Doubt>, run: RunId, inputs: [DeclaredInput]) {
  claim every doubt in old doubts { doubts.has(doubt) }
  claim every input in inputs { is_doubted(doubts, run, input) }

  for input in inputs {
    if not input.listing.unreadable.is_empty() {
      doubts.add(:unreadable_input(run, input.given))
    } else if input.listing.files.is_empty() {
      doubts.add(:covers_nothing(run, input.given))
    }

    if input.listing.files.any(file => file.standing is :outside) {
      doubts.add(:unwatched_input(run, input.given))
    }
  }
}

spec fn Ancestry.shows_overlap_and_gap(self, doubts: Set<Doubt>, id: VersionId) -> Bool {
  version = @history.versions.get(Int(id)) else return false
  (version.authorship.candidates().size <= 1 or doubts.has(:several_makers(id)))
    and if version.origin is :gap(gap) { doubts.has(:changed_in_gap(id, gap)) }
}

fn Ancestry.ancestors(self, start: VersionId) -> List<VersionId> {
  require Int(start) < @history.versions.size
  claim result.first() == start
  claim every id: VersionId {
    result.has(id)
      == (Int(id) < @history.versions.size and @descends(Int(start), Int(id), :possible, none))
  }

  edges = @edges(:possible)
  reached = spread(edges, [Int(start)])
  prove every node in 0..@history.versions.size {
    (reached[node] is not none) == @descends(Int(start), node, :possible, none)
  } by {
    paths_are_descent(self, edges, :possible, Int(start), node, none)
  }

  var versions: List<VersionId> = [start]
  for node in reverse 0..@history.versions.size {
    if reached[node] is not none and node != Int(start) {
      versions.push(VersionId.at(@history.versions, node))
    }
  }

  versions
}

// How many of each run's inputs may have gone into any of these versions.
fn Ancestry.inputs_used(self, versions: [VersionId]) -> List<Size> {
  claim result.size == @inputs.size
  claim every id in versions {
    Int(id) < @contributions.size and are_counted(@contributions[Int(id)], result)
  }

  var counts = List<Size>.filled(@inputs.size, 0)
  for id in versions {
    for part in @contributions[Int(id)] {
      counts[Int(part.run)] = max(counts[Int(part.run)], part.count)
    }
  }

  counts
}

spec fn are_counted(parts: [Contribution], counts: [Size]) -> Bool {
  every part in parts {
    Int(part.run) < counts.size and part.count <= counts[Int(part.run)]
  }
}

fn Ancestry.add_input_doubts(
  self,
  edit doubts: Set<Doubt>,
  start: VersionId,
  run: RunId,
  count: Size,
) {
  claim every doubt in old doubts { doubts.has(doubt) }
  claim @has_input_doubts(doubts, start, run, count)

  for input in @inputs[Int(run)][..count] {
    if input.role is :output {
      doubts.add(:taken_for_output(run, input.read.version))
    } else if input.read.evidence is :named and input.read.version != start {
      doubts.add(:unseen_read(run, input.read.version))
    }

    // An unreported change has no known time, so the run may have read the new contents.
    if @unreported_change(input) is some(gap) { doubts.add(:interrupted(run, gap)) }
  }
}

fn Ancestry.unreported_change(self, input: Input) -> GapId? {
  for successor in input.changes.filter_map(change => change.successor()) {
    :gap(gap) = @history.versions[successor].origin else continue
    if @history.gaps[gap].cause is :unreported { return gap }
  }

  none
}

// Whether there's a doubt about each of a run's first inputs that wasn't seen, or isn't traced.
spec fn Ancestry.has_input_doubts(
  self,
  doubts: Set<Doubt>,
  start: VersionId,
  run: RunId,
  count: Size,
) -> Bool {
  inputs = @inputs.get(Int(run)) else return false
  count <= inputs.size and every position in 0..count {
    Input { read, role, .. } = inputs[position]
    if role is :output {
      doubts.has(:taken_for_output(run, read.version))
    } else {
      read.evidence != :named
        or read.version == start
        or doubts.has(:unseen_read(run, read.version))
    }
  }
}

// The doubts about how one version was made, leaving aside those about its inputs.
fn Ancestry.own_doubts(self, id: VersionId) -> List<Doubt> {
  require Int(id) < @history.versions.size
  spec made = @history.versions[id]

  // Unless it was there first, it's free of doubt only if it has one maker, which was seen with it
  // or declared it, and was going at every write, and there's no sign of another writer.
  claim if result.is_empty() and made.origin != :already_there {
    @history.makers(id)[..] is [maker]
      and (made.authorship.was_seen(maker) or made.authorship.declarers.has(maker))
      and made.authorship.throughout.has(maker)
      and not made.authorship.has_second_writer
  }

  claim result.has(:several_makers(id)) == (@history.makers(id).size > 1)
  claim every gap: GapId {
    result.has(:changed_in_gap(id, gap)) == (made.origin == :gap(gap))
  }

  claim every gap in @history.missed_rivals(id) { result.has(:missed_rival(id, gap)) }

  // A change in place has a doubt, unless it's known what became of the earlier contents.
  claim if made.overwrote is some(earlier) and not @history.makers(id).is_empty() {
    result.has(:may_keep_contents(id, earlier))
      or result.has(:may_hold(id, earlier))
      or made.is_appended
      or not made.remakers().is_empty()
      or @unexplained_bases[Int(id)] == earlier
      or (any run in @history.makers(id) { @history.versions[earlier].readers.has(run) })
      or any witness in made.authorship.witnesses { witness.is_inherited }
  }

  // So does each of its runs that wasn't tracked all the way to its last write.
  claim every part in @contributions[Int(id)] { @has_run_doubts(result, made, part.run) }

  // Each pipe that one of them was given to read is either traced back to a run or doubted.
  claim every part in @contributions[Int(id)] {
    every pipe in @history.runs[part.run].launch.input_pipes() {
      not @history.writers_to(part.run, pipe).is_empty() or result.has(:unrecorded_pipe(part.run))
    }
  }

  version = @history.versions[id]
  makers = @history.makers(id)
  var doubts = List<Doubt>()
  match (version.origin, makers.size) {
    (:already_there, _) => {}
    (:gap(gap), _) => doubts.push(:changed_in_gap(id, gap))
    (:written, 0) => doubts.push(:changed_outside_runs(id))
    (:written, 1) => if not version.authorship.was_seen(makers[0])
        and not version.authorship.declarers.has(makers[0]) {
      doubts.push(:unseen_write(id))
    } else if not version.authorship.is_attested() or version.authorship.has_second_writer {
      doubts.push(:other_writer(id))
    }
    (:written, _) => doubts.push(:several_makers(id))
  }

  for gap in @history.missed_rivals(id) { doubts.push(:missed_rival(id, gap)) }

  held = @held_versions(id)
  for earlier in held { doubts.push(:may_hold(id, earlier)) }

  // The system doesn't report whether a file was emptied, so that takes a `>` or a declaration.
  if version.overwrote is some(earlier) and not makers.is_empty() and not is_afresh(version) {
    if not held.has(earlier) and not @is_traced_to(id, earlier) {
      doubts.push(:may_keep_contents(id, earlier))
    }
  }

  prove if version.overwrote is some(earlier) and not makers.is_empty() {
    doubts.has(:may_keep_contents(id, earlier))
      or doubts.has(:may_hold(id, earlier))
      or is_afresh(version)
      or @is_traced_to(id, earlier)
  }

  for part in @contributions[Int(id)] {
    run = @history.runs[part.run]
    if run.launch.is_late { doubts.push(:recorded_late(part.run)) }
    if @history.has_unrecorded_pipe(part.run) { doubts.push(:unrecorded_pipe(part.run)) }
    if run.first_hidden is some(tick) and tick <= version.horizon() {
      doubts.push(:hidden_process(part.run))
    }

    if run.first_blackout is some(gap) and @history.gaps[gap].tick <= version.last_write {
      doubts.push(:interrupted(part.run, gap))
    }
  }

  doubts
}

// The earlier versions that one may still hold only because nothing shows that it was made afresh.
pub fn Ancestry.held_versions(self, id: VersionId) -> List<VersionId> {
  var held = @layers[Int(id)].map(((made, _)) => made)
  held.dedup()
  if @remains[Int(id)].base is some(base) and not @is_traced_to(id, base) { held.push(base) }
  held
}

// Whether there's evidence of what a change did with a file's earlier contents.
fn Ancestry.is_traced_to(self, id: VersionId, earlier: VersionId) -> Bool {
  version = @history.versions[id]
  (version.is_appended and version.overwrote == earlier)
    or @history.makers(id).any(run => @history.versions[earlier].readers.has(run))
    or @unexplained_bases[Int(id)] == earlier
}

spec fn Ancestry.has_run_doubts(self, doubts: [Doubt], version: Version, id: RunId) -> Bool {
  run = @history.runs.get(Int(id)) else return false
  (if run.launch.is_late { doubts.has(:recorded_late(id)) })
    and (if run.first_hidden is some(tick) and tick <= version.last_write {
      doubts.has(:hidden_process(id))
    })
    and if run.first_blackout is some(first) and @history.gaps.get(Int(first)) is some(gap) {
      gap.tick > version.last_write or doubts.has(:interrupted(id, first))
    }
}
