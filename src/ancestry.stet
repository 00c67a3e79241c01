// Works out what went into each version, and the doubts about that.
import ./history { GapId, History, RunId, VersionId }
import ./inputs { Confidence, Input, inputs_by_run }
import ./spread { spread }

// A run whose first `count` inputs may have gone into a version. Those are the ones that it had
// read by the version's last write.
pub data Contribution { run: RunId, count: Size, confidence: Confidence, is_piped: Bool }

pub type Doubt =
  | several_makers(VersionId)
  | unseen_write(VersionId)
  | changed_in_gap(VersionId, GapId)
  | changed_outside_runs(VersionId)
  | missed_rival(VersionId, GapId)
  | may_keep_contents(VersionId, of: VersionId)
  | interrupted(RunId, GapId)
  | recorded_late(RunId)
  | hidden_process(RunId)
  | unseen_read(RunId, VersionId)
  | taken_for_output(RunId, VersionId)

// A graph with a node for each version, and after those, a node for each input of each run. An
// input's node leads to its version and to the run's input before it, so a run with many inputs and
// many outputs doesn't need an edge for every pair.
pub type Ancestry {
  pub readonly history: read History,
  pub readonly inputs: List<List<Input>>,  // By run.
  first_nodes: List<Size>,                 // By run.
}

pub fn Ancestry.of(history: History) -> Ancestry {
  inputs = inputs_by_run(history)
  var first_nodes = List<Size>(), next_node = history.versions.size
  for found in inputs {
    first_nodes.push(next_node)
    next_node += found.size
  }

  Ancestry { history, inputs, first_nodes }
}

// The runs that could have made a version, and then the runs that were piped to those.
pub fn Ancestry.contributions(self, id: VersionId) -> List<Contribution> {
  version = @history.versions[id]
  var runs = version.authorship.candidates()
  maker_count = runs.size
  confidence: Confidence = if maker_count > 1 {
    :possible
  } else if version.authorship.is_witnessed() {
    :seen
  } else {
    :probable
  }

  var position = 0
  while position < runs.size {
    for feeder in @history.feeders(runs[position]) { runs.push_unique(feeder) }
    position += 1
  }

  horizon = version.horizon()
  List.filled_by(runs.size, at => {
    count = @inputs[Int(runs[at])].partition_point(input => input.read.first <= horizon)
    Contribution { run: runs[at], count, confidence, is_piped: at >= maker_count }
  })
}

// What each node was derived from, by the links that can be trusted at least this far.
pub fn Ancestry.edges(self, least: Confidence) -> List<List<Size>> {
  var edges = List<List<Size>>()
  for id: VersionId, version in @history.versions {
    var sources = List<Size>()
    is_appended = if least is :possible {
      version.is_appended
    } else {
      version.is_surely_appended()
    }

    if is_appended and version.overwrote is some(earlier) { sources.push(Int(earlier)) }
    if @history.unexplained_base(id) is some(base) { sources.push(Int(base)) }
    for part in @contributions(id) {
      if part.count > 0 and part.confidence.rank >= least.rank {
        sources.push(@first_nodes[Int(part.run)] + part.count - 1)
      }
    }

    edges.push(sources)
  }

  for inputs in @inputs {
    for position, input in inputs {
      var sources = List<Size>()
      if position > 0 { sources.push(edges.size - 1) }
      if input.counts(least) { sources.push(Int(input.read.version)) }
      edges.push(sources)
    }
  }

  edges
}

pub data Lineage { versions: List<VersionId>, doubts: Set<Doubt> }

// A version, then all that it may have been derived from, newest first, and the doubts about any of
// them.
pub fn Ancestry.lineage(self, start: VersionId) -> Lineage {
  // A doubt about any ancestor is a doubt about the result.
  claim every id in result.versions {
    every doubt in @own_doubts(id) { result.doubts.has(doubt) }
  }

  reached = spread(@edges(:possible), [Int(start)])
  var versions: List<VersionId> = [start]
  for node in reverse 0..@history.versions.size {
    if reached[node] is not none and node != Int(start) {
      versions.push(VersionId.at(@history.versions, node))
    }
  }

  var doubts = Set<Doubt>()
  for position, id in versions {
    invariant every done in versions[..position] {
      every doubt in @own_doubts(done) { doubts.has(doubt) }
    }

    doubts.extend(@own_doubts(id))
  }

  doubts.extend(@unseen_reads(start, reached))
  Lineage { versions, doubts }
}

fn Ancestry.unseen_reads(self, start: VersionId, reached: [Size?]) -> List<Doubt> {
  var doubts = List<Doubt>()
  for run: RunId, _ in @history.runs {
    for position, input in @inputs[Int(run)] {
      if reached[@first_nodes[Int(run)] + position] is none { break }
      if input.role is :output {
        doubts.push(:taken_for_output(run, input.read.version))
      } else if input.read.evidence is :named and input.read.version != start {
        doubts.push(:unseen_read(run, input.read.version))
      }
    }
  }

  doubts
}

// The doubts about how one version was made, leaving aside those about its inputs.
fn Ancestry.own_doubts(self, id: VersionId) -> List<Doubt> {
  version = @history.versions[id]
  makers = @history.makers(id)
  var doubts = List<Doubt>()
  match (version.origin, makers.size) {
    (:already_there, _) => {}
    (:gap(gap), _) => doubts.push(:changed_in_gap(id, gap))
    (:written, 0) => doubts.push(:changed_outside_runs(id))
    (:written, 1) => if not version.authorship.is_witnessed() { doubts.push(:unseen_write(id)) }
    (:written, _) => doubts.push(:several_makers(id))
  }

  for gap in @history.missed_rivals(id) { doubts.push(:missed_rival(id, gap)) }

  // The system doesn't report whether a file was emptied, so only a shell's `>` is taken to do
  // that.
  if version.overwrote is some(earlier) and not version.is_appended {
    is_redirected = version.authorship.witnesses.any(witness => witness.is_inherited)
    is_input = makers.any(run => @history.versions[earlier].readers.has(run))
    if not makers.is_empty() and not is_redirected and not is_input {
      doubts.push(:may_keep_contents(id, earlier))
    }
  }

  for part in @contributions(id) {
    run = @history.runs[part.run]
    if run.launch.is_late { doubts.push(:recorded_late(part.run)) }
    if run.first_hidden is some(tick) and tick <= version.horizon() {
      doubts.push(:hidden_process(part.run))
    }

    if run.first_blackout is some(gap) and @history.gaps[gap].tick <= version.last_write {
      doubts.push(:interrupted(part.run, gap))
    }
  }

  doubts
}
