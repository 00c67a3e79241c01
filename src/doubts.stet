// Gathers the doubts about how a version and its ancestors were made, and about their inputs.
import ./ancestry { Ancestry }
import ./contributions { Contribution }
import ./declarations { DeclaredInput }
import ./history { GapId, RunId, Version, VersionId }
import ./inputs { Input }
import ./remains { is_afresh }

pub type Doubt =
  | several_makers(VersionId)
  | unseen_write(VersionId)
  | other_writer(VersionId)
  | changed_in_gap(VersionId, GapId)
  | changed_outside_runs(VersionId)
  | missed_rival(VersionId, GapId)
  | may_keep_contents(VersionId, of: VersionId)
  | may_hold(VersionId, of: VersionId)  // The same, but the earlier contents are traced.
  | interrupted(RunId, GapId)
  | recorded_late(RunId)
  | hidden_process(RunId)
  | unrecorded_pipe(RunId)
  | unseen_read(RunId, VersionId)
  | taken_for_output(RunId, VersionId)
  | covers_nothing(RunId, given: Text)
  | unreadable_input(RunId, given: Text)
  | unwatched_input(RunId, given: Text)

pub data Lineage { versions: List<VersionId>, doubts: Set<Doubt> }

// A version, then all that it may have been derived from, newest first, and the doubts about any of
// them.
pub fn lineage_of(ancestry: Ancestry, start: VersionId) -> Lineage {
  require Int(start) < ancestry.history.versions.size

  // It lists every ancestor, and nothing else.
  claim result.versions.first() == start
  claim every id: VersionId {
    result.versions.has(id)
      == (Int(id) < ancestry.history.versions.size
        and ancestry.descends(Int(start), Int(id), :possible, none))
  }

  // A doubt about any ancestor, or about what its makers read, is a doubt about the result.
  claim every id in result.versions {
    every doubt in own_doubts(ancestry, id) { result.doubts.has(doubt) }
  }

  claim every id in result.versions {
    every part in ancestry.contributions[Int(id)] {
      has_input_doubts(ancestry, result.doubts, start, part.run, part.count)
    }
  }

  claim every id in result.versions { has_declared_doubts(ancestry, result.doubts, id) }

  // So an overlap or a gap shows on everything that comes after it.
  claim every id in result.versions { shows_overlap_and_gap(ancestry, result.doubts, id) }

  versions = ancestry.ancestors(start)
  var doubts = declared_doubts(ancestry, versions)
  spec declared = doubts
  for position, id in versions {
    invariant every doubt in declared { doubts.has(doubt) }
    invariant every done in versions[..position] {
      every doubt in own_doubts(ancestry, done) { doubts.has(doubt) }
    }

    invariant every done in versions[..position] { shows_overlap_and_gap(ancestry, doubts, done) }

    doubts.extend(own_doubts(ancestry, id))
    for (made, _) in ancestry.layers[Int(id)] { doubts.extend(own_doubts(ancestry, made)) }
  }

  counts = inputs_used(ancestry, versions)
  for run: RunId, _ in ancestry.history.runs {
    invariant every doubt in declared { doubts.has(doubt) }
    invariant every done: RunId {
      if Int(done) < run {
        has_input_doubts(ancestry, doubts, start, done, counts[Int(done)])
      }
    }

    add_input_doubts(ancestry, edit doubts, start, run, counts[Int(run)])
  }

  Lineage { versions, doubts }
}

fn declared_doubts(ancestry: Ancestry, versions: [VersionId]) -> Set<Doubt> {
  claim every id in versions { has_declared_doubts(ancestry, result, id) }

  var runs = Set<RunId>(), doubts = Set<Doubt>()
  for at, id in versions {
    invariant every done in versions[..at] {
      Int(done) < ancestry.contributions.size
        and every part in ancestry.contributions[Int(done)] { runs.has(part.run) }
    }

    runs.extend(ancestry.runs_behind(Int(id)))
  }

  for run in runs {
    invariant every done in runs {
      _rest.has(done) or doubts_declarations(ancestry, doubts, done)
    }

    add_declared_doubts(edit doubts, run, ancestry.history.runs[run].launch.declared.inputs)
  }

  doubts
}

spec fn has_declared_doubts(ancestry: Ancestry, doubts: Set<Doubt>, id: VersionId) -> Bool {
  Int(id) < ancestry.contributions.size and every part in ancestry.contributions[Int(id)] {
    doubts_declarations(ancestry, doubts, part.run)
  }
}

spec fn doubts_declarations(ancestry: Ancestry, doubts: Set<Doubt>, id: RunId) -> Bool {
  run = ancestry.history.runs.get(Int(id)) else return false
  every input in run.launch.declared.inputs { is_doubted(doubts, id, input) }
}

// Whether a declared input has a doubt if it covered nothing, or a file that isn't watched.
spec fn is_doubted(doubts: Set<Doubt>, run: RunId, input: DeclaredInput) -> Bool {
  (not input.listing.files.is_empty()
      or doubts.has(:covers_nothing(run, input.given))
      or doubts.has(:unreadable_input(run, input.given)))
    and every file in input.listing.files {
      file.standing != :outside or doubts.has(:unwatched_input(run, input.given))
    }
}

fn add_declared_doubts(edit doubts: Set<Doubt>, run: RunId, inputs: [DeclaredInput]) {
  claim every doubt in old doubts { doubts.has(doubt) }
  claim every input in inputs { is_doubted(doubts, run, input) }

  for input in inputs {
    if not input.listing.unreadable.is_empty() {
      doubts.add(:unreadable_input(run, input.given))
    } else if input.listing.files.is_empty() {
      doubts.add(:covers_nothing(run, input.given))
    }

    if input.listing.files.any(file => file.standing is :outside) {
      doubts.add(:unwatched_input(run, input.given))
    }
  }
}

spec fn shows_overlap_and_gap(ancestry: Ancestry, doubts: Set<Doubt>, id: VersionId) -> Bool {
  version = ancestry.history.versions.get(Int(id)) else return false
  (version.authorship.candidates().size <= 1 or doubts.has(:several_makers(id)))
    and if version.origin is :gap(gap) { doubts.has(:changed_in_gap(id, gap)) }
}

// How many of each run's inputs may have gone into any of these versions.
fn inputs_used(ancestry: Ancestry, versions: [VersionId]) -> List<Size> {
  claim result.size == ancestry.inputs.size
  claim every id in versions {
    Int(id) < ancestry.contributions.size and are_counted(ancestry.contributions[Int(id)], result)
  }

  var counts = List<Size>.filled(ancestry.inputs.size, 0)
  for id in versions {
    for part in ancestry.contributions[Int(id)] {
      counts[Int(part.run)] = max(counts[Int(part.run)], part.count)
    }
  }

  counts
}

spec fn are_counted(parts: [Contribution], counts: [Size]) -> Bool {
  every part in parts {
    Int(part.run) < counts.size and part.count <= counts[Int(part.run)]
  }
}

fn add_input_doubts(
  ancestry: Ancestry,
  edit doubts: Set<Doubt>,
  start: VersionId,
  run: RunId,
  count: Size,
) {
  claim every doubt in old doubts { doubts.has(doubt) }
  claim has_input_doubts(ancestry, doubts, start, run, count)

  for input in ancestry.inputs[Int(run)][..count] {
    if input.role is :output {
      doubts.add(:taken_for_output(run, input.read.version))
    } else if input.read.evidence is :named and input.read.version != start {
      doubts.add(:unseen_read(run, input.read.version))
    }

    // An unreported change has no known time, so the run may have read the new contents.
    if unreported_change(ancestry, input) is some(gap) { doubts.add(:interrupted(run, gap)) }
  }
}

fn unreported_change(ancestry: Ancestry, input: Input) -> GapId? {
  for successor in input.changes.filter_map(change => change.successor()) {
    :gap(gap) = ancestry.history.versions[successor].origin else continue
    if ancestry.history.gaps[gap].cause is :unreported { return gap }
  }

  none
}

// Whether there's a doubt about each of a run's first inputs that wasn't seen, or isn't traced.
spec fn has_input_doubts(
  ancestry: Ancestry,
  doubts: Set<Doubt>,
  start: VersionId,
  run: RunId,
  count: Size,
) -> Bool {
  inputs = ancestry.inputs.get(Int(run)) else return false
  count <= inputs.size and every position in 0..count {
    Input { read, role, .. } = inputs[position]
    if role is :output {
      doubts.has(:taken_for_output(run, read.version))
    } else {
      read.evidence != :named
        or read.version == start
        or doubts.has(:unseen_read(run, read.version))
    }
  }
}

// The doubts about how one version was made, leaving aside those about its inputs.
fn own_doubts(ancestry: Ancestry, id: VersionId) -> List<Doubt> {
  require Int(id) < ancestry.history.versions.size
  spec made = ancestry.history.versions[id]

  // Unless it was there first, it's free of doubt only if it has one maker, which was seen with it
  // or declared it, and was going at every write, and there's no sign of another writer.
  claim if result.is_empty() and made.origin != :already_there {
    ancestry.history.makers(id)[..] is [maker]
      and (made.authorship.was_seen(maker) or made.authorship.declarers.has(maker))
      and made.authorship.throughout.has(maker)
      and not made.authorship.has_second_writer
  }

  claim result.has(:several_makers(id)) == (ancestry.history.makers(id).size > 1)
  claim every gap: GapId {
    result.has(:changed_in_gap(id, gap)) == (made.origin == :gap(gap))
  }

  claim every gap in ancestry.history.missed_rivals(id) { result.has(:missed_rival(id, gap)) }

  // A change in place has a doubt, unless it's known what became of the earlier contents.
  claim if made.overwrote is some(earlier) and not ancestry.history.makers(id).is_empty() {
    result.has(:may_keep_contents(id, earlier))
      or result.has(:may_hold(id, earlier))
      or made.is_appended
      or not made.remakers().is_empty()
      or ancestry.unexplained_bases[Int(id)] == earlier
      or (any run in ancestry.history.makers(id) {
        ancestry.history.versions[earlier].readers.has(run)
      })
      or any witness in made.authorship.witnesses { witness.is_inherited }
  }

  // So does each of its runs that wasn't tracked all the way to its last write.
  claim every part in ancestry.contributions[Int(id)] {
    has_run_doubts(ancestry, result, made, part.run)
  }

  // Each pipe that one of them was given to read is either traced back to a run or doubted.
  claim every part in ancestry.contributions[Int(id)] {
    every pipe in ancestry.history.runs[part.run].launch.input_pipes() {
      not ancestry.history.writers_to(part.run, pipe).is_empty()
        or result.has(:unrecorded_pipe(part.run))
    }
  }

  version = ancestry.history.versions[id]
  makers = ancestry.history.makers(id)
  var doubts = List<Doubt>()
  match (version.origin, makers.size) {
    (:already_there, _) => {}
    (:gap(gap), _) => doubts.push(:changed_in_gap(id, gap))
    (:written, 0) => doubts.push(:changed_outside_runs(id))
    (:written, 1) => if not version.authorship.was_seen(makers[0])
        and not version.authorship.declarers.has(makers[0]) {
      doubts.push(:unseen_write(id))
    } else if not version.authorship.is_attested() or version.authorship.has_second_writer {
      doubts.push(:other_writer(id))
    }
    (:written, _) => doubts.push(:several_makers(id))
  }

  for gap in ancestry.history.missed_rivals(id) { doubts.push(:missed_rival(id, gap)) }

  held = held_versions(ancestry, id)
  for earlier in held { doubts.push(:may_hold(id, earlier)) }

  // The system doesn't report whether a file was emptied, so that takes a `>` or a declaration.
  if version.overwrote is some(earlier) and not makers.is_empty() and not is_afresh(version) {
    if not held.has(earlier) and not is_traced_to(ancestry, id, earlier) {
      doubts.push(:may_keep_contents(id, earlier))
    }
  }

  prove if version.overwrote is some(earlier) and not makers.is_empty() {
    doubts.has(:may_keep_contents(id, earlier))
      or doubts.has(:may_hold(id, earlier))
      or is_afresh(version)
      or is_traced_to(ancestry, id, earlier)
  }

  for part in ancestry.contributions[Int(id)] {
    run = ancestry.history.runs[part.run]
    if run.launch.is_late { doubts.push(:recorded_late(part.run)) }
    if ancestry.history.has_unrecorded_pipe(part.run) { doubts.push(:unrecorded_pipe(part.run)) }
    if run.first_hidden is some(tick) and tick <= version.horizon() {
      doubts.push(:hidden_process(part.run))
    }

    if run.first_blackout is some(gap) and ancestry.history.gaps[gap].tick <= version.last_write {
      doubts.push(:interrupted(part.run, gap))
    }
  }

  doubts
}

// The earlier versions that one may still hold only because nothing shows that it was made afresh.
fn held_versions(ancestry: Ancestry, id: VersionId) -> List<VersionId> {
  var held = ancestry.layers[Int(id)].map(((made, _)) => made)
  held.dedup()
  if ancestry.remains[Int(id)].base is some(base) and not is_traced_to(ancestry, id, base) {
    held.push(base)
  }

  held
}

// Whether there's evidence of what a change did with a file's earlier contents.
fn is_traced_to(ancestry: Ancestry, id: VersionId, earlier: VersionId) -> Bool {
  version = ancestry.history.versions[id]
  (version.is_appended and version.overwrote == earlier)
    or ancestry.history.makers(id).any(run => ancestry.history.versions[earlier].readers.has(run))
    or ancestry.unexplained_bases[Int(id)] == earlier
}

spec fn has_run_doubts(ancestry: Ancestry, doubts: [Doubt], version: Version, id: RunId) -> Bool {
  run = ancestry.history.runs.get(Int(id)) else return false
  (if run.launch.is_late { doubts.has(:recorded_late(id)) })
    and (if run.first_hidden is some(tick) and tick <= version.last_write {
      doubts.has(:hidden_process(id))
    })
    and if run.first_blackout is some(first)
        and ancestry.history.gaps.get(Int(first)) is some(gap) {
          gap.tick > version.last_write or doubts.has(:interrupted(id, first))
        }
}
