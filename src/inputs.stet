// Decides which of a run's reads were inputs, and whether each has changed since.
part terms/inputs

import ./changes { Change, ChangeKind }
import ./corrections { Corrections, Excused, Place, places_of_twins }
import ./history { Destination, History, Read, RunId, Version, VersionId }
import ./remains { Remains }
import ./reruns { Reruns }

// How far a link in an ancestry can be trusted.
pub table Confidence | rank: Int {
  possible           | 0  // There's another explanation that's as good.
  probable           | 1  // It's the only explanation on record, but nobody saw it happen.
  seen               | 2
}

pub data Input {
  read: Read,
  confidence: Confidence,
  role: Role = :source,
  changes: List<Change> = [],
}

pub type Role =
  | source
  | updated  // It was another run's result, which this run may have read and then replaced.
  | output   // It's taken to have been named only so that it would be overwritten.

// Whether it's a link in an ancestry, and can be trusted at least this far.
pub fn Input.counts(self, least: Confidence) -> Bool {
  @role != :output and @confidence.rank >= least.rank
}

// Whether a change to it outdates the run's results, at least this surely. A file that was taken
// for an output may have been an input after all, if it's corrected afterward.
pub fn Input.is_outdated_by(self, change: Change, least: Confidence) -> Bool {
  (@role != :output or change.kind is :corrected_later(_, _))
    and min(@confidence.rank, change.confidence.rank) >= least.rank
}

// The paths at which each run updated a file.
type Updates = Set<(RunId, Text)>

pub fn inputs_by_run(history: History, reruns: Reruns, remains: [Remains]) -> List<List<Input>> {
  // No read is left out, and none is made up.
  claim result.size == history.runs.size
  claim every run, inputs in result { are_judged(history, run, inputs) }

  var by_run = List<List<Input>>(), updates = Updates(), corrections = Corrections.new()
  for id: RunId, run in history.runs {
    invariant by_run.size == Int(id)

    inputs =
      run.reads.map(read => judge(history, reruns, remains, updates, edit corrections, id, read))
    for input in inputs {
      if input.role is :updated { updates.add((id, input.read.path)) }
    }

    by_run.push(inputs)
  }

  by_run
}

fn judge(
  history: History,
  reruns: Reruns,
  remains: [Remains],
  updates: Updates,
  edit corrections: Corrections,
  run: RunId,
  read: Read,
) -> Input {
  claim result.read == read and is_fair(history, Int(run), result)

  version = history.versions[read.version]
  makers = history.makers(read.version)
  var input = Input { read, confidence: if read.evidence is :named { :probable } else { :seen } }
  excused = excused_after_run(history, reruns, run, read)
  is_written_after_run = history.runs[run].ended_before(version.last_write)
  is_own = if read.evidence is :declared {
    read.is_updated and makers.has(run) and not is_written_after_run
  } else {
    makers == [run]
      and version.authorship.was_seen(run)
      and (excused is none or not is_written_after_run)
  }

  if version.last_write > read.first and not is_own {
    // If the run is a candidate, the later write may well have been its own.
    confidence: Confidence = if makers.has(run) { :possible } else { :probable }
    input.changes.push(Change { name: version.path, kind: :written_again, confidence })
  }

  // If it has been renamed since, it can be replaced under any of those names.
  paths = version.names_since(read.path, read.earlier_renames)
  renames = version.renames[read.earlier_renames..]
  var rewritten = List<Place>()  // Where it was replaced by a change that's excused.
  for at, path in paths {
    invariant are_grounded(history, read, input.changes)
    invariant at == 0 or notices_corrections(history, Int(run), read, input.changes)
    invariant notices_later_write(history, Int(run), read, input.changes)

    // A scratch file's name may be used again, by this run or another, with no effect on a result.
    may_be_scratch =
      read.was_gone_at_end and makers.has(run) and not renames.any(rename => rename.to == path)
    successor = history.successor_at(path, read.version) else continue

    // The run that this one repeats may have made what the file held before it was added to.
    Remains { repeated, redone, .. } = remains[Int(successor)]
    var originals = makers.filter(earlier => reruns.repeats(run, earlier))
    if originals.is_empty() {
      originals = repeated.filter(earlier => reruns.repeats(run, earlier))
    }

    // Either the run wrote the file itself, or someone changed it while the run was going. Timing
    // alone doesn't settle that, since it would hide a correction that's made during a long run.
    may_be_output = history.makers(successor).has(run)
    is_remade = read.evidence is :named and history.versions[successor].remakers().has(run)
    is_output = may_be_output
      and (was_seen_replacing(history, run, path, successor)
        or is_remade
        or (read.evidence is :named and not originals.is_empty()))
    is_others_result = remains[Int(read.version)].is_result and not makers.has(run)
    if may_be_output and is_others_result and path == version.path { input.role = :updated }

    // A declared input is neither scratch nor an output, whoever changed it.
    if read.evidence is :declared {
      if declared_change(history, run, read, path) is some(change) { input.changes.push(change) }

      continue
    }

    if is_output {
      if read.evidence is :named and path == version.path {
        input.confidence = :possible

        // A rerun is taken to treat the file as the run before it did. With other inputs, it may
        // have added to the file.
        if not originals.is_empty() and not originals.any(earlier => updates.has((earlier, path))) {
          is_rerun = redone.any(earlier => reruns.repeats(run, earlier))
            or (history.versions[successor].overwrote == read.version
              and originals.any(earlier => reruns.covers(run, earlier, version)))
          input.role = if is_rerun { :output } else { :source }
        }
      }

      if is_remade and path == read.path { input.role = :output }
      rewritten.push(Place { version: read.version, path })
      continue
    }

    if makers == [run]
        and (may_be_scratch or (may_be_output and was_reworked(history, run, read, path))) {
      rewritten.push(Place { version: read.version, path })
      continue
    }

    if may_be_output and read.evidence is :named { input.confidence = :possible }
    confidence: Confidence = if may_be_output or may_be_scratch { :possible } else { :seen }
    input.changes.push(Change { name: path, kind: :replaced(successor), confidence })
  }

  // What has happened at the input's own paths has been judged above.
  names = read.names()
  for at, name in names {
    invariant are_grounded(history, read, input.changes)
    invariant notices_corrections(history, Int(run), read, input.changes)
    invariant notices_later_write(history, Int(run), read, input.changes)
    invariant every done in names[..at] {
      notices_name(history, Int(run), read, done, input.changes)
    }

    destination = history.destinations.get(name) else continue
    if paths.has(destination.path) { continue }
    if repointing(history, run, read, name, destination) is some(change) {
      input.changes.push(change)
    } else if destination.path == name and made_at(history, run, name) is some(id) {
      rewritten.push(Place { version: id, path: name })
    }
  }

  later = changes_to_twins(history, read.version, paths)
    + changes_after_run(history, reruns, edit corrections, rewritten, excused)
  prove are_grounded(history, read, later)
  input.changes.append(later)
  input
}

// An input that was renamed in a gap can be replaced under the names that it has had since, too.
fn changes_to_twins(history: History, id: VersionId, judged_paths: [Text]) -> List<Change> {
  claim every change in result {
    change.kind is :replaced(next)
      and has_been_at(history, change.name, next)
      and history.versions[id].twin is not none
  }

  var changes = List<Change>()
  if history.versions[id].twin is none { return changes }
  for Place { version: twin, path } in places_of_twins(history, id) {
    if judged_paths.has(path) { continue }
    successor = history.successor_at(path, twin) else continue
    changes.push(Change { name: path, kind: :replaced(successor), confidence: :probable })
  }

  changes
}

fn changes_after_run(
  history: History,
  reruns: Reruns,
  edit corrections: Corrections,
  rewritten: [Place],
  excused: Excused?,
) -> List<Change> {
  claim every change in result {
    change.kind is :corrected_later(next, _) and has_been_at(history, change.name, next)
  }

  var changes = List<Change>()
  whose = excused else return changes
  for start in rewritten {
    for Place { version: last, path } in corrections.after(history, reruns, start, whose) {
      successor = history.successor_at(path, last) else panic("a correction has replaced it")
      kind = ChangeKind.corrected_later(successor, rewritten_at: start.path)
      changes.push(Change { name: path, kind, confidence: :possible })
    }
  }

  changes
}

// If an input is rewritten during its run, whose later changes are no correction either. It's none
// if nobody's are, as for a scratch file. A declared input has its own rules.
fn excused_after_run(history: History, reruns: Reruns, run: RunId, read: Read) -> Excused? {
  is_own_work = history.makers(read.version).has(run)
    and history.versions[read.version].authorship.throughout.has(run)
  match read.evidence {
    :declared => none
    :open if not is_own_work => :runs_of(reruns.tool(run))
    _ if not read.given_names.is_empty() and (read.was_there_at_launch or not is_own_work) =>
      :any_run
    else => none
  }
}

// Returns none if a declared input has only been put back, or updated by the run and later ones.
fn declared_change(history: History, run: RunId, read: Read, path: Str) -> Change? {
  claim if result is some(change) {
    change.name == path
      and change.kind is :replaced(next)
      and comes_after(history, path, read.version, next)
  }

  claim if path == read.path and is_declared_and_replaced(history, read) { result is not none }
  claim if path == read.path
      and read.evidence is :declared
      and is_corrected(history, Int(run), read) {
    result?.confidence == :seen
  }

  later = versions_after(history, path, read.version)
    .filter(id => not is_put_back(history.versions[read.version], history.versions[id]))
  successor = try later.first()
  may_be_own = history.makers(successor).has(run)

  // If the file was still open at launch, the update is part of the version that was read.
  has_written = may_be_own or history.makers(read.version).has(run)
  if not (read.is_updated and path == read.path and has_written) {
    return Change {
      name: path,
      kind: :replaced(successor),
      confidence: if may_be_own { :possible } else { :seen },
    }
  }

  correction = try later.first_where(id => {
    not history.makers(id).any(maker => history.runs[maker].launch.declared.updated.has(path))
  })

  Change { name: path, kind: :replaced(correction), confidence: :seen }
}

// A file gets a new version if it comes back from outside the watched folders, or moves in a gap.
fn is_put_back(original: Version, later: Version) -> Bool {
  has_arrived = later.fills_vacancy or (later.inferred_date is not none and later.overwrote is none)
  has_arrived
    and (original.stamp, later.stamp) is (some(before), some(after))
    and before.has_same_contents(after)
}

fn versions_after(history: History, path: Str, version: VersionId) -> [VersionId] {
  versions = history.names[path].versions[..]
  position = versions.find_last_where(other => other == version) else panic("it was at that path")
  versions[position + 1..]
}

// Returns none if the name still leads to the input's file, or the run itself put a file over it,
// or it's only the path of a scratch file.
fn repointing(
  history: History,
  run: RunId,
  read: Read,
  name: Str,
  destination: Destination,
) -> Change? {
  is_scratch = read.was_gone_at_end and history.makers(read.version) == [run]
  if is_scratch and read.given_names.is_empty() { return none }
  versions = history.names[read.path].versions
  position = versions.find(read.version) else panic("it was at that path")
  is_same_file = versions[position..].any(
    id => history.versions[id].stamp?.has_same_contents(destination.stamp) == true
  )
  if is_same_file { return none }

  successor = made_at(history, run, destination.path)
  is_own_change = destination.path == name
    and successor is some(id)
    and if read.evidence is :declared {
      read.is_updated
    } else {
      history.versions[id].authorship.was_seen(run)
    }

  if is_own_change { return none }
  confidence: Confidence = if successor is none { :seen } else { :possible }
  Change { name, kind: :repointed(destination.path, successor), confidence }
}

// The first version at a path that a run may have made.
fn made_at(history: History, run: RunId, path: Str) -> VersionId? {
  (try history.names.get(path)).versions.first_where(id => history.makers(id).has(run))
}

// A run that only reads may have a file open for writing too, as SQLite does. So the sighting
// doesn't count if the last write that it covers seems to have been someone else's.
fn was_seen_replacing(history: History, run: RunId, path: Str, successor: VersionId) -> Bool {
  if not history.versions[successor].authorship.was_seen(run) { return false }
  last = history.names[path].versions.last_where(
    id => history.versions[id].authorship.was_seen(run)
  ) else panic("the successor was at that path")
  not history.versions[last].was_closed_by_another
}

// Whether a run that has ended seems to have replaced a file of its own. Either it only named the
// file, as `sed -i` does, or it went on to read the last version, as it would a scratch file's.
fn was_reworked(history: History, run: RunId, read: Read, path: Str) -> Bool {
  latest = history.latest(path) else panic("the file was at that path")
  history.runs[run].ended is not none
    and (read.evidence is :named or history.versions[latest].readers.has(run))
}
