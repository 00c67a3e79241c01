// Decides which of a run's reads were inputs, and whether each has changed since.
part replacements, repointings, terms/inputs

import ./changes { Change, ChangeKind }
import ./corrections { Corrections, Excused, Place, places_after_gap_renames }
import ./history { History, Read, RunId, Version, VersionId }
import ./lookups { Destination, Lookups }
import ./remains { Remains }
import ./reruns { Reruns }

// How far a link in an ancestry can be trusted.
pub table Confidence | rank: Int {
  possible           | 0  // There's another explanation that's as good.
  probable           | 1  // It's the only explanation on record, but nobody saw it happen.
  seen               | 2
}

pub data Input {
  read: Read,
  confidence: Confidence,
  role: Role = :source,
  changes: List<Change> = [],
}

pub type Role =
  | source
  | updated  // It was another run's result, which this run may have read and then replaced.
  | output   // It's taken to have been named only so that it would be overwritten.

// Whether it's a link in an ancestry, and can be trusted at least this far.
pub fn Input.counts(self, least: Confidence) -> Bool {
  @role != :output and @confidence.rank >= least.rank
}

// Whether a change to it outdates the run's results, at least this surely. A file that was taken
// for an output may have been an input after all, if it's corrected afterward.
pub fn Input.is_outdated_by(self, change: Change, least: Confidence) -> Bool {
  (@role != :output or change.kind is :corrected_later(_, _))
    and min(@confidence.rank, change.confidence.rank) >= least.rank
}

// The paths at which each run updated a file.
type Updates = Set<(RunId, Text)>

pub fn inputs_by_run(
  history: History,
  lookups: Lookups,
  reruns: Reruns,
  remains: [Remains],
) -> List<List<Input>> {
  // No read is left out, and none is made up.
  claim result.size == history.runs.size
  claim every run, inputs in result { are_judged(history, lookups, run, inputs) }

  var by_run = List<List<Input>>(), updates = Updates(), corrections = Corrections.new()
  for id: RunId, run in history.runs {
    invariant by_run.size == Int(id)

    inputs = run.reads.map(read => {
      Reading { history, lookups, reruns, remains, updates, run: id, read }.judge(edit corrections)
    })

    for input in inputs {
      if input.role is :updated { updates.add((id, input.read.path)) }
    }

    by_run.push(inputs)
  }

  by_run
}

// One of a run's reads, with all that it's judged by.
data Reading {
  history: read History,
  lookups: read Lookups,
  reruns: read Reruns,
  remains: [Remains],     // By version.
  updates: read Updates,  // Those of the earlier runs.
  run: RunId,
  read: read Read,
}

fn Reading.version(self) -> read Version { @history.versions[@read.version] }
fn Reading.makers(self) -> List<RunId> { @history.makers(@read.version) }

fn Reading.may_have_made(self, id: VersionId) -> Bool {
  @history.versions[id].authorship.is_candidate(@run)
}

fn Reading.is_only_maker(self) -> Bool { @may_have_made(@read.version) and @makers() == [@run] }

fn Reading.judge(self, edit corrections: Corrections) -> Input {
  claim result.read == @read and is_fair(@history, @lookups, Int(@run), result)

  // If it has been renamed since, it can be replaced under any of those names.
  paths = @version().names_since(@read.path, @read.earlier_renames)
  replacements = @replacements_at(paths)
  diverted = @names_that_lead_away(paths)
  repointings = @repointings(diverted)

  excused = @excused_after_run()
  rewritten = @rewritten_places(replacements) + @links_written_over(diverted, repointings)
  (confidence, role) = (@confidence(replacements), @role(replacements))
  var changes = @later_writes(excused)
  changes.append(corrections_among(replacements))
  changes.append(repointings)
  changes.append(@changes_after_gap_renames(paths))
  changes.append(@changes_after_run(edit corrections, rewritten, excused))
  Input { read: @read, confidence, role, changes }
}

// A file that was only named is a weaker link if the run may have named it in order to write it.
fn Reading.confidence(self, replacements: [Replacement]) -> Confidence {
  if @read.evidence != :named { return :seen }
  if replacements.any(replacement => @may_be_target(replacement)) { :possible } else { :probable }
}

// What happened under a later name outweighs what happened under an earlier one.
fn Reading.role(self, replacements: [Replacement]) -> Role {
  claim result != :output or @read.evidence is :named

  for replacement in reverse replacements {
    if @role_shown_by(replacement) is some(role) { return role }
  }

  :source
}

// There's one if the version that was read has been written to again, other than by the run.
fn Reading.later_writes(self, excused: Excused?) -> List<Change> {
  claim are_grounded(@history, @lookups, @read, result)
  claim notices_later_write(@history, Int(@run), @read, result)

  if @version().last_write <= @read.first or @made_last_write(excused) { return [] }

  // If the run is a candidate, the later write may well have been its own.
  confidence: Confidence = if @may_have_made(@read.version) { :possible } else { :probable }
  [Change { name: @version().path, kind: :written_again, confidence }]
}

// A write after the run has ended isn't its own, but that's ignored if no later change counts.
fn Reading.made_last_write(self, excused: Excused?) -> Bool {
  is_after_run = @history.runs[@run].ended_before(@version().last_write)
  if @read.evidence is :declared {
    return @read.is_updated and @may_have_made(@read.version) and not is_after_run
  }

  @is_only_maker()
    and @version().authorship.was_seen(@run)
    and (excused is none or not is_after_run)
}

// An input that was renamed in a gap can be replaced under the names that it has had since, too.
fn Reading.changes_after_gap_renames(self, judged_paths: [Text]) -> List<Change> {
  claim every change in result {
    change.kind is :replaced(next)
      and has_been_at(@history, change.name, next)
      and @version().after_gap_rename is not none
  }

  var changes = List<Change>()
  if @version().after_gap_rename is none { return changes }
  for Place { version: renamed, path } in places_after_gap_renames(@history, @read.version) {
    if judged_paths.has(path) { continue }
    successor = @history.successor_at(path, renamed) else continue
    changes.push(Change { name: path, kind: :replaced(successor), confidence: :probable })
  }

  changes
}

// The corrections that have come since the input was rewritten during its run, at those places.
fn Reading.changes_after_run(
  self,
  edit corrections: Corrections,
  rewritten: [Place],
  excused: Excused?,
) -> List<Change> {
  claim every change in result {
    change.kind is :corrected_later(next, _) and has_been_at(@history, change.name, next)
  }

  var changes = List<Change>()
  whose = excused else return changes
  for start in rewritten {
    for Place { version: last, path } in corrections.after(@history, @reruns, start, whose) {
      successor = @history.successor_at(path, last) else panic("a correction has replaced it")
      kind = ChangeKind.corrected_later(successor, rewritten_at: start.path)
      changes.push(Change { name: path, kind, confidence: :possible })
    }
  }

  changes
}

// If an input is rewritten during its run, whose later changes are no correction either. It's none
// if no later change counts, as for a scratch file. A declared input has its own rules.
fn Reading.excused_after_run(self) -> Excused? {
  is_own_work = @may_have_made(@read.version) and @version().authorship.throughout.has(@run)
  match @read.evidence {
    :declared => none
    :open if not is_own_work => :runs_of(@reruns.tool(@run))
    _ if not @read.given_names.is_empty() and (@read.was_there_at_launch or not is_own_work) =>
      :any_run
    else => none
  }
}
