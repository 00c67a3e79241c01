// Decides what it means that another version has taken an input's place. The run may have written
// that itself, or someone may have corrected the file.
part of inputs

data Replacement { path: Text, successor: VersionId, verdict: Verdict }

type Verdict =
  | correction(Change)
  | output    // The run is taken to have written the successor.
  | scratch   // The input was the run's own working file.
  | harmless  // A declared input has only been put back, or updated.

fn Reading.replacements_at(self, paths: [Text]) -> List<Replacement> {
  proved require Int(@read.version) < @history.versions.size and paths.first() == @read.path
  claim every replacement in result {
    if replacement.verdict is :correction(change) { is_grounded(@history, @lookups, @read, change) }
  }

  claim begins_with_correction(@history, Int(@run), @read, result)

  var replacements = List<Replacement>()
  for at, path in paths {
    invariant replacements.size <= at
    invariant at == 0 or begins_with_correction(@history, Int(@run), @read, replacements)

    successor = @history.successor_at(path, @read.version) else continue
    replacements.push(Replacement { path, successor, verdict: @verdict(path, successor) })
  }

  replacements
}

fn corrections_among(take replacements: List<Replacement>) -> List<Change> {
  claim every change: Change {
    result.has(change)
      == any replacement in replacements { replacement.verdict == :correction(change) }
  }

  var changes = List<Change>()
  for replacement in take replacements {
    if take replacement.verdict is :correction(change) { changes.push(change) }
  }

  changes
}

// Where the input was replaced by a change that's excused. A later one may still be a correction.
fn Reading.rewritten_places(self, replacements: [Replacement]) -> List<Place> {
  replacements.filter_map(replacement => match replacement.verdict {
    :output | :scratch => Place { version: @read.version, path: replacement.path }
    :correction(_) | :harmless => none
  })
}

fn Reading.verdict(self, path: Str, successor: VersionId) -> Verdict {
  // A declared input is neither scratch nor an output, whoever changed it.
  if @read.evidence is :declared {
    return :correction(@declared_change(path) else return :harmless)
  }

  if @is_output(path, successor) { return :output }
  if @is_scratch(path, successor) { return :scratch }

  may_be_own = @may_have_made(successor) or @may_be_discarded(path)
  confidence: Confidence = if may_be_own { :possible } else { :seen }
  :correction(Change { name: path, kind: :replaced(successor), confidence })
}

// Either the run wrote the successor itself, or someone changed the file while the run was going.
// Timing alone doesn't settle that, since it would hide a correction that's made during a long run.
fn Reading.is_output(self, path: Str, successor: VersionId) -> Bool {
  @may_have_made(successor)
    and (@was_seen_replacing(path, successor)
      or @is_remade(successor)
      or (@read.evidence is :named and not @repeated_runs(successor).is_empty()))
}

// A run that only reads may have a file open for writing too, as SQLite does. So the sighting
// doesn't count if the last write that it covers seems to have been someone else's.
fn Reading.was_seen_replacing(self, path: Str, successor: VersionId) -> Bool {
  if not @history.versions[successor].authorship.was_seen(@run) { return false }
  last = @history.names[path].versions.last_where(
    id => @history.versions[id].authorship.was_seen(@run)
  ) else panic("the successor was at that path")
  not @history.versions[last].was_closed_by_another
}

// Whether the run only named the file, and made it afresh by `--out`.
fn Reading.is_remade(self, successor: VersionId) -> Bool {
  @read.evidence is :named and @history.versions[successor].remakers().has(@run)
}

// The earlier runs of the same tool that made the input, or else made what the file held before it
// was added to.
fn Reading.repeated_runs(self, successor: VersionId) -> List<RunId> {
  makers = @makers().filter(earlier => @reruns.repeats(@run, earlier))
  if not makers.is_empty() { return makers }
  @remains[Int(successor)].repeated.filter(earlier => @reruns.repeats(@run, earlier))
}

// A scratch file's name may be used again, by this run or another, with no effect on a result.
fn Reading.is_scratch(self, path: Str, successor: VersionId) -> Bool {
  @is_only_maker()
    and (@may_be_discarded(path) or (@may_have_made(successor) and @was_reworked(path)))
}

// Whether the run may have made the input, and it was gone from this path when the run ended.
fn Reading.may_be_discarded(self, path: Str) -> Bool {
  @read.was_gone_at_end
    and @may_have_made(@read.version)
    and not @version().renames[@read.earlier_renames..].any(rename => rename.to == path)
}

// Whether a run that has ended seems to have replaced a file of its own. Either it only named the
// file, as `sed -i` does, or it went on to read the last version, as it would a scratch file's.
fn Reading.was_reworked(self, path: Str) -> Bool {
  latest = @history.latest(path) else panic("the file was at that path")
  @history.runs[@run].ended is not none
    and (@read.evidence is :named or @history.versions[latest].readers.has(@run))
}

// Whether the run may have had the file as the place to write to, and not as something to read.
fn Reading.may_be_target(self, replacement: Replacement) -> Bool {
  match replacement.verdict {
    :output => replacement.path == @version().path
    :correction(_) => @may_have_made(replacement.successor)
    :scratch | :harmless => false
  }
}

// Returns none if the replacement says nothing about what the input was to the run.
fn Reading.role_shown_by(self, replacement: Replacement) -> Role? {
  claim result != :output or @read.evidence is :named

  Replacement { path, successor, .. } = replacement
  if path == @read.path and @is_remade(successor) { return :output }
  if path != @version().path or not @may_have_made(successor) { return none }

  // A rerun is taken to treat the file as the run before it did.
  repeated = if @read.evidence is :named { @repeated_runs(successor) } else { [] }
  if not repeated.is_empty() and not repeated.any(earlier => @updates.has((earlier, path))) {
    return if @writes_again_unread(successor, repeated) { :output } else { :source }
  }

  is_others_result = @remains[Int(@read.version)].is_result and not @may_have_made(@read.version)
  if is_others_result { :updated } else { none }
}

// Whether a run that repeats others is taken to have written a file that it named without reading
// it. With other inputs than theirs, it may have read the file to add to it.
//
// `Rewrite.is_rerun` asks something else, which is whether the earlier work is gone from the file.
// Its yes, in `redone`, settles this too. But it says no if either run shows an append, and isn't
// asked about a file that's made afresh, and neither of those is a sign of reading. So after a
// write in place the same inputs are enough, as the file's remains keep whatever wasn't replaced.
fn Reading.writes_again_unread(self, successor: VersionId, repeated: [RunId]) -> Bool {
  @remains[Int(successor)].redone.any(earlier => @reruns.repeats(@run, earlier))
    or (@history.versions[successor].overwrote == @read.version
      and repeated.any(earlier => @reruns.covers(@run, earlier, @version())))
}

// Returns none if a declared input has only been put back, or updated by the run and later ones.
fn Reading.declared_change(self, path: Str) -> Change? {
  claim if result is some(change) {
    change.name == path
      and change.kind is :replaced(next)
      and comes_after(@history, path, @read.version, next)
  }

  claim if path == @read.path and is_declared_and_replaced(@history, @read) { result is not none }
  claim if path == @read.path
      and @read.evidence is :declared
      and is_corrected(@history, Int(@run), @read) {
    result?.confidence == :seen
  }

  later = newer_contents(@history, path, @read.version)
  successor = try later.first()
  may_be_own = @may_have_made(successor)

  // If the file was still open at launch, the update is part of the version that was read.
  has_written = may_be_own or @may_have_made(@read.version)
  if not (@read.is_updated and path == @read.path and has_written) {
    confidence: Confidence = if may_be_own { :possible } else { :seen }
    return Change { name: path, kind: :replaced(successor), confidence }
  }

  correction = try later.first_where(id => {
    not @history.makers(id).any(maker => @history.runs[maker].launch.declared.updated.has(path))
  })

  Change { name: path, kind: :replaced(correction), confidence: :seen }
}

// The versions that have come after one at a path, apart from any that's the same file put back.
fn newer_contents(history: History, path: Str, earlier: VersionId) -> List<VersionId> {
  history.versions_after(path, earlier)
    .filter(id => not is_put_back(history.versions[earlier], history.versions[id]))
}

// A file gets a new version if it comes back from outside the watched folders, or is renamed in a
// gap.
fn is_put_back(earlier: Version, later: Version) -> Bool {
  has_arrived = later.fills_vacancy or (later.inferred_date is not none and later.overwrote is none)
  has_arrived
    and (earlier.stamp, later.stamp) is (some(before), some(after))
    and before.has_same_contents(after)
}
