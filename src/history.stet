// Joins observations into a history of file versions and of the runs that could have made them.
part terms/history

import bytes { Bytes }
import ./authorship { Authorship }
import ./identities { Identity }
import ./moves { Move, has_versions }
import ./observations { GapCause, Holder, InputPipe, Launch, Observation, ReadEvidence }
import ./paths
import ./stamps { Stamp, clock_tick }

pub type RunId = index of History.runs
pub type VersionId = index of History.versions
pub type GapId = index of History.gaps

pub RunId is Bytes
pub VersionId is Bytes

// Counts batches of observations. The order of events comes from this, since the date can jump.
pub type Tick = Int

pub data Run {
  launch: Launch,
  began: Moment,
  ended: Moment? = none,
  first_tick: Tick = 0,
  last_tick: Tick? = none,            // When it ended.
  updates: Map<Text, Stamp> = Map(),  // What the files that it was updating looked like then.
  reads: List<Read> = [],             // In the order that they were first seen.
  declared_at: Tick = 0,              // When its declared inputs were noted.
  first_blackout: GapId? = none,
  first_hidden: Tick? = none,  // When one of its processes first hid its files.
  earlier_moves: Size,  // How many of the moves on record came before it.
  session: Int,  // How often the recorder had started. After a reboot, pipes reuse their inodes.
}

pub fn Run.ended_before(self, tick: Tick) -> Bool { @last_tick is some(last) and last < tick }

pub data Read {
  version: VersionId,
  path: Text,             // The name that it had then.
  earlier_renames: Size,  // How often the version had been renamed by then.
  evidence: ReadEvidence,
  process: Text,
  given_names: List<Text> = [],  // What command lines called it, which may go through links.
  is_from_launch: Bool = false,  // The run began with it, so no sample could have missed it.
  first: Tick,
  last: Tick,
  was_there_at_launch: Bool = false,  // The path has had a file since before the run began.
  was_gone_at_end: Bool = false,      // When the run ended, there was no file at the path.
  is_updated: Bool = false,           // It was declared as an output too.
}

// The names that stand for it. If no command line gave one, that's its path.
pub fn Read.names(self) -> List<Text> {
  if @given_names.is_empty() { [@path] } else { @given_names }
}

fn Read.gains_from(self, evidence: ReadEvidence) -> Bool {
  (@evidence, evidence) is (:named, :open) | (:named | :open, :declared)
}

// The name by which a command line or a declaration gave a file, if that's the evidence.
fn given_name(path: Str, holder: Holder, evidence: ReadEvidence) -> Text? {
  if evidence is :open { none } else { holder.alias else Text(path) }
}

// What a file held from one burst of writing to the next. It stays with a renamed file.
pub data Version {
  path: Text,  // The last name that it had.
  began: Moment,
  last_write: Tick,
  mapped_until: Tick = 0,  // Until then, it may have been written through a mapping, with no event.
  origin: Origin = :written,
  authorship: Authorship = Authorship.nobody(),
  stamp: Stamp? = none,
  inferred_date: Moment? = none,  // Its time of modification, if no event showed it being written.
  overwrote: VersionId? = none,   // What the same file held before, if it was changed in place.
  gap_base: VersionId? = none,    // It was found as this after a gap, and changed in place since.
  fills_vacancy: Bool = false,    // It was found after a gap, at a path that had had no file.
  // A rename in a gap can hide a change, so the file gets a new version. These join the two.
  before_gap_rename: VersionId? = none,
  after_gap_rename: VersionId? = none,
  before_all_gap_renames: VersionId? = none,  // Where a line of such versions begins.
  is_appended: Bool = false,
  was_reopened: Bool = false,           // It was closed, and then written to again.
  was_closed_by_another: Bool = false,  // A witness's process still had it open after its close.
  readers: List<RunId> = [],
  first_reads: List<Tick> = [],  // When each of those began.
  renames: List<Rename> = [],
}

pub type Origin =
  | written
  | already_there  // It's older than the watch on its folder.
  | gap(GapId)

// A stretch of time in which changes may have gone unobserved.
pub data Gap { cause: GapCause, began: Moment?, ended: Moment, tick: Tick, running: List<RunId> }

pub data Rename { from: Text, to: Text, at: Moment, running: List<RunId> = [] }

// The versions that a path has had, oldest first. If the path exists, it has the last of them.
pub data Name {
  versions: List<VersionId> = [],
  exists: Bool = false,
  earlier_runs: Size = 0,  // How many runs had begun when it last came to exist.
  seams: List<Size> = [],  // From each of these positions on, they came with a folder that moved.
}

pub type History {
  pub readonly folders: List<Text> = [],
  pub readonly identities: Map<Text, Identity> = Map(),  // What was last found at each of those.
  pub readonly gaps: List<Gap> = [],
  pub readonly runs: List<Run> = [],
  pub readonly versions: List<Version> = [],
  pub readonly names: Map<Text, Name> = Map(),
  pub readonly active: List<RunId> = [],
  pub readonly moves: List<Move> = [],
  missed_runs: List<GapId> = [],
  unclosed: Set<VersionId> = Set(),
  holders: Map<VersionId, List<Holder>> = Map(),  // Who has each one's file open for writing.
  read_positions: Map<RunId, Map<VersionId, Size>> = Map(),  // For each active run's `reads`.
  pipe_writers: Map<(Int, Int), List<RunId>> = Map(),  // By session and pipe.
  session: Int = 0,
  tick: Tick = 0,
  last_activity: Tick = 0,  // When a run last began, ended or read.
  last_change: Moment? = none,
  was_stopped: Bool = false,
}
  // Whatever is observed later, a version that was only found never gets a maker.
  claim every version in @versions {
    version.origin is :written or version.authorship.running.is_empty()
  }
  claim every id in @unclosed {
    Int(id) < @versions.size and @versions[id].origin is :written
  }
  claim every version in @versions {
    if version.overwrote is some(id) { Int(id) < @versions.size }
  }
  claim every run in @runs { are_in_order(run.reads, @tick) }
  claim every run in @runs {
    every read in run.reads { read.evidence != :declared or read.first <= run.declared_at }
  }

  // This is why `write` can skip an event if no run has done anything since the last.
  claim every version in @versions { is_up_to_date(version, @active, @last_activity, @tick) }
  claim every run, positions in @read_positions {
    Int(run) < @runs.size and are_positions(positions, @runs[run].reads)
  }

pub fn History.new() -> History { History {} }

// The version that's at a path now.
pub fn History.current(self, path: Str) -> VersionId? {
  name = try @names.get(path)
  if name.exists { name.versions.last() } else { none }
}

// The version that's at a path now, or else the one that was there last.
pub fn History.latest(self, path: Str) -> VersionId? { (try @names.get(path)).versions.last() }

// The version that took this one's place at a path. Removing an input doesn't replace it, and
// nor does its own return.
pub fn History.successor_at(self, path: Str, version: VersionId) -> VersionId? {
  claim @names.has(path) and @names[path].versions.has(version)
  claim match result {
    some(next) => @comes_next(path, version, next)
    none => @names[path].versions.last() is some(last)
      and (last == version or @is_gap_rename_of(last, version))
  }

  @versions_after(path, version).first_where(id => not @is_gap_rename_of(id, version))
}

// The versions that a path has had since it last had this one.
pub fn History.versions_after(self, path: Str, version: VersionId) -> [VersionId] {
  versions = @names[path].versions[..]
  position = versions.find_last_where(other => other == version) else panic("it was at that path")
  versions[position + 1..]
}

// Whether a version seems to be an earlier one that was only renamed, in one gap or several.
pub fn History.is_gap_rename_of(self, id: VersionId, of: VersionId) -> Bool {
  later = @versions.get(Int(id)) else return false
  earlier = @versions.get(Int(of)) else return false
  later.before_all_gap_renames is some(first) and first == (earlier.before_all_gap_renames else of)
}

// The paths that exist now in a folder or below it.
pub fn History.files_within(self, folder: Str) -> List<Text> {
  @names.filter_map((path, name) => if name.exists and paths.is_within(path, folder) {
    path
  } else {
    none
  })
}

pub fn History.is_current(self, id: VersionId) -> Bool { @current(@versions[id].path) == id }
pub fn History.is_unclosed(self, id: VersionId) -> Bool { @unclosed.has(id) }
pub fn History.makers(self, id: VersionId) -> List<RunId> { @versions[id].authorship.candidates() }

// The versions that haven't been closed, and that no run is known to be holding.
pub fn History.unattended(self) -> List<VersionId> {
  @unclosed.keys().filter(id => @holders.get(id)?.is_empty() != false)
}

// The unexplained contents that a version was written on top of. A run that was going during the
// gap may have had the file open all along, so what it writes afterward doesn't replace them. But a
// run that began later may have declared that it makes the file afresh.
pub fn History.unexplained_base(self, version: Version) -> VersionId? {
  claim result is none or result == version.gap_base
  claim if @is_written_across_gap(version) { result == version.gap_base }

  base = try version.gap_base
  :gap(gap) = @versions[base].origin else panic("a gap base comes from a gap")
  is_kept = version.authorship.candidates().any(run => @may_span(run, gap))
    and version.remakers().all(run => @may_span(run, gap))
  if is_kept { base } else { none }
}

fn History.may_span(self, run: RunId, gap: GapId) -> Bool {
  @gaps[gap].running.has(run) or @runs[run].launch.is_late
}

// The commands that were going untracked when a version was first written.
pub fn History.missed_rivals(self, id: VersionId) -> List<GapId> {
  Version { origin, began, .. } = @versions[id]
  @missed_runs.filter(gap => {
    origin is :written and @gaps[gap].began is some(since) and since <= began <= @gaps[gap].ended
  })
}

// The runs whose output was piped to this one.
pub fn History.feeders(self, id: RunId) -> List<RunId> {
  claim every pipe in @runs[id].launch.input_pipes() {
    every run in @writers_to(id, pipe) { result.has(run) }
  }

  var runs = Set<RunId>()
  for pipe in @runs[id].launch.input_pipes() { runs.extend(@writers_to(id, pipe)) }
  runs.keys()
}

// A named pipe may be used again, or its inode may, and it holds nothing while it isn't open.
pub fn History.writers_to(self, id: RunId, pipe: InputPipe) -> List<RunId> {
  reader = @runs[id]
  (@pipe_writers.get((reader.session, pipe.inode)) else return []).filter(other => {
    writer = @runs[other]
    (writer.launch.is_late or not reader.ended_before(writer.first_tick))
      and (pipe.is_open or reader.launch.is_late or not writer.ended_before(reader.first_tick))
  })
}

// Whether a run was given a pipe to read that no recorded run writes to.
pub fn History.has_unrecorded_pipe(self, id: RunId) -> Bool {
  @runs[id].launch.input_pipes().any(pipe => @writers_to(id, pipe).is_empty())
}

// If an observation only says that an open file is still being written, or that a run is still
// reading one, returns which file that is, and which run if it's a read.
pub fn History.repeated_by(self, observation: Observation) -> (VersionId, RunId?)? {
  match observation {
    :written(path) => {
      id = try @current(path)
      if @unclosed.has(id) and @versions[id].stamp is none { (id, none) } else { none }
    }
    :read(path, holder, evidence) => {
      id = try @current(path)
      read = @runs[holder.run].reads[try (try @read_positions.get(holder.run)).get(id)]
      is_new_name =
        given_name(path, holder, evidence) is some(name) and not read.given_names.has(name)
      if is_new_name or read.gains_from(evidence) { none } else { (id, holder.run) }
    }
    else => none
  }
}

pub fn History.end_batch(edit self) { @tick += 1 }

// Returns false if the observation changed nothing, so that it needn't be kept.
pub fn History.apply(edit self, at: Moment, observation: Observation) -> Bool {
  // Only a write or a sighting can name a maker, and only a read a reader. The claims of `write`,
  // `hold_for_writing` and `add_read` say whom they name.
  claim observation is :written(_) | :write_inferred(_, _) | :held_for_writing(_, _)
    or @has_no_new_maker(old self)
  claim observation is :read(_, _, _) or @has_no_new_reader(old self)

  // No gap is forgotten, nor that a version came from one. A restart is a gap.
  claim every node, version in old @versions { @versions.get(node)?.origin == version.origin }
  claim if observation is :folder_moved(move) {
    @gaps == (old @gaps).map(gap => move.gap(gap))
  } else {
    (old @gaps).is_prefix_of(@gaps)
  }

  claim if observation is :gap(_)
      or (observation is :recorder_started and not @folders.is_empty()) {
    @gaps.size == (old @gaps).size + 1
  }

  is_news = @change(at, observation)
  if is_news { @last_change = at }
  is_news
}

fn History.change(edit self, at: Moment, observation: Observation) -> Bool {
  match observation {
    :recorder_started => {
      if not @folders.is_empty() {
        @add_gap(at, if @was_stopped { :stopped } else { :crashed })
      }

      @was_stopped = false
      @session += 1
    }
    :recorder_stopped => @was_stopped = true
    :folder_added(folder) => @folders.push_unique(folder)
    :folder_dropped(folder) => {
      @folders.retain(other => other != folder)
      @identities.swap_remove(folder)
    }
    :folder_identified(folder, identity) => return @identities.put(folder, identity) != identity
    :folder_moved(move) => @move_folder(move)
    :run_began(launch) => @begin_run(at, launch)
    :run_ended(run) => @end_run(at, run)
    :written(path) => return @add_write(at, path, none)
    :write_inferred(path, modified) => return @add_write(at, path, modified)
    :closed(path) => return @close(path)
    :renamed(from, to) => {
      if not @rename(at, from, to) { return false }
      @credit_declarers(to)
    }
    :removed(path) => return @remove(path)
    :returned(id, path) => {
      @rename_version(at, id, path)
      @credit_declarers(path)
    }
    :held_for_writing(path, holder) => return @hold_for_writing(path, holder)
    :read(path, holder, evidence) => return @add_read(path, holder, evidence)
    :stamped(path, stamp) => return @set_stamp(path, stamp)
    :gap(cause) => @add_gap(at, cause)
    :found(path, stamp) => return @find(at, path, stamp, none)
    :found_renamed(earlier, path, stamp) => return @find(at, path, stamp, earlier)
    :updated(run, path, stamp) => @runs[run].updates[path] = stamp
    :process_hidden(run) => {
      if @runs[run].first_hidden is not none { return false }
      @runs[run].first_hidden = @tick
    }
  }

  true
}

// Carries a folder's history to its new place, as if it had always been there.
fn History.move_folder(edit self, move: Move) {
  // Each version keeps its number, its makers, its evidence and its stamp, and gains no rename.
  claim @versions.size == (old @versions).size and keeps_explanations(old @versions, @versions)
  claim every at, version in old @versions {
    @versions[at].path == move.path(version.path)
      and @versions[at].renames.size == version.renames.size
  }

  // Each run has read the same versions, with the same evidence.
  claim @runs.size == (old @runs).size
  claim every at, run in old @runs { keeps_reads(run.reads, @runs[at].reads) }

  claim @gaps == (old @gaps).map(gap => move.gap(gap))

  // Every version that a path has had is on record at its new path.
  claim every path, name in old @names { has_versions(@names, move.path(path), name) }

  @moves.push(move)
  @folders = @folders.map(folder => move.path(folder))
  if @identities.swap_remove(move.from) is some(identity) { @identities[move.to] = identity }
  @names = move.names(@names)
  @gaps = @gaps.map(gap => move.gap(gap))
  for edit version in @versions { move.apply_to_version(edit version) }
  for edit run in @runs { move.apply_to_run(edit run) }
}

fn History.begin_run(edit self, at: Moment, launch: Launch) {
  @runs.push(Run {
    launch,
    began: at,
    first_tick: @tick,
    earlier_moves: @moves.size,
    session: @session,
  })

  run = RunId.at(@runs, @runs.size - 1)
  @active.push(run)
  @last_activity = @tick
  if launch.output_pipe is some(pipe) {
    @pipe_writers.get_or_insert((@session, pipe), []).push(run)
  }
}

fn History.end_run(edit self, at: Moment, run: RunId) {
  claim @has_no_new_maker(old self) and @has_no_new_reader(old self)

  @runs[run].ended = at
  @runs[run].last_tick = @tick
  @active.retain(other => other != run)
  for _, edit holders in @holders { holders.retain(holder => holder.run != run) }
  @last_activity = @tick
  @read_positions.swap_remove(run)
  for position in 0..@runs[run].reads.size {
    is_gone = @current(@runs[run].reads[position].path) is none
    @runs[run].reads[position].was_gone_at_end = is_gone
  }
}

fn History.add_read(edit self, path: Str, holder: Holder, evidence: ReadEvidence) -> Bool {
  // The read is on record with this evidence or better, and no other is added.
  claim if @current(path) is some(id) {
    @has_read(holder.run, id, evidence)
      or @has_read(holder.run, id, :declared)
      or (evidence is :named and @has_read(holder.run, id, :open))
  }

  claim every run: RunId, id: VersionId, kind: ReadEvidence {
    if @has_read(run, id, kind) and not (old self).has_read(run, id, kind) {
      run == holder.run and @current(path) == id and kind == evidence
    }
  }

  version = @current(path) else return false
  name = given_name(path, holder, evidence)
  is_updated = @runs[holder.run].launch.declared.updated.has(path)
  edit reads = @runs[holder.run].reads
  edit positions = @read_positions.get_or_insert(holder.run, Map())
  if positions.get(version) is some(position) {
    edit read = reads[position]
    is_stronger = read.gains_from(evidence)
    known_names = read.given_names.size
    if name is some(given) { read.given_names.push_unique(given) }

    // A run's own writes aren't news to it.
    has_it_all = read.last >= @versions[version].last_write
      or @versions[version].authorship.was_seen(holder.run)
    if not is_stronger and has_it_all { return read.given_names.size > known_names }
    if is_stronger { (read.evidence, read.process) = (evidence, holder.process) }
    read.last = @tick
  } else {
    positions[version] = reads.size
    reads.push(Read {
      version,
      path,
      earlier_renames: @versions[version].renames.size,
      evidence,
      process: holder.process,
      given_names: if name is some(given) { [given] } else { [] },
      is_from_launch: holder.is_inherited,
      was_there_at_launch: @names[path].earlier_runs <= Int(holder.run),
      is_updated: evidence is :declared and is_updated,
      first: @tick,
      last: @tick,
    })

    @versions[version].readers.push(holder.run)
    @versions[version].first_reads.push(@tick)
  }

  if evidence is :declared { @runs[holder.run].declared_at = @tick }
  @last_activity = @tick
  true
}

fn History.write(edit self, at: Moment, path: Str) -> Bool {
  // A file that was closed gets a new version, which knows what it overwrote. The old one only goes
  // on if it would be explained just the same, by the timing of a lone run, and nobody has read it.
  claim @current(path) is some(id)
    and Int(id) < @versions.size
    and @versions[id].origin is :written
    and if (old self).current(path) == id and Int(id) < (old @versions).size {
      earlier = (old @versions)[Int(id)]
      earlier.origin is :written
        and ((old @unclosed).has(id)
          or (@active.size == 1
            and earlier.authorship.running == @active
            and earlier.authorship.witnesses.is_empty()
            and earlier.readers.is_empty()))
    } else {
      Int(id) == (old @versions).size and @versions[id].overwrote == (old self).current(path)
    }

  // What changed in a gap is remembered through every write that follows.
  claim if (old self).current(path) is some(id) and (old @versions).get(Int(id)) is some(earlier) {
    @current(path) is some(latest)
      and @versions[latest].gap_base
        == if earlier.origin is :gap(_) { id } else { earlier.gap_base }
  }

  // Every run that's going overlaps this write, and no other is named unless it held the file.
  claim @current(path) is some(id) and every run in @active { @overlaps(id, run) }
  claim every id: VersionId, run: RunId {
    if @overlaps(id, run) != (old self).overlaps(id, run) {
      @overlaps(id, run)
        and @current(path) == id
        and (@active.has(run) or (old self).holds(run, path))
    }
  }

  claim every id: VersionId, run: RunId {
    if @was_sighted(id, run) and not (old self).was_sighted(id, run) {
      @current(path) == id and (old self).holds(run, path)
    }
  }

  before = @current(path)

  // A long write is many events, of which only those that come after some run's activity matter.
  if before is some(id) and @unclosed.has(id) and @versions[id].stamp is none {
    if @versions[id].last_write > @last_activity { return false }
  }

  holders = if before is some(id) { @holders.swap_remove(id) else [] } else { [] }
  var id = if before is some(id) and @write_continues(id) {
    @versions[id].authorship.add_write(@active)
    if not @unclosed.has(id) { @versions[id].was_reopened = true }
    @versions[id].stamp = none
    @versions[id].last_write = @tick
    id
  } else {
    if before is some(closed) { _ = @contest(closed) }
    @add_version(Version {
      path,
      began: at,
      last_write: @tick,
      authorship: Authorship.of_first_write(@active),
      overwrote: before,
      gap_base: if before is some(closed) { @gap_base_of(closed) } else { none },
    })
  }

  @versions[id].add_witnesses(holders)
  if not holders.is_empty() { @holders[id] = holders }
  @unclosed.add(id)
  true
}

fn History.add_write(edit self, at: Moment, path: Str, inferred_date: Moment?) -> Bool {
  before = @current(path)
  if not @write(at, path) { return false }
  id = @current(path) else panic("it has just been written")
  if id != before or @versions[id].inferred_date is not none {
    @versions[id].inferred_date = inferred_date
  }

  @credit_declarers(path)
  true
}

// Notes which of the runs that are going declared a file that has just been written or renamed.
fn History.credit_declarers(edit self, path: Str) {
  // A declaration only counts while its run is going, and for a write that the run overlapped.
  claim @has_no_new_maker(old self)
  claim every id: VersionId, run: RunId {
    if @is_declarer(id, run) and not (old self).is_declarer(id, run) {
      @current(path) == id and @active.has(run) and (old self).overlaps(id, run)
    }
  }

  id = @current(path) else panic("a file has just been put there")
  for run in @active {
    declared = @runs[run].launch.declared
    is_older = @versions[id].inferred_date is some(date) and date < @runs[run].began - clock_tick
    if declared.outputs.covers(path) and not is_older {
      @versions[id].authorship.add_declarer(run, declared.remakes(path))
    }
  }
}

fn History.gap_base_of(self, id: VersionId) -> VersionId? {
  if @versions[id].origin is :gap(_) { id } else { @versions[id].gap_base }
}

// Whether another write belongs to the same version. One does until the file is closed. So that a
// loop of appends is one version, it also does if the new version would be explained just the same.
fn History.write_continues(self, id: VersionId) -> Bool {
  if @unclosed.has(id) { return true }
  Version { authorship, readers, .. } = @versions[id]
  @active.size == 1
    and authorship.running == @active
    and authorship.witnesses.is_empty()
    and readers.is_empty()
}

fn History.close(edit self, path: Str) -> Bool {
  id = @current(path) else return false
  if @unclosed.has(id) and @versions[id].may_be_mapped() { @versions[id].mapped_until = @tick }
  was_held = @holders.swap_remove(id) is not none
  @unclosed.swap_remove(id) or @contest(id) or was_held
}

fn History.hold_for_writing(edit self, path: Str, holder: Holder) -> Bool {
  // A sighting bears only on that run and that file.
  claim every id: VersionId, run: RunId {
    (run == holder.run and @current(path) == id)
      or (@overlaps(id, run) == (old self).overlaps(id, run)
        and @was_sighted(id, run) == (old self).was_sighted(id, run))
  }

  claim every id: VersionId, run: RunId {
    if (old self).overlaps(id, run) { @overlaps(id, run) }
  }

  id = @current(path) else return false
  edit holders = @holders.get_or_insert(id, [])
  if holders.any(other => other.run == holder.run) { return false }
  holders.push(holder)
  if @unclosed.has(id) {
    @versions[id].add_witnesses([holder])
  } else {
    _ = @contest(id)
    if @versions[id].authorship.witnesses.any(witness => witness.process == holder.process) {
      @versions[id].was_closed_by_another = true
    }
  }

  true
}

// The last batch whose samples bear on it. A file that was opened just before the write may not
// have been sampled until just after it.
pub fn Version.horizon(self) -> Tick { max(@last_write + 1, @mapped_until) }

pub fn Version.was_read_by(self, run: RunId, tick: Tick) -> Bool {
  @readers.find(run) is some(position) and @first_reads[position] <= tick
}

pub fn Version.first_path(self) -> Text { @renames.first()?.from else @path }

pub fn Version.has_had(self, path: Str) -> Bool {
  @path == path or @renames.any(rename => rename.from == path)
}

// Which of its renames first brought it to a path, or none if it began there.
pub fn Version.arrival_at(self, path: Str) -> Size? {
  if @first_path() == path { none } else { @renames.find_where(rename => rename.to == path) }
}

// A path that it had, and those that its later renames gave it. Going back to an earlier name
// undoes the renames in between.
pub fn Version.names_since(self, path: Str, earlier_renames: Size) -> List<Text> {
  claim result.first() == path
  claim every name in result {
    name == path or any rename in @renames { rename.to == name }
  }

  var names: List<Text> = [path]
  for rename in @renames[earlier_renames..] {
    match names.find(rename.to) {
      some(earlier) => names.truncate(earlier + 1)
      none => names.push(rename.to)
    }
  }

  names
}

// A file can only be mapped if it's open for reading too.
fn Version.may_be_mapped(self) -> Bool { @readers.any(run => @authorship.was_seen(run)) }

// If it was opened more than once, the time that wasn't seen may have emptied it.
pub fn Version.is_surely_appended(self) -> Bool {
  @is_appended and not @was_reopened and not @authorship.has_second_writer
}

// The runs whose declarations say that it was made afresh, with nothing seen to the contrary.
pub fn Version.remakers(self) -> List<RunId> {
  if @is_appended { [] } else { @authorship.remaking_candidates() }
}

fn Version.add_witnesses(edit self, holders: [Holder]) {
  claim self == Version { ..old self, authorship: @authorship, is_appended: @is_appended }
  claim adds_only(holders, old @authorship, @authorship)

  for holder in holders {
    if @authorship.add_witness(holder) and holder.appends { @is_appended = true }
  }
}

// A closed version's file turns out to be open still, so the close may have been someone else's,
// along with the writes. That's only possible while the run that was seen with it is going.
fn History.contest(edit self, id: VersionId) -> Bool {
  edit authorship = @versions[id].authorship
  if authorship.has_second_writer or not @active.any(run => authorship.was_seen(run)) {
    return false
  }

  authorship.contest()
  true
}

fn History.rename(edit self, at: Moment, from: Str, to: Str) -> Bool {
  // The version goes to the new name, and no other name is affected.
  claim every path: Text {
    @current(path)
      == if (old self).current(from) is some(id) and (path == to or path == from) {
        if path == to { id } else { none }
      } else {
        (old self).current(path)
      }
  }

  claim @versions.size == (old @versions).size and keeps_explanations(old @versions, @versions)
  claim @runs == old @runs

  id = @current(from) else return false
  @names[from].exists = false
  @rename_version(at, id, to)
  true
}

fn History.rename_version(edit self, at: Moment, id: VersionId, to: Str) {
  claim every path: Text {
    @current(path) == if path == to { id } else { (old self).current(path) }
  }

  claim @versions.size == (old @versions).size and keeps_explanations(old @versions, @versions)
  claim @runs == old @runs

  from = replace(edit @versions[id].path, to)
  @versions[id].renames.push(Rename { from, to, at, running: @active })
  @place(id)
}

// Whether the versions that there were are the same, apart from their names.
spec fn keeps_explanations(before: [Version], after: [Version]) -> Bool {
  before.size <= after.size and every at, version in before {
    after[at] == Version { ..version, path: after[at].path, renames: after[at].renames }
  }
}

fn History.remove(edit self, path: Str) -> Bool {
  id = @current(path) else return false
  @forget_writers(id)
  @names[path].exists = false
  true
}

fn History.set_stamp(edit self, path: Str, stamp: Stamp) -> Bool {
  id = @current(path) else return false
  replace(edit @versions[id].stamp, stamp) != stamp
}

// Whether a gap hides everything that happens, and not just one folder or one file.
fn is_blackout(cause: GapCause) -> Bool { cause is :crashed | :stopped | :events_lost }

fn History.add_gap(edit self, at: Moment, cause: GapCause) {
  claim @has_no_new_maker(old self) and @has_no_new_reader(old self)
  claim (old @gaps).is_prefix_of(@gaps) and @gaps.size == (old @gaps).size + 1

  var began = if is_blackout(cause) { @last_change } else { none }
  if cause is :run_missed(_, since) { began = since }
  @gaps.push(Gap { cause, began, ended: at, tick: @tick, running: @active })
  gap = GapId.at(@gaps, @gaps.size - 1)
  if cause is :run_missed(_, _) { @missed_runs.push(gap) }
  if is_blackout(cause) {
    // Any file may have been closed since, and opened by someone else.
    @unclosed.clear()
    @holders.clear()
    for run in @active {
      @runs[run].first_blackout = @runs[run].first_blackout else gap
    }
  }
}

fn History.find(
  edit self,
  at: Moment,
  path: Str,
  stamp: Stamp,
  before_gap_rename: VersionId?,
) -> Bool {
  // The file keeps an old explanation only if it has the very stamp that was recorded with it.
  claim @current(path) is some(id)
    and if Int(id) < (old @versions).size {
      (old @versions)[Int(id)].stamp == stamp
    } else {
      @makers(id).is_empty() and @versions[id].origin != :written
    }

  known = @latest(path)
  if known is some(id) and @versions[id].path == path and @versions[id].stamp == stamp {
    return not replace(edit @names[path].exists, true)
  }

  gap = GapId.at(@gaps, @gaps.size - 1)
  is_first_look =
    known is none and before_gap_rename is none and @gaps[gap].cause is :not_watched(_)
  origin: Origin = if is_first_look { :already_there } else { :gap(gap) }
  fills_vacancy = @current(path) is none and is_blackout(@gaps[gap].cause)
  id = @add_version(Version {
    path,
    began: at,
    last_write: @tick,
    origin,
    fills_vacancy,
    before_gap_rename,
    before_all_gap_renames: before_gap_rename.map(
      earlier => @versions[earlier].before_all_gap_renames else earlier
    ),
  })

  if before_gap_rename is some(earlier) { @versions[earlier].after_gap_rename = id }
  true
}

fn History.add_version(edit self, take version: Version) -> VersionId {
  proved require version.origin is :written or version.authorship.running.is_empty()
  proved require if version.overwrote is some(id) { Int(id) < @versions.size }
  proved require is_up_to_date(version, @active, @last_activity, @tick)

  @versions.push(version)
  id = VersionId.at(@versions, @versions.size - 1)
  @place(id)
  id
}

// Makes a version the current one at its path.
fn History.place(edit self, id: VersionId) {
  if @current(@versions[id].path) is some(displaced) { @forget_writers(displaced) }
  edit name = @names.get_or_insert(@versions[id].path, Name {})
  if name.versions.last() != id { name.versions.push(id) }
  if not name.exists { name.earlier_runs = @runs.size }
  name.exists = true
}

fn History.forget_writers(edit self, id: VersionId) {
  @unclosed.swap_remove(id)
  @holders.swap_remove(id)
}
