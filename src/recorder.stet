// Takes the rounds of observation that the daemon's loop asks for.
import io
import tasks
import unix { Change, Process }
import ./declarations { Declarations }
import ./files { Files }
import ./history { RunId, VersionId }
import ./home { Home }
import ./journal { Journal }
import ./listings { Covered }
import ./observations { Launch, Leader }
import ./procfs { Pid }
import ./protocol { Begin }
import ./sampler { Sample, Sampler }

const round_interval = 5ms

// With many processes, samples are spaced out so that they take no more than a fifth of the time.
const rest_per_sample = 4

// That's long enough for a file that has just changed to get a reliable stamp.
const settling_rounds = 8

pub type Recorder {
  journal: Journal,
  files: Files,
  sampler: Sampler,
  held_elsewhere: Set<VersionId> = Set(),  // These were found open, so a close is sure to come.
  pub readonly pause: Duration = round_interval,  // How long to wait between rounds.
}

pub fn Recorder.open(home: Home) -> Recorder {
  io.open_to_write(home.marker()).close()
  var journal = Journal.open(home.folder)
  journal.note(:recorder_started)
  var sampler = Sampler.new(Process.pid())
  for run in journal.history.active { sampler.track(run, journal.history.runs[run].launch) }

  // A run that's over before the watches begin can't be behind any of their events.
  departed = sampler.ended_runs()
  files = Files.open(io.real_path(home.folder), home.marker(), edit journal)
  for run in departed { journal.note(:run_ended(run)) }
  journal.save()
  Recorder { journal, files, sampler }
}

pub fn Recorder.wait_for_changes(self) -> List<Change> { @files.wait() }
pub fn Recorder.keep(edit self, take changes: List<Change>) { @files.keep(changes) }
pub fn Recorder.unreachable(self) -> List<Text> { @files.unreachable.keys() }

// A write just after a run's end would pass for its declared output. So a round is due at once when
// one of these processes exits.
pub fn Recorder.awaited(self) -> List<Pid> {
  @journal.history.active
    .filter(run => not @journal.history.runs[run].launch.declared.outputs.names.is_empty())
    .filter_map(run => @sampler.eldest(run))
}

// Whether rounds are needed even if nothing more happens.
pub fn Recorder.is_busy(self) -> Bool {
  not @journal.history.active.is_empty() or not @files.is_settled()
}

pub fn Recorder.time_to_next_stamp(self) -> Duration { @files.time_to_next_stamp() }
pub fn Recorder.journal_size(self) -> Size { @journal.size }
pub fn Recorder.is_synced(self) -> Bool { @journal.is_synced }
pub fn Recorder.sync(edit self) { @journal.sync() }

// The sample is taken first, and the events are caught up with afterward. So a run ends only after
// all its writes have been noted, and a read is never put down to a version that it came too late
// for.
pub fn Recorder.round(edit self) {
  began = Clock.monotonic()
  sample = @sampler.sample(@files.inodes)
  @pause = max(round_interval, (Clock.monotonic() - began) * rest_per_sample)

  for run in sample.hidden { @journal.note(:process_hidden(run)) }
  @note_writers(sample)  // These come before the events, which may include the file's close.
  if @files.catch_up(edit @journal) { @note_readers(sample) }
  @files.finish_round(edit @journal)
  for run in sample.ended { @end(run) }
  if not sample.ended.is_empty() { @close_abandoned() }
  @journal.save()
}

fn Recorder.end(edit self, run: RunId) {
  // If such a file isn't watched, this is what tells the run's own update from a later change.
  for path in @journal.history.runs[run].launch.declared.updated.keys() {
    if files.look_at(path) is some(look) { @journal.note(:updated(run, path, look.stamp)) }
  }

  @journal.note(:run_ended(run))
}

// No close is reported for a file that's linked into place, truncated by name or given a new time.
// Its version would take in the next overwrite, so it's closed whenever a run begins or ends.
fn Recorder.close_abandoned(edit self) {
  @held_elsewhere.retain(id => @journal.history.is_unclosed(id))
  suspects = @journal.history.unattended()
    .filter(id => not @held_elsewhere.has(id))
    .filter_map(id => (id, (try @files.inodes.look_at(@journal.history.versions[id].path)).inode))
  if suspects.is_empty() { return }

  abandoned = procfs.without_writers(Set.of(suspects.map(((_, inode)) => inode.number)))
  _ = @files.catch_up(edit @journal)  // One that has only just been closed has writes to be noted.
  for (id, inode) in suspects {
    if not abandoned.has(inode.number) {
      @held_elsewhere.add(id)
    } else if @journal.history.is_unclosed(id) {
      @journal.note(:closed(@journal.history.versions[id].path))
    }
  }

  @files.finish_round(edit @journal)
}

fn Recorder.note_writers(edit self, sample: Sample) {
  for (inode, holder) in sample.writes {
    for path in @files.inodes.paths_of(inode) { @journal.note(:held_for_writing(path, holder)) }
  }
}

fn Recorder.note_readers(edit self, sample: Sample) {
  for (inode, holder, evidence) in sample.reads {
    for path in @files.inodes.paths_of(inode) { @journal.note(:read(path, holder, evidence)) }
  }
}

pub data Refusal { why: Text }

pub fn Recorder.begin(edit self, pid: Pid, request: Begin) {
  // What has happened so far isn't this run's doing, and a run that has just ended doesn't overlap
  // it.
  @files.retry_unreachable(edit @journal)
  @round()
  @close_abandoned()
  @check_declared(request.declared)

  overdue = Process.read_clock(:since_boot) - request.deadline
  seen = procfs.status(pid)
  if overdue > 0 or seen is none {
    launched = Clock.now() - Duration.from_ms(overdue.ceil_div(1_000_000)) - protocol.patience
    @journal.note(:gap(:run_missed(request.command, launched)))
    @journal.save()
  }

  status = seen else fail Refusal { why: "the recorder can't see process {pid}" }
  launch = Launch {
    command: request.command,
    folder: request.folder,
    leader: Leader { pid, start: status.start, token: request.token },
    input_pipe: sampler.pipe_at(pid, 0),
    output_pipe: sampler.pipe_at(pid, 1),
    given_pipes: sampler.given_pipes(pid, request.command),
    is_late: overdue > 0,
    declared: @with_standings(request.declared, is_late: overdue > 0),
  }

  @journal.note(:run_began(launch))
  run = @journal.history.active.last() else panic("a run has just begun")
  @sampler.track(run, launch)
  @note_declared(run, launch.declared)
  if not launch.is_late {
    sample = @sampler.first_sample(run, launch, @files.inodes)
    @note_writers(sample)
    @note_readers(sample)
  }

  @journal.save()
}

// A declared input may have changed with no event, and the run has to be given that new version.
fn Recorder.check_declared(edit self, declared: Declarations) {
  suspects = declared.inputs.flat_map(input => input.listing.files.filter_map(file => {
    is_suspect = not @is_as_listed(file) and @files.covers(@journal.history, file.path())
    if is_suspect { Text(file.path()) } else { none }
  }))

  if not suspects.is_empty() { @check(suspects) }
}

fn Recorder.is_as_listed(self, file: Covered) -> Bool {
  @files.inodes.look_at(file.path())?.stamp.has_same_contents(file.stamp) == true
}

fn Recorder.with_standings(self, take declared: Declarations, is_late: Bool) -> Declarations {
  for edit input in declared.inputs {
    for edit file in input.listing.files {
      if @journal.history.current(file.path()) is none or (is_late and not @is_as_listed(file)) {
        file.standing = if @files.covers(@journal.history, file.path()) {
          :missed
        } else {
          :outside
        }
      }
    }
  }

  declared
}

fn Recorder.note_declared(edit self, run: RunId, declared: Declarations) {
  for input in declared.inputs {
    for file in input.listing.files {
      if file.standing is :recorded { @journal.note(declarations.reading(run, file)) }
    }
  }
}

// If it's a watched folder that has moved, returns where it was.
pub fn Recorder.watch(edit self, folder: Str) -> Text? {
  @round()
  moved_from = @files.add_folder(edit @journal, folder) catch e {
    fail Refusal { why: "{folder} can't be watched: {e.reason}" }
  }

  @settle()
  @sync()
  moved_from
}

pub fn Recorder.unwatch(edit self, folder: Str) {
  if not @journal.history.folders.has(folder) {
    fail Refusal { why: "{folder} isn't one of the watched folders" }
  }

  @settle()
  @files.drop_folder(edit @journal, folder)
  @journal.save()
  @sync()
}

pub fn Recorder.check(edit self, paths: [Text]) {
  @files.hurry()  // A change with no event can only be found by comparing with a stamp.
  @round()
  @files.retry_unreachable(edit @journal)
  for path in paths {
    if @files.covers(@journal.history, path) { @files.examine(path) }
  }

  @settle()
}

pub fn Recorder.stop(edit self) {
  @settle()
  @journal.note(:recorder_stopped)
  @journal.save()
  @sync()
}

// Brings the journal fully up to date, unless files keep changing.
fn Recorder.settle(edit self) {
  for _ in 0..settling_rounds {
    @round()
    @files.hurry()
    if @files.is_settled() { break }
    _ = tasks.sleep(round_interval)
  }

  @journal.release_repeats()
  @journal.save()
}
