// Takes the rounds of observation that the daemon's loop asks for.
import io
import tasks
import unix { Change }
import ./files { Files }
import ./home { Home }
import ./journal { Journal }

pub const round_interval = 5ms

// That's long enough for a file that has just changed to get a reliable stamp.
const settling_rounds = 8

pub type Recorder { journal: Journal, files: Files }

pub fn Recorder.open(home: Home) -> Recorder {
  io.open_to_write(home.marker()).close()
  var journal = Journal.open(home.folder)
  journal.note(:recorder_started)
  files = Files.open(io.real_path(home.folder), home.marker(), edit journal)
  journal.save()
  Recorder { journal, files }
}

pub fn Recorder.wait_for_changes(self) -> List<Change> { @files.wait() }
pub fn Recorder.keep(edit self, take changes: List<Change>) { @files.keep(changes) }
pub fn Recorder.unreachable(self) -> List<Text> { @files.unreachable.keys() }

// Whether rounds are needed even if nothing more happens.
pub fn Recorder.is_busy(self) -> Bool { not @files.is_settled() }

pub fn Recorder.is_synced(self) -> Bool { @journal.is_synced }
pub fn Recorder.sync(edit self) { @journal.sync() }

pub fn Recorder.round(edit self) {
  _ = @files.catch_up(edit @journal)
  @files.finish_round(edit @journal)
  @journal.save()
}

pub data Refusal { why: Text }

pub fn Recorder.watch(edit self, folder: Str) {
  @round()
  @files.add_folder(edit @journal, folder) catch e {
    fail Refusal { why: "{folder} can't be watched: {e.reason}" }
  }

  @settle()
  @sync()
}

pub fn Recorder.unwatch(edit self, folder: Str) {
  if not @journal.history.folders.has(folder) {
    fail Refusal { why: "{folder} isn't one of the watched folders" }
  }

  @settle()
  @files.drop_folder(edit @journal, folder)
  @journal.save()
  @sync()
}

pub fn Recorder.check(edit self, paths: [Text]) {
  @round()
  @files.retry_unreachable(edit @journal)
  for path in paths {
    if @files.covers(@journal.history, path) { @files.examine(path) }
  }

  @settle()
}

pub fn Recorder.stop(edit self) {
  @settle()
  @journal.note(:recorder_stopped)
  @journal.save()
  @sync()
}

fn Recorder.settle(edit self) {
  for _ in 0..settling_rounds {
    @round()
    if @files.is_settled() { return }
    _ = tasks.sleep(round_interval)
  }
}
