// Builds a history in the words of a story, for the tests of every module.
import system { FileTime }
import ./ancestry { Ancestry }
import ./history { History, RunId, VersionId }
import ./lookups { Lookups }
import ./observations { Holder, Launch, Leader, Observation, ReadEvidence }
import ./staleness { Finding }
import ./stamps { Stamp }

pub const no_leader = Leader { pid: 0, start: 0, token: "" }

pub data Story { history: History = History.new(), lookups: Lookups = Lookups {} }

// A file's stamp after a number of changes that kept its size and its time of modification.
pub fn stamp_after(changes: Int) -> Stamp {
  modified = FileTime.from_seconds(0)
  Stamp { inode: 1, size: 10, modified, changed: FileTime.from_seconds(changes) }
}

pub fn Story.note(edit self, observation: Observation) {
  _ = @history.apply(Moment.epoch(), observation)
  @history.end_batch()
}

pub fn Story.begin(
  edit self,
  command: Str,
  input_pipe: Int? = none,
  output_pipe: Int? = none,
) -> RunId {
  words = command.split(' ').map(word => Text(word))
  @note(:run_began(Launch {
    command: words,
    folder: @history.folders.first() else "/p",
    leader: no_leader,
    input_pipe,
    output_pipe,
  }))

  @history.active.last() else panic("a run has just begun")
}

pub fn Story.end(edit self, run: RunId) { @note(:run_ended(run)) }

// A write that's too quick to be sampled.
pub fn Story.save(edit self, path: Str) {
  @note(:written(path))
  @note(:closed(path))
}

pub fn Story.hold(edit self, run: RunId, path: Str) {
  @note(:held_for_writing(path, Holder { run, process: "tool" }))
}

// A write during which a sample finds the file open.
pub fn Story.save_slowly(edit self, run: RunId, path: Str) {
  @note(:written(path))
  @hold(run, path)
  @save(path)
}

pub fn Story.read(edit self, run: RunId, path: Str, evidence: ReadEvidence = :open) {
  @note(:read(path, Holder { run, process: "tool" }, evidence))
}

pub fn Story.version(self, path: Str) -> VersionId {
  @history.current(path) else panic("the story has no such file")
}

pub fn Story.makers(self, path: Str) -> List<RunId> { @history.makers(@version(path)) }
pub fn Story.ancestry(self) -> Ancestry { Ancestry.of(@history, @lookups) }
pub fn Story.findings(self) -> Map<VersionId, Finding> { staleness.findings(@ancestry()) }
pub fn Story.is_listed(self, path: Str) -> Bool { @findings().has(@version(path)) }

// The paths of all that a file may have been derived from, newest first.
pub fn Story.ancestors(self, path: Str) -> List<Text> {
  @ancestry().ancestors(@version(path))[1..].map(id => @history.versions[id].path)
}

// A whole run, in which every read and the write are sampled.
pub fn Story.derive(edit self, inputs: [Str], output: Str) -> ignorable RunId {
  run = @begin("make {output}")
  for input in inputs { @read(run, input) }
  @save_slowly(run, output)
  @end(run)
  run
}

// Files that were there when the watch began.
pub fn Story.with_sources(paths: [Str]) -> Story {
  var story = Story {}
  story.note(:gap(:not_watched("/p")))
  for path in paths { story.note(:found(path, stamp_after(0))) }
  story
}
