// Decides which of a run's reads were inputs, and whether each has changed since.
import ./history { History, Read, RunId, VersionId }

// How far a link in an ancestry can be trusted.
pub table Confidence | rank: Int {
  possible           | 0  // There's another explanation that's as good.
  probable           | 1  // It's the only explanation on record, but nobody saw it happen.
  seen               | 2
}

pub data Input { read: Read, confidence: Confidence, changes: List<Change> = [] }

// What has happened to an input since it was read. `successor` is the version that took its place
// at `path`, or none if the same version was written to again.
pub data Change { path: Text, successor: VersionId?, confidence: Confidence }

pub fn inputs_of(history: History, run: RunId) -> List<Input> {
  history.runs[run].reads.filter_map(read => judge(history, run, read))
}

// Returns none if the file was on the command line because it was an output.
fn judge(history: History, run: RunId, read: Read) -> Input? {
  version = history.versions[read.version]
  makers = history.makers(read.version)
  var input = Input { read, confidence: if read.evidence is :open { :seen } else { :probable } }
  if version.last_write > read.last and makers != [run] {
    input.changes.push(Change { path: version.path, successor: none, confidence: :probable })
  }

  // If it has been renamed since, it can be replaced under either name.
  var paths: List<Str> = [read.path]
  paths.push_unique(version.path)
  for path in paths {
    // A scratch file's name may be used again, by this run or another, with no effect on a result.
    may_be_scratch = read.was_gone_at_end and makers.has(run) and path == read.path
    successor = successor_at(history, path, read.version) else continue
    if is_replaced_by_own_output(history, run, read.version, successor) {
      if read.evidence is :named and path == version.path { return none }
      continue
    }

    if may_be_scratch and makers == [run] { continue }

    // Either the run wrote the file itself, or someone changed it while the run was going.
    may_be_output = history.makers(successor).has(run)
    if may_be_output and read.evidence is :named { input.confidence = :possible }
    confidence: Confidence = if may_be_output or may_be_scratch { :possible } else { :seen }
    input.changes.push(Change { path, successor, confidence })
  }

  input
}

// The version that took this one's place at a path. Removing an input doesn't replace it.
fn successor_at(history: History, path: Str, version: VersionId) -> VersionId? {
  versions = history.names[path].versions
  position = versions.find_last_where(other => other == version) else panic("it was at that path")
  versions.get(position + 1)
}

// Timing alone isn't enough, since it would hide a correction that's made during a long run.
fn is_replaced_by_own_output(
  history: History,
  run: RunId,
  replaced: VersionId,
  successor: VersionId,
) -> Bool {
  if history.versions[successor].authorship.was_seen(run) { return true }
  history.makers(successor).has(run) and history.makers(replaced).any(earlier => {
    earlier != run
      and tool_of(history.runs[earlier].launch.command) == tool_of(history.runs[run].launch.command)
  })
}

// The start of a command, such as `python3 plot.py`, by which a rerun is recognized even if its
// options have changed.
fn tool_of(command: [Text]) -> List<Text> {
  line = command.join(" ")
  line.words().filter(word => not word.starts_with("-")).first_items(2).map(word => Text(word))
}

expect tool_of(["sh", "-c", "sort -n a > b"]) == ["sh", "sort"]
expect tool_of(["python3", "plot.py", "--color", "red"]) == ["python3", "plot.py"]
