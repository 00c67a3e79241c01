// What the recorder has noticed. These are the only facts that it keeps, and the history is worked
// out from them. Every path is absolute, and only an alias or a declared name has links in it.
import bytes { Bytes }
import ./declarations { Declarations }
import ./history { RunId, VersionId }
import ./identities { Identity }
import ./moves { Move }
import ./stamps { Stamp }

pub type Observation =
  | recorder_started
  | recorder_stopped
  | folder_added(Text)
  | folder_dropped(Text)
  | run_began(Launch)
  | run_ended(RunId)
  | written(Text)  // The file was created, or written to.
  | closed(Text)   // Someone who had the file open for writing closed it.
  | renamed(from: Text, to: Text)
  | removed(Text)
  | returned(VersionId, Text)  // A file that seemed to be removed was renamed to this.
  | held_for_writing(Text, Holder)
  | read(Text, Holder, ReadEvidence)
  | stamped(Text, Stamp)  // Every change to the file so far is on record, and it looks like this.
  | gap(GapCause)
  | found(Text, Stamp)  // The file looked like this at the end of the latest gap.
  | process_hidden(RunId)  // A sample wasn't allowed to see the files of one of its processes.
  | write_inferred(Text, modified: Moment)  // It has new contents, but no event showed a write.
  | updated(RunId, Text, Stamp)  // A file that the run was updating looked like this as it ended.
  | folder_moved(Move)  // A watched folder is now watched in another place.
  | folder_identified(Text, Identity)  // This is the folder that a watched path leads to.
  | found_renamed(VersionId, Text, Stamp)  // As `found`, but it seems to be that version's file.

// A file is renamed, and a watched folder moves. But journals have always had this name for it.
pub Observation is Bytes { renamed as "moved" }

// Why changes may have gone unobserved.
pub type GapCause =
  | crashed
  | stopped
  | events_lost
  | not_watched(folder: Text)
  | unreachable(folder: Text)
  | unreported
  | run_missed(command: List<Text>, since: Moment)  // It went ahead without being tracked.

// A command that was started through the recorder.
pub data Launch {
  command: List<Text>,
  folder: Text,  // It's empty if the working folder had no path, as when it has been removed.
  leader: Leader,
  input_pipe: Int? = none,  // A pipe is known by its inode.
  output_pipe: Int? = none,
  is_late: Bool = false,  // The command was already going when the recorder heard of it.
  declared: Declarations = Declarations {},
  given_pipes: List<InputPipe> = [],  // Those that its command line gives it to read.
}

// A named pipe isn't open yet, unless the shell has opened it too.
pub data InputPipe { inode: Int, is_open: Bool }

pub fn Launch.input_pipes(self) -> List<InputPipe> {
  claim if @input_pipe is some(inode) { result.has(InputPipe { inode, is_open: true }) }
  claim every pipe in @given_pipes { result.has(pipe) }

  var pipes = copy @given_pipes
  if @input_pipe is some(inode) { pipes.push(InputPipe { inode, is_open: true }) }
  pipes
}

// A run's first process, and the token that marks its descendants.
pub data Leader { pid: Int, start: Int, token: Text }

// A sample either finds a file open, or finds its name on a process's command line. Or the user
// has said that it's an input.
pub type ReadEvidence = open | named | declared

// A process of a run that had a file open.
pub data Holder {
  run: RunId,
  process: Text,
  // The run began with the file. If it's open for writing, it was empty, as after `> file`.
  is_inherited: Bool = false,
  appends: Bool = false,
  alias: Text? = none,  // The name that it was given, made absolute, if that's not the real path.
}
