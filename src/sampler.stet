// Looks in /proc for the watched files that each run has open, or has on a command line.
import ./families { Families, Member }
import ./history { RunId }
import ./inodes { Inode, Inodes }
import ./observations { Holder, InputPipe, Launch, ReadEvidence }
import ./paths
import ./procfs { Pid }
import ./separators { around_inputs }

pub data Sample {
  writes: List<(Inode, Holder)> = [],
  reads: List<(Inode, Holder, ReadEvidence)> = [],
  hidden: List<RunId> = [],  // These have a process whose files can't be seen.
  ended: List<RunId> = [],
}

pub type Sampler { families: Families, command_lines: Map<Pid, List<Text>> = Map() }

pub fn Sampler.new(own_pid: Pid) -> Sampler { Sampler { families: Families.new(own_pid) } }

// Tracks a run from now on. That may be one that began before the recorder was restarted.
pub fn Sampler.track(edit self, run: RunId, launch: Launch) { @families.add(run, launch.leader) }

// Returns the runs that have no process left, and stops tracking them.
pub fn Sampler.ended_runs(edit self) -> List<RunId> { @families.refresh() }

// A process that has to exit before the run can end.
pub fn Sampler.eldest(self, run: RunId) -> Pid? {
  ages = @families.members.filter_map((pid, member) => {
    if member.run == run and not member.is_unlisted { (member.status.start, pid) } else { none }
  })

  (try ages.min()).1
}

// The launcher is waiting for the recorder, so this sample misses nothing that the shell opened.
pub fn Sampler.first_sample(edit self, run: RunId, launch: Launch, watched: Inodes) -> Sample {
  pid = launch.leader.pid
  program = launch.command.first() else panic("a command has a program")
  holder = Holder {
    run,
    process: label(program.cut_last('/').1 else program, pid),
    is_inherited: true,
  }

  var sample = Sample {}
  sample.add_descriptors(pid, holder, watched)
  sample.add_names(pid, holder, launch.command, watched)
  @command_lines[pid] = procfs.command_line(pid)
  sample
}

pub fn Sampler.sample(edit self, watched: Inodes) -> Sample {
  var sample = Sample { ended: @ended_runs() }
  var lines = Map<Pid, List<Text>>()
  for pid, Member { run, status, is_unlisted } in @families.members {
    if is_unlisted { sample.hidden.push(run) }
    holder = Holder { run, process: label(status.name, pid) }
    sample.add_descriptors(pid, holder, watched)

    // Names count once, as a program starts. A child has its parent's line until it starts one.
    line = procfs.command_line(pid)
    if (@command_lines.get(pid) else @command_lines.get(status.parent)) != line {
      sample.add_names(pid, holder, line, watched)
    }

    lines[pid] = line
  }

  @command_lines = lines
  sample
}

fn label(name: Str, pid: Pid) -> Text { "{name} (pid {pid})" }

fn Sample.add_descriptors(edit self, pid: Pid, holder: Holder, watched: Inodes) {
  files = procfs.open_files(pid)
  if files.are_hidden { @hidden.push(holder.run) }
  for (descriptor, file) in files.by_descriptor {
    inode = Inode.of(file)
    if not watched.has(inode) { continue }
    mode = procfs.open_mode(pid, descriptor, inode.number) else continue
    if mode.writes {
      // What's in the file before the run begins is someone else's work.
      is_inherited = holder.is_inherited and file.size == 0
      @writes.push((inode, Holder { ..holder, is_inherited, appends: mode.appends }))
    }

    if mode.reads { @reads.push((inode, holder, :open)) }
  }
}

fn Sample.add_names(edit self, pid: Pid, holder: Holder, line: [Text], watched: Inodes) {
  folder = procfs.working_folder(pid)
  for name in possible_names(line) {
    inode = Inode.of(procfs.named_file(pid, name) else continue)
    if not watched.has(inode) { continue }
    alias = alias_of(folder, name, watched.paths_of(inode))
    @reads.push((inode, Holder { ..holder, alias }, :named))
  }
}

// A name made absolute, unless that's one of the file's real paths.
fn alias_of(folder: Str?, name: Str, real_paths: [Text]) -> Text? {
  path = paths.resolve(if name.starts_with("/") { "/" } else { try folder }, name)
  if real_paths.has(path) { none } else { path }
}

// Each argument, and each word inside one, as in `--in=a.csv` or `sh -c 'sort a.csv'`. A word after
// `>` is an output, and a program with no slash in its name comes from PATH.
pub fn possible_names(line: [Text]) -> Set<Text> {
  var names = Set<Text>()
  for position, argument in line {
    if position == 0 and not argument.contains("/") { continue }
    names.add(argument)
    var is_output = false
    for word in argument.replace(">>", " ").replace(">", " > ").split_in(around_inputs) {
      if word.is_empty() { continue }
      if not is_output and word != ">" { names.add(word) }
      is_output = word == ">"
    }
  }

  names
}

// The inode of the pipe that's a process's standard input or output, if it's a pipe.
pub fn pipe_at(pid: Pid, descriptor: Int) -> Int? {
  file = try procfs.opened_file(pid, descriptor)
  if file.kind is :pipe { file.inode } else { none }
}

// The pipes that a command line names, apart from those that the process only has open for writing.
pub fn given_pipes(pid: Pid, line: [Text]) -> List<InputPipe> {
  var pipes = List<InputPipe>()
  for name in possible_names(line) {
    file = procfs.named_pipe(pid, name) else continue
    modes = procfs.open_files(pid).by_descriptor.filter_map(((descriptor, other)) => {
      if other.is_same_file(file) { procfs.open_mode(pid, descriptor, file.inode) } else { none }
    })

    if modes.is_empty() or modes.any(mode => mode.reads) {
      pipes.push_unique(InputPipe { inode: file.inode, is_open: not modes.is_empty() })
    }
  }

  pipes
}

expect possible_names(["./plot", "a b", "--in=c"]).keys()
  == ["./plot", "a b", "a", "b", "--in=c", "--in", "c"]

expect possible_names(["sh", "sort<a >b;cat c>> d"]).keys()[1..] == ["sort", "a", "cat", "c", "d"]
