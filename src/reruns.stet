// Tells whether one run does again what an earlier one did.
import ./history { History, Run, RunId }
import ./listings

pub fn is_rerun(history: History, run: RunId, earlier: RunId) -> Bool {
  earlier != run
    and tool_of(history.runs[earlier].launch.command) == tool_of(history.runs[run].launch.command)
}

// The start of a command, such as `python3 plot.py`, by which a rerun is recognized even if its
// options have changed. The script counts too, as it may come after a launcher such as `uv run`.
fn tool_of(command: [Text]) -> List<Text> {
  line = command.join(" ")
  words = line.words().filter(word => not word.starts_with("-"))
  var tool = words.first_items(2).map(word => Text(word))
  if words.first_where(word => is_script(word)) is some(script) { tool.push_unique(Text(script)) }
  tool
}

const script_endings: List<Text> = [
  ".py", ".ipynb", ".r", ".rmd", ".qmd", ".jl", ".m", ".ncl", ".sh", ".pl", ".rb", ".js", ".awk",
  ".sql",
]

fn is_script(word: Str) -> Bool {
  name = word.lower_ascii()
  name.starts_with("./") or script_endings.any(ending => name.ends_with(ending))
}

// What a run was asked to do, in a form that's quick to compare.
pub type Job {
  pub readonly tool: Size,  // It's the same for a run and its reruns.
  line: Size,  // It's the same for the same command and declared inputs in the same folder.
  named: Set<Text> = Set(),  // The files that its own command line gave, or that it declared.
  streams: Set<Text> = Set(),  // Those that it began with open for reading.
  appended: List<Text>,  // The last part of each name that its command only has after `>>`.
}

pub fn jobs_by_run(history: History) -> List<Job> {
  var tools = Map<List<Text>, Size>(), lines = Map<(Text, List<Text>, List<Text>), Size>()
  history.runs.map(run => {
    (command, tool_count, line_count) = (run.launch.command, tools.size, lines.size)
    line = (copy run.launch.folder, copy command, declared_names(run))
    var job = Job {
      tool: tools.get_or_insert(tool_of(command), tool_count),
      line: lines.get_or_insert(line, line_count),
      appended: appended_names(command.join(" ")),
    }

    for read in run.reads {
      if not read.is_from_launch { continue }
      job.named.extend(read.given_names)
      if read.given_names.is_empty() { job.streams.add(read.path) }
    }

    for input in run.launch.declared.inputs {
      for file in input.listing.files {
        if file.standing != :recorded { job.named.add(file.name) }
      }
    }

    job
  })
}

// Its `--in` PATHs, whatever their order and spelling.
fn declared_names(run: Run) -> List<Text> {
  run.launch.declared.inputs
    .filter_map(input => listings.absolute(run.launch.folder, input.given))
    .sorted()
}

// Whether it was given every input that an earlier job was.
pub fn Job.covers(self, earlier: Job) -> Bool {
  (@line == earlier.line or @named.has_all(earlier.named))
    and earlier.streams.all(path => @streams.has(path) or @named.has(path))
}

// `covers` for each run and one of the same tool whose file it wrote over. Those may share
// thousands of inputs and outputs, so they're compared once, and not for each file.
pub fn coverage(history: History, jobs: [Job]) -> Map<(RunId, RunId), Bool> {
  var found = Map<(RunId, RunId), Bool>()
  for version in history.versions {
    earlier = history.versions[version.overwrote else continue]
    for later in version.authorship.running {
      for run in earlier.authorship.running {
        if jobs[Int(later)].tool != jobs[Int(run)].tool or found.has((later, run)) { continue }
        found[(later, run)] = jobs[Int(later)].covers(jobs[Int(run)])
      }
    }
  }

  found
}

// Whether its command has a shell line that appends to a file, as `sh -c 'cat a >> b'` does.
pub fn Job.appends_to(self, path: Str) -> Bool {
  not @appended.is_empty() and @appended.has(last_part(path))
}

fn appended_names(line: Str) -> List<Text> {
  emptied = names_after(">", line.replace(">>", " "))
  names_after(">>", line).filter(name => not emptied.has(name))
}

const word_ends = ascii_set(" \t\n;|&)<>'\"")

fn names_after(sign: Str, line: Str) -> List<Text> {
  line.split_text(sign).list()[1..].filter_map(rest => {
    Text(last_part(try rest.split_in(word_ends).first_where(word => not word.is_empty())))
  })
}

fn last_part(path: Str) -> Str { path.cut_last('/').1 else path }

expect tool_of(["sh", "-c", "sort -n a > b"]) == ["sh", "sort"]
expect tool_of(["python3", "plot.py", "--color", "red"]) == ["python3", "plot.py"]
expect appended_names("sh -c echo h >a; cat x >> a; cat y >>'d/b' 2> /dev/null") == ["b"]
