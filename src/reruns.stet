// Tells whether one run does again what an earlier one did.
import ./history { History, Read, Run, RunId, Version }
import ./listings
import ./paths { last_part }
import ./separators { after_redirection }

pub type Reruns {
  history: read History,
  jobs: List<Job>,  // By run.
  // For each run and one of the same tool whose file it replaced. Those may share thousands of
  // inputs and outputs, so they're compared once, and not for each file.
  shortfalls: Map<(RunId, RunId), Shortfall> = Map(),
}

// Which of an earlier run's inputs a later one wasn't given.
type Shortfall = nothing | only(path: Text) | several

pub fn Reruns.of(history: History) -> Reruns {
  var reruns = Reruns { history, jobs: jobs_by_run(history) }
  for _, name in history.names {
    for at in 1..name.versions.size {
      for later in history.versions[name.versions[at]].authorship.running {
        for earlier in history.versions[name.versions[at - 1]].authorship.running {
          if reruns.repeats(later, earlier) and not reruns.shortfalls.has((later, earlier)) {
            reruns.shortfalls[(later, earlier)] = reruns.shortfall(later, earlier)
          }
        }
      }
    }
  }

  reruns
}

pub fn Reruns.tool(self, run: RunId) -> Size { @jobs[Int(run)].tool }

// Whether they're two runs of one tool, whatever their options and inputs.
pub fn Reruns.repeats(self, later: RunId, earlier: RunId) -> Bool {
  later != earlier and @tool(later) == @tool(earlier)
}

// Whether a run was given every input that an earlier one was, apart from a file that that made.
pub fn Reruns.covers(self, later: RunId, earlier: RunId, made: Version) -> Bool {
  match @shortfalls.get((later, earlier)) else @shortfall(later, earlier) {
    :nothing => true
    :only(path) => made.has_had(path)
    :several => false
  }
}

fn Reruns.shortfall(self, later: RunId, earlier: RunId) -> Shortfall {
  (job, run) = (@jobs[Int(later)], @history.runs[earlier])
  is_same_line = job.line == @jobs[Int(earlier)].line
  var shortfall = Shortfall.nothing, declared_again = Set<Text>()
  for input in run.launch.declared.inputs {
    if is_same_line { break }
    is_given =
      listings.absolute(run.launch.folder, input.given) is some(name) and job.declared.has(name)
    for file in input.listing.files {
      if is_given {
        declared_again.add(file.name)
      } else if file.standing != :recorded and not job.given.has(file.name) {
        return :several  // It isn't on record, so it can't be the file that was made.
      }
    }
  }

  for read in run.reads {
    is_output = read.evidence is :named and run.launch.declared.remakes(read.path)
    if not read.is_from_launch or is_output or job.has_input(@history, read) { continue }
    if read.given_names.any(name => is_same_line or declared_again.has(name)) { continue }
    if shortfall is not :nothing { return :several }
    shortfall = :only(read.path)
  }

  shortfall
}

// Whether a run's command has a shell line that appends to a file, as `sh -c 'cat a >> b'` does.
pub fn Reruns.appends_to(self, run: RunId, path: Str) -> Bool {
  appended = @jobs[Int(run)].appended[..]
  not appended.is_empty() and appended.has(last_part(path))
}

// The start of a command, such as `python3 plot.py`, by which a rerun is recognized even if its
// options have changed. The script counts too, as it may come after a launcher such as `uv run`.
// Only spaces end these words, so that an option is left out whole, with any `=value`.
fn tool_of(command: [Text]) -> List<Text> {
  line = command.join(" ")
  words = line.words().filter(word => not word.starts_with("-"))
  var tool = words.first_items(2).map(word => Text(word))
  if words.first_where(word => is_script(word)) is some(script) { tool.push_unique(Text(script)) }
  tool
}

const script_endings: List<Text> = [
  ".py", ".ipynb", ".r", ".rmd", ".qmd", ".jl", ".m", ".ncl", ".sh", ".pl", ".rb", ".js", ".awk",
  ".sql",
]

fn is_script(word: Str) -> Bool {
  name = word.lower_ascii()
  name.starts_with("./") or script_endings.any(ending => name.ends_with(ending))
}

// What a run was asked to do, in a form that's quick to compare.
data Job {
  tool: Size,  // It's the same for a run and its reruns.
  line: Size,  // It's the same for the same command and declared inputs in the same folder.
  declared: Set<Text>,
  // The names and paths of the files that it named, declared or had open.
  given: Set<Text> = Set(),
  appended: List<Text>,  // The last part of each name that its command only has after `>>`.
}

fn jobs_by_run(history: History) -> List<Job> {
  var tools = Map<List<Text>, Size>(), lines = Map<(Text, List<Text>, List<Text>), Size>()
  history.runs.map(run => {
    (command, tool_count, line_count) = (run.launch.command, tools.size, lines.size)
    declared = declared_names(run)
    var job = Job {
      tool: tools.get_or_insert(tool_of(command), tool_count),
      line: lines.get_or_insert((copy run.launch.folder, copy command, copy declared), line_count),
      declared: Set.of(declared),
      appended: appended_names(command.join(" ")),
    }

    for read in run.reads {
      if not read.is_from_launch { continue }
      job.given.add(read.path)
      job.given.extend(read.given_names)
    }

    for input in run.launch.declared.inputs {
      for file in input.listing.files {
        if file.standing != :recorded { job.given.add(file.name) }
      }
    }

    job
  })
}

// Whether it was given another run's input, by any name that that has had.
fn Job.has_input(self, history: History, read: Read) -> Bool {
  renames = history.versions[read.version].renames[read.earlier_renames..]
  @given.has(read.path)
    or read.given_names.any(name => @given.has(name))
    or renames.any(rename => @given.has(rename.to))
}

// Its `--in` PATHs, whatever their order and spelling.
fn declared_names(run: Run) -> List<Text> {
  run.launch.declared.inputs
    .filter_map(input => listings.absolute(run.launch.folder, input.given))
    .sorted()
}

fn appended_names(line: Str) -> List<Text> {
  emptied = names_after(">", line.replace(">>", " "))
  names_after(">>", line).filter(name => not emptied.has(name))
}

fn names_after(sign: Str, line: Str) -> List<Text> {
  line.split_text(sign).list()[1..].filter_map(rest => {
    Text(last_part(try rest.split_in(after_redirection).first_where(word => not word.is_empty())))
  })
}

expect tool_of(["sh", "-c", "sort -n a > b"]) == ["sh", "sort"]
expect tool_of(["python3", "plot.py", "--color", "red"]) == ["python3", "plot.py"]
expect appended_names("sh -c echo h >a; cat x >> a; cat y >>'d/b' 2> /dev/null") == ["b"]
expect appended_names("sh -c cat x >> n=1,2; tee >(sort) >> sort") == ["n=1,2", "sort"]
