// wmtf, "what made this file": the command line.
import cli
import io
import system
import ./client
import ./daemon
import ./declaring { Given }
import ./home { Home }
import ./launch
import ./questions
import ./wording { printable }

// Records which commands probably read and wrote each file, and traces a result's ancestry.
type Action =
  | watch(folder: cli.File)    // watch a folder, and all below it
  | unwatch(folder: cli.File)  // stop watching a folder
  // run a command, and record what it does
  | run(program: cli.Setting, arguments: cli.Rest, Declared)
  | why(file: cli.File, Which)    // say what made a file
  | trace(file: cli.File, Which)  // say what made it, what went into that, and so on
  | history(file: cli.File)       // list the versions that a file has had
  | stale(within: cli.File?)      // list the results whose inputs have changed
  | status                        // show the watched folders, the runs that are going, and the gaps
  | start(Starting)               // start the recorder in the background
  | stop                          // stop the recorder, until a command needs it again
  | serve                         // be the recorder, in the foreground

data Declared {
  inputs: List<cli.File>,   // a file, a folder or a quoted pattern that the command reads
  outputs: List<cli.File>,  // one that it makes
}

data Which {
  version: Int?,  // an earlier version, by the number that history shows
}

data Starting {
  no_wait: Bool,  // don't wait for it to look through the folders
}

Action is cli.Cli
Declared is cli.Cli { inputs as "--in PATH", outputs as "--out PATH" }
Starting is cli.Cli
Which is cli.Cli { version as "--version N" }

fn main() -> u8 {
  action = cli.read<Action>("wmtf") catch e { return cli.report(e) }
  perform(action) catch e { io.report(1, "wmtf: {system.unquoted_line("{e}")}") }
}

fn perform(action: Action) -> u8 {
  match action {
    :watch(folder) => watch(Home.open(), folder.path())
    :unwatch(folder) => _ = client.call(Home.open(), :unwatch(locate(folder.text())))
    :run(program, arguments, declared) => {
      given = Given {
        inputs: declared.inputs.map(path => Text(path.text())),
        outputs: declared.outputs.map(path => Text(path.text())),
      }

      return launch.run(program.text(), arguments.texts(), given)
    }
    :why(file, which) =>
      print(questions.explain(Home.open(), locate(file.text()), which.version, :one_step))
    :trace(file, which) =>
      print(questions.explain(Home.open(), locate(file.text()), which.version, :every_step))
    :history(file) => print(questions.versions(Home.open(), locate(file.text())))
    :stale(within) => print(questions.stale(Home.open(), locate(within?.text() else "/")))
    :status => print(questions.status(Home.open()))
    :start(how) if how.no_wait => client.start(Home.open())
    :start(_) => _ = client.call(Home.open(), :check([]))
    :stop => client.stop(Home.open())
    :serve => {
      system.private_file_modes()
      return daemon.serve(Home.open())
    }
  }

  0
}

fn print(report: Str) { io.with_stdout(add => add(report)) }

fn watch(home: Home, folder: Path) {
  if io.stat(folder)?.kind != :folder { fail io.error(folder, :not_folder) }
  condition = client.call(home, :watch(io.real_path(folder)))
  if condition.moved_from is some(from) { print("moved from {printable(from)}\n") }
  for missed in condition.unreachable { io.print_error("wmtf: {missed} can't be watched") }
}

// The path that the history knows a file by, even if the file or its folders no longer exist.
fn locate(name: Str) -> Text {
  var existing = name, missing = ""
  loop {
    real = io.real_path(system.any_path(existing)) catch io.Error { reason: :missing, .. } {
      (folder, last) = existing.trim_suffix("/").cut_last('/')
      if existing == "." { fail io.error(".", :missing) }
      missing = "/{last else folder}{missing}"
      existing = if last is none { "." } else if folder.is_empty() { "/" } else { folder }
      continue
    }

    return if missing.is_empty() { real } else { real.trim_suffix("/") + missing }
  }
}
