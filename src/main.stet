// wmtf, "what made this file": the command line.
import cli
import io
import system
import ./client
import ./daemon
import ./home { Home }
import ./launch

// Records which commands probably read and wrote each file, and traces a result's ancestry.
type Action =
  | watch(folder: cli.File)  // watch a folder, and all below it
  | unwatch(folder: cli.File)  // stop watching a folder
  | run(program: cli.Setting, arguments: cli.Rest)  // run a command, and record what it does
  | start  // start the recorder in the background
  | stop  // stop the recorder, until a command needs it again
  | serve  // be the recorder, in the foreground

Action is cli.Cli

fn main() -> u8 {
  action = cli.read<Action>("wmtf") catch e { return cli.report(e) }
  perform(action) catch e { io.report(1, "wmtf: {system.unquoted_line("{e}")}") }
}

fn perform(action: Action) -> u8 {
  match action {
    :watch(folder) => watch(Home.open(), folder.path())
    :unwatch(folder) => _ = client.call(Home.open(), :unwatch(locate(folder.text())))
    :run(program, arguments) => return launch.become(program.text(), arguments.texts())
    :start => _ = client.call(Home.open(), :check([]))
    :stop => client.stop(Home.open())
    :serve => {
      system.private_file_modes()
      return daemon.serve(Home.open())
    }
  }

  0
}

fn watch(home: Home, folder: Path) {
  if io.stat(folder)?.kind != :folder { fail io.error(folder, :not_folder) }
  for missed in client.call(home, :watch(io.real_path(folder))).unreachable {
    io.print_error("wmtf: {missed} can't be watched")
  }
}

// The path that the history knows a file by, even if the file or its folders no longer exist.
fn locate(name: Str) -> Text {
  var existing = name, missing = ""
  loop {
    real = io.real_path(system.any_path(existing)) catch io.Error { reason: :missing, .. } {
      (folder, last) = existing.trim_suffix("/").cut_last('/')
      if existing == "." { fail io.error(".", :missing) }
      missing = "/{last else folder}{missing}"
      existing = if last is none { "." } else if folder.is_empty() { "/" } else { folder }
      continue
    }

    return if missing.is_empty() { real } else { real.trim_suffix("/") + missing }
  }
}
