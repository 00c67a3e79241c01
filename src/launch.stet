// Starts the user's command. This process turns into the command, so that nothing stands between it
// and its terminal, its signals or whoever waits for its exit status.
import codec
import error
import exec
import io
import system
import tasks
import unix { Process, Terminal }
import ./client
import ./declarations { Declarations }
import ./declaring { Given, declare }
import ./families
import ./home { Home }
import ./protocol { Begin, patience }

// The runtime warns on standard error if it runs out of descriptors. Calling the recorder takes
// about half of this many, which is the least that POSIX promises.
const min_open_files = 20

// Returns only if the command can't be started, with the exit code that a shell would give.
pub fn run(program: Str, arguments: [Text], paths: Given) -> u8 {
  // The command is started as it was given, whether or not it could be announced.
  claim become called
  claim before become(started, given, _) { started == program and given == arguments }

  // Until then, it writes only to a terminal. The runtime has warnings of its own about changes to
  // files, which go to standard error too, so it makes none.
  claim never uses Stdout
  claim never uses Log except [io.print_error, become]
  claim before io.print_error(_) { last Terminal.is_terminal(:error) returned true }
  claim never uses files except [files.read, exec.run, become]

  var command: List<Text> = [program]
  command.extend(arguments)
  token = codec.hex(Random.bytes(16))
  tasks.isolated(() => {
    if Process.resource_limit(:files) is :ok(limit, _) and limit < min_open_files {
      fail error.other("the limit on open files is below {min_open_files}")
    }

    home = tasks.limit_waits(patience, () => Home.open_quietly(client.start_elsewhere))
    folder = tasks.limit_waits(patience, () => io.real_path(".")) catch _ { "" }
    declared = declare(home, folder, paths)
    tasks.limit_waits(patience, () => announce(home, command, folder, declared, token))
  }) catch e {
    // Only a person is told, since in a file or a pipe this would pass for the command's output.
    if Terminal.is_terminal(:error) { io.print_error("wmtf: this run may not be recorded: {e}") }
  }

  become(program, arguments, token)
}

fn announce(home: Home, command: [Text], folder: Str, take declared: Declarations, token: Str) {
  // Nothing about the command's surroundings keeps the recorder from being told.
  claim client.call_as_launcher called

  deadline = Process.read_clock(:since_boot) + tasks.deadline_left().micros() * 1000
  request = Begin { command, folder, token, deadline, declared }
  _ = client.call_as_launcher(home, :begin(request))
}

fn become(program: Str, arguments: [Text], token: Str) -> u8 {
  claim exec.replace called

  settings = withheld_variables() + [exec.any_env(families.token_variable, token)]
  options = exec.Start { passes_inherited_fds: true, settings }
  var failure = exec.replace(exec.any_program(program, arguments), options)
  if failure is :invalid {
    // A shell runs a script that has no #! line itself.
    var words: List<Text> = ["-c", `exec "$0" "$@"`, program]
    words.extend(arguments)
    failure = exec.replace(exec.any_program("/bin/sh", words), options)
  }

  if failure is :missing { return io.report(127, "wmtf: {program}: command not found") }
  io.report(126, "wmtf: {program}: {failure}")
}

// The runtime keeps its own variables from other programs, unless they're passed by name.
fn withheld_variables() -> List<exec.EnvVar> {
  Env.names().filter(name => name.starts_with("STET_")).filter_map(name => {
    exec.EnvVar { name: system.any_setting(name), value: try Env.get_any(name) }
  })
}
