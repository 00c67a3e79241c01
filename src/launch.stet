// Starts the user's command. This process turns into the command, so that nothing stands between it
// and its terminal, its signals or whoever waits for its exit status.
import exec
import io
import system

// Returns only if the command can't be started, with the exit code that a shell would give.
pub fn become(program: Str, arguments: [Text]) -> u8 {
  options = exec.Start { passes_inherited_fds: true, settings: withheld_variables() }
  var failure = exec.replace(exec.any_program(program, arguments), options)
  if failure is :invalid {
    // A shell runs a script that has no #! line itself.
    var words: List<Text> = ["-c", `exec "$0" "$@"`, program]
    words.extend(arguments)
    failure = exec.replace(exec.any_program("/bin/sh", words), options)
  }

  if failure is :missing { return io.report(127, "wmtf: {program}: command not found") }
  io.report(126, "wmtf: {program}: {failure}")
}

// The runtime keeps its own variables from other programs, unless they're passed by name.
fn withheld_variables() -> List<exec.EnvVar> {
  Env.names().filter(name => name.starts_with("STET_")).filter_map(name => {
    exec.EnvVar { name: system.any_setting(name), value: try Env.get_any(name) }
  })
}
