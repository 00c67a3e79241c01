// wmtf, "what made this file": the command line.
import cli
import ./launch

// Records which commands probably read and wrote each file, and traces a result's ancestry.
type Action =
  | run(program: cli.Setting, arguments: cli.Rest)  // run a command, and record what it does

Action is cli.Cli

fn main() -> u8 {
  action = cli.read<Action>("wmtf") catch e { return cli.report(e) }
  match action {
    :run(program, arguments) => launch.become(program.text(), arguments.texts())
  }
}
