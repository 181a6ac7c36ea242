// The command line: reads the files, calls the other modules and prints what they say.
import cli
import io
import system
import ./scheme { Scheme }
import ./scheme_file

// Works with configurable part numbers.
data Options { command: Command }

Options is cli.Cli { command as "COMMAND" }

type Command =
  | check(scheme: cli.File)  // check a scheme

// The command couldn't be tried at all, as opposed to being refused by the scheme.
type BadInput { message: Text }

fn load(file: cli.File) -> Scheme {
  text = io.read_text(file.path()) catch e { fail BadInput { message: e.unquoted() } }
  scheme_file.parse(text) catch e {
    fail BadInput { message: "{file.text()}:{e.line}: {e.message}" }
  }
}

fn run_check(scheme: Scheme) -> u8 {
  Console.print("ok: {scheme.segments.size.with_noun("segment", "segments")}")
  0
}

fn run(command: Command) -> u8 {
  match command {
    :check(file) => run_check(load(file))
  }
}

fn main() -> u8 {
  options = cli.read<Options>("partno") catch e { return cli.report(e) }
  run(options.command) catch e { io.report(2, "partno: {system.unquoted_line(e.message)}") }
}
