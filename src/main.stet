// behave check [FILE]
import cli
import io
import system
import ./history { History }
import ./parser { BadLine, Parser }

// Checks whether overlapping calls on queues, sets and registers could have happened one at a time.
data Options { command: Command }

type Command =
  | check(file: cli.FileOrDash?)  // check the history in a file, or on standard input

Options is cli.Cli { command as "COMMAND" }

const trouble_code: u8 = 2

fn read_history(file: cli.FileOrDash?) -> History {
  var reader = Parser.new()
  input = io.reader_or_stdin(if file is some(named) { named.path() } else { none })
  input.each_line(line => reader.add_line(line))
  reader.finish()
}

fn run(options: Options) -> u8 {
  match options.command {
    :check(file) => Console.print(read_history(file).calls.size.with_noun("call", "calls"))
  }

  0
}

fn main() -> u8 {
  options = cli.read<Options>("behave") catch e { return cli.report(e) }
  run(options) catch e {
    message = match e {
      BadLine(bad) => "line {bad.line}: {bad.problem.message}"
      io.Error(reason) => "{reason}"
    }

    io.report(trouble_code, "behave: {system.unquoted_line(message)}")
  }
}
