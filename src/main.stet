// behave check [FILE]
import cli
import io
import system
import ./checker { Verdict }
import ./history { History }
import ./parser { BadLine, Parser }
import ./report

// Checks whether overlapping calls on queues, sets and registers could have happened one at a time.
data Options {
  quiet: Bool,    // print only the verdict
  budget: Size?,  // the most steps that a search of one queue, register or set element may take
  command: Command,
}

type Command =
  | check(file: cli.FileOrDash?)  // check the history in a file, or on standard input

Options is cli.Cli {
  quiet as "-q --quiet", budget as "--budget STEPS", command as "COMMAND"
}

const trouble_code: u8 = 2

table exit_code(verdict: Verdict) -> u8 {
  :linearizable(_)     => 0
  :not_linearizable(_) => 1
  :undecided(_)        => 3
}

fn read_history(file: cli.FileOrDash?) -> History {
  var reader = Parser.new()
  input = io.reader_or_stdin(if file is some(named) { named.path() } else { none })
  input.each_line(line => reader.add_line(line))
  reader.finish()
}

fn check_file(file: cli.FileOrDash?, options: Options) -> u8 {
  recorded = read_history(file)
  verdict = checker.check(recorded.calls, options.budget)
  io.with_stdout(add => {
    if not options.quiet {
      report.print_evidence(recorded, verdict, options.budget, add)
    }

    add("{report.conclusion(recorded, verdict)}\n")
  })

  exit_code(verdict)
}

fn run(options: Options) -> u8 {
  match options.command {
    :check(file) => check_file(file, options)
  }
}

fn main() -> u8 {
  options = cli.read<Options>("behave") catch e { return cli.report(e) }
  run(options) catch e {
    message = match e {
      BadLine(bad) => "line {bad.line}: {bad.problem.message}"
      io.Error(reason) => "{reason}"
    }

    io.report(trouble_code, "behave: {system.unquoted_line(message)}")
  }
}
