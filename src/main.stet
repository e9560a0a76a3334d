// The command line: `behave check [FILE]`, `behave stress EXAMPLE` and `behave examples`.
import cli
import io
import system
import ./checker { Verdict }
import ./definition
import ./examples { Example }
import ./history { Capacity, end_of_time }
import ./history_file { BadLine }
import ./listing
import ./reading
import ./recorder { ThreadCount, Workload }
import ./report
import ./rows { History }
import ./stress

// Checks whether overlapping calls on queues, sets and registers could have happened one at a time.
data Options {
  quiet: Bool,  // print only the verdict
  // the most steps that each search of one queue, register or set element may take;
  // the default is 100,000,000, plus 100 for each of its calls
  budget: Size?,
  command: Command,
}

type Command =
  | check(file: cli.FileOrDash?)      // check the history in a file, or on standard input
  | stress(example: Example, Stress)  // call a built-in example from many threads, and check that
  | examples                          // list the built-in examples

data Stress {
  threads: ThreadCount = 4,  // how many threads call at once
  calls: Count = 250,        // how many calls each thread makes in a round
  rounds: Count = 100,       // how many times to start again with a new structure
  capacity: Capacity?,       // how many values a ring has room for; the default is 4
  save: cli.File?,           // write the history of the round that's reported to this file
} where threads * calls < u32.max_value(), "a round has too many calls to number in 32 bits"

type Count = u32 where it > 0, "must be at least 1"

Options is cli.Cli {
  quiet as "-q --quiet", budget as "--budget STEPS", command as "COMMAND"
}

Stress is cli.Cli { capacity as "--capacity N" }

const default_capacity: Capacity = 4

// Whatever the command, an ordering is only printed with the history that it explains.
claim before listing.print(recorded, order) {
  definition.is_ordering(recorded.calls.all(), order, end_of_time)
}

const trouble_code: u8 = 2

table exit_code(verdict: Verdict) -> u8 {
  :linearizable(_)     => 0
  :not_linearizable(_) => 1
  :undecided(_)        => 3
}

fn print_verdict(recorded: History, verdict: Verdict, conclusion: Str, options: Options) -> u8 {
  proved require checker.is_justified(verdict, recorded.calls.all())
  claim if succeeds and result == 0 {
    definition.is_linearizable(recorded.calls.all(), end_of_time)
  }

  if not options.quiet { report.print_evidence(recorded, verdict, options.budget) }
  io.with_stdout(add => add("{conclusion}\n"))
  exit_code(verdict)
}

fn check_file(file: cli.FileOrDash?, options: Options) -> u8 {
  recorded = reading.read(if file is some(named) { named.path() } else { none })
  verdict = checker.check(recorded.calls, options.budget)
  print_verdict(recorded, verdict, report.conclusion(recorded, verdict), options)
}

fn stress_example(example: Example, settings: Stress, options: Options) -> u8 {
  if settings.capacity is not none and not example.is_ring() {
    return cli.report(cli.invalid("behave", "--capacity is only for the ring examples"))
  }

  workload = Workload {
    example,
    threads: settings.threads,
    calls: settings.calls,
    rounds: settings.rounds,
    capacity: if example.is_ring() { settings.capacity else default_capacity } else { none },
  }

  summary = stress.run(workload, options.budget)
  round = summary.reported

  // A failing round may never come again, so it's saved first, in case the output is cut off, and
  // it's printed even if the save fails.
  is_saved = if settings.save is some(file) { save(round.history, file.path()) } else { true }
  code = print_verdict(round.history, round.verdict, report.stress_conclusion(summary), options)
  if is_saved { code } else { trouble_code }
}

fn save(recorded: History, path: Path) -> Bool {
  io.save_with(path, add => history_file.write(recorded, add)) catch e {
    Log.line("behave: {e}")
    return false
  }

  true
}

fn list_examples() -> u8 {
  io.with_stdout(
    add => for example in Example.all {
      add("{example.name.replace("_", "-").pad_end(14)} {example.summary}\n")
    }
  )

  0
}

fn run(options: Options) -> u8 {
  match options.command {
    :check(file) => check_file(file, options)
    :stress(example, settings) => stress_example(example, settings, options)
    :examples => list_examples()
  }
}

fn main() -> u8 {
  options = cli.read<Options>("behave") catch e { return cli.report(e) }
  run(options) catch e {
    message = match e {
      BadLine(bad) => "line {bad.line}: {bad.problem.message}"
      io.Error { path, reason: :changed, .. } => "\"{path}\": the file changed while it was read"
      io.Error(reason) => "{reason}"
    }

    io.report(trouble_code, "behave: {system.unquoted_line(message)}")
  }
}
