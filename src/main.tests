// These tests, and those in command/, run the real main on a simulated machine. The ones here are
// about its options and exit codes.
import server/scenarios { CommandResult, run_command }
import ./searching

pub const one_call = "ann call jobs enqueue 1\nann return ok\n"

pub fn with_tool(scene: fn()) {
  scenarios.run(main, autostart: false, files: [("one.txt", one_call)], scene)
}

test "a history comes from a file or from standard input" with scenarios {
  with_tool(() => {
    expected = CommandResult { stdout: "line 1: ann jobs enqueue 1 -> ok\nlinearizable: 1 call\n" }
    expect run_command("check one.txt") == expected
    expect run_command("check", input: one_call) == expected
    expect run_command("check -", input: one_call) == expected
  })
}

test "--help gives the default budget" with scenarios {
  with_tool(() => {
    stated = "the default is {searching.steps_for(0, none).with_commas()}, "
      + "plus {searching.steps_per_call} for each of its calls"
    expect run_command(each("--help", "check --help")).stdout.contains(stated)
  })
}

pub const with_pending_calls = """
  ann call tags add 5
  bo call jobs enqueue 1
  cy call tags contains 5
  cy return true
  cy call tags contains 6
  cy return false
  """

test "each verdict has its exit code, and --quiet prints nothing else" with scenarios {
  with_tool(() => {
    expect run_command("check -q one.txt") == CommandResult { stdout: "linearizable: 1 call\n" }
    expect run_command("check -q", input: "ann call flag read\nann return 1\n")
      == CommandResult { exit_code: 1, stdout: "not linearizable: flag misbehaved at line 2\n" }
    expect run_command("check --budget 0", input: with_pending_calls) == CommandResult {
      exit_code: 3,
      stdout: "undecided: the search ran out of budget on element 5 of tags and 1 more\n",
    }
  })
}
