// These tests run the real main on a simulated machine.
import server/scenarios { CommandResult, run_command }

const one_call = "ann call jobs enqueue 1\nann return ok\n"

fn with_tool(scene: fn()) {
  scenarios.run(main, autostart: false, files: [("one.txt", one_call)], scene)
}

test "a history comes from a file or from standard input" with scenarios {
  with_tool(() => {
    expected = CommandResult { stdout: "line 1: ann jobs enqueue 1 -> ok\nlinearizable: 1 call\n" }
    expect run_command("check one.txt") == expected
    expect run_command("check", input: one_call) == expected
    expect run_command("check -", input: one_call) == expected
  })
}

test "input that can't be read exits with 2" with scenarios {
  with_tool(() => {
    expect run_command("check x")
      == CommandResult { exit_code: 2, stderr: "behave: \"x\": no such file or folder\n" }
    expect run_command("check", input: "\nann return ok\n") == CommandResult {
      exit_code: 2,
      stderr: "behave: line 2: this thread has no call to return from\n",
    }
  })
}

const with_pending_calls = """
  ann call tags add 5
  bo call jobs enqueue 1
  cy call tags contains 5
  cy return true
  cy call tags contains 6
  cy return false
  """

test "an ordering has the pending calls that it needs, and no others" with scenarios {
  with_tool(() => {
    expected = """
      line 1: ann tags add 5 (never returned)
      line 3: cy tags contains 5 -> true
      line 5: cy tags contains 6 -> false
      linearizable: 4 calls, of which 2 never returned

      """
    expect run_command("check", input: with_pending_calls) == CommandResult { stdout: expected }
  })
}

test "each verdict has its exit code, and --quiet prints nothing else" with scenarios {
  with_tool(() => {
    expect run_command("check -q one.txt") == CommandResult { stdout: "linearizable: 1 call\n" }
    expect run_command("check -q", input: "ann call flag read\nann return 1")
      == CommandResult { exit_code: 1, stdout: "not linearizable: flag misbehaved at line 2\n" }
    expect run_command("check --budget 0", input: with_pending_calls) == CommandResult {
      exit_code: 3,
      stdout: "undecided: the search ran out of budget on element 5 of tags and 1 more\n",
    }
  })
}
