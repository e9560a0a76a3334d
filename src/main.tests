// These tests run the real main on a simulated machine.
import server/scenarios { CommandResult, run_command }

const one_call = "ann call jobs enqueue 1\nann return ok\n"

fn with_tool(scene: fn()) {
  scenarios.run(main, autostart: false, files: [("one.txt", one_call)], scene)
}

test "a history comes from a file or from standard input" with scenarios {
  with_tool(() => {
    expected = CommandResult { stdout: "1 call\n" }
    expect run_command("check one.txt") == expected
    expect run_command("check", input: one_call) == expected
    expect run_command("check -", input: one_call) == expected
  })
}

test "input that can't be read exits with 2" with scenarios {
  with_tool(() => {
    expect run_command("check x")
      == CommandResult { exit_code: 2, stderr: "behave: \"x\": no such file or folder\n" }
    expect run_command("check", input: "\nann return ok\n") == CommandResult {
      exit_code: 2,
      stderr: "behave: line 2: this thread has no call to return from\n",
    }
  })
}
