// How `check` treats input that is unreadable, wrong, cut off or changing.
import sim
import server/scenarios { CommandResult, run_command, write_file }
import ../main { one_call, with_tool }

test "input that can't be read exits with 2" with scenarios {
  with_tool(() => {
    expect run_command("check x")
      == CommandResult { exit_code: 2, stderr: "behave: \"x\": no such file or folder\n" }
    expect run_command("check", input: "\nann return ok\n") == CommandResult {
      exit_code: 2,
      stderr: "behave: line 2: this thread has no call to return from\n",
    }
  })
}

test "a file that's emptied while it's read gets no verdict" with scenarios {
  with_tool(() => {
    var results = List<CommandResult>()
    for operation in 1..=20 {
      write_file("log", one_call)
      (result, _) = sim.pause_at_file_operation(
        operation,
        1m,
        () => run_command("check -q log"),
        _ => write_file("log", ""),
      )

      results.push(result)
    }

    // It's emptied before reading begins, during it, and after it.
    results.dedup()
    expect results == [
      CommandResult { stdout: "linearizable: 0 calls\n" },
      CommandResult {
        exit_code: 2,
        stderr: "behave: \"log\": the file changed while it was read\n",
      },
      CommandResult { stdout: "linearizable: 1 call\n" },
    ]
  })
}

test "a register's operation on a queue is a bad line" with scenarios {
  with_tool(() => {
    expect run_command("check", input: "{one_call}bo call jobs read\n") == CommandResult {
      exit_code: 2,
      stderr: "behave: line 3: an earlier line uses this object as another kind of structure\n",
    }
  })
}

test "a capacity that's missing or late is a bad line" with scenarios {
  with_tool(() => {
    advice = "so add a line OBJECT capacity N before its first call"
    expect run_command("check", input: "jobs capacity 1\na call log enqueue 1\na return full\n")
      == CommandResult {
        exit_code: 2,
        stderr: "behave: line 3: only a queue with a capacity can be full, {advice}\n",
      }

    expect run_command("check", input: "a call jobs enqueue 1\na return ok\njobs capacity 4\n")
      == CommandResult {
        exit_code: 2,
        stderr: "behave: line 3: an object's capacity has to come before its first call\n",
      }
  })
}

test "a timeout can't follow a call's result, nor a result its timeout" with scenarios {
  with_tool(() => {
    problem = "this thread has no call to return from"
    expect run_command(
      "check",
      input: "ann call jobs dequeue\nann return empty\nann return timeout\n",
    ) == CommandResult { exit_code: 2, stderr: "behave: line 3: {problem}\n" }

    late = "ann call jobs enqueue 1\nann return timeout\n# the answer came late\nann return ok\n"
    expect run_command("check", input: late)
      == CommandResult { exit_code: 2, stderr: "behave: line 4: {problem}\n" }
  })
}

fn cut_off_at(line: Int) -> CommandResult {
  advice = "add a newline if this line is whole, or else remove it"
  CommandResult {
    exit_code: 2,
    stderr: "behave: line {line}: the log may have been cut off in this number, so {advice}\n",
  }
}

const dequeuing = "a call q enqueue 12\na return ok\nb call q dequeue\n"

test "input that ends in a returned number's digit is refused" with scenarios {
  with_tool(() => {
    expect run_command("check", input: "{dequeuing}b return 1") == cut_off_at(4)
    write_file("log", "a call r write -35\na return ok\nb call r read\nb return -35")
    expect run_command("check -q log") == cut_off_at(4)
    expect run_command("check", input: "\u{feff}b return +1") == cut_off_at(1)
    expect run_command("check", input: "{dequeuing}b return {"9".repeat(30)}") == cut_off_at(4)
  })
}

test "a bad line is reported before a later one that's cut off" with scenarios {
  with_tool(() => {
    expect run_command("check", input: "a return ok\n{dequeuing}b return 1").stderr
      == "behave: line 1: this thread has no call to return from\n"
  })
}

test "a last line needs no newline unless it ends in a returned number's digit" with scenarios {
  with_tool(() => {
    ordering = "line 1: a q enqueue 12 -> ok\nline 3: b q dequeue -> 12\nlinearizable: 2 calls\n"
    for ending in [" # try 3", "#3", " ", "\t", "\r", "\n# b return 1"] {
      expect run_command("check", input: "{dequeuing}b return 12{ending}")
        == CommandResult { stdout: ordering }
    }

    expect run_command("check -q", input: "{dequeuing}b return 12\na call q enqueue 3")
      == CommandResult { stdout: "linearizable: 3 calls, of which 1 never returned\n" }
    expect run_command("check -q", input: "{dequeuing}b return empty")
      == CommandResult { exit_code: 1, stdout: "not linearizable: q misbehaved at line 4\n" }
    expect run_command("check", input: "{dequeuing}b return 0x1").stderr
      .starts_with("behave: line 4: a dequeue can only return")
  })
}
