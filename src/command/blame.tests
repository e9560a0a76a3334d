// Which object and line `check` blames for a fault.
import server/scenarios { CommandResult, run_command, write_file }
import ../main { with_pending_calls, with_tool }

// Twenty writes and twenty reads overlap, and then there's a stale read.
fn busy_then_stale() -> Text {
  var log = ""
  for line in ["wN call r write V", "rN call r read", "wN return ok", "rN return V"] {
    for n in 0..20 {
      log.add(line.replace("N", "{n}").replace("V", "{100 + n}") + "\n")
    }
  }

  log + "a call r write 1\na return ok\na call r write 2\na return ok\nb call r read\nb return 1\n"
}

const stale_among_64_threads: [u8] = embed "../logs/stale_read.txt"

test "a stale read in a busy register is found" with scenarios {
  command = each("check -q", "check -q --budget 100000000")
  with_tool(() => {
    expect run_command(command, input: busy_then_stale())
      == CommandResult { exit_code: 1, stdout: "not linearizable: r misbehaved at line 86\n" }
    write_file("log", stale_among_64_threads)
    expect run_command("{command} log")
      == CommandResult { exit_code: 1, stdout: "not linearizable: r0 misbehaved at line 560\n" }
  })
}

test "a stale read is drawn without the crowd before it" with scenarios {
  with_tool(() => {
    expected = """
      No order explains lines 1 to 86. No shorter prefix fails.
      They have 43 calls on r, and the fault shows in 3:

        lines  thread  call           time →
        81-82  a       write 1 -> ok  ├─┤
        83-84  a       write 2 -> ok      ├─┤
        85-86  b       read -> 1              ╞═╡ impossible

      not linearizable: r misbehaved at line 86

      """
    expect run_command("check", input: busy_then_stale())
      == CommandResult { exit_code: 1, stdout: expected }
  })
}

test "a stale read that a cas could have explained is blamed where that cas fails" with scenarios {
  with_tool(() => {
    input = """
      ann call flag write 2
      ann return ok
      cy call flag cas 2 0
      bo call flag read
      bo return 0
      cy return false

      """
    stdout = """
      No order explains lines 1 to 6. No shorter prefix fails.
      They have 3 calls on flag, and the fault shows in 2:

        lines  thread  call              time →
        1-2    ann     write 2 -> ok     ├─┤
        3-6    cy      cas 2 0 -> false      ╞═╡ impossible

      not linearizable: flag misbehaved at line 6

      """
    expect run_command("check", input: input) == CommandResult { exit_code: 1, stdout }
  })
}

test "a full that never had a full moment is blamed, among other queues" with scenarios {
  with_tool(() => {
    input = """
      a call log enqueue 1
      a return ok
      jobs capacity 1
      a call log enqueue 2
      a return ok
      a call jobs enqueue 5
      b call jobs dequeue
      b return 5
      b call jobs enqueue 6
      b return ok
      a return full
      b call jobs dequeue
      b return 6

      """
    stdout = """
      not linearizable: jobs misbehaved at line 11

      """
    expect run_command("check -q", input: input) == CommandResult { exit_code: 1, stdout }
  })
}

const full_among_32_threads: [u8] = embed "../logs/full_among_32_threads.txt"
const full_after_timeouts: [u8] = embed "../logs/full_after_timeouts.txt"

test "a plainly wrong full isn't hidden by good calls after it, or by timeouts" with scenarios {
  (log, line) = each((full_among_32_threads, 42), (full_after_timeouts, 603))
  with_tool(() => {
    verdict = "not linearizable: q0 misbehaved at line {line}\n"
    write_file("night.log", log)
    for command in ["check -q", "check -q --budget 100000000"] {
      expect run_command("{command} night.log") == CommandResult { exit_code: 1, stdout: verdict }
    }

    expect run_command("check night.log").stdout.ends_with("╡ impossible\n\n{verdict}")
  })
}

test "a full is right if calls that overlap it or timed out could have filled the queue"
    with scenarios {
  with_tool(() => {
    right = """
      jobs capacity 3
      ann call jobs enqueue 1
      ann return ok
      ann call jobs enqueue 2
      ann return timeout
      bo call jobs enqueue 4
      ann call jobs enqueue 3
      cy call jobs dequeue
      cy return 1
      bo return full
      ann return ok

      """
    expect run_command("check -q", input: right)
      == CommandResult { stdout: "linearizable: 5 calls, of which 1 timed out\n" }

    wrong_the_second_time = """
      jobs capacity 2
      ann call jobs enqueue 1
      ann return ok
      ann call jobs enqueue 2
      ann return timeout
      ann call jobs enqueue 3
      ann return full
      cy call jobs dequeue
      cy return 1
      bo call jobs enqueue 4
      bo return full
      cy call jobs dequeue
      cy return 2

      """
    expect run_command("check -q", input: wrong_the_second_time)
      == CommandResult { exit_code: 1, stdout: "not linearizable: jobs misbehaved at line 11\n" }
  })
}

test "a fault beside a timeout is blamed at its line in the file" with scenarios {
  with_tool(() => {
    on_a_queue = """
      ann call flag read
      ann return timeout
      ann call jobs enqueue 1
      ann return ok
      ann call jobs enqueue 2
      bo call jobs dequeue
      ann return ok
      bo return 2

      """
    stdout = """
      No order explains lines 1 to 8. No shorter prefix fails.
      They have 3 calls on jobs:

        lines  thread  call             time →
        3-4    ann     enqueue 1 -> ok  ├─┤
        5-7    ann     enqueue 2 -> ok      ├───┤
        6-8    bo      dequeue -> 2           ╞═══╡ impossible

      not linearizable: jobs misbehaved at line 8

      """
    expect run_command("check", input: on_a_queue) == CommandResult { exit_code: 1, stdout }

    on_a_register = """
      ann call count write 1
      ann return ok
      bo call count read
      bo return timeout
      ann call count write 2
      ann return ok
      bo call count read
      bo return 1
      ann call count read
      ann return timeout

      """
    expect run_command("check -q", input: on_a_register)
      == CommandResult { exit_code: 1, stdout: "not linearizable: count misbehaved at line 8\n" }
  })
}

test "a prefix that may not be the shortest says so" with scenarios {
  with_tool(() => {
    stdout = run_command(
      "check --budget 0",
      input: "{with_pending_calls}\na call r read\na return 1\n",
    ).stdout
    expect stdout.contains("The budget ran out on whether a shorter prefix fails.")
    expect stdout.ends_with("not linearizable: r misbehaved at line 8 or earlier\n")
  })
}

test "an undecided object gives no verdict by itself, and casts doubt on a later fault"
    with scenarios {
  with_tool(() => {
    write = "ann call flag write 1\nann return ok\n"
    expect run_command("check --budget 0", input: "{write}bo call seen add 5\nbo return true\n")
      == CommandResult {
        exit_code: 3,
        stdout: "undecided: the search ran out of budget on flag and 1 more\n",
      }

    stdout = """
      No order explains lines 1 to 4. The budget ran out on whether a shorter prefix fails.
      They have 1 call on count:

        lines  thread  call       time →
        3-4    bo      read -> 7  ├─┤

      not linearizable: count misbehaved at line 4 or earlier

      """
    expect run_command("check --budget 0", input: "{write}bo call count read\nbo return 7\n")
      == CommandResult { exit_code: 1, stdout }
  })
}

test "a call isn't called impossible just for ending a prefix that fails" with scenarios {
  // The read is at fault. The cas is right to fail, since the register never holds 4.
  input = "ann call r cas 4 5\nbo call r read\nbo return 5\nann return false\n"
  with_tool(() => {
    expected = """
      No order explains lines 1 to 4. The budget ran out on whether a shorter prefix fails.
      They have 2 calls on r:

        lines  thread  call              time →
        1-4    ann     cas 4 5 -> false  ├─────┤
        2-3    bo      read -> 5           ├─┤

      not linearizable: r misbehaved at line 4 or earlier

      """
    expect run_command("check --budget 0", input: input)
      == CommandResult { exit_code: 1, stdout: expected }
  })
}

// This one is correct, but has too many orders to try.
const hard_ring: [u8] = embed "../logs/hard_ring.txt"

const lost_value =
  "ann call jobs enqueue 1\nann return ok\nann call jobs dequeue\nann return empty\n"

test "an object that's first called after a fault leaves its line in no doubt" with scenarios {
  with_tool(() => {
    stdout = """
      No order explains lines 1 to 4. No shorter prefix fails.
      They have 2 calls on jobs:

        lines  thread  call              time →
        1-2    ann     enqueue 1 -> ok   ├─┤
        3-4    ann     dequeue -> empty      ╞═╡ impossible

      not linearizable: jobs misbehaved at line 4

      """
    expect run_command("check", input: lost_value + hard_ring.utf8_lossy())
      == CommandResult { exit_code: 1, stdout }
  })
}

test "a bad line means no verdict, even after a fault and a hard object" with scenarios {
  with_tool(() => {
    input = "{lost_value}{hard_ring.utf8_lossy()}ann return ok\n"
    expect run_command("check -q", input: input) == CommandResult {
      exit_code: 2,
      stderr: "behave: line 126: this thread has no call to return from\n",
    }
  })
}

test "the object that's called first needn't be the first to fail" with scenarios {
  with_tool(() => {
    input = """
      ann call jobs enqueue 1
      ann return ok
      bo call mail enqueue 7
      bo return ok
      bo call mail dequeue
      bo return empty
      ann call jobs dequeue
      ann return 2

      """
    expect run_command("check -q", input: input)
      == CommandResult { exit_code: 1, stdout: "not linearizable: mail misbehaved at line 6\n" }
  })
}
