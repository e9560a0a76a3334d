// These tests run the real main on a simulated machine.
import sim
import server/scenarios { CommandResult, read_file, run_command, start_command, write_file }
import ./searching

const one_call = "ann call jobs enqueue 1\nann return ok\n"

fn with_tool(scene: fn()) {
  scenarios.run(main, autostart: false, files: [("one.txt", one_call)], scene)
}

test "a history comes from a file or from standard input" with scenarios {
  with_tool(() => {
    expected = CommandResult { stdout: "line 1: ann jobs enqueue 1 -> ok\nlinearizable: 1 call\n" }
    expect run_command("check one.txt") == expected
    expect run_command("check", input: one_call) == expected
    expect run_command("check -", input: one_call) == expected
  })
}

test "--help gives the default budget" with scenarios {
  with_tool(() => {
    stated = "the default is {searching.steps_for(0, none).with_commas()}, "
      + "plus {searching.steps_per_call} for each of its calls"
    expect run_command(each("--help", "check --help")).stdout.contains(stated)
  })
}

test "input that can't be read exits with 2" with scenarios {
  with_tool(() => {
    expect run_command("check x")
      == CommandResult { exit_code: 2, stderr: "behave: \"x\": no such file or folder\n" }
    expect run_command("check", input: "\nann return ok\n") == CommandResult {
      exit_code: 2,
      stderr: "behave: line 2: this thread has no call to return from\n",
    }
  })
}

test "a file that's emptied while it's read gets no verdict" with scenarios {
  with_tool(() => {
    var results = List<CommandResult>()
    for operation in 1..=20 {
      write_file("log", one_call)
      (result, _) = sim.pause_at_file_operation(
        operation,
        1m,
        () => run_command("check -q log"),
        _ => write_file("log", ""),
      )

      results.push(result)
    }

    // It's emptied before reading begins, during it, and after it.
    results.dedup()
    expect results == [
      CommandResult { stdout: "linearizable: 0 calls\n" },
      CommandResult {
        exit_code: 2,
        stderr: "behave: \"log\": the file changed while it was read\n",
      },
      CommandResult { stdout: "linearizable: 1 call\n" },
    ]
  })
}

fn cut_off_at(line: Int) -> CommandResult {
  advice = "add a newline if this line is whole, or else remove it"
  CommandResult {
    exit_code: 2,
    stderr: "behave: line {line}: the log may have been cut off in this number, so {advice}\n",
  }
}

const dequeuing = "a call q enqueue 12\na return ok\nb call q dequeue\n"

test "input that ends in a returned number's digit is refused" with scenarios {
  with_tool(() => {
    expect run_command("check", input: "{dequeuing}b return 1") == cut_off_at(4)
    write_file("log", "a call r write -35\na return ok\nb call r read\nb return -35")
    expect run_command("check -q log") == cut_off_at(4)
    expect run_command("check", input: "\u{feff}b return +1") == cut_off_at(1)
    expect run_command("check", input: "{dequeuing}b return {"9".repeat(30)}") == cut_off_at(4)
  })
}

test "a bad line is reported before a later one that's cut off" with scenarios {
  with_tool(() => {
    expect run_command("check", input: "a return ok\n{dequeuing}b return 1").stderr
      == "behave: line 1: this thread has no call to return from\n"
  })
}

test "any other last line needs no newline" with scenarios {
  with_tool(() => {
    ordering = "line 1: a q enqueue 12 -> ok\nline 3: b q dequeue -> 12\nlinearizable: 2 calls\n"
    for ending in [" # try 3", "#3", " ", "\t", "\r", "\n# b return 1"] {
      expect run_command("check", input: "{dequeuing}b return 12{ending}")
        == CommandResult { stdout: ordering }
    }

    expect run_command("check -q", input: "{dequeuing}b return 12\na call q enqueue 3")
      == CommandResult { stdout: "linearizable: 3 calls, of which 1 never returned\n" }
    expect run_command("check -q", input: "{dequeuing}b return empty")
      == CommandResult { exit_code: 1, stdout: "not linearizable: q misbehaved at line 4\n" }
    expect run_command("check", input: "{dequeuing}b return 0x1").stderr
      .starts_with("behave: line 4: a dequeue can only return")
  })
}

const with_pending_calls = """
  ann call tags add 5
  bo call jobs enqueue 1
  cy call tags contains 5
  cy return true
  cy call tags contains 6
  cy return false
  """

test "an ordering has the pending calls that it needs, and no others" with scenarios {
  with_tool(() => {
    expected = """
      line 1: ann tags add 5 (never returned)
      line 3: cy tags contains 5 -> true
      line 5: cy tags contains 6 -> false
      linearizable: 4 calls, of which 2 never returned

      """
    expect run_command("check", input: with_pending_calls) == CommandResult { stdout: expected }
  })
}

test "each verdict has its exit code, and --quiet prints nothing else" with scenarios {
  with_tool(() => {
    expect run_command("check -q one.txt") == CommandResult { stdout: "linearizable: 1 call\n" }
    expect run_command("check -q", input: "ann call flag read\nann return 1\n")
      == CommandResult { exit_code: 1, stdout: "not linearizable: flag misbehaved at line 2\n" }
    expect run_command("check --budget 0", input: with_pending_calls) == CommandResult {
      exit_code: 3,
      stdout: "undecided: the search ran out of budget on element 5 of tags and 1 more\n",
    }
  })
}

// Twenty writes and twenty reads overlap, and then there's a stale read.
fn busy_then_stale() -> Text {
  var log = ""
  for line in ["wN call r write V", "rN call r read", "wN return ok", "rN return V"] {
    for n in 0..20 {
      log.add(line.replace("N", "{n}").replace("V", "{100 + n}") + "\n")
    }
  }

  log + "a call r write 1\na return ok\na call r write 2\na return ok\nb call r read\nb return 1\n"
}

const stale_among_64_threads: [u8] = embed "logs/stale_read.txt"

test "a stale read in a busy register is found" with scenarios {
  command = each("check -q", "check -q --budget 100000000")
  with_tool(() => {
    expect run_command(command, input: busy_then_stale())
      == CommandResult { exit_code: 1, stdout: "not linearizable: r misbehaved at line 86\n" }
    write_file("log", stale_among_64_threads)
    expect run_command("{command} log")
      == CommandResult { exit_code: 1, stdout: "not linearizable: r0 misbehaved at line 560\n" }
  })
}

test "a stale read is drawn without the crowd before it" with scenarios {
  with_tool(() => {
    expected = """
      No order explains lines 1 to 86. No shorter prefix fails.
      They have 43 calls on r, and the fault shows in 3:

        lines  thread  call           time →
        81-82  a       write 1 -> ok  ├─┤
        83-84  a       write 2 -> ok      ├─┤
        85-86  b       read -> 1              ╞═╡ impossible

      not linearizable: r misbehaved at line 86

      """
    expect run_command("check", input: busy_then_stale())
      == CommandResult { exit_code: 1, stdout: expected }
  })
}

const overtaken = """
  ann call jobs enqueue 1
  bo call jobs dequeue
  ann return ok
  bo return empty
  ann call jobs enqueue 2
  bo call busy write 1
  bo return ok
  bo call jobs dequeue
  ann return ok
  bo return 2
  ann call jobs dequeue
  ann return 1

  """

test "a failing prefix is drawn as a timeline" with scenarios {
  with_tool(() => {
    expected = """
      No order explains lines 1 to 10. No shorter prefix fails.
      They have 4 calls on jobs, and the fault shows in 3:

        lines  thread  call             time →
        1-3    ann     enqueue 1 -> ok  ├─┤
        5-9    ann     enqueue 2 -> ok      ├───┤
        8-10   bo      dequeue -> 2           ╞═══╡ impossible

      not linearizable: jobs misbehaved at line 10

      """
    expect run_command("check", input: overtaken)
      == CommandResult { exit_code: 1, stdout: expected }
  })
}

test "a long excerpt says that it's cut, and keeps the call that went wrong" with scenarios {
  toggles = "a call s add 1\na return true\na call s remove 1\na return true\n".repeat(10)
  with_tool(() => {
    input = "b call s remove 1\n{toggles}a call s add 1\na return false"
    stdout = run_command("check", input: input).stdout
    lines = stdout.lines()
    expect lines[1] == "They have 22 calls on element 1 of s, of which 12 are drawn:"
    expect lines[15].starts_with("  42-43") and lines[15].ends_with("impossible")
  })
}

test "a prefix that may not be the shortest says so" with scenarios {
  with_tool(() => {
    stdout = run_command(
      "check --budget 0",
      input: "{with_pending_calls}\na call r read\na return 1\n",
    ).stdout
    expect stdout.contains("The budget ran out on whether a shorter prefix fails.")
    expect stdout.ends_with("not linearizable: r misbehaved at line 8 or earlier\n")
  })
}

test "a call isn't called impossible just for ending a prefix that fails" with scenarios {
  // The read is at fault. The cas is right to fail, since the register never holds 4.
  input = "ann call r cas 4 5\nbo call r read\nbo return 5\nann return false\n"
  with_tool(() => {
    expected = """
      No order explains lines 1 to 4. The budget ran out on whether a shorter prefix fails.
      They have 2 calls on r:

        lines  thread  call              time →
        1-4    ann     cas 4 5 -> false  ├─────┤
        2-3    bo      read -> 5           ├─┤

      not linearizable: r misbehaved at line 4 or earlier

      """
    expect run_command("check --budget 0", input: input)
      == CommandResult { exit_code: 1, stdout: expected }
  })
}

test "a queue with a capacity may say full while it holds that many" with scenarios {
  with_tool(() => {
    input = """
      jobs capacity 1
      a call jobs enqueue 1
      a return ok
      b call jobs dequeue
      a call jobs enqueue 2
      a return full
      b return 1
      a call jobs enqueue 2
      a return ok

      """
    stdout = """
      line 2: a jobs enqueue 1 -> ok
      line 5: a jobs enqueue 2 -> full
      line 4: b jobs dequeue -> 1
      line 8: a jobs enqueue 2 -> ok
      linearizable: 4 calls

      """
    expect run_command("check", input: input) == CommandResult { stdout }
  })
}

test "a queue that takes too many values is blamed" with scenarios {
  with_tool(() => {
    input = """
      jobs capacity 2
      a call jobs enqueue 1
      a return ok
      a call jobs enqueue 2
      b call jobs enqueue 3
      a return ok
      b return ok

      """
    stdout = """
      No order explains lines 1 to 7. No shorter prefix fails.
      They have 3 calls on jobs (capacity 2):

        lines  thread  call             time →
        2-3    a       enqueue 1 -> ok  ├─┤
        4-6    a       enqueue 2 -> ok      ├───┤
        5-7    b       enqueue 3 -> ok        ╞═══╡ impossible

      not linearizable: jobs misbehaved at line 7

      """
    expect run_command("check", input: input) == CommandResult { exit_code: 1, stdout }
  })
}

test "a wrong full is drawn without the values that came and went" with scenarios {
  with_tool(() => {
    input = """
      jobs capacity 2
      a call jobs enqueue 1
      a return ok
      b call jobs dequeue
      b return 1
      a call jobs enqueue 2
      a return ok
      b call jobs enqueue 3
      b return full

      """
    stdout = """
      No order explains lines 1 to 9. No shorter prefix fails.
      They have 4 calls on jobs (capacity 2), and the fault shows in 2:

        lines  thread  call               time →
        6-7    a       enqueue 2 -> ok    ├─┤
        8-9    b       enqueue 3 -> full      ╞═╡ impossible

      not linearizable: jobs misbehaved at line 9

      """
    expect run_command("check", input: input) == CommandResult { exit_code: 1, stdout }
  })
}

fn enqueues_up_to(last: Int) -> Text {
  List.filled_by(last, at => "ann call jobs enqueue {at + 1}\nann return ok\n").join("")
}

test "a queue with a capacity has more than 12 calls drawn" with scenarios {
  with_tool(() => {
    input = "jobs capacity 14\n{enqueues_up_to(13)}ann call jobs enqueue 14\nann return full\n"
    stdout = """
      No order explains lines 1 to 29. No shorter prefix fails.
      They have 14 calls on jobs (capacity 14):

        lines  thread  call                time →
        2-3    ann     enqueue 1 -> ok     ├─┤
        4-5    ann     enqueue 2 -> ok         ├─┤
        6-7    ann     enqueue 3 -> ok             ├─┤
        8-9    ann     enqueue 4 -> ok                 ├─┤
        10-11  ann     enqueue 5 -> ok                     ├─┤
        12-13  ann     enqueue 6 -> ok                         ├─┤
        14-15  ann     enqueue 7 -> ok                             ├─┤
        16-17  ann     enqueue 8 -> ok                                 ├─┤
        18-19  ann     enqueue 9 -> ok                                     ├─┤
        20-21  ann     enqueue 10 -> ok                                        ├─┤
        22-23  ann     enqueue 11 -> ok                                            ├─┤
        24-25  ann     enqueue 12 -> ok                                                ├─┤
        26-27  ann     enqueue 13 -> ok                                                    ├─┤
        28-29  ann     enqueue 14 -> full                                                      ╞═╡ impossible

      not linearizable: jobs misbehaved at line 29

      """
    expect run_command("check", input: input) == CommandResult { exit_code: 1, stdout }
  })
}

test "it has up to 24 drawn, even with no full" with scenarios {
  (count, remark) = each((24, ""), (25, ", of which 24 are drawn"))
  with_tool(() => {
    input = "jobs capacity {count - 1}\n{enqueues_up_to(count)}"
    stdout = run_command("check", input: input).stdout
    lines = stdout.lines()
    expect lines[1] == "They have {count} calls on jobs (capacity {count - 1}){remark}:"
    expect lines.count(line => line.contains("enqueue")) == 24 and lines[27].ends_with("impossible")
  })
}

test "a queue without a capacity keeps to 12, even beside one that has" with scenarios {
  with_tool(() => {
    twice = "ann call jobs enqueue 1\nann return ok\nann call jobs dequeue\nann return 1\n"
    input =
      "log capacity 1\nbo call log dequeue\n{twice.repeat(7)}ann call jobs dequeue\nann return 1\n"
    expect run_command("check", input: input).stdout.lines()[1]
      == "They have 15 calls on jobs, of which 12 are drawn:"
  })
}

test "calls that never return can fill a queue and make room in it" with scenarios {
  with_tool(() => {
    input = """
      idle capacity 9223372036854775807
      jobs capacity 1  # one slot
      a call jobs enqueue 1
      b call jobs enqueue 2
      b return full
      c call jobs dequeue
      b call jobs enqueue 2
      b return ok

      """
    stdout = """
      line 3: a jobs enqueue 1 (never returned)
      line 4: b jobs enqueue 2 -> full
      line 6: c jobs dequeue (never returned)
      line 7: b jobs enqueue 2 -> ok
      linearizable: 4 calls, of which 2 never returned

      """
    expect run_command("check", input: input) == CommandResult { stdout }
  })
}

test "a full that never had a full moment is blamed, among other queues" with scenarios {
  with_tool(() => {
    input = """
      a call log enqueue 1
      a return ok
      jobs capacity 1
      a call log enqueue 2
      a return ok
      a call jobs enqueue 5
      b call jobs dequeue
      b return 5
      b call jobs enqueue 6
      b return ok
      a return full
      b call jobs dequeue
      b return 6

      """
    stdout = """
      not linearizable: jobs misbehaved at line 11

      """
    expect run_command("check -q", input: input) == CommandResult { exit_code: 1, stdout }
  })
}

test "a capacity that's missing or late is a bad line" with scenarios {
  with_tool(() => {
    advice = "so add a line OBJECT capacity N before its first call"
    expect run_command("check", input: "jobs capacity 1\na call log enqueue 1\na return full\n")
      == CommandResult {
        exit_code: 2,
        stderr: "behave: line 3: only a queue with a capacity can be full, {advice}\n",
      }

    expect run_command("check", input: "a call jobs enqueue 1\na return ok\njobs capacity 4\n")
      == CommandResult {
        exit_code: 2,
        stderr: "behave: line 3: an object's capacity has to come before its first call\n",
      }
  })
}

test "calls that timed out are counted apart from those that never returned" with scenarios {
  with_tool(() => {
    input = """
      ann call jobs enqueue 1
      ann return timeout
      ann call jobs enqueue 2
      ann return ok
      bo call jobs dequeue
      bo return 2

      """
    expect run_command("check -q", input: input)
      == CommandResult { stdout: "linearizable: 3 calls, of which 1 timed out\n" }

    log = """
      ann call seen contains 7
      bo call timeout read
      ann return timeout   # gave up after 5 s
      bo return timeout
      timeout call seen add 7
      timeout return true
      ann call timeout write 3

      """
    write_file("night.log", log)
    expect run_command("check -q night.log") == CommandResult {
      stdout: "linearizable: 4 calls, of which 2 timed out and 1 never returned\n",
    }
  })
}

test "a call may take effect after its timeout, and after its thread's next call" with scenarios {
  with_tool(() => {
    input = """
      ann call jobs enqueue 1
      ann return timeout
      ann call jobs enqueue 2
      ann return ok
      cy call jobs dequeue
      bo call jobs dequeue
      bo return 1
      bo call jobs dequeue
      bo return empty

      """
    late = input.replace("cy call jobs dequeue\n", "cy call jobs dequeue\ncy return 2\n")
    stdout = """
      line 3: ann jobs enqueue 2 -> ok
      line 1: ann jobs enqueue 1 (timed out)
      line 5: cy jobs dequeue -> 2
      line 7: bo jobs dequeue -> 1
      line 9: bo jobs dequeue -> empty
      linearizable: 5 calls, of which 1 timed out

      """
    expect run_command("check", input: late) == CommandResult { stdout }

    lines = run_command("check", input: input).stdout
    expect lines.contains("enqueue 1 (timed out)\n")
      and lines.contains("dequeue (never returned)\n")
  })
}

test "a timeline labels a call that timed out, within its prefix or after it" with scenarios {
  with_tool(() => {
    input = """
      ann call jobs enqueue 1
      ann return timeout
      ann call jobs dequeue
      cy call jobs dequeue
      bo call jobs dequeue
      bo return 1
      bo call jobs dequeue
      bo return 1
      ann return timeout

      """
    stdout = """
      No order explains lines 1 to 8. No shorter prefix fails.
      They have 5 calls on jobs:

        lines  thread  call          time →
        1-     ann     enqueue 1     ├┄┄┄┄┄┄┄┄┄┄┄┄┄> timed out
        3-     ann     dequeue         ├┄┄┄┄┄┄┄┄┄┄┄> timed out
        4-     cy      dequeue           ├┄┄┄┄┄┄┄┄┄> still running
        5-6    bo      dequeue -> 1        ├─┤
        7-8    bo      dequeue -> 1            ╞═╡ impossible

      not linearizable: jobs misbehaved at line 8

      """
    expect run_command("check", input: input) == CommandResult { exit_code: 1, stdout }
  })
}

test "old dequeues that timed out leave a row for the enqueue that a fault is about"
    with scenarios {
  with_tool(() => {
    input = "ann call jobs dequeue\nann return timeout\n".repeat(10)
      + "bo call jobs enqueue 5\nbo return timeout\n"
      + "cy call jobs dequeue\ncy return 5\n".repeat(2)
    stdout = """
      No order explains lines 1 to 26. No shorter prefix fails.
      They have 13 calls on jobs, of which 12 are drawn:

        lines  thread  call          time →
        1-     ann     dequeue       ├┄┄┄┄┄┄┄┄┄┄┄┄┄┄┄┄┄┄┄┄┄┄┄┄┄┄┄> timed out
        3-     ann     dequeue         ├┄┄┄┄┄┄┄┄┄┄┄┄┄┄┄┄┄┄┄┄┄┄┄┄┄> timed out
        5-     ann     dequeue           ├┄┄┄┄┄┄┄┄┄┄┄┄┄┄┄┄┄┄┄┄┄┄┄> timed out
        7-     ann     dequeue             ├┄┄┄┄┄┄┄┄┄┄┄┄┄┄┄┄┄┄┄┄┄> timed out
        9-     ann     dequeue               ├┄┄┄┄┄┄┄┄┄┄┄┄┄┄┄┄┄┄┄> timed out
        11-    ann     dequeue                 ├┄┄┄┄┄┄┄┄┄┄┄┄┄┄┄┄┄> timed out
        13-    ann     dequeue                   ├┄┄┄┄┄┄┄┄┄┄┄┄┄┄┄> timed out
        15-    ann     dequeue                     ├┄┄┄┄┄┄┄┄┄┄┄┄┄> timed out
        17-    ann     dequeue                       ├┄┄┄┄┄┄┄┄┄┄┄> timed out
        21-    bo      enqueue 5                       ├┄┄┄┄┄┄┄┄┄> timed out
        23-24  cy      dequeue -> 5                      ├─┤
        25-26  cy      dequeue -> 5                          ╞═╡ impossible

      not linearizable: jobs misbehaved at line 26

      """
    expect run_command("check", input: input) == CommandResult { exit_code: 1, stdout }
  })
}

test "a fault beside a timeout is blamed at its line in the file" with scenarios {
  with_tool(() => {
    on_a_queue = """
      ann call flag read
      ann return timeout
      ann call jobs enqueue 1
      ann return ok
      ann call jobs enqueue 2
      bo call jobs dequeue
      ann return ok
      bo return 2

      """
    stdout = """
      No order explains lines 1 to 8. No shorter prefix fails.
      They have 3 calls on jobs:

        lines  thread  call             time →
        3-4    ann     enqueue 1 -> ok  ├─┤
        5-7    ann     enqueue 2 -> ok      ├───┤
        6-8    bo      dequeue -> 2           ╞═══╡ impossible

      not linearizable: jobs misbehaved at line 8

      """
    expect run_command("check", input: on_a_queue) == CommandResult { exit_code: 1, stdout }

    on_a_register = """
      ann call count write 1
      ann return ok
      bo call count read
      bo return timeout
      ann call count write 2
      ann return ok
      bo call count read
      bo return 1
      ann call count read
      ann return timeout

      """
    expect run_command("check -q", input: on_a_register)
      == CommandResult { exit_code: 1, stdout: "not linearizable: count misbehaved at line 8\n" }
  })
}

const full_among_32_threads: [u8] = embed "logs/full_among_32_threads.txt"
const full_after_timeouts: [u8] = embed "logs/full_after_timeouts.txt"

test "a plainly wrong full isn't hidden by good calls after it, or by timeouts" with scenarios {
  (log, line) = each((full_among_32_threads, 42), (full_after_timeouts, 603))
  with_tool(() => {
    verdict = "not linearizable: q0 misbehaved at line {line}\n"
    write_file("night.log", log)
    for command in ["check -q", "check -q --budget 100000000"] {
      expect run_command("{command} night.log") == CommandResult { exit_code: 1, stdout: verdict }
    }

    expect run_command("check night.log").stdout.ends_with("╡ impossible\n\n{verdict}")
  })
}

test "a full is right if calls that overlap it or timed out could have filled the queue"
    with scenarios {
  with_tool(() => {
    right = """
      jobs capacity 3
      ann call jobs enqueue 1
      ann return ok
      ann call jobs enqueue 2
      ann return timeout
      bo call jobs enqueue 4
      ann call jobs enqueue 3
      cy call jobs dequeue
      cy return 1
      bo return full
      ann return ok

      """
    expect run_command("check -q", input: right)
      == CommandResult { stdout: "linearizable: 5 calls, of which 1 timed out\n" }

    wrong_the_second_time = """
      jobs capacity 2
      ann call jobs enqueue 1
      ann return ok
      ann call jobs enqueue 2
      ann return timeout
      ann call jobs enqueue 3
      ann return full
      cy call jobs dequeue
      cy return 1
      bo call jobs enqueue 4
      bo return full
      cy call jobs dequeue
      cy return 2

      """
    expect run_command("check -q", input: wrong_the_second_time)
      == CommandResult { exit_code: 1, stdout: "not linearizable: jobs misbehaved at line 11\n" }
  })
}

// This one is correct, but has too many orders to try.
const hard_ring: [u8] = embed "logs/hard_ring.txt"

const lost_value =
  "ann call jobs enqueue 1\nann return ok\nann call jobs dequeue\nann return empty\n"

test "an object that's first called after a fault leaves its line in no doubt" with scenarios {
  with_tool(() => {
    stdout = """
      No order explains lines 1 to 4. No shorter prefix fails.
      They have 2 calls on jobs:

        lines  thread  call              time →
        1-2    ann     enqueue 1 -> ok   ├─┤
        3-4    ann     dequeue -> empty      ╞═╡ impossible

      not linearizable: jobs misbehaved at line 4

      """
    expect run_command("check", input: lost_value + hard_ring.utf8_lossy())
      == CommandResult { exit_code: 1, stdout }
  })
}

test "but a bad line after it still means no verdict" with scenarios {
  with_tool(() => {
    input = "{lost_value}{hard_ring.utf8_lossy()}ann return ok\n"
    expect run_command("check -q", input: input) == CommandResult {
      exit_code: 2,
      stderr: "behave: line 126: this thread has no call to return from\n",
    }
  })
}

test "the object that's called first needn't be the first to fail" with scenarios {
  with_tool(() => {
    input = """
      ann call jobs enqueue 1
      ann return ok
      bo call mail enqueue 7
      bo return ok
      bo call mail dequeue
      bo return empty
      ann call jobs dequeue
      ann return 2

      """
    expect run_command("check -q", input: input)
      == CommandResult { exit_code: 1, stdout: "not linearizable: mail misbehaved at line 6\n" }
  })
}

test "a timeout can't follow a call's result, nor a result its timeout" with scenarios {
  with_tool(() => {
    problem = "this thread has no call to return from"
    expect run_command(
      "check",
      input: "ann call jobs dequeue\nann return empty\nann return timeout\n",
    ) == CommandResult { exit_code: 2, stderr: "behave: line 3: {problem}\n" }

    late = "ann call jobs enqueue 1\nann return timeout\n# the answer came late\nann return ok\n"
    expect run_command("check", input: late)
      == CommandResult { exit_code: 2, stderr: "behave: line 4: {problem}\n" }
  })
}

test "each listed example passes or fails as its summary says" with scenarios {
  with_tool(() => {
    listing = run_command("examples").stdout
    expect listing.lines().size == Example.all.size
    for line in listing.lines() {
      (name, _) = line.cut(' ')
      if line.contains("correct:") {
        expect run_command("stress -q {name} --rounds 2").exit_code == 0
      } else {
        expect run_command("stress -q {name}").exit_code == 1
      }
    }
  })
}

test "a pass says how much overlap it rests on" with scenarios {
  with_tool(() => {
    expect run_command("stress -q racy-set --threads 1 --calls 10 --rounds 3").stdout
      == "linearizable: 30 calls in 3 rounds, of which 0 overlapped another\n"
  })
}

test "a workload that's out of range is refused" with scenarios {
  options = each("--threads 0", "--threads 257", "--calls 0", "--rounds 0", "--calls 4000000000")
  with_tool(() => { expect run_command("stress queue {options}").exit_code == 2 })
}

test "checking a saved round finds the same fault at the same line" with scenarios {
  with_tool(() => {
    stressed = run_command("stress hasty-queue --save round.txt")
    checked = run_command("check round.txt")
    expect stressed.exit_code == 1 and checked.exit_code == 1
    expect stressed.stdout.starts_with(checked.stdout.trim_end())
  })
}

test "a ring on one thread passes" with scenarios {
  with_tool(() => {
    expect run_command("stress ring -q --capacity 2 --threads 1 --calls 50 --rounds 2")
      == CommandResult {
        stdout: "linearizable: 100 calls in 2 rounds, of which 0 overlapped another\n",
      }
  })
}

test "--capacity is only for rings, and is at least 1" with scenarios {
  with_tool(() => {
    for example in ["queue", "hasty-queue", "set", "racy-register"] {
      result = run_command("stress {example} --capacity 4")
      expect result.exit_code == 2 and result.stderr.contains("--capacity is only for the ring")
    }

    for capacity in ["0", "-1", "9223372036854775808"] {
      expect run_command("stress ring --capacity {capacity}").exit_code == 2
    }

    expect run_command("stress ring --rounds 1 --capacity 9223372036854775807").exit_code == 0
  })
}

test "a ring's saved round starts with its capacity, and has the same fault" with scenarios {
  example = each("overfull-ring", "hasty-ring")
  (option, capacity) = each(("", 4), (" --capacity 2", 2))
  with_tool(() => {
    stressed = run_command("stress {example} --save round.txt{option}")
    checked = run_command("check round.txt")
    expect read_file("round.txt")?.starts_with("queue capacity {capacity}\nt") == true
    expect stressed.exit_code == 1 and checked.exit_code == 1
    expect stressed.stdout.starts_with(checked.stdout.trim_end())
  })
}

test "a round that can't be saved is still reported" with scenarios {
  with_tool(() => {
    result = run_command("stress -q hasty-queue --save missing/round.txt")
    expect result.exit_code == 2 and result.stdout.starts_with("not linearizable")
  })
}

test "a round is saved even if nobody reads the output" with scenarios {
  with_tool(() => {
    process = start_command("stress hasty-queue --save round.txt")
    process.close_output()
    expect process.wait_for_exit(1m) == 141
    expect run_command("check round.txt").exit_code == 1
  })
}
