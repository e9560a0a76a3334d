// What `check` prints for a history that passes.
import server/scenarios { CommandResult, run_command, write_file }
import ../main { with_pending_calls, with_tool }

test "an ordering has the pending calls that it needs, and no others" with scenarios {
  with_tool(() => {
    expected = """
      line 1: ann tags add 5 (never returned)
      line 3: cy tags contains 5 -> true
      line 5: cy tags contains 6 -> false
      linearizable: 4 calls, of which 2 never returned

      """
    expect run_command("check", input: with_pending_calls) == CommandResult { stdout: expected }
  })
}

test "a queue with a capacity may say full while it holds that many" with scenarios {
  with_tool(() => {
    input = """
      jobs capacity 1
      a call jobs enqueue 1
      a return ok
      b call jobs dequeue
      a call jobs enqueue 2
      a return full
      b return 1
      a call jobs enqueue 2
      a return ok

      """
    stdout = """
      line 2: a jobs enqueue 1 -> ok
      line 5: a jobs enqueue 2 -> full
      line 4: b jobs dequeue -> 1
      line 8: a jobs enqueue 2 -> ok
      linearizable: 4 calls

      """
    expect run_command("check", input: input) == CommandResult { stdout }
  })
}

test "calls that never return can fill a queue and make room in it" with scenarios {
  with_tool(() => {
    input = """
      idle capacity 9223372036854775807
      jobs capacity 1  # one slot
      a call jobs enqueue 1
      b call jobs enqueue 2
      b return full
      c call jobs dequeue
      b call jobs enqueue 2
      b return ok

      """
    stdout = """
      line 3: a jobs enqueue 1 (never returned)
      line 4: b jobs enqueue 2 -> full
      line 6: c jobs dequeue (never returned)
      line 7: b jobs enqueue 2 -> ok
      linearizable: 4 calls, of which 2 never returned

      """
    expect run_command("check", input: input) == CommandResult { stdout }
  })
}

test "calls that timed out are counted apart from those that never returned" with scenarios {
  with_tool(() => {
    input = """
      ann call jobs enqueue 1
      ann return timeout
      ann call jobs enqueue 2
      ann return ok
      bo call jobs dequeue
      bo return 2

      """
    expect run_command("check -q", input: input)
      == CommandResult { stdout: "linearizable: 3 calls, of which 1 timed out\n" }

    log = """
      ann call seen contains 7
      bo call timeout read
      ann return timeout   # gave up after 5 s
      bo return timeout
      timeout call seen add 7
      timeout return true
      ann call timeout write 3

      """
    write_file("night.log", log)
    expect run_command("check -q night.log") == CommandResult {
      stdout: "linearizable: 4 calls, of which 2 timed out and 1 never returned\n",
    }
  })
}

test "a call may take effect after its timeout, and after its thread's next call" with scenarios {
  with_tool(() => {
    input = """
      ann call jobs enqueue 1
      ann return timeout
      ann call jobs enqueue 2
      ann return ok
      cy call jobs dequeue
      bo call jobs dequeue
      bo return 1
      bo call jobs dequeue
      bo return empty

      """
    late = input.replace("cy call jobs dequeue\n", "cy call jobs dequeue\ncy return 2\n")
    stdout = """
      line 3: ann jobs enqueue 2 -> ok
      line 1: ann jobs enqueue 1 (timed out)
      line 5: cy jobs dequeue -> 2
      line 7: bo jobs dequeue -> 1
      line 9: bo jobs dequeue -> empty
      linearizable: 5 calls, of which 1 timed out

      """
    expect run_command("check", input: late) == CommandResult { stdout }

    lines = run_command("check", input: input).stdout
    expect lines.contains("enqueue 1 (timed out)\n")
      and lines.contains("dequeue (never returned)\n")
  })
}

test "a file may have a byte-order mark, CR LF, tabs and the widest numbers" with scenarios {
  with_tool(() => {
    log = """
      \u{feff}# from another machine
      ann\tcall flag cas 0 -9223372036854775808
      ann return true

      bo call jobs enqueue 9223372036854775807
      bo return ok
      ann call flag read
      ann return -9223372036854775808
      bo call jobs dequeue
      bo return 9223372036854775807

      """
    stdout = """
      line 2: ann flag cas 0 -9223372036854775808 -> true
      line 5: bo jobs enqueue 9223372036854775807 -> ok
      line 7: ann flag read -> -9223372036854775808
      line 9: bo jobs dequeue -> 9223372036854775807
      linearizable: 4 calls

      """
    write_file("night.log", log.replace("\n", "\r\n"))
    expect run_command("check night.log") == CommandResult { stdout }
  })
}
