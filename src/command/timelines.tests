// Which calls a timeline has, and how they're labeled.
import server/scenarios { CommandResult, run_command }
import ../main { with_tool }

const overtaken = """
  ann call jobs enqueue 1
  bo call jobs dequeue
  ann return ok
  bo return empty
  ann call jobs enqueue 2
  bo call busy write 1
  bo return ok
  bo call jobs dequeue
  ann return ok
  bo return 2
  ann call jobs dequeue
  ann return 1

  """

test "a failing prefix is drawn as a timeline" with scenarios {
  with_tool(() => {
    expected = """
      No order explains lines 1 to 10. No shorter prefix fails.
      They have 4 calls on jobs, and the fault shows in 3:

        lines  thread  call             time →
        1-3    ann     enqueue 1 -> ok  ├─┤
        5-9    ann     enqueue 2 -> ok      ├───┤
        8-10   bo      dequeue -> 2           ╞═══╡ impossible

      not linearizable: jobs misbehaved at line 10

      """
    expect run_command("check", input: overtaken)
      == CommandResult { exit_code: 1, stdout: expected }
  })
}

test "a set's timeline has only the calls on the element that failed" with scenarios {
  with_tool(() => {
    input = """
      ann call seen add 7
      bo call seen add 8
      cy call seen add 7
      bo return true
      ann return true
      cy return true

      """
    stdout = """
      No order explains lines 1 to 6. No shorter prefix fails.
      They have 2 calls on element 7 of seen:

        lines  thread  call           time →
        1-5    ann     add 7 -> true  ├───┤
        3-6    cy      add 7 -> true    ╞═══╡ impossible

      not linearizable: element 7 of seen misbehaved at line 6

      """
    expect run_command("check", input: input) == CommandResult { exit_code: 1, stdout }
  })
}

test "a fault after 1,000 good calls is drawn without them" with scenarios {
  with_tool(() => {
    rounds = List.filled_by(500, at => {
      "a call q enqueue {at + 1}\na return ok\na call q dequeue\na return {at + 1}\n"
    })

    input = rounds.join("")
      + "a call q enqueue 501\na return ok\na call q enqueue 502\na return ok\n"
      + "b call q dequeue\nb return 502\n"
    stdout = """
      No order explains lines 1 to 2006. No shorter prefix fails.
      They have 1,003 calls on q, and the fault shows in 3:

        lines      thread  call               time →
        2001-2002  a       enqueue 501 -> ok  ├─┤
        2003-2004  a       enqueue 502 -> ok      ├─┤
        2005-2006  b       dequeue -> 502             ╞═╡ impossible

      not linearizable: q misbehaved at line 2006

      """
    expect run_command("check", input: input) == CommandResult { exit_code: 1, stdout }
  })
}

test "a long excerpt says that it's cut, and keeps the call that went wrong" with scenarios {
  toggles = "a call s add 1\na return true\na call s remove 1\na return true\n".repeat(10)
  with_tool(() => {
    input = "b call s remove 1\n{toggles}a call s add 1\na return false"
    stdout = run_command("check", input: input).stdout
    lines = stdout.lines()
    expect lines[1] == "They have 22 calls on element 1 of s, of which 12 are drawn:"
    expect lines[15].starts_with("  42-43") and lines[15].ends_with("impossible")
  })
}

test "a queue that takes too many values is blamed" with scenarios {
  with_tool(() => {
    input = """
      jobs capacity 2
      a call jobs enqueue 1
      a return ok
      a call jobs enqueue 2
      b call jobs enqueue 3
      a return ok
      b return ok

      """
    stdout = """
      No order explains lines 1 to 7. No shorter prefix fails.
      They have 3 calls on jobs (capacity 2):

        lines  thread  call             time →
        2-3    a       enqueue 1 -> ok  ├─┤
        4-6    a       enqueue 2 -> ok      ├───┤
        5-7    b       enqueue 3 -> ok        ╞═══╡ impossible

      not linearizable: jobs misbehaved at line 7

      """
    expect run_command("check", input: input) == CommandResult { exit_code: 1, stdout }
  })
}

test "a wrong full is drawn without the values that came and went" with scenarios {
  with_tool(() => {
    input = """
      jobs capacity 2
      a call jobs enqueue 1
      a return ok
      b call jobs dequeue
      b return 1
      a call jobs enqueue 2
      a return ok
      b call jobs enqueue 3
      b return full

      """
    stdout = """
      No order explains lines 1 to 9. No shorter prefix fails.
      They have 4 calls on jobs (capacity 2), and the fault shows in 2:

        lines  thread  call               time →
        6-7    a       enqueue 2 -> ok    ├─┤
        8-9    b       enqueue 3 -> full      ╞═╡ impossible

      not linearizable: jobs misbehaved at line 9

      """
    expect run_command("check", input: input) == CommandResult { exit_code: 1, stdout }
  })
}

fn enqueues_up_to(last: Int) -> Text {
  List.filled_by(last, at => "ann call jobs enqueue {at + 1}\nann return ok\n").join("")
}

test "a queue with a capacity has more than 12 calls drawn" with scenarios {
  with_tool(() => {
    input = "jobs capacity 14\n{enqueues_up_to(13)}ann call jobs enqueue 14\nann return full\n"
    stdout = """
      No order explains lines 1 to 29. No shorter prefix fails.
      They have 14 calls on jobs (capacity 14):

        lines  thread  call                time →
        2-3    ann     enqueue 1 -> ok     ├─┤
        4-5    ann     enqueue 2 -> ok         ├─┤
        6-7    ann     enqueue 3 -> ok             ├─┤
        8-9    ann     enqueue 4 -> ok                 ├─┤
        10-11  ann     enqueue 5 -> ok                     ├─┤
        12-13  ann     enqueue 6 -> ok                         ├─┤
        14-15  ann     enqueue 7 -> ok                             ├─┤
        16-17  ann     enqueue 8 -> ok                                 ├─┤
        18-19  ann     enqueue 9 -> ok                                     ├─┤
        20-21  ann     enqueue 10 -> ok                                        ├─┤
        22-23  ann     enqueue 11 -> ok                                            ├─┤
        24-25  ann     enqueue 12 -> ok                                                ├─┤
        26-27  ann     enqueue 13 -> ok                                                    ├─┤
        28-29  ann     enqueue 14 -> full                                                      ╞═╡ impossible

      not linearizable: jobs misbehaved at line 29

      """
    expect run_command("check", input: input) == CommandResult { exit_code: 1, stdout }
  })
}

test "a queue with a capacity has up to 24 calls drawn, even with no full" with scenarios {
  (count, remark) = each((24, ""), (25, ", of which 24 are drawn"))
  with_tool(() => {
    input = "jobs capacity {count - 1}\n{enqueues_up_to(count)}"
    stdout = run_command("check", input: input).stdout
    lines = stdout.lines()
    expect lines[1] == "They have {count} calls on jobs (capacity {count - 1}){remark}:"
    expect lines.count(line => line.contains("enqueue")) == 24 and lines[27].ends_with("impossible")
  })
}

test "a queue without a capacity has up to 12 calls drawn, even beside one that has"
    with scenarios {
  with_tool(() => {
    twice = "ann call jobs enqueue 1\nann return ok\nann call jobs dequeue\nann return 1\n"
    input =
      "log capacity 1\nbo call log dequeue\n{twice.repeat(7)}ann call jobs dequeue\nann return 1\n"
    expect run_command("check", input: input).stdout.lines()[1]
      == "They have 15 calls on jobs, of which 12 are drawn:"
  })
}

test "a timeline labels a call that timed out, within its prefix or after it" with scenarios {
  with_tool(() => {
    input = """
      ann call jobs enqueue 1
      ann return timeout
      ann call jobs dequeue
      cy call jobs dequeue
      bo call jobs dequeue
      bo return 1
      bo call jobs dequeue
      bo return 1
      ann return timeout

      """
    stdout = """
      No order explains lines 1 to 8. No shorter prefix fails.
      They have 5 calls on jobs:

        lines  thread  call          time →
        1-     ann     enqueue 1     ├┄┄┄┄┄┄┄┄┄┄┄┄┄> timed out
        3-     ann     dequeue         ├┄┄┄┄┄┄┄┄┄┄┄> timed out
        4-     cy      dequeue           ├┄┄┄┄┄┄┄┄┄> still running
        5-6    bo      dequeue -> 1        ├─┤
        7-8    bo      dequeue -> 1            ╞═╡ impossible

      not linearizable: jobs misbehaved at line 8

      """
    expect run_command("check", input: input) == CommandResult { exit_code: 1, stdout }
  })
}

test "old dequeues that timed out leave a row for the enqueue that a fault is about"
    with scenarios {
  with_tool(() => {
    input = "ann call jobs dequeue\nann return timeout\n".repeat(10)
      + "bo call jobs enqueue 5\nbo return timeout\n"
      + "cy call jobs dequeue\ncy return 5\n".repeat(2)
    stdout = """
      No order explains lines 1 to 26. No shorter prefix fails.
      They have 13 calls on jobs, of which 12 are drawn:

        lines  thread  call          time →
        1-     ann     dequeue       ├┄┄┄┄┄┄┄┄┄┄┄┄┄┄┄┄┄┄┄┄┄┄┄┄┄┄┄> timed out
        3-     ann     dequeue         ├┄┄┄┄┄┄┄┄┄┄┄┄┄┄┄┄┄┄┄┄┄┄┄┄┄> timed out
        5-     ann     dequeue           ├┄┄┄┄┄┄┄┄┄┄┄┄┄┄┄┄┄┄┄┄┄┄┄> timed out
        7-     ann     dequeue             ├┄┄┄┄┄┄┄┄┄┄┄┄┄┄┄┄┄┄┄┄┄> timed out
        9-     ann     dequeue               ├┄┄┄┄┄┄┄┄┄┄┄┄┄┄┄┄┄┄┄> timed out
        11-    ann     dequeue                 ├┄┄┄┄┄┄┄┄┄┄┄┄┄┄┄┄┄> timed out
        13-    ann     dequeue                   ├┄┄┄┄┄┄┄┄┄┄┄┄┄┄┄> timed out
        15-    ann     dequeue                     ├┄┄┄┄┄┄┄┄┄┄┄┄┄> timed out
        17-    ann     dequeue                       ├┄┄┄┄┄┄┄┄┄┄┄> timed out
        21-    bo      enqueue 5                       ├┄┄┄┄┄┄┄┄┄> timed out
        23-24  cy      dequeue -> 5                      ├─┤
        25-26  cy      dequeue -> 5                          ╞═╡ impossible

      not linearizable: jobs misbehaved at line 26

      """
    expect run_command("check", input: input) == CommandResult { exit_code: 1, stdout }
  })
}
