import ./samples { history_of }

test "bars overlap as their calls did, however many lines lie between" {
  recorded = history_of(
    "ann call r write 10; bo call r read; ann return ok;;;;;;; cyrus call r cas 1 2; bo return 7"
  )
  expected = """
      lines  thread  call            time →
      1-3    ann     write 10 -> ok  ├───┤
      2-11   bo      read -> 7         ╞═════╡ impossible
      10-    cyrus   cas 1 2               ├┄┄┄> still running

    """
  expect draw(recorded.calls.list(), recorded.threads, recorded.timed_out, 11) == expected
}
