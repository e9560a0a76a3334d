test "each round has all of its threads' calls, with a line for each event" {
  workload = Workload {
    example: each(Example.queue, Example.set),
    threads: 3,
    calls: 30,
    rounds: 2,
  }

  for recording in record(workload, 2) {
    calls = recording.history(workload).calls.list()
    events = calls.map(call => call.start) + calls.map(call => call.end())
    expect events.sorted() == List.filled_by(180, at => at + 1)
    expect calls.is_sorted_by(call => call.start)
    for thread in 0..3 {
      own = calls.filter(call => call.thread == thread)
      expect own.size == 30 and own.flat_map(call => [call.start, call.end()]).is_sorted()
    }
  }
}
