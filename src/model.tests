import random
import ./history { Answer, Call, Reply, Request, end_of_time }
import ./plain { World }
import ./samples { Shape, simulated_history }

fn calls_for(requests: [Request], answers: [Answer]) -> Rows {
  Rows.of(List.filled_by(requests.size, at => {
    reply = Reply { time: 2 * at + 1, answer: answers[at] }
    Call { thread: 0, object: 0, request: requests[at], start: 2 * at, reply }
  }))
}

fn in_turn(count: Size) -> List<Position> { List.filled_by(count, at => Position(at)) }

fn gives(requests: [Request], answers: [Answer]) -> Bool {
  replays(calls_for(requests, answers), in_turn(requests.size), end_of_time)
}

expect gives(
  [:dequeue, :enqueue(1), :enqueue(2), :dequeue, :dequeue, :dequeue],
  [:empty, :ok, :ok, :value(1), :value(2), :empty],
)

expect gives(
  [:add(1), :add(1), :contains(1), :contains(2), :remove(1), :remove(1)],
  [true, false, true, false, true, false].map(flag => Answer.flag(flag)),
)

expect gives(
  [:read, :cas(1, 2), :cas(0, 3), :read, :write(4), :read],
  [:value(0), :flag(false), :flag(true), :value(3), :ok, :value(4)],
)

fn replays_plainly(calls: [Call]) -> Bool {
  var world = World {}
  calls.all(call => {
    answer = world.run(call.object, call.request, call.capacity)
    (call.reply?.answer else answer) == answer
  })
}

test "the model accepts just what the plain objects do" (seed: u64, objects: [Kind; 3]) {
  var rng = random.new(seed)
  for _ in 0..10 {
    shape = Shape {
      kinds: objects[..1 + rng.below(3)],
      calls: rng.below(80),
      threads: 1,
      values: 1 + rng.below(6),
      crash_chance: 0.03,
      lie_chance: 0.03,
    }

    calls = simulated_history(edit rng, shape)
    expect replays(Rows.of(calls), in_turn(calls.size), end_of_time) == replays_plainly(calls)
  }
}

test "the model accepts just what a plain queue with a capacity does" (seed: u64, other: Kind) {
  var rng = random.new(seed)
  for _ in 0..10 {
    shape = Shape {
      kinds: [Kind.queue, other][..1 + rng.below(2)],
      calls: rng.below(80),
      threads: 1,
      values: 1 + rng.below(6),
      crash_chance: 0.03,
      lie_chance: 0.03,
      capacity: 1 + rng.below(4),
    }

    calls = simulated_history(edit rng, shape)
    expect replays(Rows.of(calls), in_turn(calls.size), end_of_time) == replays_plainly(calls)
  }
}

test "a set remembers the elements that its cache has no room for" {
  count = 5000
  requests = List.filled_by(3 * count, at => {
    if at < count { Request.add(at) } else { Request.remove(at % count) }
  })

  expect gives(requests, List.filled_by(3 * count, at => Answer.flag(at < 2 * count)))
}

test "a queue keeps its values as it makes room, beside other objects and across batches" {
  var rng = random.new(1)
  shape = Shape { kinds: [:queue, :register, :queue], calls: 3000, threads: 1, values: none }
  var calls = simulated_history(edit rng, shape)
  expect replays(Rows.of(calls), in_turn(calls.size), end_of_time)

  last = calls.find_last_where(call => call.request is :dequeue) else panic("there are dequeues")
  calls[last].reply = Reply { time: calls[last].end(), answer: :value(-1) }
  expect not replays(Rows.of(calls), in_turn(calls.size), end_of_time)
}
