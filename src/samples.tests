// Histories for the other tests.
import random { Rng }
import ./history { Answer, Call, Capacity, Kind, Reply, Request }
import ./history_file { Parser }
import ./plain { World }
import ./rows { History }

// Reads a history whose events are separated by semicolons or line breaks.
pub fn history_of(events: Str) -> History {
  var reader = Parser.new()
  for line in events.replace(";", "\n").lines() { reader.add_line(line) }
  reader.finish()
}

pub fn calls_of(events: Str) -> List<Call> { history_of(events).calls.list() }

// `kinds` has an entry for each object, and values are drawn from `0..values`. If that's none, no
// two calls store the same value. `capacity` is for each of the queues.
pub data Shape {
  kinds: List<Kind>,
  calls: Size,
  threads: Size,
  values: Size?,
  crash_chance: F64 = 0.0,
  lie_chance: F64 = 0.0,
  capacity: Capacity? = none,
}

// A history that's short enough for the plain search. Its threads often lie or crash.
pub fn small_history(edit rng: Rng, kinds: [Kind], max_values: Size = 4) -> List<Call> {
  shape = Shape {
    kinds,
    calls: 1 + rng.below(10),
    threads: 1 + rng.below(5),
    values: if max_values > 1 and rng.chance(0.3) { none } else { 1 + rng.below(max_values) },
    crash_chance: 0.15 * F64(rng.below(3)),
    lie_chance: 0.25,
  }

  simulated_history(edit rng, shape)
}

// The same for a queue with room for a few values. Some of these are correct.
pub fn small_ring_history(edit rng: Rng) -> List<Call> {
  shape = Shape {
    kinds: [:queue],
    calls: 1 + rng.below(11),
    threads: 1 + rng.below(5),
    values: if rng.chance(0.6) { none } else { 1 + rng.below(5) },
    crash_chance: 0.1 * F64(rng.below(3)),
    lie_chance: 0.12 * F64(rng.below(3)),
    capacity: 1 + rng.below(3),
  }

  simulated_history(edit rng, shape)
}

// The same run, as seen by a harness that gives up on some calls at once, though they take effect
// when they did. Each call goes to the first thread that's free.
pub fn with_timeouts(edit rng: Rng, calls: [Call], chance: F64) -> List<Call> {
  var busy_until = List<Int>(), seen = List<Call>()
  for call in calls {
    thread = busy_until.find_where(end => end < call.start) else busy_until.size
    reply = if rng.chance(chance) { none } else { call.reply }
    busy_until.grow_to(thread + 1, 0)
    busy_until[thread] = reply?.time else call.start
    seen.push(Call { ..call, thread: u32(thread), reply })
  }

  seen
}

type Phase = idle | started(Size) | took_effect(Size, Answer)

// Steps threads at random through starting a call, making it on a correct object, and returning.
// The history is linearizable unless a thread lies about its answer.
pub fn simulated_history(edit rng: Rng, shape: Shape) -> List<Call> {
  var calls = List<Call>(), world = World {}, phases = List.filled(shape.threads, Phase.idle)
  var time = 0, threads = List.filled_by(shape.threads, at => u32(at))
  while calls.size < shape.calls or phases.any(phase => phase is not :idle) {
    at = rng.below(shape.threads)
    values = shape.values else calls.size + 1
    match phases[at] {
      :idle => if calls.size < shape.calls {
        object = rng.below(shape.kinds.size)
        stored = if shape.values is none { values } else { rng.below(values) }
        request = random_request(edit rng, shape.kinds[object], stored, recent(edit rng, values))
        time += 1
        phases[at] = :started(calls.size)
        capacity = if request.kind() is :queue { shape.capacity } else { none }
        calls.push(Call {
          thread: threads[at],
          object: u32(object),
          request,
          start: time,
          capacity,
        })
      }
      _ if rng.chance(shape.crash_chance / 2.0) => {
        phases[at] = :idle
        threads[at] += u32(shape.threads)
      }
      :started(id) => {
        call = calls[id]
        phases[at] = :took_effect(id, world.run(call.object, call.request, call.capacity))
      }
      :took_effect(id, truth) => {
        is_lie = rng.chance(shape.lie_chance)
        answer = if is_lie { random_answer(edit rng, calls[id], values) } else { truth }
        time += 1
        calls[id].reply = Reply { time, answer }
        phases[at] = :idle
      }
    }
  }

  calls
}

fn recent(edit rng: Rng, values: Size) -> Int { values - 1 - rng.below(min(values, 5)) }

fn random_request(edit rng: Rng, kind: Kind, stored: Int, other: Int) -> Request {
  choices: List<Request> = match kind {
    :queue => [:enqueue(stored), :dequeue]
    :set => [:add(other), :remove(other), :contains(other)]
    :register => [:write(stored), :read, :cas(other, stored)]
  }

  choices[rng.below(choices.size)]
}

fn random_answer(edit rng: Rng, call: Call, values: Size) -> Answer {
  match call.request {
    :enqueue(_) if call.capacity is not none and rng.chance(0.5) => :full
    :enqueue(_) | :write(_) => :ok
    :dequeue if rng.chance(0.3) => :empty
    :dequeue | :read => :value(recent(edit rng, values))
    :add(_) | :remove(_) | :contains(_) | :cas(_, _) => :flag(rng.chance(0.5))
  }
}
