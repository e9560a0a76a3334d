// Calls an example from several threads at once, and records what happened.
import cores
import random { Rng }
import ./examples { Example }
import ./history { Call, Kind, Reply, Request, Time }
import ./memory { Cpu, Words }
import ./rows { History, Rows }

pub type ThreadCount = Int where 1 <= it <= 256  // That's the most that `cores.each` starts.

// `calls` is for each thread.
pub data Workload { example: Example, threads: ThreadCount, calls: Size }

locked port Journal = Recording { next_time, add, take_calls }

locked type Recording { time: Time = 0, calls: List<Call> = [] }

// A counter orders events exactly, where clocks on different cores could tie or disagree.
fn Recording.next_time(edit self) -> Time {
  @time +%= 1
  @time
}

fn Recording.add(edit self, take calls: List<Call>) { @calls.append(calls) }

fn Recording.take_calls(edit self) -> List<Call> { replace(edit @calls, []) }

// Runs the workload on a new structure. The times count up from 1, like the lines of a file.
pub fn record(workload: Workload) -> History {
  seed = Random.below(Int.max_value())
  words = examples.words_needed(workload.threads * workload.calls)
  var calls = with Words = memory.new(words), Journal = Recording {} {
    cores.each(workload.threads, thread => Journal.add(run_thread(workload, thread, seed)))
    Journal.take_calls()
  }

  calls.sort_by_int(call => call.start)
  History {
    threads: List.filled_by(workload.threads, thread => "t{thread + 1}"),
    objects: [workload.example.kind.name],
    calls: Rows.of(calls),
  }
}

fn run_thread(workload: Workload, thread: Int, seed: Int) -> List<Call> {
  var rng = random.stream(seed, thread), calls = List<Call>(), last_seen = 0
  var cpu = Cpu.new(random.new(rng.next()))
  for number in 0..workload.calls {
    fresh = 1 + thread + number * workload.threads
    request = choose_request(edit rng, workload.example.kind, fresh, last_seen)

    // The times are taken outside the call, so it really ran within them. Recording can make calls
    // overlap that didn't, which could hide a fault but never invent one.
    start = Journal.next_time()
    answer = examples.perform(workload.example, edit cpu, request)
    cpu.tick()
    reply = Reply { time: Journal.next_time(), answer }

    calls.push(Call { thread: u32(thread), object: 0, request, start, reply })
    if answer is :value(value) { last_seen = value }
  }

  calls
}

// No value is stored twice, so that every answer points to one call. A cas expects the value that
// its thread last read, so that it has a fair chance.
fn choose_request(edit rng: Rng, kind: Kind, fresh: Int, last_seen: Int) -> Request {
  element = rng.below(examples.set_elements)
  match (kind, rng.below(6)) {
    (:queue, 0..=2) => :enqueue(fresh)
    (:queue, _) => :dequeue
    (:set, 0..=1) => :add(element)
    (:set, 2..=3) => :remove(element)
    (:set, _) => :contains(element)
    (:register, 0) => :write(fresh)
    (:register, 1..=2) => :cas(last_seen, fresh)
    (:register, _) => :read
  }
}
