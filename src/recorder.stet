// Calls an example from several threads at once, and records what happened.
import cores
import random { Rng }
import tasks
import ./examples { Example }
import ./history { Call, Capacity, Kind, Reply, Request }
import ./memory { Banks, Cpu }
import ./ranks { Ranks }
import ./rows { History, Row, Rows }

pub type ThreadCount = Int where 1 <= it <= 256  // That's the most that `cores.each` starts.

// `calls` is for each thread in each round. Only a ring has a `capacity`.
pub data Workload {
  example: Example,
  threads: ThreadCount,
  calls: Size,
  rounds: Size,
  capacity: Capacity? = none,
}

locked port Journal = Shelf { arrive, has_all, add, take_all }

locked type Shelf { recordings: List<Recording>, arrivals: Size = 0 }

// Each thread's calls in one round.
pub data Recording { threads: List<Rows> }

fn Shelf.arrive(edit self) { @arrivals += 1 }

fn Shelf.has_all(self, threads: Size) -> Bool { @arrivals == threads }

fn Shelf.add(edit self, round: Size, thread: Size, take calls: Rows) {
  @recordings[round].threads[thread] = calls
}

fn Shelf.take_all(edit self) -> List<Recording> { @recordings.take() }

// Runs several rounds of the workload at once, each on a new structure. Every thread takes part in
// every round.
pub fn record(workload: Workload, rounds: Size) -> List<Recording> {
  seed = Random.below(Int.max_value())
  words = examples.words_needed(workload.example, workload.threads * workload.calls)
  blank = Recording { threads: List.filled(workload.threads, Rows.new()) }
  with Banks = memory.new(rounds, words),
      Journal = Shelf { recordings: List.filled(rounds, blank) } {
    cores.each(workload.threads, thread => run_rounds(workload, thread, rounds, seed))
    Journal.take_all()
  }
}

fn run_rounds(workload: Workload, thread: Int, rounds: Size, seed: Int) {
  // Threads that all took the rounds in one order would queue up at each round's lock.
  var turns = List.filled_by(rounds, round => Size(round)), rng = random.stream(seed, -1 - thread)
  rng.shuffle(edit turns)
  memory.with_naps(() => tasks.each_index(rounds, turn => {
    // Without this, one thread could finish a short round before the next had started.
    if turn == rounds - 1 { Journal.arrive() }
    while not Journal.has_all(workload.threads) { memory.stall() }

    Journal.add(turns[turn], thread, run_thread(workload, thread, turns[turn], seed))
  }))
}

// Renumbers the times so that they count up from 1, like the lines of a file. Any capacity has the
// first line.
pub simd fn Recording.history(self, workload: Workload) -> History {
  latest = @threads.map(own => own.at(own.count() - 1).end).max() else 0
  var starts = Ranks.new(latest), events = Ranks.new(latest)
  for own in @threads {
    for at in 0..own.count() {
      row = own.at(at)
      starts.add(row.start)
      events.add(row.start)
      events.add(row.end)
    }
  }

  starts.total_up()
  events.total_up()
  first_line = 1 + Int(workload.capacity is not none)
  var calls = Rows.filled(workload.threads * workload.calls, @threads[0].at(0))
  for own in @threads {
    for at in 0..own.count() {
      row = own.at(at)
      renumbered = Row {
        ..row,
        start: events.before(row.start) + first_line,
        end: events.before(row.end) + first_line,
      }

      calls.put(starts.before(row.start), renumbered)
    }
  }

  History {
    threads: List.filled_by(workload.threads, thread => "t{thread + 1}"),
    objects: [workload.example.kind.name],
    calls,
  }
}

fn run_thread(workload: Workload, thread: Int, round: Size, seed: Int) -> Rows {
  var rng = random.stream(seed, round * workload.threads + thread)
  chance = memory.stall_chance(edit rng, workload.calls, workload.rounds)
  var cpu = Cpu.new(rng.next(), round, chance), calls = Rows.new(workload.calls), last_seen = 0
  capacity = workload.capacity

  // On a ring, a thread mostly enqueues until it's full, and then mostly dequeues until it's empty.
  var enqueues_in_six = if capacity is none { 3 } else { 4 }
  for number in 0..workload.calls {
    fresh = 1 + thread * workload.calls + number
    request = choose_request(edit rng, workload.example.kind, enqueues_in_six, fresh, last_seen)

    answer = examples.perform(workload.example, capacity, edit cpu, request)
    cpu.tick()

    // A call starts just before its first access or stall, and returns just after its last. So all
    // that other threads can see of it is within its times, and recording can't invent a fault.
    (first, last) = cpu.take_span()
    reply = Reply { time: 2 * last + 1, answer }
    call = Call { thread: u32(thread), object: 0, request, start: 2 * first, reply, capacity }
    calls.push(Row.of(call))
    if capacity is not none and answer is :full | :empty {
      enqueues_in_six = if answer is :full { 2 } else { 4 }
    }

    if answer is :value(value) { last_seen = value }
  }

  calls
}

// No value is stored twice, so that every answer points to one call. A cas expects the value that
// its thread last read, so that it has a fair chance.
fn choose_request(
  edit rng: Rng,
  kind: Kind,
  enqueues_in_six: Int,
  fresh: Int,
  last_seen: Int,
) -> Request {
  element = rng.below(examples.set_elements)
  match (kind, rng.below(6)) {
    (:queue, roll) if roll < enqueues_in_six => :enqueue(fresh)
    (:queue, _) => :dequeue
    (:set, 0..=1) => :add(element)
    (:set, 2..=3) => :remove(element)
    (:set, _) => :contains(element)
    (:register, 0) => :write(fresh)
    (:register, 1..=2) => :cas(last_seen, fresh)
    (:register, _) => :read
  }
}
