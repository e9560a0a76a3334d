// Reads and writes a history, which has one event on each line, in the order that they happened.
import ./event { Problem }
import ./history { Call, Capacity, Kind, Reply, Request, Time }
import ./piece { EarlyReturn, Piece }
import ./rows { History, Row, Rows }

pub data BadLine { line: Time, problem: Problem }

pub type Parser {
  line: Time = 0,
  calls: Rows,
  // Each thread's name, and the position of the call that it's in.
  running: Map<List<u8>, Size?> = Map(),
  kinds: Map<List<u8>, Kind> = Map(),
  // An object only gets a number, in `kinds`, once it's called.
  capacities: Map<List<u8>, Capacity> = Map(),
  timed_out: Set<Time> = Set(),
}

// `expected_calls` only saves moving the calls as they come.
pub fn Parser.new(expected_calls: Size = 0) -> Parser { Parser { calls: Rows.new(expected_calls) } }

pub fn Parser.add_line(edit self, line: [u8]) {
  claim if succeeds {
    @line == old @line + 1 and @records(event.parse(line), old self)
  }

  @line += 1
  @add_event(line) catch problem { fail BadLine { line: @line, problem } }
}

// Adds a last line that has no newline.
pub fn Parser.add_unended_line(edit self, line: [u8]) {
  if event.may_be_cut_off(line) { fail BadLine { line: @line + 1, problem: :cut_off } }
  @add_line(line)
}

// A call adds just that call, and a return completes just the one that its thread is in. A timeout
// frees the thread and marks that call, but changes no call. A call has the capacity that was given
// for its object, which can't change once it has been called.
spec fn Parser.records(self, happened: event.Event, before: Parser) -> Bool {
  (calls, earlier) = (@calls.all(), before.calls.all())
  match happened {
    :blank => identical(self, Parser { ..before, line: @line })
    :capacity(object, capacity) => identical(self, Parser {
      ..before,
      line: @line,
      capacities: @capacities,
    })
      and not before.kinds.has(object)
      and not before.capacities.has(object)
      and @capacities.get(object) == capacity
      and every other: List<u8> {
        other == object or @capacities.get(other) == before.capacities.get(other)
      }
    :call(thread, object, request) => calls.last() is some(call)
      and calls == earlier + [Call { ..call, request, start: @line, reply: none }]
      and call.capacity == before.capacities.get(object)
      and @running.entry_list().get(call.thread)?.key == thread
      and @kinds.entry_list().get(call.object)?.key == object
      and before.call_of(thread) is none
      and @call_of(thread) is some(position)
      and position == earlier.size
      and @timed_out == before.timed_out
      and @keeps_others(thread, before)
    :reply(thread, word) => before.call_of(thread) is some(position)
      and earlier.get(position) is some(call)
      and (some(event.parse_answer(call, word)) catch _ { none }) is some(answer)
      and calls
        == earlier.with_item_at(position, Call { ..call, reply: Reply { time: @line, answer } })
      and @call_of(thread) is none
      and @timed_out == before.timed_out
      and @keeps_others(thread, before)
    :timeout(thread) => before.call_of(thread) is some(position)
      and earlier.get(position) is some(call)
      and calls == earlier
      and @call_of(thread) is none
      and (every start: Time {
        @timed_out.has(start) == (start == call.start or before.timed_out.has(start))
      })
      and @keeps_others(thread, before)
  }
}

spec fn Parser.call_of(self, thread: [u8]) -> Size? { @running.get(thread) else none }

// Every name keeps its number and any capacity, and every other thread stays in its call.
spec fn Parser.keeps_others(self, thread: [u8], before: Parser) -> Bool {
  before.kinds.entry_list().is_prefix_of(@kinds.entry_list())
    and identical(@capacities, before.capacities)
    and every number, entry in before.running.entry_list() {
      @running.entry_list().get(number) is some(now)
        and now.key == entry.key
        and (entry.key == thread or now.value == entry.value)
    }
}

pub fn Parser.finish(take self) -> History {
  History {
    threads: @running.map((name, _) => name.utf8_lossy()),
    objects: @kinds.map((name, _) => name.utf8_lossy()),
    calls: take @calls,
    timed_out: take @timed_out,
    never_returned: @running.count((_, call) => call is not none),
  }
}

fn Parser.add_event(edit self, line: [u8]) {
  match event.parse(line) {
    :blank => {}
    :capacity(object, capacity) => @add_capacity(object, capacity)
    :call(thread, object, request) => @add_call(thread, object, request)
    :reply(thread, result) => @add_return(thread, result, @line)
    :timeout(thread) => @add_timeout(thread)
  }
}

fn Parser.add_capacity(edit self, object_name: [u8], capacity: Capacity) {
  if @capacities.has(object_name) { fail Problem.second_capacity }
  if @kinds.has(object_name) { fail Problem.late_capacity }
  @capacities[object_name] = capacity
}

fn Parser.add_call(edit self, thread_name: [u8], object_name: [u8], request: Request) {
  object = @kinds.position_or_insert(object_name, request.kind())
  if @kinds.value_at(object) != request.kind() { fail Problem.mixed_kinds }
  capacity = @capacities.get(object_name)
  if capacity is not none and request.kind() is not :queue { fail Problem.mixed_kinds }

  thread = @running.position_or_insert(thread_name, none)
  if @running.value_at(thread) is not none { fail Problem.still_running }
  @running.value_at(thread) = @calls.count()
  call = Call { thread: u32(thread), object: u32(object), request, start: @line, capacity }
  @calls.push(Row.of(call))
}

fn Parser.add_return(edit self, thread_name: [u8], result: [u8], time: Time) {
  position = @leave_call(thread_name)
  var call = @calls.at(position).call()
  call.reply = Reply { time, answer: event.parse_answer(call, result) }
  @calls.put(position, Row.of(call))
}

fn Parser.add_timeout(edit self, thread_name: [u8]) {
  position = @leave_call(thread_name)
  @timed_out.add(@calls.at(position).start)
}

// Frees a thread, and returns the position of the call that it was in.
fn Parser.leave_call(edit self, thread_name: [u8]) -> Size {
  edit running = @running.get(thread_name) else fail Problem.not_running
  running.take() else fail Problem.not_running
}

// Does what `add_line` would for each of the piece's lines. If one of them is at odds with the
// earlier lines, it changes nothing and returns false, and `add_line` can say what's wrong.
pub fn Parser.add_piece(edit self, piece: Piece) -> Bool {
  if not @follows_on(piece) { return false }

  for name, capacity in piece.capacities { @capacities[name] = capacity }
  var threads = List<u32>(), objects = List<u32>()
  for name, kind in piece.objects { objects.push(u32(@kinds.position_or_insert(name, kind))) }
  for name, thread in piece.threads {
    if thread.first_return is some(reply) {
      @add_early_return(name, reply) catch _ { panic("the piece follows on") }
    }

    number = @running.position_or_insert(name, none)
    @running.value_at(number) = piece.running(threads.size).map(at => @calls.count() + at)
    threads.push(u32(number))
  }

  capacities = piece.objects.map((name, _) => @capacities.get(name))
  @calls.append(piece.rows(), @line, threads, objects, capacities)
  for start in piece.timed_out { @timed_out.add(@line + start) }
  @line += piece.lines
  true
}

fn Parser.add_early_return(edit self, thread_name: [u8], reply: EarlyReturn) {
  result = reply.result else return @add_timeout(thread_name)
  @add_return(thread_name, result, @line + reply.line)
}

fn Parser.follows_on(self, piece: Piece) -> Bool {
  piece.objects.all((name, kind) => (@kinds.get(name) else kind) == kind)
    and @agrees_on_capacities(piece)
    and piece.threads.all((name, thread) => {
      running = if @running.get(name) is some(known) { known } else { none }
      reply = thread.first_return else return running is none
      position = running else return false
      result = reply.result else return true
      _ = event.parse_answer(@calls.at(position).call(), result) catch _ { return false }

      true
    })
}

fn Parser.agrees_on_capacities(self, piece: Piece) -> Bool {
  is_bounded = piece.objects.map((name, _) => @capacities.has(name) or piece.capacities.has(name))
  piece.capacities.all((name, _) => not @capacities.has(name) and not @kinds.has(name))
    and (every object, bounded in is_bounded {
      not bounded or piece.objects.value_at(object) is :queue
    })
    and not (piece.has_full
      and piece.rows().any(row => row.op is :refused and not is_bounded[row.object]))
}

// Writes a history so that each event is on the line that its time gives. Capacities come first, so
// the times have to leave a line for each.
pub fn write<E>(history: History, add: fn([u8]) fails E) {
  require history.timed_out.is_empty()

  var events = List<(Time, Size)>(), capacities = Map<u32, Capacity>()
  for position in 0..history.calls.count() {
    call = history.calls.at(position).call()
    if call.capacity is some(capacity) { capacities[call.object] = capacity }
    events.push((call.start, position))
    if call.reply is some(reply) { events.push((reply.time, position)) }
  }

  events.sort_by_int(((time, _)) => time)
  for object, capacity in capacities { add("{history.objects[object]} capacity {capacity}\n") }
  var line: Time = capacities.size
  for (time, position) in events {
    add("\n".repeat(time - line - 1))
    line = time
    call = history.calls.at(position).call()
    thread = history.threads[call.thread]
    if call.reply is some(reply) and reply.time == time {
      add("{thread} return {reply.answer}\n")
    } else {
      add("{thread} call {history.objects[call.object]} {call.request}\n")
    }
  }
}
