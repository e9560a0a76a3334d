// Holds a whole history's calls, in the order that they started, in 20 bytes each where they fit.
import ./history { Answer, Call, Capacity, Kind, Reply, Request, Time, end_of_time }

pub table Verb | kind: Kind | arguments: Size {
  enqueue      | :queue     | 1
  dequeue      | :queue     | 0
  add          | :set       | 1
  remove       | :set       | 1
  contains     | :set       | 1
  read         | :register  | 0
  write        | :register  | 1
  cas          | :register  | 2
}

// How a call ended. `yes` and `no` are the answers true and false.
pub type Ending = pending | ok | full | empty | value | yes | no

// Each way that a call can have gone, apart from its numbers.
pub table Op  | verb: Verb | ending: Ending {
  enqueuing   | :enqueue   | :pending
  enqueued    | :enqueue   | :ok
  refused     | :enqueue   | :full
  dequeuing   | :dequeue   | :pending
  dequeued    | :dequeue   | :value
  found_empty | :dequeue   | :empty
  adding      | :add       | :pending
  added       | :add       | :yes
  not_added   | :add       | :no
  removing    | :remove    | :pending
  removed     | :remove    | :yes
  not_removed | :remove    | :no
  looking     | :contains  | :pending
  found       | :contains  | :yes
  not_found   | :contains  | :no
  reading     | :read      | :pending
  read        | :read      | :value
  writing     | :write     | :pending
  written     | :write     | :ok
  swapping    | :cas       | :pending
  swapped     | :cas       | :yes
  not_swapped | :cas       | :no
}

const ops: List<List<Op?>> = Verb.all.map(verb => Ending.all.map(ending => {
  Op.all.first_where(op => op.verb == verb and op.ending == ending)
}))

// It's none if that's the wrong sort of answer for the verb.
pub fn Op.of(verb: Verb, ending: Ending) -> Op? { ops[Int(verb)][Int(ending)] }

const endings: List<[Op?; 8]> = Op.all.map(op => {
  var row: [Op?; 8] = [none; 8]
  for ending in Ending.all { row[Int(ending)] = Op.of(op.verb, ending) }
  row
})

pub inline fn Op.with_ending(self, ending: Ending) -> Op? { endings[Int(self)][Int(ending)] }

// Looks up what `Call.is_observer` says, which doesn't depend on a call's numbers.
pub inline fn Op.is_observer(self) -> Bool { observers[Int(self)] }

const observers: List<Bool> = Op.all.map(op => {
  Row { start: 0, end: 1, first: 0, second: 0, thread: 0, object: 0, op }.call().is_observer()
})

// A Call laid flat, so that a loop over millions of them needn't branch to read one. `first` is the
// first argument, or the value that came back from a call that takes none. On a queue,
// `second` is the capacity. Unused numbers are 0.
pub data Row { start: Time, end: Time, first: Int, second: Int, thread: u32, object: u32, op: Op }

pub inline fn Row.of(call: Call) -> Row {
  claim result.call() == call

  if call.capacity is not none and call.request.kind() is not :queue {
    panic("only a queue has a capacity")
  }

  (verb, argument, second) = match call.request {
    :enqueue(value) => (Verb.enqueue, value, call.capacity else 0)
    :dequeue => (Verb.dequeue, 0, call.capacity else 0)
    :add(element) => (Verb.add, element, 0)
    :remove(element) => (Verb.remove, element, 0)
    :contains(element) => (Verb.contains, element, 0)
    :read => (Verb.read, 0, 0)
    :write(value) => (Verb.write, value, 0)
    :cas(expected, new) => (Verb.cas, expected, new)
  }

  (ending, first) = match call.reply?.answer {
    none => (Ending.pending, argument)
    some(:ok) => (Ending.ok, argument)
    some(:full) => (Ending.full, argument)
    some(:empty) => (Ending.empty, argument)
    some(:value(value)) => (Ending.value, value)
    some(:flag(flag)) => (if flag { Ending.yes } else { Ending.no }, argument)
  }

  Row {
    start: call.start,
    end: call.end(),
    first,
    second,
    thread: call.thread,
    object: call.object,
    op: Op.of(verb, ending) else panic("the answer is of the sort that the call gives"),
  }
}

pub fn Row.is_pending(self) -> Bool { @end == end_of_time }

pub inline fn Row.capacity(self) -> Capacity? {
  if @op.verb.kind is :queue { Capacity.of(@second) } else { none }
}

// A row says that it's pending in two ways, by its end and by its op, and they have to agree.
pub inline fn Row.is_sound(self) -> Bool {
  (@start < @end) & (@is_pending() == (@op.ending == :pending))
}

// The call as it stood before it returned.
pub fn Row.unreturned(self) -> Row {
  claim result.call() == Call { ..@call(), reply: none }

  op = @op.with_ending(:pending) else panic("any call can be pending")
  Row { ..self, end: end_of_time, first: if @op.ending is :value { 0 } else { @first }, op }
}

pub fn Row.call(self) -> Call {
  request: Request = match @op.verb {
    :enqueue => :enqueue(@first)
    :dequeue => :dequeue
    :add => :add(@first)
    :remove => :remove(@first)
    :contains => :contains(@first)
    :read => :read
    :write => :write(@first)
    :cas => :cas(@first, @second)
  }

  answer: Answer? = match @op.ending {
    :pending => none
    :ok => :ok
    :full => :full
    :empty => :empty
    :value => :value(@first)
    :yes => :flag(true)
    :no => :flag(false)
  }

  reply = answer.map(given => Reply { time: @end, answer: given })
  Call { thread: @thread, object: @object, request, start: @start, reply, capacity: @capacity() }
}

pub type NarrowTime = u32

pub const narrow_end_of_time: NarrowTime = u32.max_value()

// A Row whose numbers are all small, as they usually are.
pub data NarrowRow {
  start: NarrowTime,
  end: NarrowTime,
  first: i32,
  second: i32,
  thread: u16,
  object: u8,
  op: Op,
}

pub inline fn Row.narrow_end(self) -> NarrowTime {
  if @is_pending() { narrow_end_of_time } else { u32(@end) }
}

inline fn Row.narrowed(self) -> NarrowRow? {
  if @end == Int(narrow_end_of_time) { return none }
  NarrowRow {
    start: try u32.of(@start),
    end: if @is_pending() { narrow_end_of_time } else { try u32.of(@end) },
    first: try i32.of(@first),
    second: try i32.of(@second),
    thread: try u16.of(@thread),
    object: try u8.of(@object),
    op: @op,
  }
}

inline fn NarrowRow.widened(self) -> Row {
  Row {
    start: @start,
    end: if @end == narrow_end_of_time { end_of_time } else { Int(@end) },
    first: @first,
    second: @second,
    thread: @thread,
    object: @object,
    op: @op,
  }
}

// A call's position in its history.
pub type Position = u32

// The first row that isn't narrow moves them all to `wide`, so at most one list has any.
pub type Rows {
  narrow: List<NarrowRow> = [],
  wide: List<Row> = [],
  // Every row's object is less than this.
  pub readonly object_count: Size = 0,
}
  claim every row in @narrow { row.widened().is_sound() }
  claim every row in @wide { row.is_sound() }

// The calls and the names that their `thread` and `object` are positions in. `timed_out` has the
// starts of the pending calls that timed out, and `never_returned` counts the other pending ones.
pub data History {
  threads: List<Text> = [],
  objects: List<Text> = [],
  calls: Rows = Rows {},
  timed_out: Set<Time> = Set(),
  never_returned: Size = 0,
}

pub fn Rows.new(capacity: Size = 0) -> Rows {
  var rows = Rows {}
  rows.narrow.reserve(capacity)
  rows
}

pub fn Rows.filled(count: Size, row: Row) -> Rows {
  require row.is_sound()

  object_count = Int(row.object) + 1
  narrow = row.narrowed() else return Rows { wide: List.filled(count, row), object_count }
  Rows { narrow: List.filled(count, narrow), object_count }
}

pub fn Rows.of(calls: [Call]) -> Rows {
  claim result.all() == calls

  var rows = Rows {}
  for call in calls { rows.push(Row.of(call)) }

  rows
}

pub inline fn Rows.count(self) -> Size {
  if @wide.is_empty() { @narrow.size } else { @wide.size }
}

pub inline fn Rows.at(self, position: Int) -> Row {
  require 0 <= position < @count()
  claim result.is_sound()

  if @wide.is_empty() { @narrow[position].widened() } else { @wide[position] }
}

// The calls that the rows stand for.
pub spec fn Rows.all(self) -> [Call] {
  opaque

  claim result.size == @count()
  claim every position in 0..result.size { result[position] == @at(position).call() }

  range_list(0, @count()).map(position => @at(position).call())
}

pub fn Rows.has_narrow_times(self) -> Bool {
  @wide.all(row => (if row.is_pending() { row.start } else { row.end }) < narrow_end_of_time)
}

pub inline fn Rows.prefetch(self, position: Int) {
  if @wide.is_empty() { @narrow.prefetch(position) } else { @wide.prefetch(position) }
}

pub fn Rows.list(self) -> List<Call> { List.filled_by(@count(), position => @at(position).call()) }

pub inline fn Rows.push(edit self, row: Row) {
  require row.is_sound()
  claim @count() == (old self).count() + 1 and @at(@count() - 1) == row
  claim every other in 0..(old self).count() { @at(other) == (old self).at(other) }

  @object_count = max(@object_count, Int(row.object) + 1)
  if @wide.is_empty() and row.narrowed() is some(narrow) { return @narrow.push(narrow) }
  @widen()
  @wide.push(row)
}

pub inline fn Rows.put(edit self, position: Size, row: Row) {
  require position < @count(), row.is_sound()
  claim @count() == (old self).count() and @at(position) == row
  claim every other in 0..@count() { other == position or @at(other) == (old self).at(other) }

  @object_count = max(@object_count, Int(row.object) + 1)
  if @wide.is_empty() and row.narrowed() is some(narrow) {
    @narrow[position] = narrow
  } else {
    @widen()
    @wide[position] = row
  }
}

// Adds rows that count their times from `delay`, and whose threads and objects are positions in the
// two lists. They don't have their objects' `capacities` yet.
//
// A capacity goes in `second`, which a cas also uses. A row of a queue has 0 there so far, and any
// other object has a capacity of 0 here. So `|` keeps whichever there is, without a branch.
pub fn Rows.append(
  edit self,
  more: [NarrowRow],
  delay: Time,
  threads: [u32],
  objects: [u32],
  capacities: [Capacity?],
) {
  capacity_of: List<Int> = capacities.map(capacity => capacity else 0)
  for object in objects { @object_count = max(@object_count, Int(object) + 1) }
  for row in more {
    if @wide.is_empty()
        and row.moved(delay, threads, objects, capacity_of[row.object]) is some(narrow)
        and narrow.widened().is_sound() {
      @narrow.push(narrow)
    } else {
      wide = row.widened()
      @push(Row {
        ..wide,
        start: wide.start + delay,
        end: if wide.is_pending() { end_of_time } else { wide.end + delay },
        second: wide.second | capacity_of[row.object],
        thread: threads[row.thread],
        object: objects[row.object],
      })
    }
  }
}

inline fn NarrowRow.moved(
  self,
  delay: Time,
  threads: [u32],
  objects: [u32],
  capacity: Int,
) -> NarrowRow? {
  is_pending = @end == narrow_end_of_time
  if (if is_pending { @start } else { @end }) + delay >= narrow_end_of_time { return none }
  NarrowRow {
    ..self,
    start: u32(@start + delay),
    end: if is_pending { @end } else { u32(@end + delay) },
    second: @second | (try i32.of(capacity)),
    thread: try u16.of(threads[@thread]),
    object: try u8.of(objects[@object]),
  }
}

fn Rows.widen(edit self) {
  if @wide.is_empty() { @wide = replace(edit @narrow, []).map(row => row.widened()) }
}
