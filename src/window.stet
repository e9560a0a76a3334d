// Keeps track of the calls that a search hasn't placed yet, and finds the ones that may go next.
import ./history { Call, Time, end_of_time }

// A call's position in a Window.
pub type Id = u32

// The unplaced calls form a doubly linked ring, in the order that they started. A call that's taken
// out keeps its links, so that putting it back is as cheap as taking it out.
data Node { start: Time, end: Time, previous: Id, next: Id }

// Pending calls that are alike, in the order that they started. The first `used` have been placed.
data Backlog { ids: List<Id>, used: Size = 0 }

// Every move looks at each backlog, at no cost to the budget, so only the longest few are made.
const max_backlogs = 16

pub type Window {
  // The last node isn't a call. It closes the ring, and starts too late ever to be open.
  nodes: List<Node>,
  // These calls aren't in the ring, and only the next of each backlog can be open.
  backlogs: List<Backlog> = [],

  // These three are as of the last `scan`. The deadline is the earliest end of an unplaced call,
  // and `urgent` is that call. A call is *open* if it's unplaced and starts before the deadline.
  // Every placed call starts before the deadline too, so `open` determines which are placed.
  pub readonly deadline: Time = end_of_time,
  pub readonly urgent: Id? = none,
  pub readonly open: List<Id> = [],
}

// Makes a window over the calls at these positions, which are in the order that they started.
pub fn Window.of(calls: [Call], positions: [Size]) -> Window {
  Window.new(positions.size, at => (calls[positions[at]].start, calls[positions[at]].end()))
}

fn Window.new(count: Size, span: fn(Int) -> (Time, Time)) -> Window {
  nodes = List.filled_by(count + 1, at => {
    (start, end) = if at < count { span(at) } else { (end_of_time, end_of_time) }
    previous = if at == 0 { count } else { at - 1 }
    next = if at == count { 0 } else { at + 1 }
    Node { start, end, previous: Id(previous), next: Id(next) }
  })

  Window { nodes }
}

// Whether a thread made another call after one that's pending, as it only can after a timeout. Then
// even a few threads can leave so many of those that a search couldn't look at them all for each
// move. It's false for timeouts after which the thread takes a new name, since those look just like
// calls that never returned.
pub fn has_call_after_pending(calls: [Call]) -> Bool {
  var stuck = Set<u32>()
  for call in calls {
    if not stuck.is_empty() and stuck.has(call.thread) { return true }
    if call.is_pending() { stuck.add(call.thread) }
  }

  false
}

// Makes the pending calls of each sort wait their turn. The search has to be one that would only
// ever try the first of them, and mustn't have begun.
pub fn Window.line_up<K: Key + Copy + Owned>(edit self, sort_of: fn(Id) -> K) {
  var sorts = Map<K, List<Id>>()
  for id in 0..@nodes.size - 1 {
    if @is_pending(Id(id)) { sorts.get_or_insert(sort_of(Id(id)), []).push(Id(id)) }
  }

  var lines = sorts.values().filter(ids => ids.size > 1)
  lines.sort_by(ids => -ids.size)
  lines.truncate(max_backlogs)
  for id in lines.flatten() { @place(id) }
  @backlogs = lines.map(ids => Backlog { ids })
}

// Adds how far each backlog has got.
pub fn Window.write_backlogs(self, edit key: List<u32>) {
  for backlog in @backlogs { key.push(u32(backlog.used)) }
}

pub fn Window.start(self, id: Id) -> Time { @nodes[id].start }

pub fn Window.end(self, id: Id) -> Time { @nodes[id].end }

pub fn Window.is_pending(self, id: Id) -> Bool { @end(id) == end_of_time }

pub fn Window.scan(edit self) {
  @open.clear()
  @deadline = end_of_time
  @urgent = none
  var id = @nodes[@nodes.size - 1].next
  while @nodes[id].start < @deadline {
    node = @nodes[id]
    @open.push(id)
    if node.end < @deadline {
      @deadline = node.end
      @urgent = id
    }

    id = node.next
  }

  for backlog in @backlogs {
    if backlog.ids.get(backlog.used) is some(next) and @start(next) < @deadline {
      @open.insert(@open.partition_point(other => other < next), next)
    }
  }
}

pub fn Window.place(edit self, id: Id) {
  for edit backlog in @backlogs {
    if backlog.ids.get(backlog.used) != id { continue }
    backlog.used += 1
    return
  }

  node = @nodes[id]
  @nodes[node.previous].next = node.next
  @nodes[node.next].previous = node.previous
}

// Undoes the latest `place` that hasn't been undone.
pub fn Window.unplace(edit self, id: Id) {
  for edit backlog in @backlogs {
    if backlog.ids.get(backlog.used - 1) != id { continue }
    backlog.used -= 1
    return
  }

  node = @nodes[id]
  @nodes[node.previous].next = id
  @nodes[node.next].previous = id
}

test "a call is open until it's placed, once all that returned before it started are placed" {
  spans = [(1, 6), (2, 3), (4, end_of_time), (7, 8)]
  var window = Window.new(spans.size, at => spans[at])
  window.scan()
  expect window.open == [0, 1] and window.deadline == 3 and window.urgent == 1

  window.place(1)
  window.place(0)
  window.place(3)
  window.scan()
  expect window.open == [2] and window.urgent is none

  window.unplace(3)
  window.unplace(0)
  window.scan()
  expect window.open == [0, 2] and window.deadline == 6
}

test "only the first of the pending calls that are alike is open" {
  spans = [(1, end_of_time), (2, 9), (3, end_of_time), (4, end_of_time), (10, end_of_time)]
  var window = Window.new(spans.size, at => spans[at])
  window.line_up(id => id == 3)
  window.scan()
  expect window.open == [0, 1, 3]

  window.place(0)
  window.scan()
  expect window.open == [1, 2, 3]

  window.place(2)
  window.scan()
  expect window.open == [1, 3]

  window.unplace(2)
  window.unplace(0)
  window.scan()
  expect window.open == [0, 1, 3]
}

test "only the same thread's call counts as coming after a pending one" {
  pending = Call { thread: 0, object: 0, request: :read, start: 1 }
  expect not has_call_after_pending([pending, Call { ..pending, thread: 1, start: 2 }])
  expect has_call_after_pending([pending, Call { ..pending, start: 2 }])
}
