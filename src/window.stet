// Keeps track of the calls that a search hasn't placed yet, and finds the ones that may go next.
import ./history { Call, Time, end_of_time }

// A call's position in a Window.
pub type Id = u32

// The unplaced calls form a doubly linked ring, in the order that they started. A call that's taken
// out keeps its links, so that putting it back is as cheap as taking it out.
data Node { start: Time, end: Time, previous: Id, next: Id }

pub type Window {
  // The last node isn't a call. It closes the ring, and starts too late ever to be open.
  nodes: List<Node>,

  // These three are as of the last `scan`. The deadline is the earliest end of an unplaced call,
  // and `urgent` is that call. A call is *open* if it's unplaced and starts before the deadline.
  // Every placed call starts before the deadline too, so `open` determines which are placed.
  pub readonly deadline: Time = end_of_time,
  pub readonly urgent: Id? = none,
  pub readonly open: List<Id> = [],
}

// Makes a window over the calls at these positions, which are in the order that they started.
pub fn Window.of(calls: [Call], positions: [Size]) -> Window {
  Window.new(positions.size, at => (calls[positions[at]].start, calls[positions[at]].end()))
}

fn Window.new(count: Size, span: fn(Int) -> (Time, Time)) -> Window {
  nodes = List.filled_by(count + 1, at => {
    (start, end) = if at < count { span(at) } else { (end_of_time, end_of_time) }
    previous = if at == 0 { count } else { at - 1 }
    next = if at == count { 0 } else { at + 1 }
    Node { start, end, previous: Id(previous), next: Id(next) }
  })

  Window { nodes }
}

pub fn Window.start(self, id: Id) -> Time { @nodes[id].start }

pub fn Window.end(self, id: Id) -> Time { @nodes[id].end }

pub fn Window.is_pending(self, id: Id) -> Bool { @end(id) == end_of_time }

pub fn Window.scan(edit self) {
  @open.clear()
  @deadline = end_of_time
  @urgent = none
  var id = @nodes[@nodes.size - 1].next
  while @nodes[id].start < @deadline {
    node = @nodes[id]
    @open.push(id)
    if node.end < @deadline {
      @deadline = node.end
      @urgent = id
    }

    id = node.next
  }
}

pub fn Window.place(edit self, id: Id) {
  node = @nodes[id]
  @nodes[node.previous].next = node.next
  @nodes[node.next].previous = node.previous
}

// Undoes the latest `place` that hasn't been undone.
pub fn Window.unplace(edit self, id: Id) {
  node = @nodes[id]
  @nodes[node.previous].next = id
  @nodes[node.next].previous = id
}

test "a call is open until it's placed, once all that returned before it started are placed" {
  spans = [(1, 6), (2, 3), (4, end_of_time), (7, 8)]
  var window = Window.new(spans.size, at => spans[at])
  window.scan()
  expect window.open == [0, 1] and window.deadline == 3 and window.urgent == 1

  window.place(1)
  window.place(0)
  window.place(3)
  window.scan()
  expect window.open == [2] and window.urgent is none

  window.unplace(3)
  window.unplace(0)
  window.scan()
  expect window.open == [0, 2] and window.deadline == 6
}
