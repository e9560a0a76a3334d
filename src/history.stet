// A history is the record of a run: who called what, when, and what came back.

// A place in a history's sequence of events, which is the number of a line in its file. No two
// events have the same time.
pub type Time = Int

// The end of a call that never returned. It's later than every event.
pub const end_of_time: Time = Int.max_value()

pub type Kind = queue | set | register

pub type Request =
  | enqueue(Int)
  | dequeue
  | add(Int)
  | remove(Int)
  | contains(Int)
  | read
  | write(Int)
  | cas(expected: Int, new: Int)

pub type Answer = ok | full | empty | value(Int) | flag(Bool)

// How many values a queue has room for.
pub type Capacity = Int where it >= 1

pub data Reply { time: Time, answer: Answer }

// `thread` and `object` are positions in a History's lists of names. A call with no reply is
// *pending*: it never returned, so it may have happened or not. So is one that timed out, since
// that only means that nobody waited for it. Each call on a bounded queue has that queue's
// `capacity`, so any list of calls can be judged by itself.
pub data Call {
  thread: u32,
  object: u32,
  request: Request,
  start: Time,
  reply: Reply? = none,
  capacity: Capacity? = none,
}

pub fn Call.end(self) -> Time { @reply?.time else end_of_time }

pub fn Call.is_pending(self) -> Bool { @reply is none }

pub fn Call.is_refused(self) -> Bool { @reply?.answer is some(:full) }

// Whether the call is known to have changed nothing.
pub fn Call.is_observer(self) -> Bool {
  @request is :read | :contains(_) or @reply?.answer is some(:full | :empty | :flag(false))
}

// The call as it stood just after an event.
pub fn Call.as_of(self, time: Time) -> Call {
  if @reply is some(reply) and reply.time > time { Call { ..self, reply: none } } else { self }
}

pub fn Request.kind(self) -> Kind {
  match self {
    :enqueue(_) | :dequeue => :queue
    :add(_) | :remove(_) | :contains(_) => :set
    :read | :write(_) | :cas(_, _) => :register
  }
}

Request is Shown {
  fn text(self) -> Text {
    match self {
      :enqueue(value) => "enqueue {value}"
      :dequeue => "dequeue"
      :add(element) => "add {element}"
      :remove(element) => "remove {element}"
      :contains(element) => "contains {element}"
      :read => "read"
      :write(value) => "write {value}"
      :cas(expected, new) => "cas {expected} {new}"
    }
  }
}

Answer is Shown {
  fn text(self) -> Text {
    match self {
      :ok => "ok"
      :full => "full"
      :empty => "empty"
      :value(value) => "{value}"
      :flag(flag) => "{flag}"
    }
  }
}
