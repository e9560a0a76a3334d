// What queues, sets and registers do when they're called one call at a time.
import ./history { Answer, Request }

// All of a history's objects. Queues and sets start empty, and registers start at 0.
pub type Model {
  queues: Map<u32, Deque<Int>> = Map(),
  members: Set<(u32, Int)> = Set(),
  registers: Map<u32, Int> = Map(),
}

pub fn Model.new() -> Model { Model {} }

pub fn Model.apply(edit self, object: u32, request: Request) -> Answer {
  match request {
    :enqueue(value) => {
      @queue(object).push_back(value)
      :ok
    }
    :dequeue => if @queue(object).pop_front() is some(value) { :value(value) } else { :empty }
    :add(element) => :flag(@members.add((object, element)))
    :remove(element) => :flag(@members.swap_remove((object, element)))
    :contains(element) => :flag(@members.has((object, element)))
    :read => :value(@registers.get(object) else 0)
    :write(value) => {
      @registers[object] = value
      :ok
    }
    :cas(expected, new) => {
      matches = (@registers.get(object) else 0) == expected
      if matches { @registers[object] = new }
      :flag(matches)
    }
  }
}

fn Model.queue(edit self, object: u32) -> edit Deque<Int> { @queues.get_or_insert(object, Deque()) }

fn answers(requests: [Request]) -> Text {
  var model = Model.new()
  requests.map(request => "{model.apply(0, request)}").join(" ")
}

expect answers([:dequeue, :enqueue(1), :enqueue(2), :dequeue, :dequeue, :dequeue])
  == "empty ok ok 1 2 empty"

expect answers([:add(1), :add(1), :contains(1), :contains(2), :remove(1), :remove(1)])
  == "true false true false true false"

expect answers([:read, :cas(1, 2), :cas(0, 3), :read, :write(4), :read]) == "0 false true 3 ok 4"
