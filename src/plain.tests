// Linearizability straight from its definition, to compare the searches with. It tries every order,
// and calls nothing of the program's.
import ./history { Answer, Call, Capacity, Request }

// Each object is a list: a queue's values, a set's elements, or all that a register has been given.
pub data World { objects: Map<u32, List<Int>> = Map() }

pub fn World.run(edit self, object: u32, request: Request, capacity: Capacity? = none) -> Answer {
  edit items = @objects.get_or_insert(object, [])
  if request is :enqueue(_) and items.size == capacity { return :full }

  before = copy items
  match request {
    :enqueue(value) | :write(value) => items.push(value)
    :dequeue => if not items.is_empty() { items.remove(0) }
    :add(element) => items.push(element)
    :remove(element) => items.retain(item => item != element)
    :cas(expected, new) => if (items.last() else 0) == expected { items.push(new) }
    :contains(_) | :read => {}
  }

  match request {
    :enqueue(_) | :write(_) => :ok
    :dequeue => if before.is_empty() { :empty } else { :value(before[0]) }
    :add(element) => :flag(not before.has(element))
    :remove(element) | :contains(element) => :flag(before.has(element))
    :read => :value(before.last() else 0)
    :cas(expected, _) => :flag((before.last() else 0) == expected)
  }
}

pub fn is_linearizable(calls: [Call]) -> Bool { can_finish(World {}, calls) }

// Asks the same of just the events up to a time.
pub fn is_linearizable_at(calls: [Call], time: Int) -> Bool {
  var seen = calls.filter(call => call.start <= time)
  for edit call in seen {
    if call.reply is some(reply) and reply.time > time { call.reply = none }
  }

  is_linearizable(seen)
}

// The same for a longer history of one queue. It tries every order, but each state just once.
pub fn is_linearizable_queue(calls: [Call]) -> Bool {
  var tried = Set<(List<Int>, List<Int>)>()
  can_finish_queue(World {}, calls, edit tried)
}

fn can_finish_queue(world: World, left: [Call], edit tried: Set<(List<Int>, List<Int>)>) -> Bool {
  if left.all(call => call.reply is none) { return true }
  if not tried.add((world.objects.get(0) else [], left.map(call => call.start))) { return false }
  for at, call in left {
    if left.any(other => other.reply is some(reply) and reply.time < call.start) { break }
    var next = copy world
    answer = next.run(0, call.request, call.capacity)
    if call.reply is some(reply) and reply.answer != answer { continue }
    if can_finish_queue(next, left[..at] + left[at + 1..], edit tried) { return true }
  }

  false
}

fn can_finish(world: World, left: [Call]) -> Bool {
  if left.all(call => call.reply is none) { return true }
  for at, call in left {
    if left.any(other => other.reply is some(reply) and reply.time < call.start) { continue }
    var next = copy world
    answer = next.run(call.object, call.request, call.capacity)
    if call.reply is some(reply) and reply.answer != answer { continue }
    if can_finish(next, left[..at] + left[at + 1..]) { return true }
  }

  false
}

// Takes the calls on one queue. This is README.md's rule, word for word.
pub fn is_plainly_wrong(full: Call, calls: [Call]) -> Bool {
  some(capacity) = full.capacity else return false
  if full.reply?.answer != :full { return false }
  went_in = calls.count(call => {
    had_returned_full = call.reply?.answer == :full and call.end() < full.end()
    call != full
      and call.request is :enqueue(_)
      and call.start < full.end()
      and not had_returned_full
  })

  came_out = calls.count(call => call.reply?.answer is some(:value(_)) and call.end() < full.start)
  went_in - came_out < capacity
}
