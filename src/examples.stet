// The structures that `stress` hammers. Each faulty one is right on a single thread.
import ./history { Answer, Capacity, Kind, Request }
import ./memory { Cpu }

pub table Example | kind: Kind | summary: Str {
  queue           | :queue     | "correct: Michael and Scott's lock-free linked list"
  racy_queue      | :queue     | "faulty: that list, but its head is moved by a load and then a store"
  hasty_queue     | :queue     | "faulty: an array that looks empty while its first slot is being filled"
  ring            | :queue     | "correct: a lock-free array that says full when it holds --capacity values"
  overfull_ring   | :queue     | "faulty: that array, but it doesn't look for room again after losing a race"
  hasty_ring      | :queue     | "faulty: that array, but it says full whenever it loses a race"
  set             | :set       | "correct: a bitmap that's changed by compare and swap"
  racy_set        | :set       | "faulty: that bitmap, changed by a load and then a store"
  register        | :register  | "correct: one atomic word"
  racy_register   | :register  | "faulty: its cas is a load and then a store"
}

pub fn Example.is_ring(self) -> Bool { self is :ring | :overfull_ring | :hasty_ring }

// A set's elements are in `0..set_elements`.
pub const set_elements = 8

// A queue's memory is its head, its tail, and then a word for each node or slot. A set or a
// register uses just the first word.
const head = 0
const tail = 1
const only_word = 0

fn slot(number: Int) -> Int { 2 + number }

// No value may be enqueued twice, and all of them are in `1..=max_value`.
pub fn words_needed(example: Example, max_value: Size) -> Size {
  (if example.kind is :queue { slot(max_value) } else { only_word }) + 1
}

pub fn perform(example: Example, capacity: Capacity?, edit cpu: Cpu, request: Request) -> Answer {
  require example.is_ring() == (capacity is not none)

  is_racy = example is :racy_queue | :racy_set | :racy_register
  match request {
    :enqueue(value) => {
      if capacity is some(room) { return ring_enqueue(example, room, edit cpu, value) }
      if example is :hasty_queue {
        array_enqueue(edit cpu, value)
      } else {
        list_enqueue(edit cpu, value)
      }

      :ok
    }
    :dequeue => if example is :hasty_queue or example.is_ring() {
      array_dequeue(edit cpu)
    } else {
      list_dequeue(edit cpu, is_racy)
    }
    :add(element) => :flag(set_bit(edit cpu, element, true, is_racy))
    :remove(element) => :flag(set_bit(edit cpu, element, false, is_racy))
    :contains(element) => :flag(has_bit(cpu.load(only_word), element))
    :read => :value(cpu.load(only_word))
    :write(value) => {
      cpu.store(only_word, value)
      :ok
    }
    :cas(expected, new) => :flag(swap_if(edit cpu, only_word, expected, new, is_racy))
  }
}

// The mistake that the racy examples share: another thread can get in between the two accesses.
fn swap_if(edit cpu: Cpu, address: Int, expected: Int, new: Int, is_racy: Bool) -> Bool {
  if not is_racy { return cpu.swap_if(address, expected, new) }
  if cpu.load(address) != expected { return false }
  cpu.store(address, new)
  true
}

// A value is its own node, whose slot holds the next node, or 0 if there's none. The list starts
// with the dummy node 0. Nodes aren't reused, so the head may safely pass the tail.
fn list_enqueue(edit cpu: Cpu, node: Int) {
  loop {
    last = cpu.load(tail)
    if cpu.swap_if(slot(last), 0, node) {
      _ = cpu.swap_if(tail, last, node)
      return
    }

    // Another enqueue has linked its node and may have stalled, so finish the job for it.
    next = cpu.load(slot(last))
    _ = cpu.swap_if(tail, last, next)
  }
}

fn list_dequeue(edit cpu: Cpu, is_racy: Bool) -> Answer {
  loop {
    dummy = cpu.load(head)
    first = cpu.load(slot(dummy))
    if first == 0 { return :empty }
    if swap_if(edit cpu, head, dummy, first, is_racy) { return :value(first) }
  }
}

fn array_enqueue(edit cpu: Cpu, value: Int) {
  claimed = cpu.increment(tail)
  cpu.store(slot(claimed), value)
}

// Slots are filled in turn, and aren't reused, so that a ring which overfills loses no value. The
// tail is read before the head, so the queue held at least their difference when the head was read.
fn ring_enqueue(example: Example, capacity: Capacity, edit cpu: Cpu, value: Int) -> Answer {
  var looks_for_room = true
  loop {
    last = cpu.load(tail)
    if looks_for_room and last - cpu.load(head) >= capacity { return :full }
    has_won = cpu.swap_if(slot(last), 0, value)

    // Whoever filled the slot may have stalled, so anyone moves the tail on.
    _ = cpu.swap_if(tail, last, last + 1)
    if has_won { return :ok }
    if example is :hasty_ring { return :full }
    if example is :overfull_ring { looks_for_room = false }
  }
}

// This never loses, repeats or reorders a value, so most tests would pass it. But after
// `array_enqueue`, it says "empty" when a later slot has been filled and its enqueue has returned.
fn array_dequeue(edit cpu: Cpu) -> Answer {
  loop {
    first = cpu.load(head)
    value = cpu.load(slot(first))
    if value == 0 { return :empty }
    if cpu.swap_if(head, first, first + 1) { return :value(value) }
  }
}

// Returns whether that changed the bit.
fn set_bit(edit cpu: Cpu, element: Int, is_on: Bool, is_racy: Bool) -> Bool {
  loop {
    bits = cpu.load(only_word)
    if has_bit(bits, element) == is_on { return false }
    if swap_if(edit cpu, only_word, bits, bits ^ (1 << element), is_racy) { return true }
  }
}

fn has_bit(bits: Int, element: Int) -> Bool { (bits >> element) & 1 == 1 }
