// The memory that the built-in examples share between threads: numbered words that start at 0. Each
// word has its own lock, which makes one access atomic and nothing more, as on a processor.
import random { Rng }
import tasks

// A race needs one thread to stall between two accesses. Waiting for the system to cause that can
// take millions of calls on a quiet machine, so threads stall on purpose.
const stall_chance = 0.02

pub locked port Words = Word { load, store, swap_if, increment }

pub locked type Word { value: Int = 0 }

pub fn new(size: Size) -> List<Word> { List.filled_by(size, _ => Word {}) }

pub fn Word.load(self, _address: Int) -> Int { @value }

pub fn Word.store(edit self, _address: Int, value: Int) { @value = value }

pub fn Word.swap_if(edit self, _address: Int, expected: Int, new: Int) -> Bool {
  if @value != expected { return false }
  @value = new
  true
}

pub fn Word.increment(edit self, _address: Int) -> Int { replace(edit @value, @value +% 1) }

// One thread's way to the memory.
pub type Cpu { rng: Rng }

pub fn Cpu.new(take rng: Rng) -> Cpu { Cpu { rng } }

pub fn Cpu.load(edit self, address: Int) -> Int {
  @tick()
  Words.load(address)
}

pub fn Cpu.store(edit self, address: Int, value: Int) {
  @tick()
  Words.store(address, value)
}

// Compare and swap.
pub fn Cpu.swap_if(edit self, address: Int, expected: Int, new: Int) -> Bool {
  @tick()
  Words.swap_if(address, expected, new)
}

// Returns the value from before.
pub fn Cpu.increment(edit self, address: Int) -> Int {
  @tick()
  Words.increment(address)
}

// A point at which the thread may stall.
pub fn Cpu.tick(edit self) {
  if @rng.chance(stall_chance) { _ = tasks.sleep(1us) }
}
