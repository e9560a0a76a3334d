// The memory that the built-in examples share between threads: numbered words that start at 0. Each
// round has a bank of them, whose lock makes one access atomic and nothing more, as on a processor.
import random { Rng }
import tasks
import ./history { Time, end_of_time }

// A race needs one thread to stall between two accesses. Waiting for the system to cause that can
// take millions of calls on a quiet machine, so threads stall on purpose.
const usual_chance = 0.02

// In short rounds threads hardly meet in any other way, so they stall more often, unless there are
// rounds enough to make up for it. Some faults need one thread to run on while another waits, so
// some threads don't.
pub fn stall_chance(edit rng: Rng, calls: Size, rounds: Size) -> F64 {
  if rng.chance(0.25) { return usual_chance }
  (2.0 / F64(calls) * min(500.0 / F64(rounds), 1.0)).clamp(usual_chance, 0.4)
}

pub locked port Banks = Bank { load, store, swap_if, increment, now }

// `time` counts the accesses. That orders them exactly, where clocks on different cores could tie
// or disagree.
pub locked type Bank { words: List<Int>, time: Time = 0 }

pub data Timed<T> { value: T, time: Time }

pub fn new(banks: Size, words: Size) -> List<Bank> {
  List.filled_by(banks, _ => Bank { words: List.filled(words, 0) })
}

pub fn Bank.now(edit self, _bank: Int) -> Time {
  @time +%= 1
  @time
}

pub fn Bank.load(edit self, bank: Int, address: Int) -> Timed<Int> {
  Timed { value: @words[address], time: @now(bank) }
}

pub fn Bank.store(edit self, bank: Int, address: Int, value: Int) -> Timed<()> {
  @words[address] = value
  Timed { value: (), time: @now(bank) }
}

pub fn Bank.swap_if(edit self, bank: Int, address: Int, expected: Int, new: Int) -> Timed<Bool> {
  matches = @words[address] == expected
  if matches { @words[address] = new }
  Timed { value: matches, time: @now(bank) }
}

pub fn Bank.increment(edit self, bank: Int, address: Int) -> Timed<Int> {
  Timed { value: replace(edit @words[address], @words[address] +% 1), time: @now(bank) }
}

// A real sleep takes as long as hundreds of accesses, so a thread works on several rounds, each in
// a task, and has one sleep for all of their stalls.
const nap_ended = tasks.Notify.new()

// Runs a thread's tasks, which mustn't wait for anything but their stalls.
pub fn with_naps<R: Owned>(work: fn() -> R) -> R {
  tasks.cancel_when(work, () => {
    // The first sleep only lets each task run until it stalls.
    while tasks.sleep(0s) is :woke and tasks.sleep(1us) is :woke {
      nap_ended.core_local().wake_all()
    }
  })
}

pub fn stall() { _ = nap_ended.core_local().wait() }

// One thread's way to a round's memory. It notes when it first and last did anything.
pub type Cpu {
  rng: Rng,
  bank: Size,
  log_of_no_stall: F64,
  until_stall: Size,
  first: Time = end_of_time,
  last: Time = 0,
}

// `chance` is that of stalling at each tick.
pub fn Cpu.new(seed: u64, bank: Size, chance: F64) -> Cpu {
  var rng = random.new(seed)
  log_of_no_stall = (1.0 - chance).ln()
  until_stall = ticks_between_stalls(edit rng, log_of_no_stall)
  Cpu { rng, bank, log_of_no_stall, until_stall }
}

// This is the same as drawing at every tick.
fn ticks_between_stalls(edit rng: Rng, log_of_no_stall: F64) -> Size {
  ((1.0 - rng.float()).ln() / log_of_no_stall).floor().to_int() else panic("it's finite")
}

pub inline fn Cpu.load(edit self, address: Int) -> Int {
  @tick()
  @note(Banks.load(@bank, address))
}

pub inline fn Cpu.store(edit self, address: Int, value: Int) {
  @tick()
  @note(Banks.store(@bank, address, value))
}

// Compare and swap.
pub inline fn Cpu.swap_if(edit self, address: Int, expected: Int, new: Int) -> Bool {
  @tick()
  @note(Banks.swap_if(@bank, address, expected, new))
}

// Returns the value from before.
pub inline fn Cpu.increment(edit self, address: Int) -> Int {
  @tick()
  @note(Banks.increment(@bank, address))
}

// A point at which the thread may stall.
pub inline fn Cpu.tick(edit self) {
  if @until_stall == 0 { @stall_on_the_clock() } else { @until_stall -= 1 }
}

fn Cpu.stall_on_the_clock(edit self) {
  @note(Timed { value: (), time: Banks.now(@bank) })
  stall()
  @note(Timed { value: (), time: Banks.now(@bank) })
  @until_stall = ticks_between_stalls(edit @rng, @log_of_no_stall)
}

inline fn Cpu.note<T: Plain>(edit self, access: Timed<T>) -> T {
  @first = min(@first, access.time)
  @last = access.time
  access.value
}

// Returns the times of the first and last accesses or stalls since it was last asked.
pub fn Cpu.take_span(edit self) -> (Time, Time) { (replace(edit @first, end_of_time), @last) }
