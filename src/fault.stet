// A prefix of a history that fails, and how that was found out.
import ./definition { is_linearizable }
import ./history { Call, Time, end_of_time }
import ./part { Part }
import ./rows { Rows }
import ./searching
import ./separation { Key }
import ./tail { Sampled }

// The calls on `key` can't be ordered in the prefix that ends with the return at `end`, since those
// in the `ground` can't.
pub type Fault { pub readonly key: Key, pub readonly end: Time, pub readonly ground: Ground }
  claim is_refuted(@ground)

// It's frozen, so that its calls aren't copied as it's passed between cores.
pub fn Fault.of(part: Part, end: Time, take ground: Ground) -> Frozen<Fault> {
  proved require is_refuted(ground)

  Frozen.of(Fault { key: separation.key_of(part.at(0)), end, ground })
}

// Some calls that have no order, and how that's known.
pub type Ground =
  // The general search refuted all of the prefix's calls on the key.
  | search(Rows)
  // A quick search got stuck, and the general one refuted just the tail of the prefix's calls.
  | tail(sample: List<Sampled>, prefix_size: Size)
  // A scan found a read that was stale when it returned.
  | stale_read(Rows)
  // A scan found a read that was only stale once a cas had failed. That cas isn't among the calls.
  | late_stale_read(Rows)
  // A scan found a plainly wrong `full`.
  | wrong_full(Rows)

pub spec fn is_refuted(ground: Ground) -> Bool {
  match ground {
    :search(_) | :tail(_, _) => searching.refutes(ground.calls())
    :stale_read(_) | :late_stale_read(_) | :wrong_full(_) =>
      not is_linearizable(ground.calls(), end_of_time)
  }
}

pub spec fn Ground.calls(self) -> [Call] {
  match self {
    :tail(sample, _) => tail.calls_in(sample)
    :search(rows) | :stale_read(rows) | :late_stale_read(rows) | :wrong_full(rows) => rows.all()
  }
}

pub fn Ground.rows(self) -> Rows {
  claim result.all() == @calls()

  match self {
    :tail(sample, _) => Rows.of(tail.calls_in(sample))
    :search(rows) | :stale_read(rows) | :late_stale_read(rows) | :wrong_full(rows) => rows
  }
}
