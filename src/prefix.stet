// Finds where a history that isn't linearizable first goes wrong.
import ./history { Call, Time }
import ./rows { Rows }
import ./searching { Budget }

// The prefix that ends with the return at `end` isn't linearizable, since its calls were `refuted`.
// `cleared` is an order for the one that ends just before, unless the budget ran out on that.
pub data Failing { end: Time, refuted: Rows, cleared: List<Size>? }

// The history as it stood just after an event. Calls that were still running are pending.
pub fn up_to(calls: [Call], end: Time) -> List<Call> {
  started = calls[..calls.partition_point(call => call.start <= end)]
  started.map(call => call.as_of(end))
}

// Takes one key's calls, which aren't linearizable. Only a return can spoil a history, and nothing
// after it can mend that, so this is a binary search of the returns. It first gallops outward from
// `suspect`, which is usually right or close.
pub fn shortest_failing(calls: [Call], suspect: Time, budget: Budget) -> Failing {
  claim if searching.refutes(calls) { searching.refutes(result.refuted.all()) }

  var ends = calls.filter_map(call => call.reply?.time)
  ends.sort()

  var low = -1, high = ends.size - 1, cleared: List<Size>? = List<Size>()
  var probe = min(ends.partition_point(end => end < suspect), high - 1), stride = 1
  var refuted: Rows? = none
  while high - low > 1 {
    if not low < probe < high { probe = (low + high) / 2 }
    var steps = searching.steps_for(calls.size, budget)
    trial = up_to(calls, ends[probe])
    outcome = searching.search(trial, edit steps)
    if outcome is :impossible(_) {
      high = probe
      refuted = Rows.of(trial)
      probe -= stride
    } else {
      low = probe
      cleared = if take outcome is :found(order) { order } else { none }
      probe += stride
    }

    stride = min(2 * stride, ends.size)
  }

  Failing { end: ends[high], refuted: refuted else Rows.of(calls), cleared }
}
