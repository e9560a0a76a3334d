// Records and checks rounds of calls, until one fails.
import ./checker { Verdict }
import ./history { Time }
import ./searching { Budget }
import ./recorder { Workload }
import ./rows { History, Rows }

pub data Round { number: Size, history: History, verdict: Verdict }

// `reported` is the round that failed, or else the first undecided one, or else the last. The
// counts are over all the rounds that ran.
pub data Summary { reported: Round, calls: Size, overlapping: Size }

pub fn run(workload: Workload, rounds: Size, budget: Budget) -> Summary {
  summarize(rounds, budget, () => recorder.record(workload))
}

fn summarize(rounds: Size, budget: Budget, record: fn() -> History) -> Summary {
  require rounds > 0

  var reported: Round? = none, calls = 0, overlapping = 0
  for number in 1..=rounds {
    recorded = record()
    verdict = checker.check(recorded.calls, budget)
    calls += recorded.calls.count()
    overlapping += count_overlapping(recorded.calls)

    has_failed = verdict is :not_linearizable(_)
    if has_failed or reported?.verdict is not some(:undecided(_)) {
      reported = Round { number, history: recorded, verdict }
    }

    if has_failed { break }
  }

  Summary { reported: reported else panic("there was a round"), calls, overlapping }
}

// A pass means little unless calls really ran at the same time as others.
fn count_overlapping(calls: Rows) -> Size {
  var count = 0, latest_end: Time = 0
  for at in 0..calls.count() {
    call = calls.at(at)
    overlaps_later = at + 1 < calls.count() and calls.at(at + 1).start < call.end
    if call.start < latest_end or overlaps_later { count += 1 }
    latest_end = max(latest_end, call.end)
  }

  count
}
