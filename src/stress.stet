// Records and checks rounds of calls, until one fails.
import parallel
import ./checker { Verdict }
import ./history { Time }
import ./schedule
import ./searching { Budget }
import ./recorder { Workload }
import ./rows { History, Rows }

pub type Round {
  pub readonly number: Size,
  pub readonly history: History,
  pub readonly verdict: Verdict,
}
  claim checker.is_justified(@verdict, @history.calls.all())

// `reported` is the round that failed, or else the first undecided one, or else the last. The
// counts are over all the rounds that ran.
pub data Summary { reported: Round, calls: Size, overlapping: Size }

// Rounds are recorded in batches of up to this many calls, and of threads times rounds.
const batch_calls = 1 << 21
const batch_tasks = 1024

pub fn run(workload: Workload, budget: Budget) -> Summary {
  rounds = workload.rounds
  most = min(batch_calls / (workload.threads * workload.calls), batch_tasks / workload.threads)
  batch = rounds.ceil_div(rounds.ceil_div(max(most, 1)))
  summarize(
    rounds,
    batch,
    budget,
    count => recorder.record(workload, count),
    recording => { recording.history(workload) },
  )
}

// A round that passed is dropped at once, unless it's the last.
data Checked { calls: Size, overlapping: Size, round: Round? }

fn summarize<R: Owned>(
  rounds: Size,
  batch: Size,
  budget: Budget,
  record: fn(Size) -> List<R>,
  history_of: pure fn(R) -> History,
) -> Summary {
  require rounds > 0, batch > 0

  var reported: Round? = none, calls = 0, overlapping = 0
  for first in 1..=rounds by batch {
    recordings = record(min(batch, rounds + 1 - first))
    checks = parallel.filled_by(recordings.size, at => {
      check_round(history_of(recordings[at]), first + at, rounds, budget)
    })

    for checked in take checks {
      calls += checked.calls
      overlapping += checked.overlapping
      round = (take checked.round) else continue
      if round.verdict is :not_linearizable(_) {
        return Summary { reported: round, calls, overlapping }
      }

      if reported is none { reported = round }
    }
  }

  Summary { reported: reported else panic("there was a round"), calls, overlapping }
}

fn check_round(take history: History, number: Size, last: Size, budget: Budget) -> Checked {
  verdict = checker.check(history.calls, budget, schedule.run_all)
  is_kept = number == last or verdict is not :linearizable(_)
  Checked {
    calls: history.calls.count(),
    overlapping: count_overlapping(history.calls),
    round: if is_kept { Round { number, history, verdict } } else { none },
  }
}

// A pass means little unless calls really ran at the same time as others.
fn count_overlapping(calls: Rows) -> Size {
  var count = 0, latest_end: Time = 0
  for at in 0..calls.count() {
    call = calls.at(at)
    overlaps_later = at + 1 < calls.count() and calls.at(at + 1).start < call.end
    if call.start < latest_end or overlaps_later { count += 1 }
    latest_end = max(latest_end, call.end)
  }

  count
}
