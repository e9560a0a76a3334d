// When each of a queue's values may have been in it. A `full` depends on every value that may have
// been there while it ran, and on no other. evidence.stet checks that, and has the argument.
import ./history { Call, Time, end_of_time }

// A value that may have gone in more often than it came out stays until the end of time.
pub data Stay { from: Time, to: Time }

data Visits { first_in: Time = end_of_time, last_out: Time = 0, surplus: Int = 0 }

// Returns the stay of each call's value. It's none for a call that isn't known to handle one.
pub fn of(calls: [Call]) -> List<Stay?> {
  var visits = Map<Int, Visits>()
  for call in calls {
    edit own = visits.get_or_insert(value_of(call) else continue, Visits {})
    if call.request is :dequeue {
      own.last_out = max(own.last_out, call.end())
      own.surplus -= 1
    } else {
      own.first_in = min(own.first_in, call.start)
      own.surplus += 1
    }
  }

  calls.map(call => {
    own = try visits.get(try value_of(call))
    Stay { from: own.first_in, to: if own.surplus > 0 { end_of_time } else { own.last_out } }
  })
}

fn value_of(call: Call) -> Int? {
  match (call.request, call.reply?.answer) {
    (:enqueue(value), none | some(:ok)) | (:dequeue, some(:value(value))) => value
    else => none
  }
}

// Whether each call's value may have been in the queue during one of the calls that found it full.
pub fn behind_fulls(calls: [Call]) -> List<Bool> {
  fulls = calls.filter(call => call.is_refused())
  var latest: Time = 0
  latest_ends = fulls.map(full => {
    latest = max(latest, full.end())
    latest
  })

  of(calls).map(found => {
    stay = found else return false
    begun = fulls.partition_point(full => full.start < stay.to)
    begun > 0 and latest_ends[begun - 1] > stay.from
  })
}

// Cuts the calls down to a period: the values that may have been in the queue then, the calls that
// found it full or empty then, and the pending dequeues. If those fail, so do the calls.
pub fn during(period: Stay, calls: [Call], stays: [Stay?]) -> List<Call> {
  var kept = List<Call>()
  for at, call in calls {
    is_kept = if stays[at] is some(stay) {
      stay.from <= period.to and period.from <= stay.to
    } else {
      call.is_pending() or (period.from <= call.start and call.end() <= period.to)
    }

    if is_kept { kept.push(call) }
  }

  kept
}
