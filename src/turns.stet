// Searches keys on all cores, in the order that they're first called. One that's first called after
// a fault can't fail sooner, so its search is never begun, or is dropped once that fault is found.
import cores
import tasks
import ./history { Time, end_of_time }

// `starts` has the time of each key's first call, in order. `fails_at` says where a result fails,
// or else gives the end of time. A result can only be none if its key starts after another's fault.
pub fn map_until_fault<R: Copy + Owned>(
  starts: [Time],
  search: pure fn(Size) -> R,
  fails_at: pure fn(R) -> Time,
) -> List<R?> {
  // A search can only use several cores itself if it needn't be dropped.
  if starts.size <= 1 {
    return List.filled_by(starts.size, number => some(search(number)))
  }

  with Faults = Earliest { lowered: tasks.Notify.new() } {
    cores.map(List.filled_by(starts.size, number => number), number => {
      if Faults.is_before(starts[number]) { return none }
      result = tasks.cancel_when(
        () => cores.compute(() => search(number)),
        () => {
          _ = Faults.notify().wait_until(() => Faults.is_before(starts[number]))
        },
      )

      if result is some(found) { Faults.add(fails_at(found)) }
      result
    })
  }
}

locked port Faults = Earliest { add, is_before, notify }

type Earliest { time: Time = end_of_time, lowered: tasks.Notify }

fn Earliest.add(edit self, end: Time) {
  if end >= @time { return }
  @time = end
  @lowered.wake_all()
}

fn Earliest.is_before(self, start: Time) -> Bool { @time < start }

fn Earliest.notify(self) -> tasks.Notify { @lowered }
