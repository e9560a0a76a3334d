import random
import ./evidence
import ./plain
import ./rows { Rows }
import ./samples { history_of, small_history }

// Returns where the failing prefix ends, and where each call that shows it starts.
fn sighting_in(events: Str) -> (Time, List<Time>)? {
  found = try first(Part.whole(history_of(events).calls))
  (found.end, found.calls.map(call => call.start))
}

const writes = "a call r write 1; a return ok; a call r write 2; a return ok"

test "a read is stale only once its value has surely been overwritten" {
  expect sighting_in("{writes}; b call r read; b return 1") == (6, [1, 3, 5])
  expect sighting_in("{writes}; b call r read; b return 0") == (6, [3, 5])
  expect sighting_in("{writes}; b call r read; b return 2") is none
  expect sighting_in("{writes}; b call r read; b return 3") is none
  expect sighting_in("b call r read; {writes}; b return 1") is none
  expect sighting_in("b call r write 9; {writes}; b return ok; b call r read; b return 9") is none
  expect sighting_in("{writes}; c call r write 1; b call r read; b return 1") is none
}

test "a stale read comes with the swaps that led to it, and no cas that failed" {
  swaps = "c call r cas 2 3; a call r cas 3 4; a return true; a call r cas 9 8; a return false"
  events = "{writes}; {swaps}; a call r write 5; a return ok; b call r read; b return 4"
  expect sighting_in(events) == (13, [3, 5, 6, 10, 12])
}

test "a cas could explain a read until it has failed" {
  excused = "{writes}; c call r cas 2 0; b call r read; b return 0"
  expect sighting_in(excused) is none
  expect sighting_in("{excused}; c return false")?.0 == 8
  expect sighting_in("{excused}; b call r read; b return 1; c return false")?.0 == 9
  expect sighting_in("{writes}; b call r read; b return 0; c call r cas 2 0")?.0 == 6
}

test "a stale read is late only if the cas fails after the read has returned" {
  (ending, is_late) =
    each(("b return 0; c return false", true), ("c return false; b return 0", false))
  calls = history_of("{writes}; c call r cas 2 0; b call r read; {ending}").calls
  expect first(Part.whole(calls))?.is_late == is_late
}

test "a cas is no excuse if the value that it expects is gone, or was never there" {
  events = "c call r cas {each(0, 1, 7)} 0; {writes}; b call r read; b return 0"
  expect sighting_in(events + each("", "; c return false"))?.0 == 7
}

// What a call stored, if it's known to have.
fn stored_by(call: Call) -> Int? {
  match (call.request, call.reply?.answer) {
    (:write(value), some(_)) | (:cas(_, value), some(:flag(true))) => value
    else => none
  }
}

// The plain definition, for a register that's given no value twice, and never 0.
fn is_plainly_stale(read: Call, calls: [Call]) -> Bool {
  some(:value(value)) = read.reply?.answer else return false
  source = calls.first_where(call => stored_by(call) == value)
  stored_at = if value == 0 { 0 } else { source?.end() else return false }
  calls.any(
    call => stored_by(call) is not none and stored_at < call.start and call.end() < read.start
  )
}

fn has_fresh_values(calls: [Call]) -> Bool {
  values = calls.filter_map(call => offered_by(Row.of(call)))
  not values.has(0) and Set.of(values).size == values.size
}

test "no stale read is missed, and a prefix that's blamed really fails" (seed: u64) {
  var rng = random.new(seed)
  for _ in 0..100 {
    calls = small_history(edit rng, [:register])
    rows = Rows.of(calls)
    found = first(Part.whole(rows))
    if found is some(stale) {
      expect not plain.is_linearizable_at(calls, stale.end)
      expect evidence.is_fair(Rows.of(stale.calls), rows, stale.end)
    }

    if not has_fresh_values(calls) { continue }
    for read in calls.filter(call => is_plainly_stale(call, calls)) {
      expect found is some(stale) and stale.end <= read.end()
    }
  }
}
