// Finds a read that returned a value which was surely overwritten. That takes no search, so it
// doesn't matter how many calls overlap.
//
// A read is stale if some store, the *overwrite*, returned before the read began, and began only
// once every call that could have given the read its value had returned.
part proofs/stale

import ./definition { is_linearizable }
import ./history { Call, Time, end_of_time }
import ./part { Index, Part }
import ./rows { Row }

// The prefix that ends with the return at `end` fails, because these of its calls do.
pub data Stale { end: Time, calls: List<Call> }

// Takes one key's calls, and returns the first prefix in which a read is known to be stale.
pub fn first(part: Part) -> Stale? {
  claim if result is some(found) { not is_linearizable(found.calls, end_of_time) }

  if part.at(0).op.verb.kind is not :register { return none }
  sighting = try first_sighting(part)
  prefix = part.up_to(sighting.end)
  indexes = with_sources(prefix, [sighting.read, sighting.overwrite])
  calls = indexes.map(index => prefix.at(index).call())
  read = Index(indexes.partition_point(index => index < sighting.read))
  overwrite = Index(indexes.partition_point(index => index < sighting.overwrite))
  if not is_stale(calls, read, overwrite) { panic("the read isn't stale") }
  Stale { end: sighting.end, calls }
}

// `end` is when the read returned, unless a cas that might have explained it only failed later.
data Sighting { read: Index, overwrite: Index, end: Time }

// Of the calls so far that tried to store a value: the latest end of those that didn't fail, and of
// those that did.
data Attempts { stored_by: Time? = none, failed_by: Time? = none }

fn first_sighting(part: Part) -> Sighting? {
  // For each call, the earliest end of a store that's no earlier to start.
  var earliest_ends = List.filled(part.size + 1, end_of_time), reads = List<Index>()
  for index in reverse 0..part.size {
    row = part.at(index)
    end = if row.op is :written | :swapped { row.end } else { end_of_time }
    earliest_ends[index] = min(end, earliest_ends[index + 1])
    if row.op is :read { reads.push(Index(index)) }
  }

  reads.sort_by_int(read => part.at(read).end)
  var attempts = Map<Int, Attempts>(), started = 0, found: Sighting? = none
  attempts[0] = Attempts { stored_by: 0 }  // The register starts at 0.
  for read in reads {
    row = part.at(read)
    if found is some(earlier) and earlier.end < row.end { break }
    while started < part.size and part.at(started).start < row.end {
      note_attempt(part.at(started), edit attempts)
      started += 1
    }

    // Of the stores that returned before the read began, this is the last to start.
    overwrite = Index.of(earliest_ends.partition_point(end => end < row.start) - 1) else continue
    sources = attempts.get(row.first) else continue
    stored_by = sources.stored_by else continue
    end = max(row.end, sources.failed_by else row.end)
    if stored_by < part.at(overwrite).start and end < (found?.end else end_of_time) {
      found = Sighting { read, overwrite, end }
    }
  }

  found
}

fn note_attempt(row: Row, edit attempts: Map<Int, Attempts>) {
  edit known = attempts.get_or_insert(offered_by(row) else return, Attempts {})
  edit latest = if row.op is :not_swapped { known.failed_by } else { known.stored_by }
  latest = max(latest else row.end, row.end)
}

// The value that a call tries to store.
fn offered_by(row: Row) -> Int? {
  match row.op.verb {
    :write => row.first
    :cas => row.second
    else => none
  }
}

// Adds each call that may have stored a value that one of these read, wrote or expected, and so on
// back. Those are the calls that evidence.stet won't do without.
fn with_sources(part: Part, chosen: [Index]) -> List<Index> {
  var sources = List<(Int, Index)>()
  for index in 0..part.size {
    row = part.at(index)
    if row.op is not :not_swapped and offered_by(row) is some(value) {
      sources.push((value, Index(index)))
    }
  }

  sources.sort_by_int(((value, _)) => value)
  var kept = copy chosen, waiting = copy chosen, followed = Set<Int>()
  while waiting.pop() is some(index) {
    needed = part.at(index).first
    if not followed.add(needed) { continue }
    for (value, source) in sources[sources.partition_point(((value, _)) => value < needed)..] {
      if value != needed { break }
      kept.push(source)
      waiting.push(source)
    }
  }

  kept.sort()
  kept.dedup()
  kept
}

// The test that a sighting has to pass. It shares nothing with the code that found it.
fn is_stale(calls: [Call], read: Index, overwrite: Index) -> Bool {
  claim if result { not is_linearizable(calls, end_of_time) }

  (reader, writer) = (calls[read], calls[overwrite])
  (:read, some(:value(value))) = (reader.request, reader.reply?.answer) else return false
  if (writer.request, writer.reply?.answer) is not (:write(_), _) | (:cas(_, _), some(:flag(true)))
      or writer.object != reader.object
      or not writer.start < writer.end() < reader.start < reader.end() {
    return false
  }

  if calls.any(
    call => may_store(call, value) and writer.start <= call.end() and call.start <= reader.end()
  ) {
    return false
  }

  proof no_order_explains(calls, read, overwrite, value)
  true
}

fn may_store(call: Call, value: Int) -> Bool {
  call.request is :write(stored) | :cas(_, stored) and stored == value
}
