// Finds a read that returned a value which was surely overwritten. That takes no search, so it
// doesn't matter how many calls overlap.
//
// A read is stale if some store, the *overwrite*, returned before the read began, and began only
// once every call that could have given the read its value had returned.
part proofs/stale

import ./definition { is_linearizable }
import ./history { Call, Time, end_of_time }
import ./part { Index, Part }
import ./rows { Row }

// The prefix that ends with the return at `end` fails, because these of its calls do. That's the
// read's return, unless it `is_late`. Then it's the failure of a cas that might have explained it.
pub data Stale { end: Time, calls: List<Call>, is_late: Bool }

// Takes one key's calls, and returns the first prefix in which a read is known to be stale.
pub fn first(part: Part) -> Stale? {
  require part.size > 0
  claim if result is some(found) { not is_linearizable(found.calls, end_of_time) }

  if part.at(0).op.verb.kind is not :register { return none }
  sighting = try first_sighting(part)
  prefix = part.up_to(sighting.end)
  indexes = with_sources(prefix, [sighting.read, sighting.overwrite])
  calls = indexes.map(index => prefix.at(index).call())
  read = Index(indexes.partition_point(index => index < sighting.read))
  overwrite = Index(indexes.partition_point(index => index < sighting.overwrite))
  if not is_stale(calls, read, overwrite, sighting.gone) { panic("the read isn't stale") }
  is_late = calls[read].end() < sighting.end
  Stale { end: sighting.end, calls, is_late }
}

// `end` is when the read returned, unless a cas that might have explained it only failed later.
// `gone` has the read's value, and any that a cas would have needed in order to bring that back.
data Sighting { read: Index, overwrite: Index, end: Time, gone: List<Int> }

// Of the calls so far that tried to store a value: the latest end of those that didn't fail, and of
// those that did.
data Attempts { stored_by: Time? = none, failed_by: Time? = none }

fn first_sighting(part: Part) -> Sighting? {
  // For each call, the earliest end of a store that's no earlier to start.
  var earliest_ends = List.filled(part.size + 1, end_of_time), reads = List<Index>()
  for index in reverse 0..part.size {
    row = part.at(index)
    end = if row.op is :written | :swapped { row.end } else { end_of_time }
    earliest_ends[index] = min(end, earliest_ends[index + 1])
    if row.op is :read { reads.push(Index(index)) }
  }

  reads.sort_by_int(read => part.at(read).end)
  var attempts = Map<Int, Attempts>(), started = 0, found: Sighting? = none

  // The register starts at 0, so that value has two sources as soon as one cas tries to store it.
  attempts[0] = Attempts { stored_by: 0 }
  var reset: Row? = none
  for read in reads {
    row = part.at(read)
    if found is some(earlier) and earlier.end < row.end { break }
    while started < part.size and part.at(started).start < row.end {
      other = part.at(started)
      started += 1
      if reset is none and other.op is :swapping | :not_swapped and other.second == 0 {
        reset = other
      } else if offered_by(other) is some(value) {
        attempts.get_or_insert(value, Attempts {}).add(other)
      }
    }

    // Of the stores that returned before the read began, this is the last to start.
    overwrite = Index.of(earliest_ends.partition_point(end => end < row.start) - 1) else continue
    began = part.at(overwrite).start
    var sources = copy (attempts.get(row.first) else continue)
    var needed: Int? = none
    if row.first == 0 and reset is some(cas) {
      if attempts.get(cas.first)?.are_over_by(began) == false {
        sources.add(cas)
      } else {
        needed = cas.first
      }
    }

    end = max(row.end, sources.failed_by else row.end)
    if sources.stored_by is some(time) and time < began and end < (found?.end else end_of_time) {
      found = Sighting { read, overwrite, end, gone: [row.first, needed else row.first] }
    }
  }

  found
}

fn Attempts.add(edit self, row: Row) {
  edit latest = if row.op is :not_swapped { @failed_by } else { @stored_by }
  latest = max(latest else row.end, row.end)
}

fn Attempts.are_over_by(self, time: Time) -> Bool {
  (@stored_by else 0) < time and (@failed_by else 0) < time
}

// The value that a call tries to store.
fn offered_by(row: Row) -> Int? {
  match row.op.verb {
    :write => row.first
    :cas => row.second
    else => none
  }
}

// Adds each call that may have stored a value that one of these read, wrote or expected, and so on
// back. Those are the calls that evidence.stet won't do without.
fn with_sources(part: Part, chosen: [Index]) -> List<Index> {
  var sources = List<(Int, Index)>()
  for index in 0..part.size {
    row = part.at(index)
    if row.op is not :not_swapped and offered_by(row) is some(value) {
      sources.push((value, Index(index)))
    }
  }

  sources.sort_by_int(((value, _)) => value)
  var kept = copy chosen, waiting = copy chosen, followed = Set<Int>()
  while waiting.pop() is some(index) {
    needed = part.at(index).first
    if not followed.add(needed) { continue }
    for (value, source) in sources[sources.partition_point(((value, _)) => value < needed)..] {
      if value != needed { break }
      kept.push(source)
      waiting.push(source)
    }
  }

  kept.sort()
  kept.dedup()
  kept
}

// The test that a sighting has to pass. It shares nothing with the code that found it.
fn is_stale(calls: [Call], read: Index, overwrite: Index, gone: [Int]) -> Bool {
  claim if result { not is_linearizable(calls, end_of_time) }

  (reader, writer) = (calls[read], calls[overwrite])
  (:read, some(:value(value))) = (reader.request, reader.reply?.answer) else return false
  (:write(new), _) | (:cas(_, new), some(:flag(true))) =
    (writer.request, writer.reply?.answer) else return false
  if not gone.has(value)
      or gone.has(new)
      or writer.object != reader.object
      or not writer.start < writer.end() < reader.start < reader.end() {
    return false
  }

  if calls.any(call => {
    may_restore(call, gone) and writer.start <= call.end() and call.start <= reader.end()
  }) {
    return false
  }

  proof no_order_explains(calls, read, overwrite, gone)
  true
}

// Whether the call could store one of these values, when the register holds none of them.
fn may_restore(call: Call, gone: [Int]) -> Bool {
  match call.request {
    :write(new) => gone.has(new)
    :cas(expected, new) => gone.has(new) and not gone.has(expected)
    else => false
  }
}
