// Histories for the other tests.
import ./history { History }
import ./parser { Parser }

// Reads a history whose events are separated by semicolons or line breaks.
pub fn history_of(events: Str) -> History {
  var reader = Parser.new()
  for line in events.replace(";", "\n").lines() { reader.add_line(line) }
  reader.finish()
}
