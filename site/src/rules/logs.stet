// Reads a robot's log, which names the events that it met.
import unicode
import ./machine { Event, EventId }
import ./names

// Lines count from 1, empty ones included.
pub data Logged { event: EventId, line: Int }

pub type LogError = empty | unknown(name: Text, line: Int)

pub fn read(events: [Event], text: Str) -> List<Logged> fails LogError {
  ids = Map.of(events, event => (unicode.name_key(event.name), event.id))
  var log = List<Logged>()
  for index, whole in text.lines() {
    line = index + 1

    // An event's own name may have an arrow in it.
    parts: List<Str> = if ids.has(key_of(whole)) { [whole] } else { whole.split_text("→") }
    for part in parts {
      if ids.get(key_of(part)) is some(event) {
        log.push(Logged { event, line })
      } else if not part.is_blank() {
        fail LogError.unknown(names.tidy(part), line)
      }
    }
  }

  if log.is_empty() { fail LogError.empty }
  log
}

fn key_of(typed: Str) -> Text { unicode.name_key(names.tidy(typed)) }

pub fn LogError.explain(self) -> Text {
  match self {
    :empty => "The log is empty. Give it at least one event."
    :unknown(name, line) => "There's no event called “{name}”, on line {line}."
  }
}
