// When a rule is in force. That depends only on the events so far, and not on what the robot did
// about them.
import ./machine { EventId }

// With no events at all, it lasts from the start, and for ever.
pub data Period { after: List<EventId> = [], until: List<EventId> = [] }

pub fn Period.is_always(self) -> Bool { @after.is_empty() and @until.is_empty() }

pub fn Period.names(self, event: EventId) -> Bool { @after.has(event) or @until.has(event) }

// An event that would both put it in force and lift it.
pub fn Period.clash(self) -> EventId? {
  claim (result is none) == every event in @after { not @until.has(event) }
  claim if result is some(event) { @after.has(event) and @until.has(event) }

  @after.first_where(event => @until.has(event))
}

// Whether it's in force after one more event.
pub fn Period.next(self, was_in_force: Bool, event: EventId) -> Bool {
  (was_in_force or @after.has(event)) and not @until.has(event)
}

pub spec fn ends_in_force(period: Period, was_in_force: Bool, events: [EventId]) -> Bool {
  last = events.last() else return was_in_force
  period.next(ends_in_force(period, was_in_force, events[..events.size - 1]), last)
}

// `events` are all that have come since the start.
pub spec fn is_in_force(period: Period, events: [EventId]) -> Bool {
  ends_in_force(period, period.after.is_empty(), events)
}

// Whether it's in force at the start, and then after each of the events.
pub fn Period.in_force_by_step(self, events: [EventId]) -> List<Bool> {
  claim result.size == events.size + 1
  claim every step in 0..=events.size { result[step] == is_in_force(self, events[..step]) }

  var marks: List<Bool> = [@after.is_empty()]
  for step, event in events { marks.push(@next(marks[step], event)) }
  marks
}

pub fn Period.is_in_force_after(self, events: [EventId]) -> Bool {
  claim result == is_in_force(self, events)

  var in_force = @after.is_empty()
  for event in events { in_force = @next(in_force, event) }
  in_force
}

// The same, as an engineer would say it: the start or an After event put it in force, and no Until
// event has come since.
pub proof fn lasts_until_lifted(period: Period, events: [EventId]) {
  claim is_in_force(period, events)
    == ((period.after.is_empty() and every event in events { not period.until.has(event) })
      or any i in 0..events.size {
        period.after.has(events[i])
          and every j in i..events.size { not period.until.has(events[j]) }
      })

  if events.size > 0 { lasts_until_lifted(period, events[..events.size - 1]) }
}

pub proof fn event_then_rest(period: Period, was_in_force: Bool, first: EventId, rest: [EventId]) {
  claim ends_in_force(period, was_in_force, [first] + rest)
    == ends_in_force(period, period.next(was_in_force, first), rest)

  if rest.size > 0 {
    event_then_rest(period, was_in_force, first, rest[..rest.size - 1])
  }
}
