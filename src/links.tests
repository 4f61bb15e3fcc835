// What became of antenna 0's feed in one interval.
data Event { is_needed: Bool, has_arrived: Bool, had_receipt: Bool }

fn Links.record_event(edit self, event: Event) {
  feed = Set.of<Antenna>([0])
  needed = if event.is_needed { feed } else { Set<Antenna>() }
  @record(needed, if event.has_arrived { feed } else { Set<Antenna>() }, event.had_receipt)
}

// Whether there have been that many failures in a row since the last success.
fn has_run(
  events: [Event],
  patience: Int,
  worked: fn(Event) -> Bool,
  tried: fn(Event) -> Bool,
) -> Bool {
  start = events.find_last_where(worked).map(at => at + 1) else 0
  for first in start..=events.size - patience {
    if events[first..first + patience].all(tried) { return true }
  }

  false
}

test "a link is bad from enough failures in a row until something comes over it" {
  patience = each(1..4)
  var links = Links(patience), events = List<Event>()
  for _ in 0..5 {
    works = each(true, false)
    event = Event { is_needed: each(true, false), has_arrived: works, had_receipt: works }
    events.push(event)
    links.record_event(event)
    expect links.bad().antennas.has(0)
      == has_run(events, patience, each => each.has_arrived, each => each.is_needed)
    expect links.bad().collector == has_run(events, patience, each => each.had_receipt, _ => true)
  }
}

test "each link has its own count" {
  var links = Links(2)
  links.record(Set.of([0, 1, 2]), Set.of([1]), true)
  links.record(Set.of([0, 1, 2]), Set.of([2]), false)
  expect links.bad() == BadLinks { antennas: Set.of([0]) }
}

test "with no patience, no link is ever bad" (events: List<Event>) {
  var links = Links(none)
  for event in events { links.record_event(event) }
  expect links.bad().is_empty()
}
