// Recognizes double clicks and crawlers in one session's events.
//
// The spec functions repeat the limits as numbers, so that a slip in a constant fails a proof.
import ./event { Event }

const double_click_window = 30s
const max_events_in_a_minute = 40
const max_events_in_a_day = 500
pub const max_events_in_a_session = 5_000

pub fn is_in_time_order(events: [Event]) -> Bool {
  claim result == in_time_order(events)

  for i in 0..events.size {
    if i > 0 and events[i].at < events[i - 1].at { return false }
  }

  true
}

pub spec fn in_time_order(events: [Event]) -> Bool {
  every i in 0..events.size, j in i..events.size { events[i].at <= events[j].at }
}

pub spec fn repeats_a_click(events: [Event], index: Int) -> Bool {
  0 <= index < events.size and any earlier in 0..index {
    events[earlier].action == events[index].action
      and events[earlier].version == events[index].version
      and events[index].at - events[earlier].at <= 30s
  }
}

// In a run of quick clicks, each repeats the one before, so only the first is left to count.
pub fn is_double_click(events: [Event], index: Size) -> Bool {
  proved require in_time_order(events) and index < events.size
  claim result == repeats_a_click(events, index)

  event = events[index]
  for _, earlier in reverse events[..index] {
    if event.at - earlier.at > double_click_window { break }
    if earlier.action == event.action and earlier.version == event.version { return true }
  }

  false
}

// Whether the events are too many in all, or those from one to another, both included, are ever too
// many for the time they took.
pub spec fn crawls(events: [Event]) -> Bool {
  events.size > 5_000 or any first in 0..events.size, last in first..events.size {
    (last - first + 1 > 40 and events[last].at - events[first].at <= 60s)
      or (last - first + 1 > 500 and events[last].at - events[first].at <= 24h)
  }
}

pub fn is_crawler(events: [Event]) -> Bool {
  proved require in_time_order(events)
  claim result == crawls(events)

  events.size > max_events_in_a_session
    or exceeds_rate(events, max_events_in_a_minute, 1m)
    or exceeds_rate(events, max_events_in_a_day, 24h)
}

fn exceeds_rate(events: [Event], limit: Size, window: Duration) -> Bool {
  for last in limit..events.size {
    if events[last].at - events[last - limit].at <= window { return true }
  }

  false
}
