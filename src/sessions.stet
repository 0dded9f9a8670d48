// Where one session ends and the next begins. A browser can keep its session ID for months, so one
// ID may cover many sessions.
//
// The spec functions repeat the limit as a number, so that a slip in the constant fails a proof.
import ./event { Event }

const longest_silence = 24h

// Whether an event is in the same session as the one just before it in the log.
pub fn continues(previous: Event, event: Event) -> Bool {
  event.session == previous.session and event.at - previous.at <= longest_silence
}

// Events are in order of session ID, then time, and then id.
pub spec fn in_log_order(log: [Event]) -> Bool {
  every i in 0..log.size, j in i + 1..log.size {
    (log[i].session, log[i].at, log[i].id) < (log[j].session, log[j].at, log[j].id)
  }
}

// Whether no session has events on both sides of this position.
pub spec fn is_between_sessions(log: [Event], at: Int) -> Bool {
  at <= 0
    or at >= log.size
    or log[at - 1].session != log[at].session
    or log[at].at - log[at - 1].at > 24h
}

// Whether the events from `start` to `end` are the whole of one session.
pub spec fn is_session(log: [Event], start: Int, end: Int) -> Bool {
  0 <= start < end <= log.size
    and is_between_sessions(log, start)
    and is_between_sessions(log, end)
    and every at in start + 1..end { not is_between_sessions(log, at) }
}

// Where the session of the event at this position ends.
pub spec fn end_of_session(log: [Event], at: Int) -> Int {
  decreases log.size - at
  claim at < result and is_between_sessions(log, result)
  claim if at < log.size { result <= log.size }
  claim every inside in at + 1..result { not is_between_sessions(log, inside) }

  if is_between_sessions(log, at + 1) { at + 1 } else { end_of_session(log, at + 1) }
}

// No event is in two sessions.
pub proof fn sessions_are_apart(log: [Event], a: (Int, Int), b: (Int, Int)) {
  require is_session(log, a.0, a.1), is_session(log, b.0, b.1)
  claim a == b or a.1 <= b.0 or b.1 <= a.0
}

// This says what a session is from its events' IDs and times alone.
pub proof fn a_session_is_one_visit(log: [Event], start: Int, end: Int, event: Event) {
  require in_log_order(log), is_session(log, start, end), log[start..end].has(event)

  // It's never cut short, by midnight, a new address or anything else.
  claim every other in log {
    if other.session == event.session and -24h <= other.at - event.at <= 24h {
      log[start..end].has(other)
    }
  }

  // It never has another reader's events, or outlasts a day's silence.
  claim every other in log[start..end] { other.session == event.session }
  claim if any later in log[start..end] { later.at > event.at } {
    any next in log[start..end] { 0s < next.at - event.at <= 24h }
  }
}
