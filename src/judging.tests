import ./samples { event_at }
import ./verdicts { Reason }

// A session that's slow enough for a person, apart from a burst that may start at `burst_at`.
fn session(name: Str, count: Size, burst_at: Int?) -> List<Event> {
  var offset = 0s, events = List<Event>()
  for n in 0..count {
    if not (burst_at is some(first) and first < n <= first + 40) { offset += 1h }
    events.push(Event { ..event_at(offset), session: name })
  }

  events
}

test "events get the same verdicts one at a time as in whole sessions" {
  catalog: Catalog = Map.of_pairs([("knots.v1", "knots")])
  count = each(999, 1_000, 2_100, 5_000, 5_001, 5_002)
  burst_at: Int? = each(none, 0, 959, 960, 2_050)
  sessions = [session("a", 2, none), session("b", count, burst_at), session("c", 2, none)]

  log = sessions.flat_map(events => copy events)
  var judge = Judge(proof_only(log)), judged = List<Judged>()
  for event in log { judged.append(judge.add(event, catalog)) }
  judged.append(judge.finish(catalog))
  expect judged.map(it => it.event) == log
  expect judged.map(it => it.verdict)
    == sessions.flat_map(events => verdicts.judge(events, catalog))
}

test "a crawler that's found out early stays one until a day's silence, and no longer" {
  count = each(1_000, 1_100, 5_001, 5_100)
  (gap, reason) = each((24h, Reason.crawler), (24h + 1us, Reason.unknown_version))
  var log = session("robot", count, if count > 5_000 { none } else { 0 })
  log.push(Event { ..log[count - 1], at: log[count - 1].at + gap })

  var judge = Judge(proof_only(log)), judged = List<Judged>()
  for event in log { judged.append(judge.add(event, Map())) }
  judged.append(judge.finish(Map()))
  expect judged[count].verdict == :excluded(reason)
}

test "a crawler's events don't pile up" {
  log = session("robot", 3_000, 0)
  var judge = Judge(proof_only(log))
  for event in log {
    _ = judge.add(event, Map())
    expect judge.waiting.size < 1_000
  }
}

test "a crawler is found out within 1,000 events, however late it starts" {
  burst_at = each(959, 960, 999, 1_980, 2_980)
  log = session("robot", burst_at + 41 + 999, burst_at)
  var judge = Judge(proof_only(log))
  for event in log { _ = judge.add(event, Map()) }
  expect judge.waiting.is_empty()
}
