// Only this module can reach the table, so the rule about it in `State.rules` is broken here.
import server/saved_state
import ./samples { event_at }
import ./state { State }

fn is_allowed(make_edit: fn(edit EventLog, Key)) -> Bool {
  var before = State {}
  expect before.events.record(event_at(0s)) == :recorded
  var after = copy before, tx = saved_state.fake_tx("website", Moment.epoch())
  make_edit(edit after.events, before.events.rows.all().keys()[0])
  saved_state.run_rules(before, after, edit tx)
  tx.broken_rule is none
}

test "an event can be added or sent again, but not edited or removed" {
  expect is_allowed((log, _) => { expect log.record(event_at(1s)) == :recorded })
  expect is_allowed((log, _) => { expect log.record(event_at(0s)) == :already_recorded })
  expect not is_allowed((log, key) => log.rows.put(key, event_at(0s, :refusal)))
  expect not is_allowed((log, key) => log.rows.remove(key))
  expect not is_allowed((log, _) => log.rows.clear())
  expect not is_allowed((log, _) => { log = EventLog() })
}
