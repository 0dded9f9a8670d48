import time { YearMonth }
import ./addresses { Range }
import ./names { WebsiteId }
import ./samples { address_of, event_at, holding, is_allowed, range_of }
import ./session_ids { max_room }
import ./state { State }

// Only this module can reach the table, so the rule about it in `State.rules` is broken here.
test "an event can be added or sent again, but not edited or removed" {
  var before = State {}
  expect before.events.record(event_at(0s)) == :recorded
  expect is_allowed(before, it => { expect it.events.record(event_at(1s)) == :recorded })
  expect is_allowed(before, it => { expect it.events.record(event_at(0s)) == :already_recorded })

  key = before.events.rows.all().keys()[0]
  expect not is_allowed(before, it => it.events.rows.put(key, event_at(0s, :refusal)))
  expect not is_allowed(before, it => it.events.rows.remove(key))
  expect not is_allowed(before, it => it.events.rows.clear())
  expect not is_allowed(before, it => { it.events = EventLog() })
}

fn month(text: Str) -> YearMonth { YearMonth.parse(text) else panic("not a month") }

// The proof that a library's report misses no event supposes that `session_ids_from` misses no
// session ID. If it found any more, the report would spend its time on other libraries' readers.
test "the index finds just the session IDs that used a range in a month, while it was held" {
  dates = ["2026-12-31", "2027-01-01", "2027-01-02", "2027-01-30", "2027-01-31", "2027-02-01"]
  start = each(0..dates.size)
  (from, through) = (dates[start], dates.get(each(start..dates.size + 1)))
  addresses = [
    "0.0.0.0", "192.0.1.255", "192.0.2.0", "192.0.2.255", "192.0.3.0", "255.255.255.255", "::",
    "::c000:200", "2001:db8::", "2001:db8::8000:0:0:0", "ffff:ffff:ffff:ffff:ffff:ffff:ffff:ffff",
  ].map(text => address_of(text))
  times = [
    "2026-01-15T00:00:00Z", "2026-12-31T23:59:59.999999Z", "2027-01-01T00:00:00Z",
    "2027-01-31T23:59:59.999999Z", "2027-02-01T00:00:00Z",
  ]

  var log = EventLog(), posted = List<(Text, Address, Text)>()
  for address in addresses {
    for text in times {
      (id, at) = ("{posted.size}", time.parse(text) else panic("not a time"))
      expect log.record(Event { ..event_at(0s), id, session: id, at, address }) == :recorded
      posted.push((id, address, text))
    }
  }

  for first in addresses {
    for last in addresses.filter(address => first <= address) {
      held = [
        holding("eth", Range { first, last }, from, through),
        holding("eth", range_of("192.0.2.0"), "2026-01-01"),
      ]

      own = posted.filter(((_, address, at)) => {
        is_held = first <= address <= last and from <= at[..10] <= (through else "9999-12-31")
        is_held or address == address_of("192.0.2.0")
      })

      for (earliest, latest) in [
        ("2027-01", "2027-01"),
        ("2026-02", "2027-02"),
        ("2026-01", "2026-12"),
      ] {
        expected = own.filter(((_, _, at)) => earliest <= at[..7] <= latest)
        period = Period { from: month(earliest), through: month(latest) }
        expect log.session_ids_from(held, period, max_room)
          == Set.of(expected.map(((id, _, _)) => id))
      }
    }
  }
}

// A library whose IDs fit mustn't be sent to read the whole log, however many events they have.
test "the search gives up just when a library's own session IDs don't fit" (
  visits: List<(WebsiteId, Bool)>,
) {
  (own, other) = (event_at(0s).address, Address { is_v6: true, high: 0, low: 1 })
  var log = EventLog()
  for n, (session, is_own) in visits + visits {
    event = Event { ..event_at(0s), id: "{n}", session, address: if is_own { own } else { other } }
    expect log.record(event) == :recorded
  }

  held = [holding("eth", Range { first: own, last: own }, "1970-01-01")]
  period = Period { from: month("1970-01"), through: month("1970-01") }
  ids = Set.of(visits.filter(((_, is_own)) => is_own).map(((session, _)) => "{session}"))
  needed = ids.keys().sum(id => id.size + 80)
  expect log.session_ids_from(held, period, needed) == ids
  if needed > 0 {
    expect log.session_ids_from(held, period, needed - 1) is none
  }
}
