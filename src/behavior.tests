import server/scenarios
import ./samples { event_at, steady_downloads }
import ./scenes { Click, open_website, post_events, with_server }

fn double_clicks(events: [Event]) -> List<Bool> {
  if not is_in_time_order(events) { panic("the events are out of order") }
  List.filled_by(events.size, index => is_double_click(events, index))
}

fn is_caught(events: [Event]) -> Bool {
  if not is_in_time_order(events) { panic("the events are out of order") }
  is_crawler(events)
}

test "a click repeats one that's at most 30 seconds older" {
  expect double_clicks([event_at(0s), event_at(each(0s, 30s))]) == [false, true]
  expect double_clicks([event_at(0s), event_at(30_001ms)]) == [false, false]
  expect double_clicks([event_at(0s), event_at(25s), event_at(50s)]) == [false, true, true]
}

test "another action or version isn't a repeat, and doesn't hide one" {
  other = each(event_at(1s, :abstract_view), event_at(1s, version: "knots.v2"))
  expect double_clicks([event_at(0s), other, event_at(2s)]) == [false, false, true]
}

test "the earlier of two clicks is found to the microsecond, and then by id" with scenarios {
  with_server(() => {
    website = open_website()

    // Each case is the fraction of a second for `ma`, that for `mb`, and the one that counts.
    cases: List<(Text, Text, Text)> = [
      ("0009", "0001", "mb"),
      ("000002", "000001", "mb"),
      ("000001", "000001", "ma"),
      ("0000009", "0000001", "ma"),
    ]

    for n, (ma, mb, earlier) in cases {
      _ = post_events(website, [
        Click { id: "mb{n}", session: "{n}", at: "2027-01-10T09:00:00.{mb}Z" },
        Click { id: "ma{n}", session: "{n}", at: "2027-01-10T09:00:00.{ma}Z" },
      ])

      for id in ["ma", "mb"] {
        expect website.get("/events/{id}{n}").text_at("status")
          == if id == earlier { "counted" } else { "excluded" }
      }
    }
  })
}

test "a crawler makes more than 40 requests in a minute, or 500 in a day" {
  expect not is_caught([])
  expect not is_caught(steady_downloads(40, 0s))
  expect is_caught(steady_downloads(41, 1_500ms))
  expect not is_caught(steady_downloads(41, 1_501ms))
  expect not is_caught(steady_downloads(500, 2s))
  expect is_caught(steady_downloads(501, 172_800ms))
  expect not is_caught(steady_downloads(2_000, 172_801ms))
}

test "a crawler makes more than 5,000 requests in all, however slowly" {
  gap = each(3m, 24h)
  expect not is_caught(steady_downloads(5_000, gap))
  expect is_caught(steady_downloads(5_001, gap))
}

expect not is_in_time_order([event_at(1s), event_at(0s)])
