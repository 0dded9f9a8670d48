import tasks
import server/scenarios { power_loss, start }
import ./journals { with_journal }
import ./replies { counts, expect_bad_field }
import ./scenes {
  Click, admin, crawl, download, open_website, post_events, record, sign_in_as, with_server,
}

with scenarios

test "an event is recorded once, however often it's sent" {
  with_server(() => {
    website = sign_in_as("website")
    (a, b) = (Click { id: "a" }, Click { id: "b" })
    expect post_events(website, [a, a]).body == `{"recorded":1,"already_recorded":1}`
    power_loss()
    start([])

    // This is the same time and address, spelled in another way.
    respelled = Click { ..a, at: "2027-01-10T13:00:00+01:00", address: "::ffff:192.0.2.7" }
    expect post_events(website, [respelled, b]).body == `{"recorded":1,"already_recorded":1}`
    expect post_events(sign_in_as("editor"), [a]).status() == 403
  })
}

test "a batch with a bad event is refused whole, and the reply says where" {
  with_server(() => {
    (website, good) = (sign_in_as("website"), Click { id: "a" })
    cases: List<(Click, Int, Text)> = [
      (Click { id: "a", session: "emmy" }, 409, "id"),
      (Click { id: "b", session: "" }, 400, "session"),
      (Click { id: "b", action: "print" }, 400, "action"),
      (Click { id: "b", address: "192.0.2" }, 400, "address"),
      (Click { id: "b", at: "2027-01-10" }, 400, "at"),
      (Click { id: "b", at: "2027-03-03T00:00:00Z" }, 400, "at"),
      (Click { id: "b", at: "0000-01-01T00:00:00+01:00" }, 400, "at"),
    ]

    for (bad, status, field) in cases {
      reply = post_events(website, [good, bad])
      expect reply.status() == status and reply.text_at("field") == "events[1].{field}"
    }

    expect post_events(website, [good]).int_at("recorded") == 1
  })
}

test "a batch has up to 1,000 events, and none from before 1970" {
  with_journal(journal => {
    empty = post_events(journal.website, [])
    expect empty.status() == 200 and empty.body == `{"recorded":0,"already_recorded":0}`
    expect_bad_field(post_events(journal.website, crawl(Click { id: "a" }, 1_001)), "events")

    too_early = post_events(journal.website, [download("1969-12-31T23:59:59Z")])
    expect_bad_field(too_early, "events[0].at")
    expect post_events(journal.website, [download("1970-01-01T00:00:00Z")]).status() == 200
    expect admin().get("/totals").int_at("events") == 1
  })
}

test "a leap second is the first second of the next day" {
  with_journal(journal => {
    click = download("2016-12-31T23:59:60Z", "p.v1")
    record([click])
    expect journal.eth.get("/libraries/eth/reports/2016-12").int_at("events") == 0
    january = journal.eth.get("/libraries/eth/reports/2017-01")
    expect january.int_at("events") == 1 and january.json_at("counted") == counts(0, 1, 1, 0)

    again = post_events(journal.website, [Click { ..click, at: "2017-01-01T00:00:00Z" }])
    expect again.status() == 200 and again.body == `{"recorded":0,"already_recorded":1}`
  })
}

// Three batches that share an event, and hold a double click and two versions between them.
fn overlapping_batch(number: Int) -> List<Click> {
  own = match number {
    0 => Click { id: "double", at: "2027-01-10T12:00:01Z" }
    1 => Click { id: "corrected", at: "2027-01-10T12:00:02Z", version: "k.v2" }
    else => Click { id: "other-reader", session: "emmy" }
  }

  [Click { id: "shared" }, own]
}

fn expect_each_event_once() {
  totals = admin().get("/totals")
  expect totals.int_at("events") == 4 and totals.json_at("counted") == counts(0, 3, 2, 0)
}

test "batches that are posted at once record each event once" {
  with_server(() => {
    website = open_website()
    replies =
      simulate(only: [], () => tasks.map_index(3, n => post_events(website, overlapping_batch(n))))
    expect replies.sum(reply => reply.int_at("recorded")) == 4
    expect_each_event_once()
  })
}

test "whatever fails, an acknowledged event is kept and a retry doesn't count it twice" {
  set_time_limit(5m)
  with_server(() => {
    website = open_website()
    replies = simulate(() => tasks.map_index(3, n => post_events(website, overlapping_batch(n))))
    for n, reply in replies {
      retry = post_events(website, overlapping_batch(n))
      expect retry.status() == 200
      if reply.end is :status(200) { expect retry.int_at("recorded") == 0 }
    }

    power_loss()
    start([])
    expect_each_event_once()
  })
}
