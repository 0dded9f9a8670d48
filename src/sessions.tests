// How long a session lasts, on the real server.
import time
import server/scenarios
import ./journals { with_journal }
import ./replies { counts }
import ./scenes {
  Click, add_library, add_range, admin, download, open_website, post_events, record, with_server,
}

with scenarios

fn record_run(count: Size, gap: Duration, from: Str) {
  first = time.parse(from) else panic("not a time")
  record(List.filled_by(count, n => download("{first + gap * n}")))
}

// Checks ETH's report, and the totals of the same month.
fn expect_month(month: Str, downloads: Int = 0, reads: Int = 0, crawler: Int = 0) {
  for path in ["/libraries/eth/reports/{month}", "/totals?from={month}&through={month}"] {
    report = admin().get(path)
    expect report.json_at("counted") == counts(0, downloads, reads, 0)
    expect report.int_at("excluded.crawler") == crawler
    expect report.int_at("events") == downloads + crawler
  }
}

fn explanation(click: Click) -> Text { admin().get("/events?id={click.id}").body }

test "a burst in July leaves January's and August's use alone" {
  with_journal(_ => {
    record_run(10, 1m, "2026-01-10T09:00:00Z")
    record_run(41, 1s, "2026-07-10T09:00:00Z")
    record([download("2026-08-10T09:00:00Z")])
    expect_month("2026-01", downloads: 10, reads: 1)
    expect_month("2026-07", crawler: 41)
    expect_month("2026-08", downloads: 1, reads: 1)
  })
}

test "a gap of exactly 24 hours doesn't end a session, even at a month's end" {
  with_journal(_ => {
    record([download("2026-01-31T09:00:00Z"), download("2026-02-01T09:00:00Z", "k.v2")])
    expect_month("2026-01", downloads: 1, reads: 1)
    expect_month("2026-02", downloads: 1, reads: 0)
  })
}

test "a session that crosses the end of a month is still one read, even if its start comes late" {
  with_server(() => {
    (website, eth) = (open_website(), add_library("eth"))
    _ = add_range("eth", "192.0.2.0/24", "2027-01-01")
    _ = post_events(website, [
      Click { id: "double", at: "2027-02-01T00:00:05Z" },
      Click { id: "corrected", at: "2027-02-01T00:10:00Z", version: "k.v2" },
    ])

    expect eth.get("/libraries/eth/reports/2027-02").json_at("counted") == counts(0, 2, 1, 0)
    _ = post_events(website, [Click { id: "first", at: "2027-01-31T23:59:55Z" }])
    expect eth.get("/libraries/eth/reports/2027-01").json_at("counted") == counts(0, 1, 1, 0)
    expect eth.get("/libraries/eth/reports/2027-02").json_at("counted") == counts(0, 1, 0, 0)
  })
}

test "a longer gap ends a session, until a late event fills it" {
  later = each("2026-02-01T09:00:01Z", "2026-02-01T09:00:00.000001Z")
  with_journal(_ => {
    record([download("2026-01-31T09:00:00Z"), download(later, "k.v2")])
    for month in ["2026-01", "2026-02"] { expect_month(month, downloads: 1, reads: 1) }

    record([download("2026-01-31T21:00:00Z")])
    expect_month("2026-01", downloads: 2, reads: 1)
    expect_month("2026-02", downloads: 1, reads: 0)
  })
}

test "any event keeps a session going, even one that isn't counted" {
  double_click = download("2026-01-31T09:00:01Z")
  filler = each(
    double_click,
    Click { ..double_click, version: "draft" },
    Click { ..double_click, action: "refusal" },
    Click { ..double_click, action: "abstract_view", address: "203.0.113.1" },
  )

  with_journal(_ => {
    record([download("2026-01-31T09:00:00Z"), filler, download("2026-02-01T09:00:01Z")])
    expect_month("2026-02", downloads: 1, reads: 0)
  })
}

test "a late event can join a reader's session to a crawler's" {
  with_journal(_ => {
    last = download("2026-03-03T08:00:00Z")
    record_run(41, 1s, "2026-03-01T09:00:00Z")
    record([last])
    expect_month("2026-03", downloads: 1, reads: 1, crawler: 41)
    expect explanation(last)
      == `{"status":"counted","article":"k","is_unique_read":true,"library":"eth"}`

    record([download("2026-03-02T08:30:00Z")])
    expect_month("2026-03", crawler: 43)
    expect explanation(last) == `{"status":"excluded","reason":"crawler"}`
  })
}

test "a reader who returns a week later at another library is a read for each" {
  with_journal(_ => {
    at_mit = Click { ..download("2026-04-08T09:00:00Z"), address: "198.51.100.7" }
    record([download("2026-04-01T09:00:00Z"), at_mit])
    for library in ["eth", "mit"] {
      report = admin().get("/libraries/{library}/reports/2026-04")
      expect report.json_at("counted") == counts(0, 1, 1, 0)
    }
  })
}

test "a session's 5,001st event makes it a crawler's" {
  set_time_limit(2m)
  with_journal(_ => {
    record_run(5_000, 5m, "2026-05-01T00:00:00Z")
    expect_month("2026-05", downloads: 5_000, reads: 1)
    record([download("2026-05-18T08:40:00Z")])
    expect_month("2026-05", crawler: 5_001)
  })
}

test "the limit of 5,000 is on a session, and not on its ID" {
  set_time_limit(2m)
  with_journal(_ => {
    for first in ["2026-05-01T00:00:00Z", "2026-05-15T00:00:00Z"] { record_run(3_000, 5m, first) }
    expect_month("2026-05", downloads: 6_000, reads: 2)
  })
}
