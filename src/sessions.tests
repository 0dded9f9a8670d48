// The owner's cases of how long a session lasts, on the real server.
import time
import server/scenarios
import ./scenes {
  Click, add_library, add_range, admin, counts, open_journal, post_events, with_server,
}

with scenarios

fn with_libraries(scene: fn()) {
  with_server(() => {
    _ = open_journal()
    for (library, addresses) in [("eth", "192.0.2.0/24"), ("mit", "198.51.100.0/24")] {
      _ = add_library(library)
      _ = add_range(library, addresses, "2010-01-01")
    }

    scene()
  })
}

// Its id is its time, and they all have the same session ID.
fn download(at: Str) -> Click { Click { id: at, at } }

fn post(clicks: [Click]) {
  for batch in clicks.chunks(1_000) {
    expect post_events(admin(), batch).int_at("recorded") == batch.size
  }
}

fn post_run(count: Size, gap: Duration, from: Str) {
  first = time.parse(from) else panic("not a time")
  post(List.filled_by(count, n => download("{first + gap * n}")))
}

// Checks ETH's report, and the totals of the same month.
fn expect_month(month: Str, downloads: Int = 0, reads: Int = 0, crawler: Int = 0) {
  for path in ["/libraries/eth/reports/{month}", "/totals?from={month}&through={month}"] {
    report = admin().get(path)
    expect report.json_at("counted") == counts(0, downloads, reads, 0)
    expect report.int_at("excluded.crawler") == crawler
    expect report.int_at("events") == downloads + crawler
  }
}

test "a session's 5,001st event makes it a crawler's" {
  set_time_limit(2m)
  with_libraries(() => {
    post_run(5_000, 5m, "2026-05-01T00:00:00Z")
    expect_month("2026-05", downloads: 5_000, reads: 1)
    post([download("2026-05-18T08:40:00Z")])
    expect_month("2026-05", crawler: 5_001)
  })
}
