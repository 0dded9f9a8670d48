// The journal that most scenes start from, and the steps that belong to its story.
import json
import server/scenarios { Reply, TestClient }
import ./scenes {
  Click, Paper, add_library, add_range, admin, download, first_range, knots, open_website,
  post_events, primes_with_doi, put_article, range_form, record, with_server,
}

pub data Journal { website: TestClient, eth: TestClient, mit: TestClient }

// It has `knots` and `primes`, two libraries that have each held a network since 2010, and no
// events.
pub fn with_journal(scene: fn(Journal)) {
  with_server(() => {
    journal = Journal { website: open_website(), eth: add_library("eth"), mit: add_library("mit") }
    expect add_range("eth", "192.0.2.0/24", "2010-01-01").status() == 201
    expect add_range("mit", "198.51.100.0/24", "2010-01-01").status() == 201
    scene(journal)
  })
}

// The same journal, after six events at ETH and one at MIT in the first quarter of 2026.
pub fn with_use(scene: fn(Journal)) {
  with_journal(journal => {
    record([
      download("2026-01-31T23:59:50Z", "k.v1", "a"),
      download("2026-02-01T00:00:10Z", "k.v1", "a"),
      download("2026-02-01T00:05:00Z", "k.v2", "a"),
      Click { ..download("2026-02-10T09:00:00Z", "p.v1", "b"), action: "abstract_view" },
      download("2026-02-10T09:01:00Z", "p.v1", "b"),
      download("2026-02-20T09:00:00Z", "x.v1", "c"),
      Click { ..download("2026-02-11T09:00:00Z", "k.v1", "d"), address: "198.51.100.7" },
    ])

    scene(journal)
  })
}

// The same journal, where `primes` has a DOI too, and ETH's statement q1 has one download of it.
pub fn with_q1(scene: fn(Journal)) {
  with_journal(journal => {
    expect put_article(journal.website, primes_with_doi).status() == 200
    record([download("2026-01-01T09:00:00Z", "p.v1", "r")])
    expect issue(journal.eth).status() == 201
    scene(journal)
  })
}

pub const first_quarter = "/libraries/eth/usage?from=2026-01&through=2026-03"

pub const q1 = "/libraries/eth/statements/q1"

pub fn period(from: Str, through: Str) -> Text {
  json.object().put("from", from).put("through", through).finish()
}

// Puts a statement, which is ETH's of the first quarter unless it's told otherwise.
pub fn issue(
  caller: TestClient,
  path: Str = q1,
  from: Str = "2026-01",
  through: Str = "2026-03",
) -> Reply {
  caller.put(path, period(from, through))
}

// This comes 10 seconds before what was session a's first click.
pub fn post_late_click(journal: Journal) -> Reply {
  post_events(journal.website, [download("2026-01-31T23:59:40Z", "k.v1", "a")])
}

// Renames ETH, and joins the article p to k under a new title.
pub fn rename_and_join() {
  expect admin().put("/libraries/eth", `{"name":"ETH Zürich"}`).status() == 200
  expect admin().delete("/articles/p").status() == 204
  joined = Paper { ..knots, title: "Knots", versions: ["k.v1", "k.v2", "p.v1"] }
  expect put_article(admin(), joined).status() == 200
}

pub fn give_february_to_mit() {
  ended = range_form("192.0.2.0/24", "2010-01-01", "2026-01-31")
  expect admin().put(first_range("eth"), ended).status() == 200
  expect add_range("mit", "192.0.2.0/24", "2026-02-01").status() == 201
}
