// The journal that the tests of renewal reports and statements start from.
import json
import server/scenarios { Reply, TestClient }
import ./scenes {
  Click, Paper, add_range, admin, knots, open_journal, post_events, put_article, range_form,
  sign_in_as, with_server,
}

pub data Journal { website: TestClient, eth: TestClient, mit: TestClient }

fn register(id: Str, name: Str, addresses: Str) -> TestClient {
  expect admin().put("/libraries/{id}", json.object().put("name", name).finish()).status() == 201
  expect add_range(id, addresses, "2010-01-01").status() == 201
  sign_in_as("librarian", id)
}

// `at` is a time in 2026, such as "02-10T09:00:00".
pub fn download(session: Str, version: Str, at: Str) -> Click {
  Click { id: "{session}-{at}", session, version, at: "2026-{at}Z" }
}

pub fn with_journal(scene: fn(Journal)) {
  with_server(() => {
    journal = Journal {
      website: open_journal(),
      eth: register("eth", "ETH Library", "192.0.2.0/24"),
      mit: register("mit", "MIT Libraries", "198.51.100.0/24"),
    }

    reply = post_events(journal.website, [
      download("a", "k.v1", "01-31T23:59:50"),
      download("a", "k.v1", "02-01T00:00:10"),
      download("a", "k.v2", "02-01T00:05:00"),
      Click { ..download("b", "p.v1", "02-10T09:00:00"), action: "abstract_view" },
      download("b", "p.v1", "02-10T09:01:00"),
      download("c", "x.v1", "02-20T09:00:00"),
      Click { ..download("d", "k.v1", "02-11T09:00:00"), address: "198.51.100.7" },
    ])

    expect reply.int_at("recorded") == 7
    scene(journal)
  })
}

pub const first_quarter = "/libraries/eth/usage?from=2026-01&through=2026-03"

pub const q1 = "/libraries/eth/statements/q1"

pub fn period(from: Str, through: Str) -> Text {
  json.object().put("from", from).put("through", through).finish()
}

// Puts a statement of the first quarter.
pub fn issue(caller: TestClient, path: Str = q1) -> Reply {
  caller.put(path, period("2026-01", "2026-03"))
}

// This comes 10 seconds before what was session a's first click.
pub fn post_late_click(journal: Journal) -> Reply {
  post_events(journal.website, [download("a", "k.v1", "01-31T23:59:40")])
}

// Renames ETH, and joins the article p to k under a new title.
pub fn rename_and_join() {
  expect admin().put("/libraries/eth", `{"name":"ETH Zürich"}`).status() == 200
  expect admin().delete("/articles/p").status() == 204
  joined = Paper { ..knots, title: "Knots", versions: ["k.v1", "k.v2", "p.v1"] }
  expect put_article(admin(), joined).status() == 200
}

pub fn give_february_to_mit() {
  range = admin().get("/libraries/eth/ranges").text_at("ranges.0.id")
  ended = range_form("192.0.2.0/24", "2010-01-01", "2026-01-31")
  expect admin().put("/libraries/eth/ranges/{range}", ended).status() == 200
  expect add_range("mit", "192.0.2.0/24", "2026-02-01").status() == 201
}
