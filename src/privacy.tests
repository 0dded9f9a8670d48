// Each scene runs in two worlds that differ in what some readers did. Then the outsiders call every
// route, including any that's added later, and have to get the same bytes in both.
import json
import server/scenarios { Reply, TestClient }
import server/two_worlds
import ./journals { issue }
import ./replies { counts }
import ./scenes {
  Click, add_library, add_range, admin, crawl, first_range, open_website, post_events, range_form,
  sign_in_as, with_server,
}

with scenarios

// The network 192.0.2.0/24 passes from ETH to MIT in the middle of January.
fn add_ranges() {
  _ = add_range("eth", "192.0.2.0/24", "2026-01-01", "2027-01-15")
  _ = add_range("mit", "192.0.2.0/24", "2027-01-16")
  _ = add_range("mit", "192.0.3.0/24", "2026-01-01")
}

const months: List<Text> = [
  "/libraries/eth/reports/2027-01", "/libraries/mit/reports/2027-01",
  "/libraries/eth/reports/2027-02", "/libraries/eth/usage?from=2026-12&through=2027-02",
  "/libraries/mit/usage?from=2026-12&through=2027-02",
  "/libraries/eth/usage?from=2026-12&through=2027-02&format=csv",
]

const statement = "/libraries/eth/statements/renewal"

// This isn't logged, or the outsiders would try each of its ids in every route.
fn post_crawl(website: TestClient, click: Click, count: Size) {
  clicks = crawl(click, count)
  call = website.new_request("POST", "/events", json.object().put("events", clicks).finish())
  expect scenarios.send_unlogged(call).int_at("recorded") == count
}

// These come as near to ETH's reader as they can: in their session IDs, addresses and times, and
// in what they read.
fn others_use() -> List<Click> {
  at_mit = Click { id: "same-click", session: "ada2", address: "192.0.3.0" }
  [
    at_mit,
    Click { ..at_mit, id: "double", at: "2027-01-10T12:00:01Z" },
    Click { ..at_mit, id: "other-article", version: "p.v1", action: "refusal" },
    Click { ..at_mit, id: "unknown", version: "draft" },
    Click { ..at_mit, id: "same-id", session: "ada", at: "2027-01-09T11:59:59.999999Z" },
    Click { id: "same-address", session: "emmy", at: "2027-01-16T00:00:00Z" },
    Click { id: "at-home", session: "sofia", address: "203.0.113.1" },
  ]
}

test "a librarian can't tell what another library's readers do" {
  set_time_limit(5m)
  two_worlds.run(with_server, worlds => {
    (website, eth, mit) = (open_website(), add_library("eth"), add_library("mit"))
    add_ranges()
    _ = post_events(website, [Click { id: "own" }])
    _ = worlds.secretly(owner: mit, outsiders: [eth], () => {
      post_crawl(website, Click { id: "robot", session: "ad", at: "2027-01-16T00:00:00Z" }, 1_000)
      post_crawl(website, Click { id: "same-id-robot", at: "2027-01-16T00:00:00Z" }, 41)
      post_events(website, others_use())
    })

    // A new range's id mustn't count what was saved before it.
    _ = add_range("eth", "2001:db8::/32", "2026-01-01")
    expect eth.get("/libraries/eth/reports/2027-01").json_at("counted") == counts(0, 1, 1, 0)
    expect issue(eth, statement, "2027-01", "2027-02").status() == 201
    worlds.also_get(months + ["{statement}?format=csv"])
  })
}

// The one exception. A session is judged whole, whichever networks it uses.
test "a reader who moves between libraries in one session is one unique read, for the first" {
  with_server(() => {
    (website, eth, mit) = (open_website(), add_library("eth"), add_library("mit"))
    add_ranges()
    _ = post_events(website, [Click { id: "at-eth" }])
    expect eth.get("/libraries/eth/reports/2027-01").json_at("counted") == counts(0, 1, 1, 0)

    _ = post_events(website, [
      Click { id: "at-mit", at: "2027-01-10T11:00:00Z", address: "192.0.3.0" },
    ])
    expect eth.get("/libraries/eth/reports/2027-01").json_at("counted") == counts(0, 1, 0, 0)
    expect mit.get("/libraries/mit/reports/2027-01").json_at("counted") == counts(0, 1, 1, 0)
  })
}

// Posts an event for each verdict, from sessions and addresses that end in `number`.
fn post_readers(website: TestClient, number: Int) -> Reply {
  reader = Click { id: "read", session: "secret-{number}", address: "192.0.2.{number}" }
  post_crawl(website, Click { ..reader, id: "robot", session: "robot-secret-{number}" }, 41)
  post_events(website, [
    reader,
    Click { ..reader, id: "repeat", at: "2027-01-10T12:00:01Z" },
    Click { ..reader, id: "unknown", version: "draft" },
    Click { ..reader, id: "at-home", version: "p.v1", address: "203.0.113.{number}" },
  ])
}

const reader_ids: List<Text> = ["read", "repeat", "unknown", "at-home", "robot-0"]

// This would notice one that was hashed or respelled too. An admin may call every route.
test "an admin's replies don't depend on a session's ID, or on a reader's address within a range" {
  set_time_limit(5m)
  two_worlds.run(with_server, except: ["POST /events"], scene: worlds => {
    website = open_website()
    for id in ["eth", "mit"] { _ = add_library(id) }
    add_ranges()
    _ = worlds.secretly_either(
      owner: website,
      outsiders: [admin()],
      () => post_readers(website, 171),
      () => post_readers(website, 172),
    )

    // Whoever already has the whole event can tell, by sending it again. So that route is left out
    // of the guesses, and only its refusal of a different event is compared.
    _ = post_events(website, [Click { id: "read", session: "secret-171", address: "192.0.2.171" }])
    expect post_events(admin(), [Click { id: "read" }]).text_at("error") == "id_taken"

    expect issue(admin(), statement, "2027-01", "2027-02").status() == 201
    corrected = range_form("192.0.2.0/24", "2026-01-01", "2027-01-14")
    expect admin().put(first_range("eth"), corrected).status() == 200
    worlds.also_get(months + reader_ids.map(id => "/events/{id}"))
    worlds.also_get(reader_ids.map(id => "/events?id={id}") + ["{statement}?format=csv"])
  })
}

test "no role's replies have a session ID or a reader's address" {
  with_server(() => {
    (website, eth, mit) = (open_website(), add_library("eth"), add_library("mit"))
    add_ranges()
    var replies: List<Reply> = [post_readers(website, 171)]
    for caller in [admin(), website, sign_in_as("editor"), eth, mit] {
      replies.push(post_events(caller, [Click { id: "read" }]))
      replies.push(issue(caller, statement, "2027-01", "2027-02"))
      for path in months + ["{statement}?format=csv"] { replies.push(caller.get(path)) }
      for (method, pattern) in scenarios.served_routes() {
        if method != "GET" { continue }
        for path in scenarios.fill_in_path(
          pattern,
          reader_ids + ["eth", "k", "2027-01", "renewal"],
        ) {
          replies.push(caller.get(path))
        }
      }
    }

    expect replies.any(reply => reply.contains("double_click") and reply.contains("eth library"))
    expect replies.any(reply => reply.contains("is_unique_read"))
    for secret in ["secret-171", "192.0.2.171", "203.0.113.171"] {
      expect not replies.any(reply => reply.contains(secret))
    }
  })
}
