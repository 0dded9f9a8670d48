import server/scenarios
import ./journals { with_q1 }
import ./replies { counts }
import ./scenes {
  Click, add_library, add_range, admin, crawl, open_website, post_events, sign_in_as, with_server,
}

with scenarios

test "a librarian's monthly report accounts for every event from their addresses" {
  with_server(() => {
    (website, eth, mit) = (open_website(), add_library("eth"), add_library("mit"))
    _ = add_range("eth", "192.0.2.0/24", "2027-01-01")
    _ = post_events(website, crawl(Click { id: "robot", session: "robot" }, 41))
    _ = post_events(website, [
      Click { id: "view", action: "abstract_view" },
      Click { id: "first" },
      Click { id: "double", at: "2027-01-10T12:00:01Z" },
      Click { id: "corrected", at: "2027-01-10T12:00:02Z", version: "k.v2" },
      Click { id: "refused", action: "refusal", version: "p.v1" },
      Click { id: "unknown", version: "draft" },
      Click { id: "elsewhere", session: "emmy", address: "203.0.113.1" },
      Click { id: "next-month", session: "sofia", at: "2027-02-01T00:00:00Z" },
    ])

    report = eth.get("/libraries/eth/reports/2027-01")
    expect report.text_at("library_name") == "eth library" and report.text_at("month") == "2027-01"
    expect report.int_at("events") == 47
    expect report.json_at("counted") == counts(1, 2, 1, 1)
    expect report.json_at("excluded") == `{"crawler":41,"double_click":1,"unknown_version":1}`
    expect report.text_at("articles.0.title") == "On knots"
    expect report.json_at("articles.0.counted") == counts(1, 2, 1, 0)
    expect report.json_at("articles.1.counted") == counts(0, 0, 0, 1)

    expect mit.get("/libraries/mit/reports/2027-01").int_at("events") == 0
    for outsider in [mit, website, sign_in_as("editor")] {
      expect outsider.get("/libraries/eth/reports/2027-01").status() == 403
    }

    expect admin().get("/libraries/nowhere/reports/2027-01").status() == 404
  })
}

test "use follows a range to its new library at midnight, UTC" {
  with_server(() => {
    (website, eth, mit) = (open_website(), add_library("eth"), add_library("mit"))
    _ = post_events(website, [
      Click { id: "a", session: "a", at: "2027-01-15T23:59:59.999Z" },
      Click { id: "b", session: "b", at: "2027-01-16T00:30:00+01:00" },
      Click { id: "c", session: "c", at: "2027-01-16T00:00:00Z" },
    ])

    _ = add_range("eth", "192.0.2.0/24", "2026-01-01", "2027-01-15")
    _ = add_range("mit", "192.0.2.7", "2027-01-16")
    expect eth.get("/libraries/eth/reports/2027-01").json_at("counted") == counts(0, 2, 2, 0)
    expect mit.get("/libraries/mit/reports/2027-01").json_at("counted") == counts(0, 1, 1, 0)
  })
}

test "a monthly report ignores a format" {
  with_q1(journal => {
    usual = journal.eth.get("/libraries/eth/reports/2026-01")
    reply = journal.eth.get("/libraries/eth/reports/2026-01?format=csv")
    expect reply.status() == 200 and reply.int_at("events") == 1 and reply.body == usual.body
  })
}
