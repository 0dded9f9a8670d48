import tasks
import server/scenarios { Reply, power_loss, start }
import ./journals {
  Journal, first_quarter, give_february_to_mit, issue, period, post_late_click, q1, rename_and_join,
  with_use,
}
import ./replies { column, counts, dois, expect_bad_field }
import ./scenes {
  Paper, admin, client, download, issue_key, knots, post_events, primes_with_doi, put_article,
}

with scenarios

test "a statement is the renewal report, with an id and a time" {
  with_use(journal => {
    issued = issue(journal.eth)
    expect issued.status() == 201 and issued.is_time_near("issued_at", 0s)
    expect issued.text_at("issued_at").ends_with("Z")
    added = `{"id":"q1","issued_at":` + issued.json_at("issued_at") + ","
    expect issued.body == added + journal.eth.get(first_quarter).body[1..]
    expect journal.eth.get(q1).body == issued.body
    expect journal.eth.get("{q1}?format=json").body == issued.body
    expect journal.eth.get("{q1}?format=csv").body
      == journal.eth.get("{first_quarter}&format=csv").body
  })
}

test "an id that's sent again gets the saved statement, unless its period is different" {
  with_use(journal => {
    first = issue(journal.eth)
    _ = post_late_click(journal)
    scenarios.wait(1h)
    again = issue(journal.eth)
    expect again.status() == 200 and again.int_at("events") == 6 and again.body == first.body

    for other in [period("2026-01", "2026-02"), period("2026-02", "2026-03")] {
      refused = journal.eth.put(q1, other)
      expect refused.status() == 409 and refused.text_at("error") == "statement_exists"
    }

    expect_bad_field(journal.eth.put(q1, period("2026-03", "2026-01")), "through")
    expect journal.eth.delete(q1).status() == 405
    expect journal.eth.get(q1).body == first.body
  })
}

test "a statement keeps its names, titles and articles" {
  with_use(journal => {
    (issued, sheet) = (issue(journal.eth), journal.eth.get("{q1}?format=csv"))
    rename_and_join()
    power_loss()
    start([])
    expect journal.eth.get(q1).body == issued.body
    expect journal.eth.get("{q1}?format=csv").body == sheet.body
  })
}

test "a statement keeps the DOIs that it was issued with, and gains none" {
  with_use(journal => {
    issued = issue(journal.eth)
    expect issued.status() == 201 and dois(issued) == ["10.5555/Knots", none]
    expect issued.json_at("articles") == journal.eth.get(first_quarter).json_at("articles")

    _ = put_article(journal.website, Paper { ..knots, doi: each(none, some("10.5555/corrected")) })
    _ = put_article(journal.website, primes_with_doi)
    power_loss()
    start([])
    expect journal.eth.get(q1).body == issued.body and issue(journal.eth).body == issued.body
  })
}

test "each library has its own ids, and a statement keeps use that has since gone to another" {
  with_use(journal => {
    _ = issue(journal.eth)
    expect journal.mit.get("/libraries/mit/statements/q1").status() == 404
    give_february_to_mit()
    at_mit = issue(journal.mit, "/libraries/mit/statements/q1")
    expect at_mit.status() == 201 and at_mit.int_at("events") == 6
    expect at_mit.json_at("counted") == counts(1, 3, 2, 0)
    expect journal.eth.get(q1).int_at("events") == 6
    for library in ["eth", "mit"] {
      expect column(admin().get("/libraries/{library}/statements"), "statements", "id") == ["q1"]
    }
  })
}

test "the list has a library's statements in order of id, without their figures" {
  with_use(journal => {
    expect journal.eth.get("/libraries/eth/statements").body == `{"statements":[]}`
    issued = issue(journal.eth)
    for id in ["q10", "a", "Q2"] { _ = issue(journal.eth, "/libraries/eth/statements/{id}") }
    _ = admin().put("/libraries/eth2", `{"name":"A library whose id begins alike"}`)
    expect issue(admin(), "/libraries/eth2/statements/b").status() == 201

    listed = journal.eth.get("/libraries/eth/statements")
    expect column(listed, "statements", "id") == ["Q2", "a", "q1", "q10"]
    expect listed.json_at("statements.2")
      == `{"id":"q1","from":"2026-01","through":"2026-03","issued_at":`
        + issued.json_at("issued_at")
        + "}"
  })
}

test "a statement's last month has to have ended, in UTC" {
  with_use(journal => {
    march = period("2027-03", "2027-03")
    expect_bad_field(journal.eth.put(q1, march), "through")

    // A scene begins just after 09:00 on 2027-03-01.
    scenarios.move_clock(30 * 24h + 14h + 50m)
    expect_bad_field(journal.eth.put(q1, march), "through")
    expect journal.eth.get(q1).status() == 404
    scenarios.move_clock(10m)
    expect journal.eth.put(q1, march).status() == 201
  })
}

test "a statement's refusal names the field or the parameter that's wrong" {
  with_use(journal => {
    cases: List<(Text, Text)> = [
      (period("2023-12", "2026-12"), "through"),
      (period("2026-02", "2026-01"), "through"),
      (period("2026-01", ""), "through"),
      (period("2026-13", "2026-03"), "from"),
      (`{}`, "from"),
      (`{"from":"2026-01"}`, "through"),
      (`{"from":null,"through":"2026-03"}`, "from"),
      (`{"from":202601,"through":"2026-03"}`, "from"),
    ]

    for (body, field) in cases {
      expect_bad_field(journal.eth.put(q1, body), field)
      expect admin().put("/libraries/nowhere/statements/q1", body).status() == 404
    }

    extra = journal.eth.put(q1, `{"from":"2026-01","through":"2026-03","to":""}`)
    expect extra.status() == 400 and extra.text_at("error") == "unknown_name"
    expect_bad_field(issue(journal.eth, "{q1}?format=csv"), "format")
    expect issue(journal.eth, "/libraries/eth/statements/.q1").status() == 404
    expect journal.eth.get("/libraries/eth/statements").int_at("statements.size") == 0

    _ = issue(journal.eth)
    for (path, field) in [
      ("/q1?format=xml", "format"),
      ("/q1?format=csv&format=csv", "format"),
      ("/q1?from=", "from"),
      ("?cursor=", "cursor"),
    ] {
      expect_bad_field(journal.eth.get("/libraries/eth/statements{path}"), field)
      expect admin().get("/libraries/nowhere/statements{path}").status() == 404
    }
  })
}

test "a library may have 500 statements, and can then still send one again" {
  set_time_limit(2m)
  with_use(journal => {
    for n in 1..=499 {
      expect issue(journal.eth, "/libraries/eth/statements/q{n}").status() == 201
    }

    last_place = tasks.map_index(2, n => issue(journal.eth, "/libraries/eth/statements/last{n}"))
    expect last_place.map(reply => reply.status()).sorted() == [201, 409]
    refused = issue(journal.eth, "/libraries/eth/statements/q501")
    expect refused.status() == 409 and refused.text_at("error") == "too_many_statements"
    expect journal.eth.get("/libraries/eth/statements").int_at("statements.size") == 500

    expect issue(journal.eth).status() == 200
    expect journal.eth.put(q1, period("2026-01", "2026-01")).text_at("error") == "statement_exists"
    expect issue(journal.mit, "/libraries/mit/statements/q501").status() == 201
  })
}

test "when two callers put one id at once, both get the one statement or the second is refused" {
  with_use(journal => {
    throughs = ["2026-03", each("2026-03", "2026-02")]
    replies = simulate(only: [], () => tasks.map_index(3, n => match n {
      0 | 1 => journal.eth.put(q1, period("2026-01", throughs[n]))
      else => post_late_click(journal)
    }))

    expect replies[..2].map(reply => reply.status()).sorted()
      == if throughs[0] == throughs[1] { [200, 201] } else { [201, 409] }
    for reply in replies[..2] {
      expect reply.status() == 409 or reply.body == journal.eth.get(q1).body
    }
  })
}

test "statements take turns, and one that's refused in its turn holds up no other write" {
  with_use(journal => {
    replies = simulate(only: [], () => tasks.map_index(4, n => match n {
      0 => issue(journal.eth)
      1 => journal.eth.put(q1, period("2026-01", "2026-02"))
      2 => issue(journal.mit, "/libraries/mit/statements/q1")
      else => post_late_click(journal)
    }))

    statuses = replies.map(reply => reply.status())
    expect statuses[..2].sorted() == [201, 409] and statuses[2..] == [201, 200]
    expect issue(journal.eth, "/libraries/eth/statements/q2").status() == 201
  })
}

// A batch is saved whole, so any one moment has both of its downloads or neither.
fn post_pair(journal: Journal, number: Int) -> Reply {
  session = "pair-{number}"
  post_events(journal.website, [
    download("2026-01-05T09:00:00Z", "k.v1", session),
    download("2026-03-05T09:00:00Z", "p.v1", session),
  ])
}

test "a statement is of one moment, even while events arrive" {
  with_use(journal => {
    replies = simulate(only: [], () => tasks.map_index(4, n => {
      if n == 1 { issue(journal.eth) } else { post_pair(journal, n) }
    }))

    issued = replies[1]
    pairs = issued.int_at("months.2.events")
    expect issued.int_at("events") == 6 + 2 * pairs
      and issued.int_at("months.0.events") == 1 + pairs
    expect column(issued, "articles", "counted.downloads") == ["{2 + pairs}", "{1 + pairs}"]
    expect column(issued, "publication_years", "counted.downloads")
      == ["{1 + pairs}", "{2 + pairs}"]
    expect journal.eth.get(q1).body == issued.body
    expect journal.eth.get("{q1}/changes").int_at("events") == 2 * (3 - pairs)
  })
}

test "whatever fails, an acknowledged statement is kept, and any other is whole or absent" {
  set_time_limit(5m)
  with_use(journal => {
    replies = simulate(() => tasks.map_index(2, _ => issue(journal.eth)))
    power_loss()
    start([])
    _ = post_late_click(journal)
    was_listed = journal.eth.get("/libraries/eth/statements").int_at("statements.size") == 1
    retry = issue(journal.eth)
    expect (retry.status(), retry.int_at("events")) == if was_listed { (200, 6) } else { (201, 7) }
    expect column(retry, "articles", "id") == ["k", "p"]
    for reply in replies {
      if reply.end is :status(200 | 201) { expect reply.body == retry.body }
    }
  })
}

test "a statement isn't saved once its librarian's key has been revoked" {
  with_use(journal => {
    key = issue_key("librarian", "eth")
    leaver = client("leaver", key.text_at("token"))
    replies = simulate(only: [], () => tasks.map_index(2, n => {
      if n == 0 { return issue(leaver) }
      expect admin().delete("/keys/{key.text_at("id")}").status() == 204
      journal.eth.get(q1)
    }))

    // Whatever was there just after the revocation is all that there will be.
    expect (replies[0].status(), journal.eth.get(q1).status())
      == if replies[1].status() == 200 { (201, 200) } else { (401, 404) }
  })
}
