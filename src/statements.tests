import server/scenarios { power_loss, start }
import ./renewal_scenes {
  column, expect_bad_field, first_quarter, give_february_to_mit, issue, period, post_late_click, q1,
  rename_and_join, with_journal,
}
import ./scenes { admin, counts, sign_in_as }

with scenarios

test "a statement is the renewal report, with an id and a time" {
  with_journal(journal => {
    issued = issue(journal.eth)
    expect issued.status() == 201 and issued.is_time_near("issued_at", 0s)
    expect issued.text_at("issued_at").ends_with("Z")
    added = `{"id":"q1","issued_at":` + issued.json_at("issued_at") + ","
    expect issued.body == added + journal.eth.get(first_quarter).body[1..]
    expect journal.eth.get(q1).body == issued.body
    expect journal.eth.get("{q1}?format=json").body == issued.body
    expect journal.eth.get("{q1}?format=csv").body
      == journal.eth.get("{first_quarter}&format=csv").body
  })
}

test "an id that's sent again gets the saved statement, unless its period is different" {
  with_journal(journal => {
    first = issue(journal.eth)
    _ = post_late_click(journal)
    scenarios.wait(1h)
    again = issue(journal.eth)
    expect again.status() == 200 and again.int_at("events") == 6 and again.body == first.body

    for other in [period("2026-01", "2026-02"), period("2026-02", "2026-03")] {
      refused = journal.eth.put(q1, other)
      expect refused.status() == 409 and refused.text_at("error") == "statement_exists"
    }

    expect_bad_field(journal.eth.put(q1, period("2026-03", "2026-01")), "through")
    expect journal.eth.delete(q1).status() == 405
    expect journal.eth.get(q1).body == first.body
  })
}

test "a statement keeps its names, titles and articles" {
  with_journal(journal => {
    (issued, sheet) = (issue(journal.eth), journal.eth.get("{q1}?format=csv"))
    rename_and_join()
    power_loss()
    start([])
    expect journal.eth.get(q1).body == issued.body
    expect journal.eth.get("{q1}?format=csv").body == sheet.body
  })
}

test "each library has its own ids, and a statement keeps use that has since gone to another" {
  with_journal(journal => {
    _ = issue(journal.eth)
    expect journal.mit.get("/libraries/mit/statements/q1").status() == 404
    give_february_to_mit()
    at_mit = issue(journal.mit, "/libraries/mit/statements/q1")
    expect at_mit.status() == 201 and at_mit.int_at("events") == 6
    expect at_mit.json_at("counted") == counts(1, 3, 2, 0)
    expect journal.eth.get(q1).int_at("events") == 6
    for library in ["eth", "mit"] {
      expect column(admin().get("/libraries/{library}/statements"), "statements", "id") == ["q1"]
    }
  })
}

test "no other role can use a library's renewal report or statements, or tell which exist" {
  with_journal(journal => {
    _ = issue(journal.eth)
    for outsider in [journal.mit, journal.website, sign_in_as("editor")] {
      for path in [first_quarter, "/libraries/eth/statements"] {
        expect outsider.get(path).status() == 403
      }

      for path in [q1, "/libraries/eth/statements/q2"] {
        replies = [outsider.get(path), outsider.get("{path}/changes"), issue(outsider, path)]
        expect replies.all(reply => reply.status() == 403)
      }
    }
  })
}

test "the list has a library's statements in order of id, without their figures" {
  with_journal(journal => {
    expect journal.eth.get("/libraries/eth/statements").body == `{"statements":[]}`
    issued = issue(journal.eth)
    for id in ["q10", "a", "Q2"] { _ = issue(journal.eth, "/libraries/eth/statements/{id}") }
    _ = admin().put("/libraries/eth2", `{"name":"A library whose id begins alike"}`)
    expect issue(admin(), "/libraries/eth2/statements/b").status() == 201

    listed = journal.eth.get("/libraries/eth/statements")
    expect column(listed, "statements", "id") == ["Q2", "a", "q1", "q10"]
    expect listed.json_at("statements.2")
      == `{"id":"q1","from":"2026-01","through":"2026-03","issued_at":`
        + issued.json_at("issued_at")
        + "}"
  })
}

test "a statement's last month has to have ended, in UTC" {
  with_journal(journal => {
    march = period("2027-03", "2027-03")
    expect_bad_field(journal.eth.put(q1, march), "through")

    // A scene begins just after 09:00 on 2027-03-01.
    scenarios.move_clock(30 * 24h + 14h + 50m)
    expect_bad_field(journal.eth.put(q1, march), "through")
    expect journal.eth.get(q1).status() == 404
    scenarios.move_clock(10m)
    expect journal.eth.put(q1, march).status() == 201
  })
}

test "a statement's refusal names the field or the parameter that's wrong" {
  with_journal(journal => {
    cases: List<(Text, Text)> = [
      (period("2023-12", "2026-12"), "through"),
      (period("2026-02", "2026-01"), "through"),
      (period("2026-01", ""), "through"),
      (period("2026-13", "2026-03"), "from"),
      (`{}`, "from"),
      (`{"from":"2026-01"}`, "through"),
      (`{"from":null,"through":"2026-03"}`, "from"),
      (`{"from":202601,"through":"2026-03"}`, "from"),
    ]

    for (body, field) in cases {
      expect_bad_field(journal.eth.put(q1, body), field)
      expect admin().put("/libraries/nowhere/statements/q1", body).status() == 404
    }

    extra = journal.eth.put(q1, `{"from":"2026-01","through":"2026-03","to":""}`)
    expect extra.status() == 400 and extra.text_at("error") == "unknown_name"
    expect_bad_field(issue(journal.eth, "{q1}?format=csv"), "format")
    expect issue(journal.eth, "/libraries/eth/statements/.q1").status() == 404
    expect journal.eth.get("/libraries/eth/statements").int_at("statements.size") == 0

    _ = issue(journal.eth)
    for (path, field) in [
      ("/q1?format=xml", "format"),
      ("/q1?from=", "from"),
      ("?cursor=", "cursor"),
    ] {
      expect_bad_field(journal.eth.get("/libraries/eth/statements{path}"), field)
      expect admin().get("/libraries/nowhere/statements{path}").status() == 404
    }
  })
}

test "a library may have 500 statements, and can then still send one again" {
  set_time_limit(2m)
  with_journal(journal => {
    for n in 1..=500 {
      expect issue(journal.eth, "/libraries/eth/statements/q{n}").status() == 201
    }

    refused = issue(journal.eth, "/libraries/eth/statements/q501")
    expect refused.status() == 409 and refused.text_at("error") == "too_many_statements"
    expect journal.eth.get("/libraries/eth/statements").int_at("statements.size") == 500

    expect issue(journal.eth).status() == 200
    expect journal.eth.put(q1, period("2026-01", "2026-01")).text_at("error") == "statement_exists"
    expect issue(journal.mit, "/libraries/mit/statements/q501").status() == 201
  })
}
