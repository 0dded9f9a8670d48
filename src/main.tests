// These tests run the real server on a simulated network, disk and clock.
import server/scenarios
import ./names { WebsiteId }
import ./replies { counts, expect_bad_field }
import ./scenes {
  Click, Paper, add_library, add_range, admin, crawl, knots, open_website, post_events, primes,
  put_article, sign_in_as, with_server,
}

with scenarios

test "the website can ask what became of an event" {
  with_server(() => {
    (website, eth) = (sign_in_as("website"), add_library("eth"))
    _ = add_range("eth", "192.0.2.0/24", "2027-01-01")
    _ = post_events(website, [
      Click { id: "web/1" },
      Click { id: "again", at: "2027-01-10T12:00:02Z" },
      Click { id: "at-home", at: "2027-01-10T20:00:00Z", address: "203.0.113.1" },
    ])

    expect website.get("/events/web%2F1").body == `{"status":"excluded","reason":"unknown_version"}`
    _ = put_article(website, knots)
    expect website.get("/events/web%2F1").body
      == `{"status":"counted","article":"k","is_unique_read":true,"library":"eth"}`
    expect website.get("/events/again").body == `{"status":"excluded","reason":"double_click"}`
    expect website.get("/events/at-home").body
      == `{"status":"counted","article":"k","is_unique_read":false}`

    expect website.get("/events/never-sent").status() == 404
    expect eth.get("/events/again").status() == 403
  })
}

test "the earlier of two clicks is found to the microsecond, and then by id" {
  with_server(() => {
    website = open_website()

    // Each case is the fraction of a second for `ma`, that for `mb`, and the one that counts.
    cases: List<(Text, Text, Text)> = [
      ("0009", "0001", "mb"),
      ("000002", "000001", "mb"),
      ("000001", "000001", "ma"),
      ("0000009", "0000001", "ma"),
    ]

    for n, (ma, mb, earlier) in cases {
      _ = post_events(website, [
        Click { id: "mb{n}", session: "{n}", at: "2027-01-10T09:00:00.{mb}Z" },
        Click { id: "ma{n}", session: "{n}", at: "2027-01-10T09:00:00.{ma}Z" },
      ])

      for id in ["ma", "mb"] {
        expect website.get("/events/{id}{n}").text_at("status")
          == if id == earlier { "counted" } else { "excluded" }
      }
    }
  })
}

test "an event whose id can't be in a path is still counted and explained" {
  with_server(() => {
    website = open_website()
    (id, escaped) = each(("..", "%2E%2E"), ("a/./b", "a%2F.%2Fb"), ("a\n", "a%0A"))
    expect post_events(website, [Click { id }]).int_at("recorded") == 1
    expect admin().get("/totals").json_at("counted") == counts(0, 1, 1, 0)
    expect website.get("/events/{escaped}").text_at("error") == "odd_path"
    expect website.get("/events?id={escaped}").body
      == `{"status":"counted","article":"k","is_unique_read":true}`
  })
}

fn expect_a_stated_reason(id: Str) {
  with_server(() => {
    website = open_website()
    expect post_events(website, [Click { id, version: "draft" }]).int_at("recorded") == 1
    expect website.get("/events?id={id.percent_encode()}").body
      == `{"status":"excluded","reason":"unknown_version"}`
  })
}

test "every event that's accepted can be explained" (id: WebsiteId) {
  set_time_limit(2m)
  expect_a_stated_reason(id)
}

test "an event can be explained even if its id means something in a URL" {
  expect_a_stated_reason(
    each(".", "..;", `a\..\b`, "\0", " ", "a+b", "a&id=b#c", "%2F", "é".repeat(128))
  )
}

test "a librarian's monthly report accounts for every event from their addresses" {
  with_server(() => {
    (website, eth, mit) = (open_website(), add_library("eth"), add_library("mit"))
    _ = add_range("eth", "192.0.2.0/24", "2027-01-01")
    _ = post_events(website, crawl(Click { id: "robot", session: "robot" }, 41))
    _ = post_events(website, [
      Click { id: "view", action: "abstract_view" },
      Click { id: "first" },
      Click { id: "double", at: "2027-01-10T12:00:01Z" },
      Click { id: "corrected", at: "2027-01-10T12:00:02Z", version: "k.v2" },
      Click { id: "refused", action: "refusal", version: "p.v1" },
      Click { id: "unknown", version: "draft" },
      Click { id: "elsewhere", session: "emmy", address: "203.0.113.1" },
      Click { id: "next-month", session: "sofia", at: "2027-02-01T00:00:00Z" },
    ])

    report = eth.get("/libraries/eth/reports/2027-01")
    expect report.text_at("library_name") == "eth library" and report.text_at("month") == "2027-01"
    expect report.int_at("events") == 47
    expect report.json_at("counted") == counts(1, 2, 1, 1)
    expect report.json_at("excluded") == `{"crawler":41,"double_click":1,"unknown_version":1}`
    expect report.text_at("articles.0.title") == "On knots"
    expect report.json_at("articles.0.counted") == counts(1, 2, 1, 0)
    expect report.json_at("articles.1.counted") == counts(0, 0, 0, 1)

    expect mit.get("/libraries/mit/reports/2027-01").int_at("events") == 0
    for outsider in [mit, website, sign_in_as("editor")] {
      expect outsider.get("/libraries/eth/reports/2027-01").status() == 403
    }

    expect admin().get("/libraries/nowhere/reports/2027-01").status() == 404
  })
}

test "use follows a range to its new library at midnight, UTC" {
  with_server(() => {
    (website, eth, mit) = (open_website(), add_library("eth"), add_library("mit"))
    _ = post_events(website, [
      Click { id: "a", session: "a", at: "2027-01-15T23:59:59.999Z" },
      Click { id: "b", session: "b", at: "2027-01-16T00:30:00+01:00" },
      Click { id: "c", session: "c", at: "2027-01-16T00:00:00Z" },
    ])

    _ = add_range("eth", "192.0.2.0/24", "2026-01-01", "2027-01-15")
    _ = add_range("mit", "192.0.2.7", "2027-01-16")
    expect eth.get("/libraries/eth/reports/2027-01").json_at("counted") == counts(0, 2, 2, 0)
    expect mit.get("/libraries/mit/reports/2027-01").json_at("counted") == counts(0, 1, 1, 0)
  })
}

test "a session that crosses the end of a month is still one read, even if its start comes late" {
  with_server(() => {
    (website, eth) = (open_website(), add_library("eth"))
    _ = add_range("eth", "192.0.2.0/24", "2027-01-01")
    _ = post_events(website, [
      Click { id: "double", at: "2027-02-01T00:00:05Z" },
      Click { id: "corrected", at: "2027-02-01T00:10:00Z", version: "k.v2" },
    ])

    expect eth.get("/libraries/eth/reports/2027-02").json_at("counted") == counts(0, 2, 1, 0)
    _ = post_events(website, [Click { id: "first", at: "2027-01-31T23:59:55Z" }])
    expect eth.get("/libraries/eth/reports/2027-01").json_at("counted") == counts(0, 1, 1, 0)
    expect eth.get("/libraries/eth/reports/2027-02").json_at("counted") == counts(0, 1, 0, 0)
  })
}

test "an editor sees totals by article and publication year, for any months" {
  with_server(() => {
    (website, editor) = (open_website(), sign_in_as("editor"))
    _ = put_article(website, Paper { id: "g", title: "Groups", year: 2026, versions: ["g.v1"] })
    _ = put_article(website, Paper { ..primes, year: 2026 })
    _ = post_events(website, [
      Click { id: "a", version: "p.v1", at: "2026-12-31T23:59:59Z" },
      Click { id: "b", version: "g.v1" },
      Click { id: "c", version: "k.v1", at: "2027-01-31T12:00:00Z" },
      Click { id: "d", version: "k.v2", at: "2027-02-01T00:00:00Z" },
    ])

    totals = editor.get("/totals")
    expect totals.json_at("counted") == counts(0, 4, 3, 0)
    expect [0, 1, 2].map(n => totals.text_at("articles.{n}.id")) == ["g", "k", "p"]
    expect totals.int_at("publication_years.size") == 2
    expect totals.int_at("publication_years.0.publication_year") == 2025
    expect totals.json_at("publication_years.0.counted") == counts(0, 2, 1, 0)
    expect totals.json_at("publication_years.1.counted") == counts(0, 2, 2, 0)

    expect editor.get("/totals?from=2027-01").int_at("events") == 3
    expect editor.get("/totals?through=2026-12").int_at("events") == 1
    expect editor.get("/totals?from=2027-01&through=2027-01").int_at("events") == 2
    expect editor.get("/totals?from=2027-02&through=2027-01").status() == 400
    for outsider in [website, add_library("eth")] { expect outsider.get("/totals").status() == 403 }
  })
}

test "joining a correction to its article merges the reads that they've already had" {
  with_server(() => {
    (website, editor) = (open_website(), sign_in_as("editor"))
    _ = put_article(website, Paper {
      id: "erratum",
      title: "Erratum",
      year: 2027,
      versions: ["p.v2"],
    })

    _ = post_events(website, [
      Click { id: "a", version: "p.v1" },
      Click { id: "b", version: "p.v2" },
    ])
    expect editor.get("/totals").json_at("counted") == counts(0, 2, 2, 0)

    _ = website.delete("/articles/erratum")
    _ = put_article(website, Paper { ..primes, versions: ["p.v1", "p.v2"] })
    totals = editor.get("/totals")
    expect totals.int_at("publication_years.size") == 1
    expect totals.json_at("publication_years.0.counted") == counts(0, 2, 1, 0)
  })
}

test "a misspelled period is refused, and an empty one has no limit" {
  with_server(() => {
    _ = post_events(open_website(), [Click { id: "a" }])
    cases = [("to=2026-06", "to"), ("form=2026-12", "form"), ("from=2026-01&to=", "to")]
    for (query, name) in cases { expect_bad_field(admin().get("/totals?{query}"), name) }
    expect admin().get("/totals?from=&through=").int_at("events") == 1
  })
}

test "the totals refuse any other parameter, whatever is beside it" (
  name: WebsiteId,
  value: WebsiteId?,
) {
  set_time_limit(2m)
  if name == "from" or name == "through" { return }
  pair = "{name.percent_encode()}={value?.percent_encode() else ""}"
  with_server(() => {
    for period in ["", "through=", "from=2026-01&through=2026-06", "from=soon"] {
      expect_bad_field(admin().get("/totals?{pair}&{period}"), name)
      expect_bad_field(admin().get("/totals?{period}&{pair}"), name)
    }
  })
}

test "a name in the totals' query is either obeyed or refused" {
  with_server(() => {
    _ = post_events(open_website(), [Click { id: "a" }])
    for name in ["From", "from ", "from[]", "from.year", "?from", "a;from", "through\0"] {
      expect_bad_field(admin().get("/totals?{name.percent_encode()}=2027-02"), name)
    }

    // This one has no name to give as the field.
    expect admin().get("/totals?=2027-02").text_at("error") == "bad_request"

    expect_bad_field(admin().get("/totals?to"), "to")
    expect_bad_field(admin().get("/totals??from=2027-02"), "?from")
    expect admin().get("/totals?%66rom=2027-02").int_at("events") == 0
    for query in ["", "&", "from&through"] {
      expect admin().get("/totals?{query}").int_at("events") == 1
    }
  })
}
