import server/scenarios
import ./journals { with_q1 }
import ./names { WebsiteId }
import ./replies { counts, expect_bad_field }
import ./scenes {
  Click, Paper, add_library, admin, open_website, post_events, primes, put_article, sign_in_as,
  with_server,
}

with scenarios

test "an editor sees totals by article and publication year, for any months" {
  with_server(() => {
    (website, editor) = (open_website(), sign_in_as("editor"))
    _ = put_article(website, Paper { id: "g", title: "Groups", year: 2026, versions: ["g.v1"] })
    _ = put_article(website, Paper { ..primes, year: 2026 })
    _ = post_events(website, [
      Click { id: "a", version: "p.v1", at: "2026-12-31T23:59:59Z" },
      Click { id: "b", version: "g.v1" },
      Click { id: "c", version: "k.v1", at: "2027-01-31T12:00:00Z" },
      Click { id: "d", version: "k.v2", at: "2027-02-01T00:00:00Z" },
    ])

    totals = editor.get("/totals")
    expect totals.json_at("counted") == counts(0, 4, 3, 0)
    expect [0, 1, 2].map(n => totals.text_at("articles.{n}.id")) == ["g", "k", "p"]
    expect totals.int_at("publication_years.size") == 2
    expect totals.int_at("publication_years.0.publication_year") == 2025
    expect totals.json_at("publication_years.0.counted") == counts(0, 2, 1, 0)
    expect totals.json_at("publication_years.1.counted") == counts(0, 2, 2, 0)

    expect editor.get("/totals?from=2027-01").int_at("events") == 3
    expect editor.get("/totals?through=2026-12").int_at("events") == 1
    expect editor.get("/totals?from=2027-01&through=2027-01").int_at("events") == 2
    expect editor.get("/totals?from=2027-02&through=2027-01").status() == 400
    for outsider in [website, add_library("eth")] { expect outsider.get("/totals").status() == 403 }
  })
}

test "a misspelled period is refused, and an empty one has no limit" {
  with_server(() => {
    _ = post_events(open_website(), [Click { id: "a" }])
    cases = [("to=2026-06", "to"), ("form=2026-12", "form"), ("from=2026-01&to=", "to")]
    for (query, name) in cases { expect_bad_field(admin().get("/totals?{query}"), name) }
    expect admin().get("/totals?from=&through=").int_at("events") == 1
  })
}

test "the totals refuse any other parameter, whatever is beside it" (
  name: WebsiteId,
  value: WebsiteId?,
) {
  set_time_limit(2m)
  if name == "from" or name == "through" { return }
  pair = "{name.percent_encode()}={value?.percent_encode() else ""}"
  with_server(() => {
    for period in ["", "through=", "from=2026-01&through=2026-06", "from=soon"] {
      expect_bad_field(admin().get("/totals?{pair}&{period}"), name)
      expect_bad_field(admin().get("/totals?{period}&{pair}"), name)
    }
  })
}

test "a name in the totals' query is either obeyed or refused" {
  with_server(() => {
    _ = post_events(open_website(), [Click { id: "a" }])
    for name in ["From", "from ", "from[]", "from.year", "?from", "a;from", "through\0"] {
      expect_bad_field(admin().get("/totals?{name.percent_encode()}=2027-02"), name)
    }

    // This one has no name to give as the field.
    expect admin().get("/totals?=2027-02").text_at("error") == "bad_request"

    expect_bad_field(admin().get("/totals?to"), "to")
    expect_bad_field(admin().get("/totals??from=2027-02"), "?from")
    expect admin().get("/totals?%66rom=2027-02").int_at("events") == 0
    for query in ["", "&", "from&through"] {
      expect admin().get("/totals?{query}").int_at("events") == 1
    }
  })
}

test "the totals take no format, and may cover more months than a renewal report" {
  with_q1(journal => {
    expect_bad_field(admin().get("/totals?format=csv"), "format")

    seven_years = "from=2020-01&through=2026-12"
    totals = admin().get("/totals?{seven_years}")
    expect totals.status() == 200 and totals.int_at("events") == 1
    expect_bad_field(journal.eth.get("/libraries/eth/usage?{seven_years}"), "through")
  })
}
