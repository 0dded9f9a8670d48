// The DOIs in a report's rows. catalog.tests has the rules for setting one.
import server/scenarios { kill, start }
import ./journals { Journal, first_quarter, with_journal }
import ./replies { column, counts, dois, exclusions }
import ./scenes { Paper, admin, download, knots, post_events, primes, put_article, record }

with scenarios

const reports: List<Text> = ["/libraries/eth/reports/2026-02", first_quarter, "/totals"]

fn with_one_visit(scene: fn(Journal)) {
  with_journal(journal => {
    record([
      download("2026-02-10T09:00:00Z", "k.v1", "a"),
      download("2026-02-10T09:05:00Z", "k.v2", "a"),
      download("2026-02-10T09:10:00Z", "p.v1", "a"),
    ])

    scene(journal)
  })
}

// These are the figures of that visit.
fn expect_in_every_report(of_knots: Text?, of_primes: Text?) {
  for path in reports {
    report = admin().get(path)
    expect column(report, "articles", "id") == ["k", "p"] and dois(report) == [of_knots, of_primes]
    expect column(report, "articles", "counted") == [counts(0, 2, 1, 0), counts(0, 1, 1, 0)]
    expect report.int_at("events") == 3 and report.json_at("counted") == counts(0, 3, 2, 0)
  }
}

test "every report has an article's DOI, or no such field, even after a restart" {
  with_one_visit(_ => {
    expect_in_every_report("10.5555/Knots", none)
    kill()
    start([])
    expect_in_every_report("10.5555/Knots", none)
  })
}

test "setting, removing or sharing a DOI shows for earlier use, and changes no figure" {
  with_one_visit(journal => {
    _ = put_article(journal.website, Paper { ..primes, doi: `10.5555/a,"b"` })
    expect_in_every_report("10.5555/Knots", `10.5555/a,"b"`)
    _ = put_article(journal.website, Paper { ..knots, doi: none })
    expect_in_every_report(none, `10.5555/a,"b"`)
    _ = put_article(journal.website, Paper { ..knots, doi: "10.5555/same" })
    _ = put_article(journal.website, Paper { ..primes, doi: "10.5555/same" })
    expect_in_every_report("10.5555/same", "10.5555/same")
  })
}

test "a DOI isn't a version, unless an article lists it as one" {
  with_one_visit(journal => {
    _ = post_events(journal.website, [download("2026-02-11T09:00:00Z", "10.5555/Knots", "b")])
    report = journal.eth.get(first_quarter)
    expect report.int_at("events") == 4 and report.json_at("excluded") == exclusions(0, 0, 1)
    expect column(report, "articles", "counted.downloads") == ["2", "1"]

    listing = Paper { ..primes, versions: ["p.v1", "10.5555/Knots"] }
    expect put_article(journal.website, listing).status() == 200
    listed = journal.eth.get(first_quarter)
    expect column(listed, "articles", "counted.downloads") == ["2", "2"]
    expect dois(listed) == ["10.5555/Knots", none]
  })
}
