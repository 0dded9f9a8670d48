// DOIs in reports and statements. catalog.tests has the rules for setting one.
import server/scenarios { kill, power_loss, start }
import ./journals { Journal, first_quarter, issue, q1, with_journal, with_use }
import ./replies { column, counts, dois, exclusions }
import ./scenes {
  Paper, admin, download, first_range, knots, post_events, primes, primes_with_doi, put_article,
  record,
}

with scenarios

const reports: List<Text> = ["/libraries/eth/reports/2026-02", first_quarter, "/totals"]

fn with_one_visit(scene: fn(Journal)) {
  with_journal(journal => {
    record([
      download("2026-02-10T09:00:00Z", "k.v1", "a"),
      download("2026-02-10T09:05:00Z", "k.v2", "a"),
      download("2026-02-10T09:10:00Z", "p.v1", "a"),
    ])

    scene(journal)
  })
}

// These are the figures of that visit.
fn expect_in_every_report(of_knots: Text?, of_primes: Text?) {
  for path in reports {
    report = admin().get(path)
    expect column(report, "articles", "id") == ["k", "p"] and dois(report) == [of_knots, of_primes]
    expect column(report, "articles", "counted") == [counts(0, 2, 1, 0), counts(0, 1, 1, 0)]
    expect report.int_at("events") == 3 and report.json_at("counted") == counts(0, 3, 2, 0)
  }
}

test "every report has an article's DOI, or no such field, even after a restart" {
  with_one_visit(_ => {
    expect_in_every_report("10.5555/Knots", none)
    kill()
    start([])
    expect_in_every_report("10.5555/Knots", none)
  })
}

test "setting, removing or sharing a DOI shows for earlier use, and changes no figure" {
  with_one_visit(journal => {
    _ = put_article(journal.website, Paper { ..primes, doi: `10.5555/a,"b"` })
    expect_in_every_report("10.5555/Knots", `10.5555/a,"b"`)
    _ = put_article(journal.website, Paper { ..knots, doi: none })
    expect_in_every_report(none, `10.5555/a,"b"`)
    _ = put_article(journal.website, Paper { ..knots, doi: "10.5555/same" })
    _ = put_article(journal.website, Paper { ..primes, doi: "10.5555/same" })
    expect_in_every_report("10.5555/same", "10.5555/same")
  })
}

test "a DOI isn't a version, unless an article lists it as one" {
  with_one_visit(journal => {
    _ = post_events(journal.website, [download("2026-02-11T09:00:00Z", "10.5555/Knots", "b")])
    report = journal.eth.get(first_quarter)
    expect report.int_at("events") == 4 and report.json_at("excluded") == exclusions(0, 0, 1)
    expect column(report, "articles", "counted.downloads") == ["2", "1"]

    listing = Paper { ..primes, versions: ["p.v1", "10.5555/Knots"] }
    expect put_article(journal.website, listing).status() == 200
    listed = journal.eth.get(first_quarter)
    expect column(listed, "articles", "counted.downloads") == ["2", "2"]
    expect dois(listed) == ["10.5555/Knots", none]
  })
}

test "a statement keeps the DOIs that it was issued with, and gains none" {
  with_use(journal => {
    issued = issue(journal.eth)
    expect issued.status() == 201 and dois(issued) == ["10.5555/Knots", none]
    expect issued.json_at("articles") == journal.eth.get(first_quarter).json_at("articles")

    _ = put_article(journal.website, Paper { ..knots, doi: each(none, some("10.5555/corrected")) })
    _ = put_article(journal.website, primes_with_doi)
    power_loss()
    start([])
    expect journal.eth.get(q1).body == issued.body and issue(journal.eth).body == issued.body
  })
}

const since_q1 = "{q1}/changes"

test "a new DOI alone is no change, and a changed row has today's" {
  with_use(journal => {
    _ = issue(journal.eth)
    doi: Text? = each(some("10.5555/Knots"), some("10.5555/corrected"), none)
    _ = put_article(journal.website, Paper { ..knots, doi })
    _ = put_article(journal.website, primes_with_doi)
    same = journal.eth.get(since_q1)
    expect same.json_at("changed") == "false" and same.int_at("articles.size") == 0

    _ = post_events(journal.website, [download("2026-03-02T09:00:00Z", "k.v1", "b")])
    changes = journal.eth.get(since_q1)
    expect column(changes, "articles", "id") == ["k"] and dois(changes) == [doi]
    expect changes.json_at("articles.0.counted") == counts(0, 1, 1, 0)
  })
}

test "an article that has lost all of its use has the statement's DOI among the changes" {
  with_use(journal => {
    _ = issue(journal.eth)
    expect admin().delete(first_range("eth")).status() == 204
    _ = put_article(journal.website, Paper { ..knots, doi: none })
    _ = put_article(journal.website, primes_with_doi)
    expect dois(journal.eth.get(since_q1)) == ["10.5555/Knots", none]
  })
}

test "an article that was joined to another has the statement's DOI, and never the other's" {
  with_use(journal => {
    doi: Text? = each(some("10.5555/primes"), none)
    _ = put_article(journal.website, Paper { ..primes, doi })
    _ = issue(journal.eth)
    expect journal.website.delete("/articles/p").status() == 204
    joined = Paper { ..knots, title: "Knots", versions: ["k.v1", "k.v2", "p.v1"], doi: "10.1/k" }
    expect put_article(journal.website, joined).status() == 200
    changes = journal.eth.get(since_q1)
    expect column(changes, "articles", "id") == ["k", "p"] and dois(changes) == ["10.1/k", doi]
  })
}

const header =
  "article,title,publication_year,abstract_views,downloads,unique_reads,refusals,doi\r\n"

test "a CSV's last column is the DOI, which is quoted as a title is and stands still in a statement" {
  with_use(journal => {
    start_of_sheet = header + "k,On knots,2025,0,2,1,0,10.5555/Knots\r\np,Primes,1999,1,1,1,0,"
    expect journal.eth.get("{first_quarter}&format=csv").body == start_of_sheet + "\r\n"
    expect journal.eth.get("/libraries/eth/usage?from=2026-03&through=2026-03&format=csv").body
      == header

    _ = issue(journal.eth)
    _ = put_article(journal.website, Paper { ..primes, doi: `10.5555/a,"b"` })
    power_loss()
    start([])
    expect journal.eth.get("{first_quarter}&format=csv").body
      == start_of_sheet + `"10.5555/a,""b"""` + "\r\n"
    expect journal.eth.get("{q1}?format=csv").body == start_of_sheet + "\r\n"
  })
}

test "a new statement's CSV has the column, even if none of its articles has a DOI" {
  with_use(journal => {
    _ = put_article(journal.website, Paper { ..knots, doi: none })
    _ = issue(journal.eth)
    expect journal.eth.get("{q1}?format=csv").body
      == header + "k,On knots,2025,0,2,1,0,\r\np,Primes,1999,1,1,1,0,\r\n"
  })
}
