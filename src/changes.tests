import server/scenarios { Reply, TestClient, kill, start }
import ./journals {
  first_quarter, give_february_to_mit, issue, post_late_click, q1, rename_and_join, with_journal,
  with_q1, with_use,
}
import ./replies { column, counts, csv_header, dois, exclusions, expect_bad_field }
import ./scenes {
  Click, Paper, admin, crawl, download, first_range, knots, post_events, primes, primes_with_doi,
  put_article, record,
}

with scenarios

const q2 = "/libraries/eth/statements/q2"

fn changes_for(caller: TestClient, statement: Str = q1) -> Reply {
  caller.get("{statement}/changes")
}

fn list_sizes(reply: Reply) -> List<Int> {
  ["months", "publication_years", "articles"].map(list => reply.int_at("{list}.size"))
}

fn expect_same_totals(reply: Reply) {
  expect reply.int_at("events") == 0 and reply.json_at("counted") == counts(0, 0, 0, 0)
  expect reply.json_at("excluded") == exclusions(0, 0, 0)
}

test "only a statement that exists has changes, and they take no parameters" {
  with_use(journal => {
    expect changes_for(journal.eth).status() == 404
    _ = issue(journal.eth)
    expect_bad_field(journal.eth.get("{q1}/changes?format=csv"), "format")
    expect journal.mit.get("/libraries/mit/statements/q1/changes").status() == 404
    expect admin().get("/libraries/nowhere/statements/q1/changes?format=csv").status() == 404
  })
}

test "a new name or title alone is no change" {
  with_use(journal => {
    _ = issue(journal.eth)
    for name in ["eth library", "ETH Zürich"] {
      reply = changes_for(journal.eth)
      expect ["library", "library_name", "from", "through"].map(field => reply.text_at(field))
        == ["eth", name, "2026-01", "2026-03"]
      expect reply.json_at("changed") == "false" and list_sizes(reply) == [0, 0, 0]
      expect_same_totals(reply)

      _ = admin().put("/libraries/eth", `{"name":"ETH Zürich"}`)
      expect put_article(journal.website, Paper { ..primes, title: "On primes" }).status() == 200
    }
  })
}

test "a late click is a change to its month alone" {
  with_use(journal => {
    _ = issue(journal.eth)
    _ = post_late_click(journal)
    reply = changes_for(journal.eth)
    expect reply.json_at("changed") == "true" and list_sizes(reply) == [1, 0, 0]
    expect reply.text_at("months.0.month") == "2026-01"
    for row in ["", "months.0."] {
      expect reply.int_at("{row}events") == 1
        and reply.json_at("{row}counted") == counts(0, 0, 0, 0)
      expect reply.json_at("{row}excluded") == exclusions(0, 1, 0)
    }
  })
}

test "a crawl at another address, in the next month, takes away a statement's download" {
  with_journal(journal => {
    _ = put_article(journal.website, primes_with_doi)
    record([download("2026-01-31T23:00:00Z", "p.v1")])
    _ = issue(journal.eth)
    later = download("2026-02-01T09:00:00Z", "p.v1")
    record(crawl(Click { ..later, action: "abstract_view", address: "203.0.113.1" }, 41))

    reply = changes_for(journal.eth)
    expect reply.int_at("events") == 0 and reply.json_at("counted") == counts(0, -1, -1, 0)
    expect reply.json_at("excluded") == exclusions(1, 0, 0)
    expect column(reply, "months", "month") == ["2026-01"]
    expect journal.eth.get("{first_quarter}&format=csv").body == csv_header
    expect journal.eth.get("{q1}?format=csv").body
      == csv_header + "p,Primes,1999,0,1,1,0,10.5555/primes\r\n"

    totals = admin().get("/totals")
    expect totals.int_at("events") == 42 and totals.json_at("excluded") == exclusions(42, 0, 0)
  })
}

test "an empty statement's changes have late use, up to the last second of its period" {
  with_journal(journal => {
    _ = put_article(journal.website, primes_with_doi)
    issued = issue(journal.eth)
    expect issued.status() == 201 and list_sizes(issued) == [3, 0, 0]
    record([
      Click { ..download("2026-03-31T23:59:59Z", "p.v1"), action: "refusal" },
      download("2026-04-01T00:00:00Z", "p.v1"),
    ])

    expect journal.eth.get("{q1}?format=csv").body == csv_header
    reply = changes_for(journal.eth)
    expect reply.int_at("events") == 1 and reply.json_at("counted") == counts(0, 0, 0, 1)
    expect reply.json_at("excluded") == exclusions(0, 0, 0)
    expect column(reply, "months", "month") == ["2026-03"]
    expect column(reply, "publication_years", "publication_year") == ["1999"]
    expect column(reply, "articles", "id") == ["p"] and dois(reply) == ["10.5555/primes"]
  })
}

test "joining two articles moves their use, and the one that's gone keeps its title and year" {
  with_use(journal => {
    _ = issue(journal.eth)
    rename_and_join()
    kill()
    start([])
    reply = changes_for(journal.eth)
    expect reply.json_at("changed") == "true" and list_sizes(reply) == [0, 2, 2]
    expect_same_totals(reply)

    (gain, loss) = (counts(1, 1, 1, 0), counts(-1, -1, -1, 0))
    expect column(reply, "articles", "id") == ["k", "p"]
    expect column(reply, "articles", "title") == ["Knots", "Primes"]
    expect column(reply, "articles", "publication_year") == ["2025", "1999"]
    expect column(reply, "articles", "counted") == [gain, loss]
    expect column(reply, "publication_years", "publication_year") == ["1999", "2025"]
    expect column(reply, "publication_years", "counted") == [loss, gain]
  })
}

test "correcting an article's year is a change to the publication years alone" {
  with_use(journal => {
    _ = issue(journal.eth)
    expect put_article(journal.website, Paper { ..primes, year: 1998 }).status() == 200
    reply = changes_for(journal.eth)
    expect reply.json_at("changed") == "true" and list_sizes(reply) == [0, 2, 0]
    expect column(reply, "publication_years", "counted")
      == [counts(1, 1, 1, 0), counts(-1, -1, -1, 0)]
  })
}

fn read_in_february(session: Str, version: Str) {
  record([download("2026-02-01T09:00:00Z", version, session)])
}

test "two equally used articles that swap years are no change" {
  with_q1(_ => {
    read_in_february("a", "k.v1")
    expect issue(admin(), q2).status() == 201
    expect put_article(admin(), Paper { ..knots, year: 1999 }).status() == 200
    expect put_article(admin(), Paper { ..primes_with_doi, year: 2025 }).status() == 200

    changes = changes_for(admin(), q2)
    expect changes.json_at("changed") == "false"
    for list in ["months", "publication_years", "articles"] { expect changes.json_at(list) == "[]" }
  })
}

test "use that has gone to another library is a loss" {
  with_use(journal => {
    _ = issue(journal.eth)
    give_february_to_mit()
    edited = Paper { ..primes, title: "A title that today's report doesn't have", year: 2000 }
    expect put_article(journal.website, edited).status() == 200
    reply = changes_for(journal.eth)
    expect reply.int_at("events") == -5 and reply.json_at("excluded") == exclusions(0, -1, -1)
    expect column(reply, "months", "month") == ["2026-02"] and reply.int_at("months.0.events") == -5
    expect column(reply, "articles", "title") == ["On knots", "Primes"]
    expect column(reply, "articles", "publication_year") == ["2025", "1999"]
  })
}

test "a new DOI alone is no change, and a changed row has today's" {
  with_use(journal => {
    _ = issue(journal.eth)
    doi: Text? = each(some("10.5555/Knots"), some("10.5555/corrected"), none)
    _ = put_article(journal.website, Paper { ..knots, doi })
    _ = put_article(journal.website, primes_with_doi)
    same = changes_for(journal.eth)
    expect same.json_at("changed") == "false" and same.int_at("articles.size") == 0

    _ = post_events(journal.website, [download("2026-03-02T09:00:00Z", "k.v1", "b")])
    changes = changes_for(journal.eth)
    expect column(changes, "articles", "id") == ["k"] and dois(changes) == [doi]
    expect changes.json_at("articles.0.counted") == counts(0, 1, 1, 0)
  })
}

test "an article that has lost all of its use has the statement's DOI among the changes" {
  with_use(journal => {
    _ = issue(journal.eth)
    expect admin().delete(first_range("eth")).status() == 204
    _ = put_article(journal.website, Paper { ..knots, doi: none })
    _ = put_article(journal.website, primes_with_doi)
    expect dois(changes_for(journal.eth)) == ["10.5555/Knots", none]
  })
}

test "an article that was joined to another has the statement's DOI, and never the other's" {
  with_use(journal => {
    doi: Text? = each(some("10.5555/primes"), none)
    _ = put_article(journal.website, Paper { ..primes, doi })
    _ = issue(journal.eth)
    expect journal.website.delete("/articles/p").status() == 204
    joined = Paper { ..knots, title: "Knots", versions: ["k.v1", "k.v2", "p.v1"], doi: "10.1/k" }
    expect put_article(journal.website, joined).status() == 200
    changes = changes_for(journal.eth)
    expect column(changes, "articles", "id") == ["k", "p"] and dois(changes) == ["10.1/k", doi]
  })
}

fn expect_only_p(statement: Str, paper: Paper, reads: Int) {
  changes = changes_for(admin(), statement)
  expect column(changes, "articles", "id") == ["p"] and dois(changes) == [paper.doi]
  expect changes.text_at("articles.0.title") == paper.title
  expect changes.int_at("articles.0.publication_year") == paper.year
  expect changes.json_at("articles.0.counted") == counts(0, reads, reads, 0)
}

const sieves = Paper {
  id: "p",
  title: "Sieves",
  year: 2020,
  versions: ["s.v1"],
  doi: "10.5555/sieves",
}

fn give_id_to_sieves() {
  expect admin().delete("/articles/p").status() == 204
  expect put_article(admin(), sieves).status() == 201
}

test "an article whose id has gone to an unused one keeps its own DOI" {
  with_q1(_ => {
    give_id_to_sieves()
    expect changes_for(admin()).int_at("events") == 0
    expect changes_for(admin()).json_at("counted") == counts(0, -1, -1, 0)
    expect changes_for(admin()).json_at("excluded") == exclusions(0, 0, 1)
    expect_only_p(q1, primes_with_doi, reads: -1)
  })
}

test "two used articles that have had one id share a row, which describes today's" {
  with_q1(_ => {
    give_id_to_sieves()
    for session in ["a", "b"] { read_in_february(session, "s.v1") }
    expect_only_p(q1, sieves, reads: 1)
    expect column(changes_for(admin()), "publication_years", "publication_year") == ["1999", "2020"]
    expect column(changes_for(admin()), "publication_years", "counted")
      == [counts(0, -1, -1, 0), counts(0, 2, 2, 0)]
  })
}

fn read_q1() -> List<Text> {
  ["json", "csv"].map(form => admin().get("{q1}?format={form}").body)
}

test "a corrected title and DOI show only while the article is in today's report" {
  with_q1(_ => {
    as_issued = read_q1()
    corrected = Paper { ..primes, title: "On primes", doi: "10.5555/right" }
    expect put_article(admin(), corrected).status() == 200
    expect changes_for(admin()).json_at("changed") == "false" and read_q1() == as_issued

    read_in_february("a", "p.v1")
    expect_only_p(q1, corrected, reads: 1)
    expect read_q1() == as_issued

    for path in [first_range("eth"), "/articles/p"] {
      expect admin().delete(path).status() == 204
      expect_only_p(q1, primes_with_doi, reads: -1)
      expect read_q1() == as_issued
    }
  })
}

test "a row that only the statement has gains no DOI from the catalog" {
  with_q1(_ => {
    expect put_article(admin(), primes).status() == 200
    expect issue(admin(), q2).status() == 201
    unused = Paper { ..primes, versions: ["p.v2"], doi: "10.5555/later" }
    expect put_article(admin(), unused).status() == 200
    expect_only_p(q2, primes, reads: -1)
    expect_only_p(q1, primes_with_doi, reads: -1)
  })
}
