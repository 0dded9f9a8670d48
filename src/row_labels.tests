// What editing an article's title, year or DOI does to a statement's changes and to the CSV.
import server/scenarios { Reply }
import ./journals { first_quarter, issue, q1, with_journal }
import ./replies { column, counts, dois, exclusions }
import ./scenes {
  Paper, admin, download, first_range, knots, primes, primes_with_doi, put_article, record,
}

with scenarios

const q2 = "/libraries/eth/statements/q2"

const sieves = Paper {
  id: "p",
  title: "Sieves",
  year: 2020,
  versions: ["s.v1"],
  doi: "10.5555/sieves",
}

fn read_in_february(session: Str, version: Str) {
  record([download("2026-02-01T09:00:00Z", version, session)])
}

// The statement q1 has one download of p.
fn with_q1(scene: fn()) {
  with_journal(journal => {
    expect put_article(journal.website, primes_with_doi).status() == 200
    record([download("2026-01-01T09:00:00Z", "p.v1", "r")])
    expect issue(journal.eth).status() == 201
    scene()
  })
}

fn changes_of(statement: Str) -> Reply { admin().get("{statement}/changes") }

fn expect_only_p(statement: Str, paper: Paper, reads: Int) {
  changes = changes_of(statement)
  expect column(changes, "articles", "id") == ["p"] and dois(changes) == [paper.doi]
  expect changes.text_at("articles.0.title") == paper.title
  expect changes.int_at("articles.0.publication_year") == paper.year
  expect changes.json_at("articles.0.counted") == counts(0, reads, reads, 0)
}

fn give_id_to_sieves() {
  expect admin().delete("/articles/p").status() == 204
  expect put_article(admin(), sieves).status() == 201
}

test "an article whose id has gone to an unused one keeps its own DOI" {
  with_q1(() => {
    give_id_to_sieves()
    expect changes_of(q1).int_at("events") == 0
    expect changes_of(q1).json_at("counted") == counts(0, -1, -1, 0)
    expect changes_of(q1).json_at("excluded") == exclusions(0, 0, 1)
    expect_only_p(q1, primes_with_doi, reads: -1)
  })
}

test "two used articles that have had one id share a row, which describes today's" {
  with_q1(() => {
    give_id_to_sieves()
    for session in ["a", "b"] { read_in_february(session, "s.v1") }
    expect_only_p(q1, sieves, reads: 1)
    expect column(changes_of(q1), "publication_years", "publication_year") == ["1999", "2020"]
    expect column(changes_of(q1), "publication_years", "counted")
      == [counts(0, -1, -1, 0), counts(0, 2, 2, 0)]
  })
}

fn read_q1() -> List<Text> {
  ["json", "csv"].map(form => admin().get("{q1}?format={form}").body)
}

test "a corrected title and DOI show only while the article is in today's report" {
  with_q1(() => {
    as_issued = read_q1()
    corrected = Paper { ..primes, title: "On primes", doi: "10.5555/right" }
    expect put_article(admin(), corrected).status() == 200
    expect changes_of(q1).json_at("changed") == "false" and read_q1() == as_issued

    read_in_february("a", "p.v1")
    expect_only_p(q1, corrected, reads: 1)
    expect read_q1() == as_issued

    for path in [first_range("eth"), "/articles/p"] {
      expect admin().delete(path).status() == 204
      expect_only_p(q1, primes_with_doi, reads: -1)
      expect read_q1() == as_issued
    }
  })
}

test "a row that only the statement has gains no DOI from the catalog" {
  with_q1(() => {
    expect put_article(admin(), primes).status() == 200
    expect issue(admin(), q2).status() == 201
    unused = Paper { ..primes, versions: ["p.v2"], doi: "10.5555/later" }
    expect put_article(admin(), unused).status() == 200
    expect_only_p(q2, primes, reads: -1)
    expect_only_p(q1, primes_with_doi, reads: -1)
  })
}

test "two equally used articles that swap years are no change" {
  with_q1(() => {
    read_in_february("a", "k.v1")
    expect issue(admin(), q2).status() == 201
    expect put_article(admin(), Paper { ..knots, year: 1999 }).status() == 200
    expect put_article(admin(), Paper { ..primes_with_doi, year: 2025 }).status() == 200

    changes = changes_of(q2)
    expect changes.json_at("changed") == "false"
    for list in ["months", "publication_years", "articles"] { expect changes.json_at(list) == "[]" }
  })
}

test "a semicolon is ordinary text in the CSV, and a version that's listed twice counts once" {
  with_q1(() => {
    edited = Paper { ..primes_with_doi, title: "Primes;=1+1;", versions: ["p.v1", "p.v1"] }
    expect put_article(admin(), edited).status() == 200
    expect admin().get("{first_quarter}&format=csv").body.lines()[1..]
      == ["p,Primes;=1+1;,1999,0,1,1,0,10.5555/primes"]
  })
}
