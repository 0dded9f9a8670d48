import server/scenarios { Reply, kill, start }
import ./journals { give_february_to_mit, issue, post_late_click, q1, rename_and_join, with_use }
import ./replies { column, counts, exclusions, expect_bad_field }
import ./scenes { Paper, admin, primes, put_article }

with scenarios

const since_q1 = "{q1}/changes"

fn list_sizes(reply: Reply) -> List<Int> {
  ["months", "publication_years", "articles"].map(list => reply.int_at("{list}.size"))
}

fn expect_same_totals(reply: Reply) {
  expect reply.int_at("events") == 0 and reply.json_at("counted") == counts(0, 0, 0, 0)
  expect reply.json_at("excluded") == exclusions(0, 0, 0)
}

test "a new name or title alone is no change" {
  with_use(journal => {
    _ = issue(journal.eth)
    for name in ["eth library", "ETH Zürich"] {
      reply = journal.eth.get(since_q1)
      expect ["library", "library_name", "from", "through"].map(field => reply.text_at(field))
        == ["eth", name, "2026-01", "2026-03"]
      expect reply.json_at("changed") == "false" and list_sizes(reply) == [0, 0, 0]
      expect_same_totals(reply)

      _ = admin().put("/libraries/eth", `{"name":"ETH Zürich"}`)
      expect put_article(journal.website, Paper { ..primes, title: "On primes" }).status() == 200
    }
  })
}

test "a late click is a change to its month alone" {
  with_use(journal => {
    _ = issue(journal.eth)
    _ = post_late_click(journal)
    reply = journal.eth.get(since_q1)
    expect reply.json_at("changed") == "true" and list_sizes(reply) == [1, 0, 0]
    expect reply.text_at("months.0.month") == "2026-01"
    for row in ["", "months.0."] {
      expect reply.int_at("{row}events") == 1
        and reply.json_at("{row}counted") == counts(0, 0, 0, 0)
      expect reply.json_at("{row}excluded") == exclusions(0, 1, 0)
    }
  })
}

test "joining two articles moves their use, and the one that's gone keeps its title and year" {
  with_use(journal => {
    _ = issue(journal.eth)
    rename_and_join()
    kill()
    start([])
    reply = journal.eth.get(since_q1)
    expect reply.json_at("changed") == "true" and list_sizes(reply) == [0, 2, 2]
    expect_same_totals(reply)

    (gain, loss) = (counts(1, 1, 1, 0), counts(-1, -1, -1, 0))
    expect column(reply, "articles", "id") == ["k", "p"]
    expect column(reply, "articles", "title") == ["Knots", "Primes"]
    expect column(reply, "articles", "publication_year") == ["2025", "1999"]
    expect column(reply, "articles", "counted") == [gain, loss]
    expect column(reply, "publication_years", "publication_year") == ["1999", "2025"]
    expect column(reply, "publication_years", "counted") == [loss, gain]
  })
}

test "correcting an article's year is a change to the publication years alone" {
  with_use(journal => {
    _ = issue(journal.eth)
    expect put_article(journal.website, Paper { ..primes, year: 1998 }).status() == 200
    reply = journal.eth.get(since_q1)
    expect reply.json_at("changed") == "true" and list_sizes(reply) == [0, 2, 0]
    expect column(reply, "publication_years", "counted")
      == [counts(1, 1, 1, 0), counts(-1, -1, -1, 0)]
  })
}

test "use that has gone to another library is a loss" {
  with_use(journal => {
    _ = issue(journal.eth)
    give_february_to_mit()
    edited = Paper { ..primes, title: "A title that today's report doesn't have", year: 2000 }
    expect put_article(journal.website, edited).status() == 200
    reply = journal.eth.get(since_q1)
    expect reply.int_at("events") == -5 and reply.json_at("excluded") == exclusions(0, -1, -1)
    expect column(reply, "months", "month") == ["2026-02"] and reply.int_at("months.0.events") == -5
    expect column(reply, "articles", "title") == ["On knots", "Primes"]
    expect column(reply, "articles", "publication_year") == ["2025", "1999"]
  })
}

test "only a statement that exists has changes, and they take no parameters" {
  with_use(journal => {
    expect journal.eth.get(since_q1).status() == 404
    _ = issue(journal.eth)
    expect_bad_field(journal.eth.get("{since_q1}?format=csv"), "format")
    expect journal.mit.get("/libraries/mit/statements/q1/changes").status() == 404
    expect admin().get("/libraries/nowhere/statements/q1/changes?format=csv").status() == 404
  })
}
