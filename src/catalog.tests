import json
import server/scenarios { kill, start }
import ./journals { with_journal }
import ./replies { counts, dois, expect_bad_field }
import ./scenes {
  Click, Paper, add_library, admin, knots, open_website, post_events, primes, primes_with_doi,
  put_article, sign_in_as, with_server,
}

with scenarios

test "a version belongs to one article at a time" {
  with_server(() => {
    website = sign_in_as("website")
    erratum = Paper { id: "erratum", title: "Erratum", year: 2026, versions: ["10.1/knots.v2"] }
    expect put_article(website, Paper { ..knots, versions: ["10.1/knots"] }).status() == 201
    expect put_article(website, erratum).status() == 201

    joined = Paper { ..knots, versions: ["10.1/knots", "10.1/knots.v2"] }
    expect put_article(website, joined).text_at("error") == "version_taken"
    expect website.delete("/articles/erratum").status() == 204
    expect put_article(website, joined).status() == 200
    expect website.get("/articles/k").int_at("versions.size") == 2
    expect website.get("/articles/erratum").status() == 404

    expect put_article(website, Paper { ..primes, versions: [] }).status() == 400
    expect put_article(website, Paper { ..primes, versions: ["p", "p"] }).status() == 201
    expect website.delete("/articles/p").status() == 204
  })
}

test "joining a correction to its article merges the reads that they've already had" {
  with_server(() => {
    (website, editor) = (open_website(), sign_in_as("editor"))
    _ = put_article(website, Paper {
      id: "erratum",
      title: "Erratum",
      year: 2027,
      versions: ["p.v2"],
    })

    _ = post_events(website, [
      Click { id: "a", version: "p.v1" },
      Click { id: "b", version: "p.v2" },
    ])
    expect editor.get("/totals").json_at("counted") == counts(0, 2, 2, 0)

    _ = website.delete("/articles/erratum")
    _ = put_article(website, Paper { ..primes, versions: ["p.v1", "p.v2"] })
    totals = editor.get("/totals")
    expect totals.int_at("publication_years.size") == 1
    expect totals.json_at("publication_years.0.counted") == counts(0, 2, 1, 0)
  })
}

test "an article with too many versions, too long a title or a bad id is refused" {
  with_journal(journal => {
    before = put_article(journal.website, primes_with_doi).body
    versions = List.filled_by(101, n => "p.v{n}")
    expect_bad_field(put_article(journal.website, Paper { ..primes, versions }), "versions")
    title = "é".repeat(501)
    expect_bad_field(put_article(journal.website, Paper { ..primes, title }), "title")
    expect journal.website.get("/articles/p").body == before

    for id in [".p", "p".repeat(101)] {
      expect put_article(journal.website, Paper { ..primes, id }).status() == 404
    }
  })
}

test "anyone with a key can page through the catalog, but not change it" {
  with_server(() => {
    for n in 0..201 {
      _ = put_article(admin(), Paper { ..knots, id: "a{n.zero_pad(3)}", versions: ["v{n}"] })
    }

    for reader in [sign_in_as("editor"), add_library("eth")] {
      first = reader.get("/articles")
      expect first.int_at("articles.size") == 200
      expect reader.get("/articles?cursor={first.text_at("next")}").text_at("articles.0.id")
        == "a200"
      expect put_article(reader, knots).status() == 403
      expect reader.delete("/articles/a000").status() == 403
    }
  })
}

const knots_json = `{"id":"k","title":"On knots","publication_year":2025,"versions":["k.v1","k.v2"]`

// `doi` is JSON.
fn knots_form(title: Str, doi: Str) -> Text {
  `{"title":"` + title + `","publication_year":2025,"versions":["k.v1","k.v2"],"doi":` + doi + "}"
}

test "the catalog has an article's DOI, or no such field, even after a restart" {
  with_journal(journal => {
    with_doi = knots_json + `,"doi":"10.5555/Knots"}`
    without = `{"id":"p","title":"Primes","publication_year":1999,"versions":["p.v1"]}`
    expect put_article(journal.website, knots).body == with_doi
    expect put_article(journal.website, primes).body == without
    for _ in 0..2 {
      expect journal.eth.get("/articles/k").body == with_doi
      expect journal.eth.get("/articles/p").body == without
      expect dois(journal.eth.get("/articles")) == ["10.5555/Knots", none]
      kill()
      start([])
    }
  })
}

test "putting an article without a DOI, or with null, removes it" {
  with_journal(journal => {
    reply = if each(true, false) {
      put_article(journal.website, Paper { ..knots, doi: none })
    } else {
      journal.website.put("/articles/k", knots_form("On knots", "null"))
    }

    expect reply.status() == 200 and reply.body == knots_json + "}"
    expect journal.eth.get("/articles/k").body == reply.body
  })
}

test "a DOI is kept exactly as it was sent, and two articles may share one" {
  with_journal(journal => {
    longest: List<Text> = ["10.5555/" + "a".repeat(248), "10.5555/" + "é".repeat(124)]
    for doi in longest + ["10.5555/same", "10./", "10.5555/A b ", "10.1/<a>%2F\"\\\n\0"] {
      for paper in [knots, primes] {
        expect put_article(journal.website, Paper { ..paper, doi }).status() == 200
      }

      expect dois(journal.eth.get("/articles")) == [doi, doi]
    }
  })
}

test "anything else is refused as a DOI, and the article stays as it was" {
  with_journal(journal => {
    before = journal.eth.get("/articles/k").body
    too_long: List<Text> = ["10.5555/" + "a".repeat(249), "10.5555/a" + "é".repeat(124)]
    texts = too_long + ["", "10.5555", "11.5555/k", "https://doi.org/10.5555/k", " 10.1/k", "10/k"]
    for doi in texts.map(text => json.quote(text)) + ["10", "true", `["10.1/k"]`, `{}`] {
      expect_bad_field(journal.website.put("/articles/k", knots_form("Knots", doi)), "doi")
      expect journal.eth.get("/articles/k").body == before
    }
  })
}
