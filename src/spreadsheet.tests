import csv
import server/scenarios { power_loss, start }
import ./journals { first_quarter, issue, q1, with_q1, with_use }
import ./names { ArticleId, Doi, Label, WebsiteId }
import ./replies { csv_header }
import ./scenes { Paper, admin, knots, primes, primes_with_doi, put_article }
import ./tally { Counts }

test "a field is marked if it could be a formula, and then quoted if it has to be" {
  for text in ["Knots", "a=b", " =1", "'a", "a\tb", "a;b", "Gödel", "\u{feff}a"] {
    expect field(text) == text
  }

  for text in ["=1", "+1", "-1", "@a", "\ta"] { expect field(text) == "'{text}" }
  for text in ["a,b", "a\nb", "a\rb", "\n=1"] { expect field(text) == "\"{text}\"" }
  expect field(`"a"`) == `"""a"""`
  expect field("\ra") == "\"'\ra\""
}

test "any article reads back as one row, in which nothing is a formula" (
  id: ArticleId,
  title: Label,
  suffix: WebsiteId?,
) {
  counted = Counts { abstract_views: 1, downloads: 3, unique_reads: 2, refusals: 4 }
  doi: Doi? = if suffix is some(text) { Doi.of("10./{text.first_bytes(252)}") } else { none }
  articles = [ArticleRow { id, title, publication_year: 999, counted, doi }]
  rows = csv.rows(of_articles(articles, has_doi_column: true), ',')
  expect rows.size == 2 and rows[1][2..] == ["999", "1", "3", "2", "4", doi else ""]
  expect csv.rows(of_articles(articles, has_doi_column: false), ',')
    == rows.map(row => copy row[..7])
  for (cell, text) in [(rows[1][0], "{id}"), (rows[1][1], "{title}")] {
    expect cell == text or cell == "'{text}"
    expect not "=+-@\t\r".bytes.has(cell.bytes[0])
  }
}

test "a renewal report's articles can be had as CSV" with scenarios {
  with_use(journal => {
    title = `-1, "almost" prime`
    expect put_article(journal.website, Paper { ..primes, title }).status() == 200
    sheet = journal.eth.get("{first_quarter}&format=csv")
    expect sheet.header("content-type") == "text/csv; charset=utf-8"
    expect sheet.body
      == csv_header
        + "k,On knots,2025,0,2,1,0,10.5555/Knots\r\n"
        + `p,"'-1, ""almost"" prime",1999,1,1,1,0,`
        + "\r\n"

    expect journal.eth.get("/libraries/eth/usage?from=2026-03&through=2026-03&format=csv").body
      == csv_header
    expect journal.eth.get("{first_quarter}&format=json").text_at("articles.1.title") == title
  })
}

test "a CSV's last column is the DOI, which is quoted as a title is and stands still in a statement"
    with scenarios {
  with_use(journal => {
    start_of_sheet = csv_header + "k,On knots,2025,0,2,1,0,10.5555/Knots\r\np,Primes,1999,1,1,1,0,"
    expect journal.eth.get("{first_quarter}&format=csv").body == start_of_sheet + "\r\n"
    expect journal.eth.get("/libraries/eth/usage?from=2026-03&through=2026-03&format=csv").body
      == csv_header

    _ = issue(journal.eth)
    _ = put_article(journal.website, Paper { ..primes, doi: `10.5555/a,"b"` })
    power_loss()
    start([])
    expect journal.eth.get("{first_quarter}&format=csv").body
      == start_of_sheet + `"10.5555/a,""b"""` + "\r\n"
    expect journal.eth.get("{q1}?format=csv").body == start_of_sheet + "\r\n"
  })
}

test "a new statement's CSV has the column, even if none of its articles has a DOI" with scenarios {
  with_use(journal => {
    _ = put_article(journal.website, Paper { ..knots, doi: none })
    _ = issue(journal.eth)
    expect journal.eth.get("{q1}?format=csv").body
      == csv_header + "k,On knots,2025,0,2,1,0,\r\np,Primes,1999,1,1,1,0,\r\n"
  })
}

test "a semicolon is ordinary text in the CSV, and a version that's listed twice counts once"
    with scenarios {
  with_q1(_ => {
    edited = Paper { ..primes_with_doi, title: "Primes;=1+1;", versions: ["p.v1", "p.v1"] }
    expect put_article(admin(), edited).status() == 200
    expect admin().get("{first_quarter}&format=csv").body.lines()[1..]
      == ["p,Primes;=1+1;,1999,0,1,1,0,10.5555/primes"]
  })
}
