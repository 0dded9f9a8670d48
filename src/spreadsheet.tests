import csv
import ./names { ArticleId, Doi, Label, WebsiteId }
import ./tally { Counts }

test "a field is marked if it could be a formula, and then quoted if it has to be" {
  for text in ["Knots", "a=b", " =1", "'a", "a\tb", "a;b", "Gödel", "\u{feff}a"] {
    expect field(text) == text
  }

  for text in ["=1", "+1", "-1", "@a", "\ta"] { expect field(text) == "'{text}" }
  for text in ["a,b", "a\nb", "a\rb", "\n=1"] { expect field(text) == "\"{text}\"" }
  expect field(`"a"`) == `"""a"""`
  expect field("\ra") == "\"'\ra\""
}

test "any article reads back as one row, in which nothing is a formula" (
  id: ArticleId,
  title: Label,
  suffix: WebsiteId?,
) {
  counted = Counts { abstract_views: 1, downloads: 3, unique_reads: 2, refusals: 4 }
  doi: Doi? = if suffix is some(text) { Doi.of("10./{text.first_bytes(252)}") } else { none }
  articles = [ArticleRow { id, title, publication_year: 999, counted, doi }]
  rows = csv.rows(of_articles(articles, has_doi_column: true), ',')
  expect rows.size == 2 and rows[1][2..] == ["999", "1", "3", "2", "4", doi else ""]
  expect csv.rows(of_articles(articles, has_doi_column: false), ',')
    == rows.map(row => copy row[..7])
  for (cell, text) in [(rows[1][0], "{id}"), (rows[1][1], "{title}")] {
    expect cell == text or cell == "'{text}"
    expect not "=+-@\t\r".bytes.has(cell.bytes[0])
  }
}
