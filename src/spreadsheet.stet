// Writes a report's articles as CSV. The csv library marks and quotes more fields than our format
// does, so it isn't used.
import server/http { Response }
import ./report_rows { ArticleRow }

const header = "article,title,publication_year,abstract_views,downloads,unique_reads,refusals"

pub fn reply(articles: [ArticleRow], has_doi_column: Bool) -> Response {
  http.bytes(200, "text/csv; charset=utf-8", of_articles(articles, has_doi_column).into_bytes())
}

fn of_articles(articles: [ArticleRow], has_doi_column: Bool) -> Text {
  var sheet: Text = header
  sheet.add(if has_doi_column { ",doi\r\n" } else { "\r\n" })
  for row in articles {
    counted = row.counted
    sheet.add("{field(row.id)},{field(row.title)},{row.publication_year},")
    sheet.add("{counted.abstract_views},{counted.downloads},{counted.unique_reads},")
    sheet.add("{counted.refusals}")
    if has_doi_column { sheet.add(",{field(row.doi else "")}") }
    sheet.add("\r\n")
  }

  sheet
}

fn field(text: Str) -> Text {
  is_formula = text.bytes.first() is some('=' | '+' | '-' | '@' | '\t' | '\r')
  marked = if is_formula { "'{text}" } else { "{text}" }
  if not marked.bytes.any(c => c is ',' | '"' | '\r' | '\n') { return marked }
  "\"{marked.replace("\"", "\"\"")}\""
}
