// Helpers that read the server's replies, or write a part of one to compare with.
import json
import server/scenarios { Reply }

pub const csv_header =
  "article,title,publication_year,abstract_views,downloads,unique_reads,refusals,doi\r\n"

pub fn counts(views: Int, downloads: Int, reads: Int, refusals: Int) -> Text {
  json.object()
    .put("abstract_views", views)
    .put("downloads", downloads)
    .put("unique_reads", reads)
    .put("refusals", refusals)
    .finish()
}

pub fn exclusions(crawler: Int, double_click: Int, unknown_version: Int) -> Text {
  json.object()
    .put("crawler", crawler)
    .put("double_click", double_click)
    .put("unknown_version", unknown_version)
    .finish()
}

// Returns one field of each row in one of a reply's lists.
pub fn column(reply: Reply, list: Str, field: Str) -> List<Text> {
  List.filled_by(reply.int_at("{list}.size"), n => reply.text_at("{list}.{n}.{field}"))
}

// Returns the `doi` of each of a reply's articles. It fails on a null, which has to be left out.
pub fn dois(reply: Reply) -> List<Text?> {
  json.parse(reply.body).at("articles").items().map(row => {
    if row.get("doi") is some(doi) { some(doi.text()) } else { none }
  })
}

pub fn expect_bad_field(reply: Reply, field: Str) {
  expect reply.status() == 400
  expect reply.text_at("error") == "bad_request" and reply.text_at("field") == field
}
