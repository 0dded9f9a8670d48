import ./samples { event_at, steady_downloads }

fn catalog() -> Catalog {
  Map.of_pairs([("knots.v1", "knots"), ("knots.v2", "knots"), ("primes.v1", "primes")])
}

fn unique_read(article: Str) -> Verdict { :counted(Use { article, is_unique_read: true }) }
fn other_use(article: Str) -> Verdict { :counted(Use { article, is_unique_read: false }) }

test "several versions of an article are one unique read" {
  events = [
    event_at(0s, :abstract_view),
    event_at(1s, :refusal),
    event_at(2s, version: "knots.v2"),
    event_at(3s, version: "knots.v1"),
    event_at(4s, version: "primes.v1"),
    event_at(24h, version: "knots.v2"),
  ]

  expect judge(events, catalog()) == [
    other_use("knots"),
    other_use("knots"),
    unique_read("knots"),
    other_use("knots"),
    unique_read("primes"),
    other_use("knots"),
  ]
}

test "a double click on an unknown version has one reason" {
  events = [event_at(0s, version: "draft"), event_at(1s, version: "draft")]
  expect judge(events, catalog()) == [:excluded(:unknown_version), :excluded(:double_click)]
}

test "nothing in a crawler's session counts, even from long after its burst" {
  events = steady_downloads(41, 1s) + [event_at(24h), event_at(24h)]
  expect judge(events, catalog()) == List.filled(43, Verdict.excluded(:crawler))
}

expect judge([], catalog()).is_empty()
