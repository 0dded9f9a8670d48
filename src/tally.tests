import ./samples { event_at }
import ./verdicts { Use }

test "each verdict goes in one column, and under its own article" {
  var tally = Tally()
  tally.add(event_at(0s, :abstract_view), :counted(Use { article: "knots", is_unique_read: false }))
  tally.add(event_at(0s, :download), :counted(Use { article: "knots", is_unique_read: true }))
  tally.add(event_at(0s, :download), :counted(Use { article: "knots", is_unique_read: false }))
  tally.add(event_at(0s, :refusal), :counted(Use { article: "primes", is_unique_read: false }))
  for _ in 0..2 { tally.add(event_at(0s), :excluded(:crawler)) }
  tally.add(event_at(0s), :excluded(:unknown_version))

  expect tally.whole.events == 7
  expect tally.whole.counted
    == Counts { abstract_views: 1, downloads: 2, unique_reads: 1, refusals: 1 }
  expect tally.whole.excluded == Exclusions { crawler: 2, unknown_version: 1 }
  expect tally.by_article == Map.of_pairs([
    ("knots", Counts { abstract_views: 1, downloads: 2, unique_reads: 1 }),
    ("primes", Counts { refusals: 1 }),
  ])
}

test "each verdict goes under its own month" {
  var tally = Tally()
  tally.add(event_at(744h - 1us), :counted(Use { article: "knots", is_unique_read: true }))
  tally.add(event_at(744h), :excluded(:double_click))
  tally.add(event_at(0s), :excluded(:crawler))

  read = Counts { downloads: 1, unique_reads: 1 }
  january = Figures { events: 2, counted: read, excluded: Exclusions { crawler: 1 } }
  february = Figures { events: 1, excluded: Exclusions { double_click: 1 } }
  expect tally.by_month == Map.of_pairs([
    (YearMonth { year: 1970, month: 1 }, january),
    (YearMonth { year: 1970, month: 2 }, february),
  ])
}
