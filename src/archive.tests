import time { YearMonth }
import ./samples { is_allowed }
import ./state { State }
import ./tally { Counts, Exclusions }

fn sample(title: Str) -> Statement {
  (month, counted) = (YearMonth { year: 2026, month: 1 }, Counts { refusals: 1 })
  report = RenewalReport {
    library: "eth",
    library_name: "ETH Library",
    from: month,
    through: month,
    events: 1,
    counted,
    excluded: Exclusions {},
    months: [],
    publication_years: [],
    articles: [ArticleRow { id: "k", title, publication_year: 2025, counted }],
  }

  Statement { issued_at: Moment.epoch(), report }
}

// Only this module can reach the tables, so the rule about them in `State.rules` is broken here.
test "a statement can be added or sent again, but no part of it can be edited, removed or added to" {
  var before = State {}
  expect before.archive.add("q1", sample("Knots"))

  other = sample("Braids")
  expect is_allowed(before, it => { expect it.archive.add("q2", other) })
  expect is_allowed(before, it => { expect not it.archive.add("q1", other) })

  expect not is_allowed(before, it => it.archive.summaries.remove(("eth", "q1")))
  expect not is_allowed(before, it => it.archive.statements.remove(("eth", "q1")))
  expect not is_allowed(before, it => it.archive.statements.put(("eth", "q1"), other))
  expect not is_allowed(before, it => it.archive.article_rows.remove(("eth", "q1", 0)))
  for position in [0, 1] {
    row = other.report.articles[0]
    expect not is_allowed(before, it => it.archive.article_rows.put(("eth", "q1", position), row))
  }

  expect not is_allowed(before, it => { it.archive = Archive() })
}
