import time { YearMonth }
import server/saved_state
import ./state { State }
import ./tally { Counts, Exclusions }

fn sample(title: Str) -> Statement {
  (month, counted) = (YearMonth { year: 2026, month: 1 }, Counts { refusals: 1 })
  report = RenewalReport {
    library: "eth",
    library_name: "ETH Library",
    from: month,
    through: month,
    events: 1,
    counted,
    excluded: Exclusions {},
    months: [],
    publication_years: [],
    articles: [ArticleRow { id: "k", title, publication_year: 2025, counted }],
  }

  Statement { issued_at: Moment.epoch(), report }
}

// Only this module can reach the tables, so the rule about them in `State.rules` is broken here.
fn is_allowed(make_edit: fn(edit Archive)) -> Bool {
  var before = State {}
  expect before.archive.add("q1", sample("Knots"))
  var after = copy before, tx = saved_state.fake_tx("root", Moment.epoch())
  make_edit(edit after.archive)
  saved_state.run_rules(before, after, edit tx)
  tx.broken_rule is none
}

test "a statement can be added or sent again, but no part of it can be edited, removed or added to" {
  other = sample("Braids")
  expect is_allowed(archive => { expect archive.add("q2", other) })
  expect is_allowed(archive => { expect not archive.add("q1", other) })

  expect not is_allowed(archive => archive.summaries.remove(("eth", "q1")))
  expect not is_allowed(archive => archive.statements.remove(("eth", "q1")))
  expect not is_allowed(archive => archive.statements.put(("eth", "q1"), other))
  expect not is_allowed(archive => archive.article_rows.remove(("eth", "q1", 0)))
  for position in [0, 1] {
    row = other.report.articles[0]
    expect not is_allowed(archive => archive.article_rows.put(("eth", "q1", position), row))
  }

  expect not is_allowed(archive => { archive = Archive() })
}
