// What has changed since a statement was issued. Each figure is today's minus the statement's, so
// these records mirror a renewal report's, with figures that may be negative.
import json { Json }
import time { Year, YearMonth }
import ./names { Doi }
import ./renewal_report { RenewalReport }
import ./report_rows { ArticleRow, MonthRow, YearRow }
import ./tally { Counts, Exclusions }

data CountsChange is Json { abstract_views: Int, downloads: Int, unique_reads: Int, refusals: Int }
data ExclusionsChange is Json { crawler: Int, double_click: Int, unknown_version: Int }

spec fn leads_to(issued: Counts, change: CountsChange, today: Counts) -> Bool {
  issued.abstract_views + change.abstract_views == today.abstract_views
    and issued.downloads + change.downloads == today.downloads
    and issued.unique_reads + change.unique_reads == today.unique_reads
    and issued.refusals + change.refusals == today.refusals
}

spec fn exclusions_lead_to(
  issued: Exclusions,
  change: ExclusionsChange,
  today: Exclusions,
) -> Bool {
  issued.crawler + change.crawler == today.crawler
    and issued.double_click + change.double_click == today.double_click
    and issued.unknown_version + change.unknown_version == today.unknown_version
}

fn counts_change(today: Counts, issued: Counts) -> CountsChange {
  CountsChange {
    abstract_views: today.abstract_views - issued.abstract_views,
    downloads: today.downloads - issued.downloads,
    unique_reads: today.unique_reads - issued.unique_reads,
    refusals: today.refusals - issued.refusals,
  }
}

fn exclusions_change(today: Exclusions, issued: Exclusions) -> ExclusionsChange {
  ExclusionsChange {
    crawler: today.crawler - issued.crawler,
    double_click: today.double_click - issued.double_click,
    unknown_version: today.unknown_version - issued.unknown_version,
  }
}

data MonthChange is Json {
  month: YearMonth,
  events: Int,
  counted: CountsChange,
  excluded: ExclusionsChange,
}

// Both reports have a row for each month of the same period.
fn month_changes(today: [MonthRow], issued: [MonthRow]) -> List<MonthChange> {
  require today.size == issued.size
  claim every i in 0..today.size {
    today[i] == issued[i] or any row in result {
      row.month == today[i].month
        and issued[i].events + row.events == today[i].events
        and leads_to(issued[i].counted, row.counted, today[i].counted)
        and exclusions_lead_to(issued[i].excluded, row.excluded, today[i].excluded)
    }
  }

  var rows = List<MonthChange>()
  for at, now in today {
    then = issued[at]
    if now == then { continue }
    rows.push(MonthChange {
      month: now.month,
      events: now.events - then.events,
      counted: counts_change(now.counted, then.counted),
      excluded: exclusions_change(now.excluded, then.excluded),
    })
  }

  rows
}

// Returns the change under each key whose counts differ, in order of key. A key that one side lacks
// counts as zeros there.
fn differences<K: Key + Ordered + Copy + Owned>(
  today: Map<K, Counts>,
  issued: Map<K, Counts>,
) -> List<(K, CountsChange)> {
  claim every row in result {
    (now, then) = (today.get(row.0) else Counts {}, issued.get(row.0) else Counts {})
    now != then and leads_to(then, row.1, now)
  }

  claim every key: K {
    (today.get(key) else Counts {}) == (issued.get(key) else Counts {})
      or any row in result { row.0 == key }
  }

  keys = today.keys() + issued.keys().filter(key => not today.has(key))
  keys.sorted().filter_map(key => {
    (now, then) = (today.get(key) else Counts {}, issued.get(key) else Counts {})
    if now == then { none } else { (key, counts_change(now, then)) }
  })
}

data YearChange is Json { publication_year: Year, counted: CountsChange }

fn year_changes(today: [YearRow], issued: [YearRow]) -> List<YearChange> {
  now = Map.of(today, row => (row.publication_year, row.counted))
  then = Map.of(issued, row => (row.publication_year, row.counted))
  differences(now, then)
    .map(((publication_year, counted)) => YearChange { publication_year, counted })
}

data ArticleChange is Json {
  id: Text,
  title: Text,
  publication_year: Year,
  counted: CountsChange,
  doi: Doi?,
}

spec fn is_labeled_as(change: ArticleChange, row: ArticleRow) -> Bool {
  change.id == row.id
    and change.title == row.title
    and change.publication_year == row.publication_year
    and change.doi == row.doi
}

fn article_changes(today: [ArticleRow], issued: [ArticleRow]) -> List<ArticleChange> {
  // A row's title, year and DOI describe one article, and that's today's if it has any use.
  claim every change in result {
    if any row in today { row.id == change.id } {
      any row in today { is_labeled_as(change, row) }
    } else {
      any row in issued { is_labeled_as(change, row) }
    }
  }

  rows_today = Map.of(today, row => (row.id, row))
  rows_issued = Map.of(issued, row => (row.id, row))
  now = Map.of(today, row => (row.id, row.counted))
  then = Map.of(issued, row => (row.id, row.counted))
  differences(now, then).map(((id, counted)) => {
    ArticleRow { title, publication_year, doi, .. } = (rows_today.get(id) else rows_issued[id])
    ArticleChange { id, title, publication_year, counted, doi }
  })
}

pub data Changes is Json {
  library: Text,
  library_name: Text,
  from: YearMonth,
  through: YearMonth,
  changed: Bool,
  events: Int,
  counted: CountsChange,
  excluded: ExclusionsChange,
  months: List<MonthChange>,
  publication_years: List<YearChange>,
  articles: List<ArticleChange>,
}

pub fn between(today: RenewalReport, issued: RenewalReport) -> Changes {
  claim issued.events + result.events == today.events
  claim leads_to(issued.counted, result.counted, today.counted)
  claim exclusions_lead_to(issued.excluded, result.excluded, today.excluded)

  months = month_changes(today.months, issued.months)
  publication_years = year_changes(today.publication_years, issued.publication_years)
  articles = article_changes(today.articles, issued.articles)
  Changes {
    library: today.library,
    library_name: today.library_name,
    from: today.from,
    through: today.through,
    // The whole period's figures add up its months', so they can't change unless a month's do.
    changed: not (months.is_empty() and publication_years.is_empty() and articles.is_empty()),
    events: today.events - issued.events,
    counted: counts_change(today.counted, issued.counted),
    excluded: exclusions_change(today.excluded, issued.excluded),
    months,
    publication_years,
    articles,
  }
}
