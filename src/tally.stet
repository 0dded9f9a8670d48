// Adds up verdicts, in all, for each article and for each month.
import json { Json }
import time { YearMonth }
import ./event { Action, Event }
import ./verdicts { Judged, Reason, Verdict }

// A unique read is one of the downloads, and not an event of its own.
pub data Counts is Json {
  abstract_views: Size = 0,
  downloads: Size = 0,
  unique_reads: Size = 0,
  refusals: Size = 0,
}

pub data Exclusions is Json { crawler: Size = 0, double_click: Size = 0, unknown_version: Size = 0 }

// What a report says of some events, whether those of its whole period or of one month.
pub data Figures is Json {
  events: Size = 0,
  counted: Counts = Counts {},
  excluded: Exclusions = Exclusions {},
}

fn counts_of(action: Action, is_unique_read: Bool) -> Counts {
  match action {
    :abstract_view => Counts { abstract_views: 1 }
    :download => Counts { downloads: 1, unique_reads: if is_unique_read { 1 } else { 0 } }
    :refusal => Counts { refusals: 1 }
  }
}

fn exclusions_of(reason: Reason) -> Exclusions {
  match reason {
    :crawler => Exclusions { crawler: 1 }
    :double_click => Exclusions { double_click: 1 }
    :unknown_version => Exclusions { unknown_version: 1 }
  }
}

// Returns the figures of one event.
fn figures_of(event: Event, verdict: Verdict) -> Figures {
  claim are_figures_of(result, [Judged { event, verdict }])

  match verdict {
    :counted(use) => Figures { events: 1, counted: counts_of(event.action, use.is_unique_read) }
    :excluded(reason) => Figures { events: 1, excluded: exclusions_of(reason) }
  }
}

fn Counts.add(edit self, more: Counts) {
  @abstract_views += more.abstract_views
  @downloads += more.downloads
  @unique_reads += more.unique_reads
  @refusals += more.refusals
}

fn Exclusions.add(edit self, more: Exclusions) {
  @crawler += more.crawler
  @double_click += more.double_click
  @unknown_version += more.unknown_version
}

fn Figures.add(edit self, more: Figures) {
  @events += more.events
  @counted.add(more.counted)
  @excluded.add(more.excluded)
}

spec fn is_use(judged: Judged, action: Action) -> Bool {
  judged.verdict is :counted(_) and judged.event.action == action
}

spec fn is_read(judged: Judged) -> Bool {
  judged.verdict is :counted(use) and use.is_unique_read and judged.event.action is :download
}

spec fn is_use_of(judged: Judged, article: Text) -> Bool {
  judged.verdict is :counted(use) and use.article == article
}

spec fn are_counts_of(counts: Counts, all: [Judged]) -> Bool {
  counts.abstract_views == all.count(judged => is_use(judged, :abstract_view))
    and counts.downloads == all.count(judged => is_use(judged, :download))
    and counts.unique_reads == all.count(judged => is_read(judged))
    and counts.refusals == all.count(judged => is_use(judged, :refusal))
}

// The sum of each of the four counts over some rows, where `counts_in` finds a row's counts.
pub spec fn sums_of<Row: Exact>(rows: [Row], counts_in: fn(Row) -> Counts) -> (Int, Int, Int, Int) {
  (
    rows.sum(row => counts_in(row).abstract_views),
    rows.sum(row => counts_in(row).downloads),
    rows.sum(row => counts_in(row).unique_reads),
    rows.sum(row => counts_in(row).refusals),
  )
}

pub spec fn add_up_to<Row: Exact>(
  rows: [Row],
  counts_in: fn(Row) -> Counts,
  total: Counts,
) -> Bool {
  sums_of(rows, counts_in)
    == (total.abstract_views, total.downloads, total.unique_reads, total.refusals)
}

pub spec fn are_figures_of(figures: Figures, all: [Judged]) -> Bool {
  figures.events == all.size
    and are_counts_of(figures.counted, all)
    and figures.excluded.crawler == all.count(it => it.verdict is :excluded(:crawler))
    and figures.excluded.double_click == all.count(it => it.verdict is :excluded(:double_click))
    and figures.excluded.unknown_version
      == all.count(it => it.verdict is :excluded(:unknown_version))
}

pub spec fn in_month(all: [Judged], month: YearMonth) -> [Judged] {
  all.filter(judged => time.date(judged.event.at).year_month() == month)
}

// Adds to the row with this key, which starts at zero.
pub fn add_under<K: Key + Copy + Owned>(edit rows: Map<K, Counts>, key: K, more: Counts) {
  claim rows.get(key) is some(row)
    and add_up_to([(old rows).get(key) else Counts {}, more], it => it, row)
  claim every other: K { other == key or rows.get(other) == (old rows).get(other) }
  claim sums_of(rows.values(), it => it) == sums_of((old rows).values() + [more], it => it)

  rows.get_or_insert(key, Counts {}).add(more)
}

pub type Tally {
  pub readonly whole: Figures = Figures {},
  pub readonly by_article: Map<Text, Counts> = Map(),
  pub readonly by_month: Map<YearMonth, Figures> = Map(),
  pub readonly added: ProofOnly<List<Judged>> = proof_only([]),
}
  // Each figure counts just the events that belong in it. So a claim about which events were added
  // settles the whole report.
  claim are_figures_of(@whole, @added)

  // An article has a row if it was used, and that row counts its own use alone.
  claim every article: Text {
    uses = @added.filter(judged => is_use_of(judged, article))
    if @by_article.get(article) is some(row) {
      uses.size > 0 and are_counts_of(row, uses)
    } else {
      uses.size == 0
    }
  }

  // A month's figures count its own events alone.
  claim every month: YearMonth {
    events = in_month(@added, month)
    if @by_month.get(month) is some(row) { are_figures_of(row, events) } else { events.size == 0 }
  }

  // Every event is either counted or excluded for one reason.
  claim @whole.events
    == @whole.counted.abstract_views
      + @whole.counted.downloads
      + @whole.counted.refusals
      + @whole.excluded.crawler
      + @whole.excluded.double_click
      + @whole.excluded.unknown_version
  claim @whole.counted.unique_reads <= @whole.counted.downloads

  // The articles add up to the whole, and so do the months.
  claim add_up_to(@by_article.values(), counts => counts, @whole.counted)
  claim add_up_to(@by_month.values(), month => month.counted, @whole.counted)

pub fn Tally.new() -> Tally { Tally {} }

pub spec fn Tally.events_added(self) -> [Event] { @added.map(judged => judged.event) }

pub fn Tally.add(edit self, event: Event, verdict: Verdict) {
  claim @added == old @added + [Judged { event, verdict }]

  spec judged = Judged { event, verdict }
  @added = proof_only(@added + [judged])
  more = figures_of(event, verdict)
  @whole.add(more)

  spec earlier = in_month(old @added, event.month())
  edit month = @by_month.get_or_insert(event.month(), Figures {})
  prove are_figures_of(month, earlier)
  month.add(more)
  prove are_figures_of(month, earlier + [judged])
  prove add_up_to(@by_month.values(), row => row.counted, @whole.counted)

  if verdict is :counted(use) {
    spec uses = (old @added).filter(it => is_use_of(it, use.article))
    prove are_counts_of(@by_article.get(use.article) else Counts {}, uses)
    add_under(edit @by_article, use.article, more.counted)
    prove are_counts_of(@by_article[use.article], uses + [judged])
  }
}
