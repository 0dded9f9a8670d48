// Adds up verdicts, in all, for each article and for each month.
import json { Json }
import time { YearMonth }
import ./event { Action, Event }
import ./verdicts { Judged, Reason, Verdict }

// A unique read is one of the downloads, and not an event of its own.
pub data Counts is Json {
  abstract_views: Size = 0,
  downloads: Size = 0,
  unique_reads: Size = 0,
  refusals: Size = 0,
}

pub data Exclusions is Json { crawler: Size = 0, double_click: Size = 0, unknown_version: Size = 0 }

pub data Figures {
  events: Size = 0,
  counted: Counts = Counts {},
  excluded: Exclusions = Exclusions {},
}

fn counts_of(action: Action, is_unique_read: Bool) -> Counts {
  match action {
    :abstract_view => Counts { abstract_views: 1 }
    :download => Counts { downloads: 1, unique_reads: if is_unique_read { 1 } else { 0 } }
    :refusal => Counts { refusals: 1 }
  }
}

pub fn Counts.add(edit self, more: Counts) {
  @abstract_views += more.abstract_views
  @downloads += more.downloads
  @unique_reads += more.unique_reads
  @refusals += more.refusals
}

fn Exclusions.add(edit self, reason: Reason) {
  match reason {
    :crawler => @crawler += 1
    :double_click => @double_click += 1
    :unknown_version => @unknown_version += 1
  }
}

spec fn is_use(judged: Judged, action: Action) -> Bool {
  judged.verdict is :counted(_) and judged.event.action == action
}

spec fn is_read(judged: Judged) -> Bool {
  judged.verdict is :counted(use) and use.is_unique_read and judged.event.action is :download
}

spec fn is_use_of(judged: Judged, article: Text) -> Bool {
  judged.verdict is :counted(use) and use.article == article
}

spec fn are_counts_of(counts: Counts, all: [Judged]) -> Bool {
  counts.abstract_views == all.count(judged => is_use(judged, :abstract_view))
    and counts.downloads == all.count(judged => is_use(judged, :download))
    and counts.unique_reads == all.count(judged => is_read(judged))
    and counts.refusals == all.count(judged => is_use(judged, :refusal))
}

// Whether some rows' counts add up to `total`.
pub spec fn add_up_to(rows: [Counts], total: Counts) -> Bool {
  total.abstract_views == rows.sum(row => row.abstract_views)
    and total.downloads == rows.sum(row => row.downloads)
    and total.unique_reads == rows.sum(row => row.unique_reads)
    and total.refusals == rows.sum(row => row.refusals)
}

pub spec fn are_figures_of(figures: Figures, all: [Judged]) -> Bool {
  figures.events == all.size
    and are_counts_of(figures.counted, all)
    and figures.excluded.crawler == all.count(it => it.verdict is :excluded(:crawler))
    and figures.excluded.double_click == all.count(it => it.verdict is :excluded(:double_click))
    and figures.excluded.unknown_version
      == all.count(it => it.verdict is :excluded(:unknown_version))
}

pub spec fn in_month(all: [Judged], month: YearMonth) -> [Judged] {
  all.filter(judged => time.date(judged.event.at).year_month() == month)
}

pub type Tally {
  pub readonly events: Size = 0,
  pub readonly counted: Counts = Counts {},
  pub readonly excluded: Exclusions = Exclusions {},
  pub readonly by_article: Map<Text, Counts> = Map(),
  pub readonly by_month: Map<YearMonth, Figures> = Map(),
  pub readonly added: ProofOnly<List<Judged>> = proof_only([]),
}
  // Each figure counts just the events that belong in it. So a claim about which events were added
  // settles the whole report.
  claim @events == @added.size
  claim are_counts_of(@counted, @added)
  claim @excluded.crawler == @added.count(it => it.verdict is :excluded(:crawler))
  claim @excluded.double_click == @added.count(it => it.verdict is :excluded(:double_click))
  claim @excluded.unknown_version == @added.count(it => it.verdict is :excluded(:unknown_version))

  // An article has a row if it was used, and that row counts its own use alone.
  claim every article: Text {
    uses = @added.filter(judged => is_use_of(judged, article))
    if @by_article.get(article) is some(row) {
      uses.size > 0 and are_counts_of(row, uses)
    } else {
      uses.size == 0
    }
  }

  // A month's figures count its own events alone.
  claim every month: YearMonth {
    events = in_month(@added, month)
    if @by_month.get(month) is some(row) { are_figures_of(row, events) } else { events.size == 0 }
  }

  // Every event is either counted or excluded for one reason.
  claim @events
    == @counted.abstract_views
      + @counted.downloads
      + @counted.refusals
      + @excluded.crawler
      + @excluded.double_click
      + @excluded.unknown_version
  claim @counted.unique_reads <= @counted.downloads

  // The articles add up to the whole.
  claim @counted.abstract_views == @by_article.values().sum(counts => counts.abstract_views)
  claim @counted.downloads == @by_article.values().sum(counts => counts.downloads)
  claim @counted.unique_reads == @by_article.values().sum(counts => counts.unique_reads)
  claim @counted.refusals == @by_article.values().sum(counts => counts.refusals)

  // So do the months.
  claim @counted.abstract_views == @by_month.values().sum(month => month.counted.abstract_views)
  claim @counted.downloads == @by_month.values().sum(month => month.counted.downloads)
  claim @counted.unique_reads == @by_month.values().sum(month => month.counted.unique_reads)
  claim @counted.refusals == @by_month.values().sum(month => month.counted.refusals)

pub fn Tally.new() -> Tally { Tally {} }

pub spec fn Tally.events_added(self) -> [Event] { @added.map(judged => judged.event) }

spec fn one_if(condition: Bool) -> Int {
  if condition { 1 } else { 0 }
}

pub fn Tally.add(edit self, event: Event, verdict: Verdict) {
  claim @added == old @added + [Judged { event, verdict }]
  claim @events == old @events + 1
  claim @counted.abstract_views
    == old @counted.abstract_views
      + one_if(verdict is :counted(_) and event.action is :abstract_view)
  claim @counted.downloads
    == old @counted.downloads + one_if(verdict is :counted(_) and event.action is :download)
  claim @counted.refusals
    == old @counted.refusals + one_if(verdict is :counted(_) and event.action is :refusal)
  claim @counted.unique_reads
    == old @counted.unique_reads
      + one_if(verdict is :counted(use) and use.is_unique_read and event.action is :download)
  claim @excluded.crawler == old @excluded.crawler + one_if(verdict is :excluded(:crawler))
  claim @excluded.double_click
    == old @excluded.double_click + one_if(verdict is :excluded(:double_click))

  @added = proof_only(@added + [Judged { event, verdict }])
  @events += 1
  edit month = @by_month.get_or_insert(event.month(), Figures {})
  month.events += 1
  match verdict {
    :excluded(reason) => {
      @excluded.add(reason)
      month.excluded.add(reason)
    }
    :counted(use) => {
      more = counts_of(event.action, use.is_unique_read)
      @counted.add(more)
      month.counted.add(more)
      @by_article.get_or_insert(use.article, Counts {}).add(more)
    }
  }
}
