// Every statement that has been issued.
import error
import server/store
import ./periods { Period }
import ./renewal_report { RenewalReport }
import ./report_rows { ArticleRow }

// A library's id, and then that of one of its statements.
pub type Key = (Text, Text)

// One that was issued before there were DOIs has no column for them, so its CSV reads as it did.
pub data Statement { issued_at: Moment, report: RenewalReport, has_doi_column: Bool = false }

pub data Summary { period: Period, issued_at: Moment }

// The tables are private, so no other module can edit or remove a statement. A list or a count
// reads only `summaries`. A statement's articles may be too large for one row, so they're left out
// of its row in `statements`, and saved by their position in `article_rows`.
pub type Archive {
  summaries: store.Table<Key, Summary> = store.Table(),
  statements: store.Table<Key, Statement, store.OnDisk> = store.Table(),
  article_rows: store.Table<(Text, Text, Int), ArticleRow, store.OnDisk> = store.Table(),
}

pub Archive is store.Tables

const max_per_library = 500

pub fn Archive.new() -> Archive { Archive {} }

// Whether a change has left every statement that was already issued as it was.
pub fn Archive.only_adds_to(self, before: Archive) -> Bool {
  @summaries.all_old_rows(before.summaries, _ => false)
    and @statements.all_changes(before.statements, (key, _, _) => not before.summaries.has(key))
    and @article_rows.all_changes(
      before.article_rows,
      (key, _, _) => not before.summaries.has((key.0, key.1)),
    )
}

pub fn Archive.get(self, key: Key) -> Statement? {
  var statement = try @statements.get(key)
  statement.report.articles = @article_rows.all().under(key).values()
  statement
}

// Returns a library's summaries, in order of id.
pub fn Archive.list(self, library: Str) -> List<(Key, Summary)> {
  @summaries.all().under(library).to_list()
}

// Returns false if this statement has been issued already, and fails if it can't be.
pub fn Archive.is_new(self, key: Key, period: Period) -> Bool {
  if @summaries.get(key) is some(issued) {
    if issued.period == period { return false }
    fail error.conflict("This id is that of another period's statement.", code: "statement_exists")
  }

  if @summaries.count_under(key.0) >= max_per_library {
    fail error.conflict(
      "A library may have {max_per_library} statements.",
      code: "too_many_statements",
    )
  }

  true
}

// Returns false, and keeps the first, if this statement has been issued already.
pub fn Archive.add(edit self, id: Str, take statement: Statement) -> Bool {
  key: Key = (statement.report.library, id)
  period = statement.report.period()
  if not @is_new(key, period) { return false }
  @summaries.insert(key, Summary { period, issued_at: statement.issued_at })
  for position, row in replace(edit statement.report.articles, []) {
    @article_rows.insert((key.0, key.1, position), row)
  }

  @statements.insert(key, statement)
  true
}
