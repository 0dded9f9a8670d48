// The stored data, and the rules that every change to it has to pass.
import error
import time { Year }
import server/saved_state { Tx }
import server/store
import ./archive { Archive }
import ./event_log { EventLog }
import ./holdings { Holding }
import ./names { Doi, Label, WebsiteId }
import ./verdicts { Catalog }

pub data Library { name: Label }

pub type Role = website | editor | librarian(Text)
pub data ApiKey { label: Label, role: Role, hash: Text }

pub data KeyIndexes { hash: store.Index<Text> }

pub KeyIndexes is store.Indexes<Text, ApiKey> {
  fn add_keys(edit self, _id: Text, key: ApiKey) { @hash.add_unique(key.hash) }
}

pub data HoldingIndexes { library: store.Index<Text> }

pub HoldingIndexes is store.Indexes<Text, Holding> {
  fn add_keys(edit self, _id: Text, holding: Holding) { @library.add(holding.library) }
}

pub type Versions = List<WebsiteId> where 1 <= it.size <= 100

// The year is that of its first publication, whenever its corrections came out.
pub data Article { title: Label, publication_year: Year, versions: Versions, doi: Doi? = none }

pub data ArticleIndexes { version: store.Index<Text> }

pub ArticleIndexes is store.Indexes<Text, Article> {
  fn add_keys(edit self, _id: Text, article: Article) {
    for version in article.versions { @version.add_unique(version) }
  }
}

pub type State {
  pub libraries: store.Table<Text, Library> = store.Table(),
  pub keys: store.Table<Text, ApiKey, store.InMemory, KeyIndexes> = store.Table(),
  pub holdings: store.Table<Text, Holding, store.InMemory, HoldingIndexes> = store.Table(),
  pub articles: store.Table<Text, Article, store.InMemory, ArticleIndexes> = store.Table(),
  pub events: EventLog = EventLog(),
  pub archive: Archive = Archive(),
}

pub State is store.Tables

pub const database = saved_state.Database<State>.new()

spec fn State.lists(self, id: Text, version: Text) -> Bool {
  @articles.row(id) is some(article) and any listed in article.versions { listed == version }
}

// Whether each version that an article lists is joined to an article that lists it, and no other
// version is joined to any. The unique index sees to it that only one article lists a version.
pub spec fn State.has_catalog(self, catalog: Catalog) -> Bool {
  is_sound = every version: Text {
    if catalog.get(version) is some(id) { @lists(id, version) }
  }

  is_sound and every id: Text, version: Text {
    if @lists(id, version) { catalog.has(version) }
  }
}

pub fn State.catalog(self) -> Catalog {
  claim @has_catalog(result)

  var catalog = Map<Text, Text>()
  for row in @articles.all() {
    for version in row.value().versions { catalog[version] = row.key() }
  }

  catalog
}

// Returns a holding, other than the one with this id, that shares an address and a date with
// `holding`.
pub fn State.overlapping(self, id: Str, holding: Holding) -> (Text, Holding)? {
  claim if result is none {
    every other_id: Text {
      if other_id != id and @holdings.row(other_id) is some(other) { not other.overlaps(holding) }
    }
  }

  for row in @holdings.all() {
    if row.key() != id and row.value().overlaps(holding) { return (row.key(), row.value()) }
  }

  none
}

pub spec fn State.has_no_overlaps(self) -> Bool {
  every a: Text, b: Text {
    if a != b and @holdings.row(a) is some(one) and @holdings.row(b) is some(other) {
      not one.overlaps(other)
    }
  }
}

pub proof fn new_state_has_no_overlaps() { claim State {}.has_no_overlaps() }
pub proof fn new_log_is_valid() { claim State {}.events.is_valid() }

pub State is saved_state.Stored {
  // A key may be revoked while a request that used it is still running.
  fn check_caller(self, user: saved_state.AppUser, _now: Moment) {
    if user.key_hash is not none and not @keys.has(user.id) {
      fail error.new(401, code: "key_revoked")
    }
  }

  fn rules(before: State, after: State, edit tx: Tx) {
    // A new table won't compile until it's listed here. Give it a rule, or write `name: _`.
    State { libraries, keys: _, holdings, articles: _, events, archive } = after

    // Otherwise its id could pass to another library, along with all that refers to it.
    libraries_stay = libraries.all_changes(before.libraries, (id, _, _) => libraries.has(id))
    kept_libraries = tx.keeps_rule("a library is never removed", libraries_stay)
    proved require kept_libraries

    held_once = holdings.all_changes(before.holdings, (id, _, saved) => {
      after.overlapping(id, saved else return true) is none
    })

    tx.guard_rule("an address has one holder on each date", held_once)

    events_stay =
      tx.keeps_rule("an event is never edited or removed", events.only_adds_to(before.events))
    proved require events_stay

    statements_stay =
      tx.keeps_rule("a statement is never edited or removed", archive.only_adds_to(before.archive))
    proved require statements_stay

    if not tx.skips_proof {
      proved require if before.has_no_overlaps() { after.has_no_overlaps() }
      proved require if before.events.is_valid() { events.is_valid() }
    }
  }
}
