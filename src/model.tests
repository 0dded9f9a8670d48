// A slow model of the service, which is written from README.md's and NOTES.md's rules and calls
// none of the server's code. Its few sessions, times and addresses sit on the rules' edges.

// Three of these begin alike, and so are next to each other on the disk.
pub table Session | id: Str {
  ada             | "ada"
  ada_nul         | "ada\0"
  ada2            | "ada2"
  emmy            | "emmy"
}

pub type Kind = abstract_view | download | refusal
pub type Article = erratum | knots | primes
pub type Library = eth | mit
pub type Year = Int where 2025 <= it <= 2026

pub table Version | id: Str {
  knots           | "knots.v1"
  corrected_knots | "knots.v2"
  primes          | "primes.v1"
  draft           | "draft"
}

// From the midnight between January and February.
pub table When    | offset: Duration {
  two_days_before | -172_801s
  day_before      | -86_401s
  before_window   | -31s
  nearly_window   | -30_000_001us
  in_window       | -30s
  last_second     | -1s
  last_moment     | -1us
  midnight        | 0s
  first_moment    | 1us
  just_after      | 30s
  hour_after      | 1h
  day_after       | 25h
  two_days_after  | 49h + 1us
}

pub table Place  | address: Str {
  campus         | "2001:db8::1"
  last_of_lower  | "192.0.2.255"
  first_of_upper | "192.0.3.0"
}

pub data Act { session: Session, kind: Kind, version: Version, when: When, place: Place }

// `at` is `act.when`, except in a run of events that leads up to it.
pub data Posted { id: Text, at: Duration, act: Act }

pub type Fate = crawler | double_click | unknown_version | unique_read | other_use

// Two of these share an address only if they share a Place.
pub table Network | addresses: Str {
  campus          | "2001:db8::/32"
  lower           | "192.0.2.0/24"
  middle          | "192.0.2.255-192.0.3.0"
  upper           | "192.0.3.0/24"
}

table has_place(network: Network, place: Place) -> Bool {
  :campus           | :campus         => true
  :lower or :middle | :last_of_lower  => true
  :middle or :upper | :first_of_upper => true
  _                 | _               => false
}

pub table Day | date: Str    | starts: Duration {
  jan_1       | "2027-01-01" | -744h
  jan_30      | "2027-01-30" | -48h
  jan_31      | "2027-01-31" | -24h
  feb_1       | "2027-02-01" | 0s
}

pub data Hold { library: Library, network: Network, from: Day, through: Day? }

fn Hold.covers(self, place: Place, at: Duration) -> Bool {
  has_place(@network, place)
    and @from.starts <= at
    and not (@through is some(last) and at >= last.starts + 24h)
}

pub table Doi | text: Str {
  lower       | "10.5555/knots"
  upper       | "10.5555/Knots"
  quoted      | `10.5555/a,"b"`
}

// No fate depends on the DOI.
pub data Edition { year: Year, versions: [Version; 2], doi: Doi? = none }

// A statement, and the reply that it has to give from now on.
pub data Issued { library: Library, path: Text, body: Text, catalog: Map<Article, Edition> }

pub data Model {
  events: List<Posted> = [],
  catalog: Map<Article, Edition> = Map(),
  holds: Map<Text, Hold> = Map(),
  statements: List<Issued> = [],
}

// Returns the status with which the service should refuse to save this range under this id.
pub fn Model.range_refusal(self, id: Str, hold: Hold) -> Int? {
  if hold.through is some(last) and last.starts < hold.from.starts { return 400 }
  if @holds.get(id) is some(known) and known.library != hold.library { return 404 }
  overlaps = @holds.any((other_id, other) => {
    other_id != id
      and Place.all.any(
        place => Day.all.any(
          day => hold.covers(place, day.starts) and other.covers(place, day.starts)
        )
      )
  })

  if overlaps { 409 } else { none }
}

pub fn Model.takes_a_version(self, article: Article, edition: Edition) -> Bool {
  @catalog.any(
    (other, known) => other != article
      and known.versions.any(version => edition.versions.has(version))
  )
}

pub fn Posted.month(self) -> Str {
  if @at < 0s { "2027-01" } else { "2027-02" }
}

pub fn Model.article_of(self, event: Posted) -> Article? {
  Article.all.first_where(
    article => @catalog.get(article) is some(edition) and edition.versions.has(event.act.version)
  )
}

pub fn Model.library_of(self, event: Posted) -> Library? {
  @holds.values().first_where(hold => hold.covers(event.act.place, event.at))?.library
}

fn is_crawler(session: [Posted]) -> Bool {
  session.size > 5_000 or session.any(first => {
    session.count(event => 0s <= event.at - first.at <= 1m) > 40
      or session.count(event => 0s <= event.at - first.at <= 24h) > 500
  })
}

fn Model.fate(self, event: Posted, session: [Posted]) -> Fate {
  article = @article_of(event)
  var was_read = false
  for other in session {
    is_earlier = other.at < event.at or (other.at == event.at and other.id < event.id)
    if other.act.kind != event.act.kind or not is_earlier { continue }
    if other.act.version == event.act.version and event.at - other.at <= 30s {
      return :double_click
    }

    was_read = was_read or @article_of(other) == article
  }

  if article is none { return :unknown_version }
  if event.act.kind is :download and not was_read { :unique_read } else { :other_use }
}

fn Model.sessions(self, name: Session) -> List<List<Posted>> {
  events = @events.filter(event => event.act.session == name)
  starts = events.filter(event => not events.any(other => 0s < event.at - other.at <= 24h))
  events.group_by(event => starts.count(start => start.at <= event.at)).values()
}

pub fn Model.fates(self) -> List<(Posted, Fate)> {
  Session.all.flat_map(name => @sessions(name)).flat_map(session => {
    if is_crawler(session) { return session.map(event => (event, Fate.crawler)) }
    session.map(event => (event, @fate(event, session)))
  })
}

// The edition that an article's row in a statement's changes describes.
pub fn Model.edition_since(
  self,
  statement: Issued,
  article: Article,
  judged: [(Posted, Fate)],
) -> Edition {
  is_used_today = judged.any(((event, fate)) => {
    fate is :unique_read | :other_use
      and @article_of(event) == article
      and @library_of(event) == statement.library
  })

  if is_used_today { @catalog[article] } else { statement.catalog[article] }
}
