// A slow model of the service, which is written from README.md's and NOTES.md's rules and calls
// none of the server's code. Its few sessions, times and addresses sit on the rules' edges.

// Three of these begin alike, and so are next to each other on the disk.
pub table Session | id: Str {
  ada             | "ada"
  ada_nul         | "ada\0"
  ada2            | "ada2"
  emmy            | "emmy"
}

pub type Kind = abstract_view | download | refusal
pub type Article = knots | primes

pub table Version | id: Str {
  knots           | "knots.v1"
  corrected_knots | "knots.v2"
  primes          | "primes.v1"
  draft           | "draft"
}

// From the midnight between January and February.
pub table When  | offset: Duration {
  day_before    | -86_401s
  before_window | -31s
  nearly_window | -30_000_001us
  in_window     | -30s
  last_second   | -1s
  last_moment   | -1us
  midnight      | 0s
  first_moment  | 1us
  just_after    | 30s
  hour_after    | 1h
}

pub table Place | address: Str {
  eth_campus    | "2001:db8::1"
  passed_on     | "192.0.2.255"
  home          | "192.0.3.0"
}

pub data Act { session: Session, kind: Kind, version: Version, when: When, place: Place }

// `at` is `act.when`, except in a run of events that leads up to it.
pub data Posted { id: Text, at: Duration, act: Act }

pub type Fate = crawler | double_click | unknown_version | unique_read | other_use

pub data Edition { year: Int, versions: List<Version> }
pub data Model { events: List<Posted> = [], catalog: Map<Article, Edition> }

pub fn Posted.month(self) -> Str {
  if @at < 0s { "2027-01" } else { "2027-02" }
}

pub fn Model.article_of(self, event: Posted) -> Article? {
  Article.all.first_where(
    article => @catalog.get(article) is some(edition) and edition.versions.has(event.act.version)
  )
}

// The shared address passes from ETH to MIT a day before January ends.
pub fn Model.library_of(self, event: Posted) -> Text? {
  match event.act.place {
    :eth_campus => "eth"
    :passed_on => if event.at < -24h { "eth" } else { "mit" }
    :home => none
  }
}

fn is_crawler(session: [Posted]) -> Bool {
  session.any(first => {
    session.count(event => 0s <= event.at - first.at <= 1m) > 40
      or session.count(event => 0s <= event.at - first.at <= 24h) > 500
  })
}

fn Model.fate(self, event: Posted, session: [Posted]) -> Fate {
  article = @article_of(event)
  var was_read = false
  for other in session {
    is_earlier = other.at < event.at or (other.at == event.at and other.id < event.id)
    if other.act.kind != event.act.kind or not is_earlier { continue }
    if other.act.version == event.act.version and event.at - other.at <= 30s {
      return :double_click
    }

    was_read = was_read or @article_of(other) == article
  }

  if article is none { return :unknown_version }
  if event.act.kind is :download and not was_read { :unique_read } else { :other_use }
}

pub fn Model.fates(self) -> List<(Posted, Fate)> {
  Session.all.flat_map(name => {
    session = @events.filter(event => event.act.session == name)
    if is_crawler(session) { return session.map(event => (event, Fate.crawler)) }
    session.map(event => (event, @fate(event, session)))
  })
}
