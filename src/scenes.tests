// Steps for the tests that run the real server, on a simulated network, disk and clock.
import json
import server/scenarios { Reply, TestClient, as_user }
import ./main

const admin_token = "an-admin-token-for-the-tests"

pub fn with_server(scene: fn()) {
  scenarios.run(main.main, settings: ["ADMIN_TOKENS=root:{admin_token}"], scene)
}

pub fn client(name: Str, token: Str) -> TestClient {
  as_user(name).with_header("authorization", "Bearer {token}")
}

pub fn admin() -> TestClient { client("root", admin_token) }

pub fn issue_key(role: Str, library: Str? = none) -> Reply {
  var form = json.object().put("label", "{library else "journal"} {role}").put("role", role)
  if library is some(id) { form = form.put("library", id) }
  admin().post("/keys", form.finish())
}

pub fn sign_in_as(role: Str, library: Str? = none) -> TestClient {
  client("{library else "journal"} {role}", issue_key(role, library).text_at("token"))
}

// Registers a library, and returns its librarian.
pub fn add_library(id: Str) -> TestClient {
  expect admin().put("/libraries/{id}", json.object().put("name", "{id} library").finish()).status()
    == 201
  sign_in_as("librarian", id)
}

pub fn range_form(addresses: Str, from: Str, through: Str? = none) -> Text {
  var form = json.object().put("addresses", addresses).put("from", from)
  if through is some(last) { form = form.put("through", last) }
  form.finish()
}

pub fn add_range(library: Str, addresses: Str, from: Str, through: Str? = none) -> Reply {
  admin().post("/libraries/{library}/ranges", range_form(addresses, from, through))
}

// Returns the path of a library's first range.
pub fn first_range(library: Str) -> Text {
  ranges = "/libraries/{library}/ranges"
  "{ranges}/{admin().get(ranges).text_at("ranges.0.id")}"
}

// An article, as the website puts it.
pub data Paper { id: Text, title: Text, year: Int, versions: List<Text>, doi: Text? = none }

pub const knots = Paper {
  id: "k",
  title: "On knots",
  year: 2025,
  versions: ["k.v1", "k.v2"],
  doi: "10.5555/Knots",
}

pub const primes = Paper { id: "p", title: "Primes", year: 1999, versions: ["p.v1"] }
pub const primes_with_doi = Paper { ..primes, doi: "10.5555/primes" }

pub fn put_article(caller: TestClient, paper: Paper) -> Reply {
  var form = json.object()
    .put("title", paper.title)
    .put("publication_year", paper.year)
    .put("versions", paper.versions)
  if paper.doi is some(doi) { form = form.put("doi", doi) }
  caller.put("/articles/{paper.id}", form.finish())
}

// Returns the website, once it has put `knots` and `primes`.
pub fn open_website() -> TestClient {
  website = sign_in_as("website")
  for paper in [knots, primes] { expect put_article(website, paper).status() is 200 | 201 }
  website
}

pub data Click is json.Json {
  id: Text,
  session: Text = "ada",
  at: Text = "2027-01-10T12:00:00Z",
  action: Text = "download",
  version: Text = "k.v1",
  address: Text = "192.0.2.7",
}

// Its id is made from its session ID and its time.
pub fn download(at: Str, version: Str = "k.v1", session: Str = "ada") -> Click {
  Click { id: "{session}-{at}", session, at, version }
}

// Returns copies of a click, which differ only in a number after the id.
pub fn crawl(click: Click, count: Size) -> List<Click> {
  List.filled_by(count, n => Click { ..click, id: "{click.id}-{n}" })
}

pub fn post_events(website: TestClient, clicks: [Click]) -> Reply {
  website.post("/events", json.object().put("events", clicks).finish())
}

// Posts any number of events, which all have to be new.
pub fn record(clicks: [Click]) {
  for batch in clicks.chunks(1_000) {
    expect post_events(admin(), batch).int_at("recorded") == batch.size
  }
}
