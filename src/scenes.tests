// Steps for the tests that run the real server.
import json
import server/scenarios { Reply, TestClient, as_user }
import ./main

const admin_token = "an-admin-token-for-the-tests"

pub fn with_server(scene: fn()) {
  scenarios.run(main.main, settings: ["ADMIN_TOKENS=root:{admin_token}"], scene)
}

pub fn client(name: Str, token: Str) -> TestClient {
  as_user(name).with_header("authorization", "Bearer {token}")
}

pub fn admin() -> TestClient { client("root", admin_token) }

pub fn issue_key(role: Str, library: Str? = none) -> Reply {
  var form = json.object().put("label", "{library else "journal"} {role}").put("role", role)
  if library is some(id) { form = form.put("library", id) }
  admin().post("/keys", form.finish())
}

pub fn sign_in_as(role: Str, library: Str? = none) -> TestClient {
  client("{library else "journal"} {role}", issue_key(role, library).text_at("token"))
}

// Registers a library, and returns its librarian.
pub fn add_library(id: Str) -> TestClient {
  expect admin().put("/libraries/{id}", json.object().put("name", "{id} library").finish()).status()
    == 201
  sign_in_as("librarian", id)
}

pub fn range_form(addresses: Str, from: Str, through: Str? = none) -> Text {
  var form = json.object().put("addresses", addresses).put("from", from)
  if through is some(last) { form = form.put("through", last) }
  form.finish()
}

pub fn add_range(library: Str, addresses: Str, from: Str, through: Str? = none) -> Reply {
  admin().post("/libraries/{library}/ranges", range_form(addresses, from, through))
}

pub fn save_article(
  website: TestClient,
  id: Str,
  year: Int,
  versions: [Text],
  doi: Str? = none,
) -> Reply {
  var form =
    json.object().put("title", "On {id}").put("publication_year", year).put("versions", versions)
  if doi is some(text) { form = form.put("doi", text) }
  website.put("/articles/{id}", form.finish())
}

pub data Click is json.Json {
  id: Text,
  session: Text = "ada",
  at: Text = "2027-01-10T12:00:00Z",
  action: Text = "download",
  version: Text = "knots.v1",
  address: Text = "192.0.2.7",
}

pub fn post_events(website: TestClient, clicks: [Click]) -> Reply {
  website.post("/events", json.object().put("events", clicks).finish())
}

// Returns the website of a journal with two articles, one of which has been corrected.
pub fn open_journal() -> TestClient {
  website = sign_in_as("website")
  _ = save_article(website, "knots", 2025, ["knots.v1", "knots.v2"])
  _ = save_article(website, "primes", 2026, ["primes.v1"])
  website
}
