// The journal that the tests of DOIs start from.
import json
import server/scenarios { Reply, TestClient }
import ./renewal_scenes { download }
import ./scenes { add_library, add_range, post_events, sign_in_as, with_server }

pub data Journal { website: TestClient, eth: TestClient }

fn put(website: TestClient, id: Str, title: Str, year: Int, versions: [Text], doi: Str?) -> Reply {
  var form =
    json.object().put("title", title).put("publication_year", year).put("versions", versions)
  if doi is some(text) { form = form.put("doi", text) }
  website.put("/articles/{id}", form.finish())
}

pub fn Journal.put_knots(self, doi: Str?) -> Reply {
  put(@website, "k", "On knots", 2025, ["k.v1", "k.v2"], doi)
}

pub fn Journal.put_primes(self, doi: Str?) -> Reply {
  put(@website, "p", "Primes", 1999, ["p.v1"], doi)
}

pub fn with_journal(scene: fn(Journal)) {
  with_server(() => {
    journal = Journal { website: sign_in_as("website"), eth: add_library("eth") }
    expect add_range("eth", "192.0.2.0/24", "2010-01-01").status() == 201
    expect journal.put_knots("10.5555/Knots").status() == 201
    expect journal.put_primes(none).status() == 201
    reply = post_events(journal.website, [
      download("a", "k.v1", "02-10T09:00:00"),
      download("a", "k.v2", "02-10T09:05:00"),
      download("a", "p.v1", "02-10T09:10:00"),
    ])

    expect reply.int_at("recorded") == 3
    scene(journal)
  })
}
