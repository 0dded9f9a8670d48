// The journal that the tests of DOIs start from.
import server/scenarios { TestClient }
import ./renewal_scenes { download }
import ./scenes {
  Paper, add_library, add_range, knots, post_events, primes, put_article, sign_in_as, with_server,
}

pub data Journal { website: TestClient, eth: TestClient }

pub fn with_journal(scene: fn(Journal)) {
  with_server(() => {
    journal = Journal { website: sign_in_as("website"), eth: add_library("eth") }
    expect add_range("eth", "192.0.2.0/24", "2010-01-01").status() == 201
    expect put_article(journal.website, Paper { ..knots, doi: "10.5555/Knots" }).status() == 201
    expect put_article(journal.website, primes).status() == 201
    reply = post_events(journal.website, [
      download("a", "k.v1", "02-10T09:00:00"),
      download("a", "k.v2", "02-10T09:05:00"),
      download("a", "p.v1", "02-10T09:10:00"),
    ])

    expect reply.int_at("recorded") == 3
    scene(journal)
  })
}
