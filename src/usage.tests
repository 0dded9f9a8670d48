// Compares the whole server with the slow model in model.tests.
import json
import random
import time
import server/scenarios { TestClient }
import ./model { Act, Article, Edition, Fate, Kind, Model, Place, Posted, Session, Version, When }
import ./scenes {
  Click, add_library, add_range, admin, counts, open_journal, post_events, with_server,
}

with scenarios

// A burst or a trawl alone is just short of a crawler's, so the events around it decide. A trawl
// is 500 events in the 24 hours up to its time.
type Step = once(Act) | resent(Act) | burst(Act) | trawl(Act)

// Trawls are few, since they're slow to model.
type Steps = List<Step> where it.size <= 24 and it.count(step => step is :trawl(_)) <= 2

fn counted(judged: [(Posted, Fate)]) -> Text {
  kinds = judged
    .filter(((_, fate)) => fate is :unique_read | :other_use)
    .map(((event, _)) => event.act.kind)
  counts(
    kinds.count(kind => kind is :abstract_view),
    kinds.count(kind => kind is :download),
    judged.count(((_, fate)) => fate is :unique_read),
    kinds.count(kind => kind is :refusal),
  )
}

fn check_report(path: Str, model: Model, judged: [(Posted, Fate)]) {
  report = admin().get(path)
  expect report.int_at("events") == judged.size
  expect report.json_at("counted") == counted(judged)
  for reason in [Fate.crawler, :double_click, :unknown_version] {
    expect report.int_at("excluded.{reason.name}") == judged.count(((_, fate)) => fate == reason)
  }

  var row = 0
  for article in Article.all {
    expected = counted(judged.filter(((event, _)) => model.article_of(event) == article))
    if expected == counts(0, 0, 0, 0) { continue }
    expect report.text_at("articles.{row}.id") == article.name
    expect report.text_at("articles.{row}.title") == "On {article.name}"
    expect report.int_at("articles.{row}.publication_year") == model.catalog[article].year
    expect report.json_at("articles.{row}.counted") == expected
    row += 1
  }

  expect report.int_at("articles.size") == row
}

fn check_totals(path: Str, model: Model, judged: [(Posted, Fate)]) {
  check_report(path, model, judged)
  totals = admin().get(path)
  var row = 0
  for year in [2025, 2026] {
    expected = counted(
      judged.filter(
        ((event, _)) => model.article_of(event) is some(article)
          and model.catalog[article].year == year
      )
    )
    if expected == counts(0, 0, 0, 0) { continue }
    expect totals.int_at("publication_years.{row}.publication_year") == year
    expect totals.json_at("publication_years.{row}.counted") == expected
    row += 1
  }

  expect totals.int_at("publication_years.size") == row
}

fn explanation(model: Model, event: Posted, fate: Fate) -> Text {
  if fate is not :unique_read | :other_use {
    return json.object().put("status", "excluded").put("reason", fate.name).finish()
  }

  var reply = json.object()
    .put("status", "counted")
    .put("article", model.article_of(event)?.name else panic("a counted event has an article"))
    .put("is_unique_read", fate is :unique_read)
  if model.library_of(event) is some(library) { reply = reply.put("library", library) }
  reply.finish()
}

fn check_every_reply(model: Model) {
  judged = model.fates()
  check_totals("/totals", model, judged)
  for month in ["2027-01", "2027-02"] {
    in_month = judged.filter(((event, _)) => event.month() == month)
    check_totals("/totals?from={month}&through={month}", model, in_month)
    for id in ["eth", "mit"] {
      own = in_month.filter(((event, _)) => model.library_of(event) == id)
      check_report("/libraries/{id}/reports/{month}", model, own)
    }
  }

  // Of a burst or a trawl, the first two events stand for the rest.
  for (event, fate) in judged {
    if event.id.ends_with("-000") or event.id.ends_with("-001") {
      expect admin().get("/events/{event.id}").body == explanation(model, event, fate)
    }
  }
}

fn click(event: Posted) -> Click {
  midnight = time.parse("2027-02-01T00:00:00Z") else panic("that's a time")
  Click {
    id: event.id,
    session: event.act.session.id,
    at: "{midnight + event.at}",
    action: event.act.kind.name,
    version: event.act.version.id,
    address: event.act.place.address,
  }
}

fn post(edit model: Model, website: TestClient, act: Act, offsets: [Duration], sends: Int = 1) {
  // Ids settle which of two events at one time is the earlier, so they don't follow their arrival.
  prefix = "{model.events.size * 7 % 10}-{model.events.size}"
  events = List.filled_by(offsets.size, n => Posted {
    id: "{prefix}-{n.zero_pad(3)}",
    at: act.when.offset + offsets[n],
    act,
  })

  for _ in 0..sends {
    expect post_events(website, events.map(click)).status() == 200
  }

  model.events.append(events)
}

fn compare_with_model(steps: [Step]) {
  with_server(() => {
    website = open_journal()
    for id in ["eth", "mit"] { _ = add_library(id) }
    _ = add_range("eth", "2001:db8::/32", "2020-01-01")
    _ = add_range("eth", "192.0.2.0/24", "2020-01-01", "2027-01-30")
    _ = add_range("mit", "192.0.2.0/24", "2027-01-31")

    var model = Model {
      catalog: Map.of_pairs([
        (Article.knots, Edition { year: 2025, versions: [:knots, :corrected_knots] }),
        (Article.primes, Edition { year: 2026, versions: [:primes] }),
      ]),
    }

    for step in steps {
      match step {
        :once(act) => post(edit model, website, act, [0s])
        :resent(act) => post(edit model, website, act, [0s], sends: 2)
        :burst(act) => post(edit model, website, act, List.filled(39, 0s))
        :trawl(act) => post(edit model, website, act, List.filled_by(500, n => 172s * n - 24h))
      }
    }

    check_every_reply(model)
  })
}

test "every report agrees with a plain model" (steps: Steps) {
  set_time_limit(5m)
  compare_with_model(steps)
}

test "a session's 501st event in 24 hours makes it a crawler's, as in the model" {
  act = Act { session: :ada, kind: :download, version: :knots, when: :midnight, place: :passed_on }
  compare_with_model([
    :trawl(act),
    :once(Act { ..act, when: each(When.midnight, When.first_moment) }),
  ])
}

// A quick run gives the first test only a few short inputs. These are long enough to collide.
test "a busy journal's reports agree with a plain model" {
  var rng = random.new(each(1, 2, 3))
  steps = List.filled_by(100, n => {
    act = Act {
      session: Session.all[rng.below(Session.all.size)],
      kind: Kind.all[rng.below(Kind.all.size)],
      version: Version.all[rng.below(Version.all.size)],
      when: When.all[rng.below(When.all.size)],
      place: Place.all[rng.below(Place.all.size)],
    }

    if n == 50 { Step.burst(act) } else { Step.once(act) }
  })

  compare_with_model(steps)
}
