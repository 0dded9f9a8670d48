// Compares the whole server with the slow model in model.tests.
import json
import random
import time
import server/scenarios { Reply, TestClient }
import ./journals { issue }
import ./model {
  Act, Article, Day, Doi, Edition, Fate, Hold, Issued, Kind, Library, Model, Network, Place, Posted,
  Session, Version, When,
}
import ./replies { counts, dois }
import ./scenes {
  Click, Paper, add_library, admin, post_events, put_article, range_form, sign_in_as, with_server,
}

with scenarios

// A burst or a trawl alone is just short of a crawler's, so the events around it decide. A trawl
// is 500 events in the 24 hours up to its time. A u8 picks one of the ranges that there are.
type Step =
  | once(Act)
  | resent(Act)
  | burst(Act)
  | trawl(Act)
  | add_range(Hold)
  | correct_range(u8, Hold)
  | remove_range(u8)
  | publish(Article, Edition)
  | withdraw(Article)
  | issue(Library)
  | check

// Trawls are few, since they're slow to model.
type Steps = List<Step> where it.size <= 24 and it.count(step => step is :trawl(_)) <= 2

fn counted(judged: [(Posted, Fate)]) -> Text {
  kinds = judged
    .filter(((_, fate)) => fate is :unique_read | :other_use)
    .map(((event, _)) => event.act.kind)
  counts(
    kinds.count(kind => kind is :abstract_view),
    kinds.count(kind => kind is :download),
    judged.count(((_, fate)) => fate is :unique_read),
    kinds.count(kind => kind is :refusal),
  )
}

// `row` is the path to the figures in the reply, such as "months.0.".
fn check_figures(report: Reply, row: Str, judged: [(Posted, Fate)]) {
  expect report.int_at("{row}events") == judged.size
  expect report.json_at("{row}counted") == counted(judged)
  for reason in [Fate.crawler, :double_click, :unknown_version] {
    expect report.int_at("{row}excluded.{reason.name}")
      == judged.count(((_, fate)) => fate == reason)
  }
}

fn text_of(doi: Doi?) -> Text? { doi.map(it => "{it.text}") }

fn check_report(path: Str, model: Model, judged: [(Posted, Fate)]) {
  report = admin().get(path)
  check_figures(report, "", judged)
  var row = 0
  for article in Article.all {
    expected = counted(judged.filter(((event, _)) => model.article_of(event) == article))
    if expected == counts(0, 0, 0, 0) { continue }
    expect report.text_at("articles.{row}.id") == article.name
    expect report.text_at("articles.{row}.title") == "On {article.name}"
    expect report.int_at("articles.{row}.publication_year") == model.catalog[article].year
    expect dois(report)[row] == text_of(model.catalog[article].doi)
    expect report.json_at("articles.{row}.counted") == expected
    row += 1
  }

  expect report.int_at("articles.size") == row
}

fn check_totals(path: Str, model: Model, judged: [(Posted, Fate)]) {
  check_report(path, model, judged)
  totals = admin().get(path)
  var row = 0
  for year in [2025, 2026] {
    expected = counted(
      judged.filter(
        ((event, _)) => model.article_of(event) is some(article)
          and model.catalog[article].year == year
      )
    )
    if expected == counts(0, 0, 0, 0) { continue }
    expect totals.int_at("publication_years.{row}.publication_year") == year
    expect totals.json_at("publication_years.{row}.counted") == expected
    row += 1
  }

  expect totals.int_at("publication_years.size") == row
}

fn renewal_path(library: Library) -> Text {
  "/libraries/{library.name}/usage?from=2026-12&through=2027-02"
}

fn check_renewal_report(path: Str, library: Library, model: Model, judged: [(Posted, Fate)]) {
  own = judged.filter(((event, _)) => model.library_of(event) == library)
  check_totals(path, model, own)

  report = admin().get(path)
  expect report.int_at("months.size") == 3
  for row, month in ["2026-12", "2027-01", "2027-02"] {
    expect report.text_at("months.{row}.month") == month
    check_figures(report, "months.{row}.", own.filter(((event, _)) => event.month() == month))
  }
}

const count_names: List<Text> = [
  "counted.abstract_views", "counted.downloads", "counted.unique_reads", "counted.refusals",
]

const other_names: List<Text> = [
  "events", "excluded.crawler", "excluded.double_click", "excluded.unknown_version",
]

// Returns each figure in a report under its row's key and its name. The whole period's key is "".
fn figures(report: Reply) -> Map<(Text, Text), Int> {
  var found = Map<(Text, Text), Int>()
  for name in count_names + other_names { found[("", name)] = report.int_at(name) }
  for (list, key) in [
    ("months", "month"),
    ("publication_years", "publication_year"),
    ("articles", "id"),
  ] {
    for row in 0..report.int_at("{list}.size") {
      for name in if list == "months" { count_names + other_names } else { count_names } {
        place: (Text, Text) = (report.text_at("{list}.{row}.{key}"), name)
        expect not found.has(place)
        found[place] = report.int_at("{list}.{row}.{name}")
      }
    }
  }

  found
}

// The statement was compared with the model when it was issued, and today's report just now.
fn check_statement(model: Model, statement: Issued, judged: [(Posted, Fate)]) {
  (saved, changes) = (admin().get(statement.path), admin().get("{statement.path}/changes"))
  expect saved.body == statement.body
  for row, doi in dois(changes) {
    article = Article.from_name(changes.text_at("articles.{row}.id")) else panic("not an article")
    edition = model.edition_since(statement, article, judged)
    expect changes.int_at("articles.{row}.publication_year") == edition.year
    expect doi == text_of(edition.doi)
  }

  (then, change, now) =
    (figures(saved), figures(changes), figures(admin().get(renewal_path(statement.library))))
  for place in then.keys() + change.keys() + now.keys() {
    expect (then.get(place) else 0) + (change.get(place) else 0) == (now.get(place) else 0)
  }

  expect changes.json_at("changed") == "{change.any((_, figure) => figure != 0)}"
  for (row, _), _ in change {
    expect row == "" or change.any((place, figure) => place.0 == row and figure != 0)
  }
}

fn expected_explanation(model: Model, event: Posted, fate: Fate) -> Text {
  if fate is not :unique_read | :other_use {
    return json.object().put("status", "excluded").put("reason", fate.name).finish()
  }

  var reply = json.object()
    .put("status", "counted")
    .put("article", model.article_of(event)?.name else panic("a counted event has an article"))
    .put("is_unique_read", fate is :unique_read)
  if model.library_of(event) is some(library) { reply = reply.put("library", library.name) }
  reply.finish()
}

fn check_every_reply(model: Model) {
  judged = model.fates()
  check_totals("/totals", model, judged)
  for library in Library.all {
    check_renewal_report(renewal_path(library), library, model, judged)
  }

  for statement in model.statements { check_statement(model, statement, judged) }
  for month in ["2027-01", "2027-02"] {
    in_month = judged.filter(((event, _)) => event.month() == month)
    check_totals("/totals?from={month}&through={month}", model, in_month)
    for library in Library.all {
      own = in_month.filter(((event, _)) => model.library_of(event) == library)
      check_report("/libraries/{library.name}/reports/{month}", model, own)
    }
  }

  // Of a burst or a trawl, the first two events stand for the rest.
  for (event, fate) in judged {
    if event.id.ends_with("-000") or event.id.ends_with("-001") {
      expect admin().get("/events/{event.id}").body == expected_explanation(model, event, fate)
    }
  }
}

fn click(event: Posted) -> Click {
  midnight = time.parse("2027-02-01T00:00:00Z") else panic("that's a time")
  Click {
    id: event.id,
    session: event.act.session.id,
    at: "{midnight + event.at}",
    action: event.act.kind.name,
    version: event.act.version.id,
    address: event.act.place.address,
  }
}

fn post(edit model: Model, website: TestClient, act: Act, offsets: [Duration], sends: Int = 1) {
  // Ids settle which of two events at one time is the earlier, so they don't follow their arrival.
  prefix = "{model.events.size * 7 % 10}-{model.events.size}"
  events = List.filled_by(offsets.size, n => Posted {
    id: "{prefix}-{n.zero_pad(3)}",
    at: act.when.offset + offsets[n],
    act,
  })

  for _ in 0..sends {
    expect post_events(website, events.map(click)).status() == 200
  }

  model.events.append(events)
}

fn form_of(hold: Hold) -> Text {
  range_form(hold.network.addresses, hold.from.date, hold.through?.date)
}

fn pick_range(model: Model, pick: u8) -> Text? {
  if model.holds.is_empty() { none } else { model.holds.keys()[pick % model.holds.size] }
}

fn take_step(edit model: Model, website: TestClient, step: Step) {
  match step {
    :once(act) => post(edit model, website, act, [0s])
    :resent(act) => post(edit model, website, act, [0s], sends: 2)
    :burst(act) => post(edit model, website, act, List.filled(39, 0s))
    :trawl(act) => post(edit model, website, act, List.filled_by(500, n => 172s * n - 24h))
    :add_range(hold) => {
      reply = admin().post("/libraries/{hold.library.name}/ranges", form_of(hold))
      expect reply.status() == (model.range_refusal("", hold) else 201)
      if reply.status() == 201 { model.holds[reply.text_at("id")] = hold }
    }
    :correct_range(pick, hold) => if pick_range(model, pick) is some(id) {
      status = admin().put("/libraries/{hold.library.name}/ranges/{id}", form_of(hold)).status()
      expect status == (model.range_refusal(id, hold) else 200)
      if status == 200 { model.holds[id] = hold }
    }
    :remove_range(pick) => if pick_range(model, pick) is some(id) {
      expect admin().delete("/libraries/{model.holds[id].library.name}/ranges/{id}").status() == 204
      _ = model.holds.swap_remove(id)
    }
    :publish(article, edition) => {
      paper = Paper {
        id: article.name,
        title: "On {article.name}",
        year: edition.year,
        versions: edition.versions.map(version => "{version.id}"),
        doi: text_of(edition.doi),
      }

      status = put_article(website, paper).status()
      if model.takes_a_version(article, edition) {
        expect status == 409
      } else {
        expect status == if model.catalog.has(article) { 200 } else { 201 }
        model.catalog[article] = edition
      }
    }
    :withdraw(article) => {
      expect website.delete("/articles/{article.name}").status()
        == if model.catalog.has(article) { 204 } else { 404 }
      _ = model.catalog.swap_remove(article)
    }
    :issue(library) => {
      path = "/libraries/{library.name}/statements/s{model.statements.size}"
      reply = issue(admin(), path, "2026-12", "2027-02")
      expect reply.status() == 201
      check_renewal_report(path, library, model, model.fates())
      model.statements.push(Issued { library, path, body: reply.body, catalog: model.catalog })
    }
    :check => check_every_reply(model)
  }
}

// One article has been corrected, and a network passes from ETH to MIT a day before January ends.
const first_steps: List<Step> = [
  :publish(:knots, Edition { year: 2025, versions: [:knots, :corrected_knots], doi: :upper }),
  :publish(:primes, Edition { year: 2026, versions: [:primes, :primes] }),
  :add_range(Hold { library: :eth, network: :campus, from: :jan_1, through: none }),
  :add_range(Hold { library: :eth, network: :lower, from: :jan_1, through: :jan_30 }),
  :add_range(Hold { library: :mit, network: :lower, from: :jan_31, through: none }),
]

fn compare_with_model(steps: [Step]) {
  with_server(() => {
    website = sign_in_as("website")
    for library in Library.all { _ = add_library(library.name) }

    var model = Model {}
    for step in first_steps + steps { take_step(edit model, website, step) }
    check_every_reply(model)
  })
}

test "every report agrees with a plain model" (steps: Steps) {
  set_time_limit(5m)
  compare_with_model(steps)
}

test "a session's 501st event in 24 hours makes it a crawler's, as in the model" {
  act = Act {
    session: :ada,
    kind: :download,
    version: :knots,
    when: :midnight,
    place: :last_of_lower,
  }

  compare_with_model([
    :trawl(act),
    :once(Act { ..act, when: each(When.midnight, When.first_moment) }),
  ])
}

fn draw<T: Copy + Owned>(edit rng: random.Rng, choices: [T]) -> T {
  choices[rng.below(choices.size)]
}

fn draw_act(edit rng: random.Rng) -> Act {
  Act {
    session: draw(edit rng, Session.all),
    kind: draw(edit rng, Kind.all),
    version: draw(edit rng, Version.all),
    when: draw(edit rng, When.all),
    place: draw(edit rng, Place.all),
  }
}

fn draw_correction(edit rng: random.Rng) -> Step {
  (pick, article) = (u8(rng.below(256)), draw(edit rng, Article.all))
  hold = Hold {
    library: draw(edit rng, Library.all),
    network: draw(edit rng, Network.all),
    from: draw(edit rng, Day.all),
    through: Day.all.get(rng.below(2 * Day.all.size)),
  }

  versions = [draw(edit rng, Version.all), draw(edit rng, Version.all)]
  edition = Edition { year: 2025 + rng.below(2), versions, doi: Doi.all.get(pick % 4) }
  match rng.below(10) {
    0 => :remove_range(pick)
    1 => :withdraw(article)
    2 | 3 => :add_range(hold)
    4..=6 => :correct_range(pick, hold)
    else => :publish(article, edition)
  }
}

// A quick run gives the first test only a few short inputs. These are long enough to collide.
test "a busy journal's reports agree with a plain model, as its ranges and catalog are corrected" {
  set_time_limit(2m)
  var rng = random.new(each(1, 2, 3)), steps = List<Step>()
  for n in 0..100 {
    act = draw_act(edit rng)
    steps.push(if n == 50 { :burst(act) } else { :once(act) })
  }

  for round in 0..10 {
    steps.push(:check)
    if round % 3 == 0 {
      for library in Library.all { steps.push(:issue(library)) }
    }

    for _ in 0..5 { steps.push(draw_correction(edit rng)) }
    steps.push(:once(draw_act(edit rng)))
  }

  compare_with_model(steps)
}
