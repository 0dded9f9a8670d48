// Compares the whole server with a slow model, which is written from README.md's rules and calls
// none of the server's code. Its few sessions, times and addresses sit on the rules' edges.
import random
import time
import server/scenarios
import ./scenes {
  Click, add_library, add_range, admin, counts, open_journal, post_events, with_server,
}

type Session = ada | ada2 | emmy
type Kind = abstract_view | download | refusal

table Version     | id: Str     | article: Str? {
  knots           | "knots.v1"  | "knots"
  corrected_knots | "knots.v2"  | "knots"
  primes          | "primes.v1" | "primes"
  draft           | "draft"     | none
}

// Seconds from the midnight between January and February.
table When      | second: Int {
  day_before    | -86_401
  before_window | -31
  in_window     | -30
  last_second   | -1
  midnight      | 0
  just_after    | 30
  hour_after    | 3_600
}

// The shared address passes from ETH to MIT a day before January ends.
table Place  | address: Str {
  eth_campus | "2001:db8::1"
  passed_on  | "192.0.2.255"
  home       | "192.0.3.0"
}

data Act { session: Session, kind: Kind, version: Version, when: When, place: Place }

// A burst alone is just short of a crawler's, so the events around it decide.
type Step = once(Act) | resent(Act) | burst(Act)
type Steps = List<Step> where it.size <= 24

fn library_of(act: Act) -> Str {
  match act.place {
    :eth_campus => "eth"
    :passed_on => if act.when is :day_before { "eth" } else { "mit" }
    :home => "nobody"
  }
}

fn month_of(act: Act) -> Str {
  if act.when.second < 0 { "2027-01" } else { "2027-02" }
}

// Returns each act's fate: a reason for excluding it, "read" if it's a unique read, or its kind.
fn fates(acts: [Act]) -> List<Text> {
  crawlers = acts
    .filter(
      first => acts.count(act => {
        act.session == first.session and 0 <= act.when.second - first.when.second <= 60
      }) > 40
    )
    .map(act => act.session)

  List.filled_by(acts.size, index => {
    act = acts[index]
    if crawlers.has(act.session) { return "crawler" }

    var is_repeat = false, was_read = false
    for other_index, other in acts {
      is_earlier = (other.when.second, other_index) < (act.when.second, index)
      if other.session != act.session or other.kind != act.kind or not is_earlier { continue }
      if other.version == act.version and act.when.second - other.when.second <= 30 {
        is_repeat = true
      }

      if other.version.article == act.version.article { was_read = true }
    }

    if is_repeat { return "double_click" }
    if act.version.article is none { return "unknown_version" }
    if act.kind is :download and not was_read { "read" } else { act.kind.name }
  })
}

fn counted(judged: [(Act, Text)]) -> Text {
  fates_of = judged.map(((_, fate)) => fate)
  reads = fates_of.count(fate => fate == "read")
  counts(
    fates_of.count(fate => fate == "abstract_view"),
    fates_of.count(fate => fate == "download") + reads,
    reads,
    fates_of.count(fate => fate == "refusal"),
  )
}

fn check_report(path: Str, judged: [(Act, Text)]) {
  report = admin().get(path)
  expect report.int_at("events") == judged.size
  expect report.json_at("counted") == counted(judged)
  for reason in ["crawler", "double_click", "unknown_version"] {
    expect report.int_at("excluded.{reason}") == judged.count(((_, fate)) => fate == reason)
  }

  var row = 0
  for article in ["knots", "primes"] {
    expected = counted(judged.filter(((act, _)) => act.version.article == some(article)))
    if expected == counts(0, 0, 0, 0) { continue }
    expect report.text_at("articles.{row}.id") == article
    expect report.json_at("articles.{row}.counted") == expected
    row += 1
  }

  expect report.int_at("articles.size") == row
}

// Ids rise with `number`, since they settle which of two events at one time is the earlier.
fn click(act: Act, number: Int) -> Click {
  midnight = time.parse("2027-02-01T00:00:00Z") else panic("that's a time")
  Click {
    id: number.zero_pad(4),
    session: act.session.name,
    at: time.format(midnight + 1s * act.when.second),
    action: act.kind.name,
    version: act.version.id,
    address: act.place.address,
  }
}

fn compare_with_model(steps: [Step]) {
  with_server(() => {
    website = open_journal()
    for id in ["eth", "mit"] { _ = add_library(id) }
    _ = add_range("eth", "2001:db8::/32", "2020-01-01")
    _ = add_range("eth", "192.0.2.0/24", "2020-01-01", "2027-01-30")
    _ = add_range("mit", "192.0.2.0/24", "2027-01-31")

    var acts = List<Act>()
    for step in steps {
      (act, count, sends) = match step {
        :once(act) => (act, 1, 1)
        :resent(act) => (act, 1, 2)
        :burst(act) => (act, 39, 1)
      }

      clicks = List.filled_by(count, n => click(act, acts.size + n))
      for _ in 0..sends { expect post_events(website, clicks).status() == 200 }
      acts.grow_by(count, act)
    }

    all_fates = fates(acts)
    judged = List.filled_by(acts.size, n => (acts[n], all_fates[n]))
    check_report("/totals", judged)
    for month in ["2027-01", "2027-02"] {
      in_month = judged.filter(((act, _)) => month_of(act) == month)
      check_report("/totals?from={month}&through={month}", in_month)
      for id in ["eth", "mit"] {
        check_report(
          "/libraries/{id}/reports/{month}",
          in_month.filter(((act, _)) => library_of(act) == id),
        )
      }
    }
  })
}

test "every report agrees with a plain model" (steps: Steps) with scenarios {
  set_time_limit(5m)
  compare_with_model(steps)
}

// A quick run gives the test above only a few short inputs. These are long enough to collide.
test "a busy journal's reports agree with a plain model" with scenarios {
  var rng = random.new(each(1, 2, 3))
  steps = List.filled_by(100, n => {
    act = Act {
      session: Session.all[rng.below(Session.all.size)],
      kind: Kind.all[rng.below(Kind.all.size)],
      version: Version.all[rng.below(Version.all.size)],
      when: When.all[rng.below(When.all.size)],
      place: Place.all[rng.below(Place.all.size)],
    }

    if n == 50 { Step.burst(act) } else { Step.once(act) }
  })

  compare_with_model(steps)
}
