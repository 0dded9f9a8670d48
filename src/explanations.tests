import server/scenarios
import ./replies { counts }
import ./scenes {
  Click, add_library, add_range, admin, knots, open_website, post_events, put_article, sign_in_as,
  with_server,
}

with scenarios

test "the website can ask what became of an event" {
  with_server(() => {
    (website, eth) = (sign_in_as("website"), add_library("eth"))
    _ = add_range("eth", "192.0.2.0/24", "2027-01-01")
    _ = post_events(website, [
      Click { id: "web/1" },
      Click { id: "again", at: "2027-01-10T12:00:02Z" },
      Click { id: "at-home", at: "2027-01-10T20:00:00Z", address: "203.0.113.1" },
    ])

    expect website.get("/events/web%2F1").body == `{"status":"excluded","reason":"unknown_version"}`
    _ = put_article(website, knots)
    expect website.get("/events/web%2F1").body
      == `{"status":"counted","article":"k","is_unique_read":true,"library":"eth"}`
    expect website.get("/events/again").body == `{"status":"excluded","reason":"double_click"}`
    expect website.get("/events/at-home").body
      == `{"status":"counted","article":"k","is_unique_read":false}`

    expect website.get("/events/never-sent").status() == 404
    expect eth.get("/events/again").status() == 403
  })
}

test "an event whose id can't be in a path is still counted and explained" {
  with_server(() => {
    website = open_website()
    (id, escaped) = each(("..", "%2E%2E"), ("a/./b", "a%2F.%2Fb"), ("a\n", "a%0A"))
    expect post_events(website, [Click { id }]).int_at("recorded") == 1
    expect admin().get("/totals").json_at("counted") == counts(0, 1, 1, 0)
    expect website.get("/events/{escaped}").text_at("error") == "odd_path"
    expect website.get("/events?id={escaped}").body
      == `{"status":"counted","article":"k","is_unique_read":true}`
  })
}

fn expect_a_stated_reason(id: Str) {
  with_server(() => {
    website = open_website()
    expect post_events(website, [Click { id, version: "draft" }]).int_at("recorded") == 1
    expect website.get("/events?id={id.percent_encode()}").body
      == `{"status":"excluded","reason":"unknown_version"}`
  })
}

test "every event that's accepted can be explained" (id: WebsiteId) {
  set_time_limit(2m)
  expect_a_stated_reason(id)
}

test "an event can be explained even if its id means something in a URL" {
  expect_a_stated_reason(
    each(".", "..;", `a\..\b`, "\0", " ", "a+b", "a&id=b#c", "%2F", "é".repeat(128))
  )
}
