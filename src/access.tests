// Tests of callers who try what they shouldn't. privacy.tests looks for subtler leaks.
import server/access_test { Customer }
import server/request_search
import server/scenarios
import ./journals { first_quarter, issue, q1, with_use }
import ./scenes {
  Click, add_library, add_range, admin, client, issue_key, open_website, post_events, sign_in_as,
  with_server,
}

with scenarios

test "a librarian sees only their own library" {
  with_server(() => {
    (eth, _) = (add_library("eth"), add_library("mit"))
    expect eth.get("/libraries/eth").text_at("name") == "eth library"
    for path in ["/libraries/mit", "/libraries/nowhere", "/libraries", "/keys"] {
      expect eth.get(path).status() == 403
    }

    for role in ["editor", "website"] {
      expect sign_in_as(role).get("/libraries/eth").status() == 403
    }

    expect admin().get("/libraries").int_at("libraries.size") == 2
    expect admin().get("/libraries/nowhere").status() == 404
  })
}

test "no other role can use a library's renewal report or statements, or tell which exist" {
  with_use(journal => {
    _ = issue(journal.eth)
    for outsider in [journal.mit, journal.website, sign_in_as("editor")] {
      for path in [first_quarter, "/libraries/eth/statements"] {
        expect outsider.get(path).status() == 403
      }

      for path in [q1, "/libraries/eth/statements/q2"] {
        replies = [outsider.get(path), outsider.get("{path}/changes"), issue(outsider, path)]
        expect replies.all(reply => reply.status() == 403)
      }
    }
  })
}

// A customer is a library, with a range and one read of an article that everyone knows of.
fn set_up_customer(name: Str) -> Customer {
  (librarian, website) = (add_library(name), open_website())
  network = "10.{admin().get("/libraries").int_at("libraries.size")}.0"
  _ = add_range(name, "{network}.0/24", "2027-01-01")
  _ = post_events(website, [Click { id: "{name}-event", session: name, address: "{network}.1" }])
  expect librarian.get("/libraries/{name}/reports/2027-01").int_at("events") == 1
  _ = librarian.get("/libraries/{name}/usage?from=2027-01&through=2027-02")
  statement = "/libraries/{name}/statements/{name}-renewal"
  expect issue(librarian, statement, "2027-01", "2027-02").status() == 201
  _ = website.get("/events/{name}-event")
  _ = website.get("/events?id={name}-event")
  _ = admin().get("/totals?from=2027-01&through=2027-01")
  _ = issue_key("editor")

  spare = issue_key("librarian", name)
  revoke = admin().new_request("DELETE", "/keys/{spare.text_at("id")}", "")
  Customer {
    people: [librarian],
    staff: [admin()],
    staff_only: [
      "/keys/*",
      "/events/*",
      "/totals",
      "GET /libraries",
      "PUT /libraries/:library",
      "PUT POST DELETE /libraries/:library/ranges/*",
      "PUT DELETE /articles/*",
    ],
    leavers: [(client("{name} spare", spare.text_at("token")), revoke)],
  }
}

test "each route keeps libraries apart" {
  set_time_limit(5m)
  access_test.run(with_server, set_up_customer, [:shared("GET /articles/*")])
}

// Who may call each route besides an admin, as README.md has it. A route that isn't listed is for
// admins alone.
fn roles_for(route: Str) -> List<Text> {
  match route {
    "GET /healthz" | "GET /articles" | "GET /articles/:article" => [
      "website", "editor", "librarian", "other librarian",
    ]
    "POST /events" | "GET /events" | "GET /events/:id*" => ["website"]
    "PUT /articles/:article" | "DELETE /articles/:article" => ["website"]
    "GET /totals" => ["editor"]
    "GET /libraries/:library" | "GET /libraries/:library/ranges" => ["librarian"]
    "GET /libraries/:library/reports/:month" | "GET /libraries/:library/usage" => ["librarian"]
    "GET /libraries/:library/statements/:id/changes" => ["librarian"]
    "GET /libraries/:library/statements" => ["librarian"]
    "GET /libraries/:library/statements/:id" | "PUT /libraries/:library/statements/:id" => [
      "librarian",
    ]
    else => []
  }
}

test "each route admits just the roles that it's for" {
  with_server(() => {
    callers = [
      ("website", sign_in_as("website")),
      ("editor", sign_in_as("editor")),
      ("librarian", add_library("eth")),
      ("other librarian", add_library("mit")),
    ]

    for (method, pattern) in scenarios.served_routes() {
      route = "{method} {pattern}"
      path = scenarios.fill_in_path(pattern, ["eth"])[0]
      var admitted = List<Text>()
      for (role, caller) in callers {
        reply = scenarios.send_unlogged(caller.new_request(method, path, ""))
        if reply.status() != 403 { admitted.push(role) }
      }

      expect (route, admitted) == (route, roles_for(route))
    }
  })
}

test "no sequence of requests breaks a rule or causes a panic" (seed: request_search.Seed) {
  set_time_limit(5m)
  request_search.run(with_server, seed, set_up_customer)
}
