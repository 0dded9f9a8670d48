import tasks
import server/scenarios
import ./scenes { add_library, add_range, admin, range_form, with_server }

with scenarios

test "a range can pass to another library only once the first one's hold has ended" {
  with_server(() => {
    (eth, _) = (add_library("eth"), add_library("mit"))
    id = add_range("eth", "192.0.2.0/24", "2026-01-01").text_at("id")
    refused = add_range("mit", "192.0.2.128/25", "2027-01-16")
    expect refused.status() == 409
    expect refused.text_at("library") == "eth" and refused.text_at("range.id") == id

    ended = range_form("192.0.2.0/24", "2026-01-01", "2027-01-15")
    expect eth.put("/libraries/eth/ranges/{id}", ended).status() == 403
    expect admin().put("/libraries/mit/ranges/{id}", ended).status() == 404
    expect admin().put("/libraries/eth/ranges/{id}", ended).status() == 200
    expect add_range("mit", "192.0.2.128/25", "2027-01-16").status() == 201

    extended = range_form("192.0.2.0/24", "2026-01-01", "2027-01-16")
    expect admin().put("/libraries/eth/ranges/{id}", extended).status() == 409
    expect eth.get("/libraries/eth/ranges").json_at("ranges")
      == `[{"id":"ID","addresses":"192.0.2.0-192.0.2.255","from":"2026-01-01","through":"2027-01-15"}]`.replace(
        "ID",
        id,
      )

    expect admin().delete("/libraries/mit/ranges/{id}").status() == 404
    expect admin().delete("/libraries/eth/ranges/{id}").status() == 204
    expect eth.get("/libraries/eth/ranges").int_at("ranges.size") == 0
  })
}

test "a range needs a library, addresses and dates in order" {
  with_server(() => {
    _ = add_library("eth")
    expect add_range("mit", "192.0.2.0/24", "2027-01-01").status() == 404
    expect add_range("eth", "campus", "2027-01-01").text_at("field") == "addresses"
    expect add_range("eth", "192.0.2.0/24", "2027-02-30").text_at("field") == "from"
    expect add_range("eth", "192.0.2.0/24", "2027-01-02", "2027-01-01").text_at("field")
      == "through"
    expect add_range("eth", "192.0.2.0/24", "2027-01-02", "2027-01-02").status() == 201
  })
}

test "when two libraries are given a range at once, only one gets it" {
  with_server(() => {
    ids = ["eth", "mit"]
    for id in ids { _ = add_library(id) }
    replies = simulate(
      only: [],
      () => tasks.map_index(2, i => add_range(ids[i], "192.0.2.0/24", "2027-01-01")),
    )
    expect replies.map(reply => reply.status()).sorted() == [201, 409]
  })
}
