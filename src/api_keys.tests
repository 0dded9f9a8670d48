import server/scenarios
import ./scenes { add_library, admin, client, issue_key, with_server }

with scenarios

test "a key names a registered library if it's a librarian's, and otherwise none" {
  with_server(() => {
    _ = add_library("eth")
    for refused in [
      issue_key("librarian"),
      issue_key("librarian", "mit"),
      issue_key("editor", "eth"),
    ] {
      expect refused.status() == 400 and refused.text_at("field") == "library"
    }

    expect admin().get("/keys").int_at("keys.size") == 1
  })
}

test "a token is never stored, and stops working when its key is revoked" {
  with_server(() => {
    _ = add_library("eth")
    key = issue_key("librarian", "eth")
    leaver = client("leaver", key.text_at("token"))
    expect leaver.get("/libraries/eth").status() == 200
    expect scenarios.count_writes_containing(key.text_at("token")) == 0

    expect admin().delete("/keys/{key.text_at("id")}").status() == 204
    expect leaver.get("/libraries/eth").status() == 401
    expect admin().delete("/keys/{key.text_at("id")}").status() == 404
  })
}

test "a key outlasts the admin's token that issued it, and is listed without its own" {
  with_server(() => {
    librarian = add_library("eth")
    id = admin().get("/keys").text_at("keys.0.id")
    scenarios.start(["ADMIN_TOKENS=root:another-token-for-the-admin"])
    expect librarian.get("/libraries/eth").status() == 200
    expect admin().get("/keys").status() == 401

    listed = client("root", "another-token-for-the-admin").get("/keys")
    expect listed.body
      == `{"keys":[{"id":"` + id + `","label":"eth librarian","role":"librarian","library":"eth"}]}`
  })
}
