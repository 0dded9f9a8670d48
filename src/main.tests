// These tests run the real server on a simulated network, disk and clock.
import server/scenarios { TestClient, anonymous, as_user, kill, start }

with scenarios

const admin_token = "an-admin-token-for-the-tests"

fn with_server(scene: fn()) {
  scenarios.run(main, settings: ["ADMIN_TOKENS=root:{admin_token}"], scene)
}

fn client(name: Str, token: Str) -> TestClient {
  as_user(name).with_header("authorization", "Bearer {token}")
}

fn admin() -> TestClient { client("root", admin_token) }

test "only an admin registers a library, and it survives a crash" {
  with_server(() => {
    expect anonymous().put("/libraries/eth", `{"name":"ETH"}`).status() == 401
    expect client("eve", "a-guess").put("/libraries/eth", `{"name":"ETH"}`).status() == 401
    expect admin().put("/libraries/eth", `{"name":""}`).status() == 400
    expect admin().put("/libraries/eth", `{"name":"ETH"}`).status() == 201
    kill()
    start([])
    expect admin().put("/libraries/eth", `{"name":"ETH Zürich"}`).status() == 200
  })
}
