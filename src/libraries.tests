import server/scenarios { anonymous, kill, start }
import ./scenes { admin, client, with_server }

with scenarios

test "only an admin registers a library, and it survives a crash" {
  with_server(() => {
    expect anonymous().put("/libraries/eth", `{"name":"ETH"}`).status() == 401
    expect client("eve", "a-guess").put("/libraries/eth", `{"name":"ETH"}`).status() == 401
    expect admin().put("/libraries/eth", `{"name":""}`).status() == 400
    expect admin().put("/libraries/eth", `{"name":"ETH"}`).status() == 201
    kill()
    start([])
    expect admin().put("/libraries/eth", `{"name":"ETH Zürich"}`).status() == 200
  })
}
