import keys
import server/scenarios { anonymous }
import ./scenes { new_account, admin, with_server }

with scenarios, Keys, keys.KeyChecks = scenes.server_keys()

test "only the admin hands out tokens, and a new token ends the last one" {
  with_server(() => {
    ann = new_account("ann")
    path = "/accounts/{ann.id}/token"
    expect anonymous().post(path, "").status() == 401
    expect ann.client.post(path, "").status() == 403
    expect ann.client.post("/accounts", `{"name":"bo"}`).status() == 403

    expect admin().post(path, "").status() == 201
    expect ann.client.post(path, "").status() == 401
    expect admin().post("/accounts/1/token", "").status() == 404
  })
}
