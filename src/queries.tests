import keys
import server/scenarios { Reply, anonymous }
import ./scenes { hire, new_account, open_hotel, with_server }

with scenarios, Keys, keys.KeyChecks = scenes.server_keys()

fn expect_unknown(reply: Reply, name: Str) {
  expect reply.status() == 400
  expect reply.text_at("code") == "unknown_name" and reply.text_at("field") == name
}

test "a query name that isn't taken is refused as in a body, once the caller has been checked" {
  with_server(() => {
    inn = open_hotel("ann")
    for (path, name) in [
      ("{inn.path}/pace?customer_type=group", "customer_type"),
      ("{inn.path}/pace?limit=1", "limit"),
      ("{inn.path}/nights/2027-01-27?as_of=2027-01-01", "as_of"),
      ("/comparison?customer_type=group", "customer_type"),
      ("{inn.path}/stays?ref=R1", "ref"),
      ("/hotels?x=1", "x"),
    ] {
      expect_unknown(inn.owner.get(path), name)
    }

    expect inn.owner.get("/hotels?x=1").body == inn.owner.patch(inn.path, `{"x":1}`).body

    by_type = "{inn.path}/pace?customer_type=group"
    expect hire(inn, "cy", "clerk").client.get(by_type).status() == 403
    expect new_account("bo").client.get(by_type).status() == 404
    expect anonymous().get(by_type).status() == 401

    for path in ["{inn.path}/stays?reference=R1&limit=1", "/comparison?nights=3&limit=1"] {
      expect inn.owner.get(path).status() == 200
    }
  })
}
