import keys
import server/access_test { Customer }
import server/request_search
import server/scenarios
import ./scenes { Inn, hire, open_hotel, with_server }

with scenarios, Keys, keys.KeyChecks = scenes.server_keys()

fn set_up_hotel(name: Str) -> Customer {
  // The founder is the one who leaves. The test repeats the owner's writes after a removal, so it
  // would give anyone else their role back.
  founded = open_hotel("{name} founder")
  owner = hire(founded, name, "owner")
  inn = Inn { path: founded.path, owner: owner.client, owner_id: owner.id }
  manager = hire(inn, "{name} manager", "manager").client
  clerk = hire(inn, "{name} clerk", "clerk").client

  // Without a removal to copy, the test would have the founder remove the owner.
  _ = inn.owner.delete("{inn.path}/members/{hire(inn, "{name} temp", "clerk").id}")
  _ = inn.owner.patch(inn.path, `{"rooms":11}`)

  stay = scenes.book(inn, "{name}-1", "2027-03-01", "2027-03-03", "2027-02-01")
  _ = inn.owner.post("{stay}/changes", `{"rate":120}`)
  _ = inn.owner.post("{stay}/cancellation", `{}`)
  _ = inn.owner.post("{stay}/reinstatement", `{"reinstated_on":"2027-03-01"}`)

  outage = scenes.take_out(inn, 1, "2027-03-01", "2027-03-05").int_at("id")
  _ = inn.owner.patch("{inn.path}/outages/{outage}", json.object().put("reason", name).finish())
  _ = inn.owner.get("{inn.path}/nights/2027-03-01?max_lead_days=1")
  _ = inn.owner.get("{inn.path}/pace?as_of=2027-03-01&from=2027-03-01&nights=2")
  _ = inn.owner.get("/comparison?as_of=2027-03-01&from=2027-03-01&nights=2")

  Customer {
    people: [inn.owner, manager, clerk],
    refused: [
      (manager, "PATCH /hotels/:hotel"),
      (manager, "/hotels/:hotel/members/*"),
      (clerk, "PATCH /hotels/:hotel"),
      (clerk, "/hotels/:hotel/members/*"),
      (clerk, "/hotels/:hotel/nights/*"),
      (clerk, "/hotels/:hotel/pace"),
    ],
    leavers: [
      (founded.owner, inn.owner.new_request("DELETE", "{inn.path}/members/{founded.owner_id}", "")),
    ],
  }
}

// This finds each route by itself, and fails if one hotel's people can see or change another's
// data, or use a route that their role doesn't allow.
test "each route keeps hotels and roles apart" {
  set_time_limit(5m)
  access_test.run(with_server, set_up_hotel, [
    // An account belongs to no hotel, and may work at several.
    :shared_input("PUT /hotels/:hotel/members/:account", "account"),
    // This would take away the seats that the test relies on, so hotels.tests checks it.
    :untested("DELETE /hotels/:hotel/membership"),
    :untested("/accounts/*"),  // Only the admin can call these, as accounts.tests checks.
  ])
}

test "no sequence of requests makes the server fail" (seed: request_search.Seed) {
  set_time_limit(10m)
  request_search.run(with_server, seed, set_up_hotel, requests: 250)
}
