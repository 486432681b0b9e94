import keys
import server/access_test { Customer }
import server/db
import server/request_search
import server/scenarios { Reply }
import server/test_db
import server/two_worlds
import ./database
import ./main
import ./scenes { Inn, give, hire, open_hotel, with_server }

with scenarios, Keys, keys.KeyChecks = scenes.server_keys()

fn set_up_hotel(name: Str) -> Customer {
  // The founder is the one who leaves. The test repeats the owner's writes after a removal, so it
  // would give anyone else their role back.
  founded = open_hotel("{name} founder")
  owner = hire(founded, name, "owner")
  inn = Inn { path: founded.path, owner: owner.client, owner_id: owner.id }
  manager = hire(inn, "{name} manager", "manager").client
  clerk = hire(inn, "{name} clerk", "clerk").client

  // Without a removal to copy, the test would have the founder remove the owner.
  _ = inn.owner.delete("{inn.path}/members/{hire(inn, "{name} temp", "clerk").id}")
  _ = inn.owner.patch(inn.path, `{"rooms":11}`)

  // The owner has made an offer, has declined one, and has one still to answer.
  heir = scenes.new_account("{name} heir")
  annex = scenes.add_hotel(heir, "{name} annex", rooms: 10)
  _ = give(inn.owner, inn, heir.id, "owner")
  _ = give(annex.owner, annex, owner.id, "owner")
  _ = inn.owner.delete("/offers/{annex.id()}")
  _ = give(annex.owner, annex, owner.id, "owner")

  stay = scenes.book(inn, "{name}-1", "2027-03-01", "2027-03-03", "2027-02-01")
  _ = inn.owner.post("{stay}/changes", `{"rate":120}`)
  _ = inn.owner.post("{stay}/cancellation", `{}`)
  _ = inn.owner.post("{stay}/reinstatement", `{"reinstated_on":"2027-03-01"}`)
  mistake = scenes.book(inn, "{name}-2", "2027-03-01", "2027-03-03", "2027-02-01")
  _ = inn.owner.post("{mistake}/void", `{}`)

  outage = scenes.take_out(inn, 1, "2027-03-01", "2027-03-05").int_at("id")
  correction = json.object().put("rooms", 1).put("reason", name)
  _ = inn.owner.patch("{inn.path}/outages/{outage}", correction.finish())
  holiday = scenes.record_holiday(inn, "Fair", "2027-03-01", "2027-03-02").int_at("id")
  _ = inn.owner.patch("{inn.path}/holidays/{holiday}", json.object().put("name", name).finish())
  spare = scenes.add_hotel(owner, "{name} spare", rooms: 10)
  _ = scenes.record_holiday(spare, "{name} feast", "2027-04-01", "2027-04-01")
  _ = scenes.ask_copy(inn.owner, spare.id(), inn)
  _ = inn.owner.get("{inn.path}/nights/2027-03-01?max_lead_days=1")
  _ = inn.owner.get("{inn.path}/pace?as_of=2027-03-01&from=2027-03-01&nights=2")
  _ = inn.owner.get("/comparison?as_of=2027-03-01&from=2027-03-01&nights=2")

  Customer {
    people: [inn.owner, manager, clerk],
    refused: [
      (manager, "PATCH /hotels/:hotel"),
      (manager, "/hotels/:hotel/members/*"),
      (manager, "/hotels/:hotel/offers"),
      (manager, "/hotels/:hotel/copy"),
      (clerk, "PATCH /hotels/:hotel"),
      (clerk, "POST /hotels/:hotel/stays/:id/void"),
      // This lists what a clerk may use, so that a new report is covered too.
      (
        clerk,
        "/hotels/:hotel/* except /hotels/:hotel /hotels/:hotel/stays/* /hotels/:hotel/outages/*",
      ),
    ],
    leavers: [
      (founded.owner, inn.owner.new_request("DELETE", "{inn.path}/members/{founded.owner_id}", "")),
    ],
  }
}

// This finds each route by itself, and fails if one hotel's people can see or change another's
// data, or use a route that their role doesn't allow.
test "each route keeps hotels and roles apart" {
  set_time_limit(5m)
  access_test.run(with_server, set_up_hotel, [
    // An account belongs to no hotel, and may work at several.
    :shared_input("PUT /hotels/:hotel/members/:account", "account"),
    // This would take away the seats that the test relies on, so hotels.tests checks it.
    :untested("DELETE /hotels/:hotel/membership"),
    :untested("/accounts/*"),  // Only the admin can call these, as accounts.tests checks.
  ])
}

test "no sequence of requests makes the server fail" (seed: request_search.Seed) {
  set_time_limit(10m)
  request_search.run(with_server, seed, set_up_hotel, requests: 250)
}

// ## What a count, an order or a refusal gives away
// The access test misses these. Here Ann has to be sent the same bytes, whatever Bo's hotel does.

fn do_business(inn: Inn) -> Reply {
  _ = scenes.book(inn, "A", "2027-03-01", "2027-03-02", "2027-03-01")
  _ = scenes.record_holiday(inn, "Fair", "2027-03-01", "2027-03-01")
  scenes.take_out(inn, 1, "2027-03-01", "2027-03-02")
}

// The test below calls every route thousands of times, and the reports are too slow for that.
fn serve_records() -> u8 {
  server = main.Server.open() catch _ { return 1 }
  with db.Db = server.database {
    server.serve(main.add_record_routes) catch _ { return 1 }
  }

  0
}

fn without_reports(scene: fn()) { test_db.run(serve_records, database.Migrations.steps, scene) }

test "an owner can't tell that another hotel has sold a room" {
  set_time_limit(10m)
  two_worlds.run(without_reports, worlds => {
    (ann, bo) = (open_hotel("ann"), open_hotel("bo"))
    _ = worlds.secretly(owner: bo.owner, outsiders: [ann.owner], () => do_business(bo))
    _ = do_business(ann)
    expect ann.owner.delete("{bo.path}/membership").status() == 404
  })
}

test "an owner's reports don't depend on another hotel, even one where she's a clerk" {
  with_server(() => {
    (ann, bo) = (open_hotel("ann"), open_hotel("bo"))
    expect give(bo.owner, bo, ann.owner_id, "clerk").status() == 200
    _ = do_business(ann)
    reports = ["{ann.path}/pace?nights=2", "{ann.path}/nights/2027-03-01", "/comparison?nights=2"]
    before = reports.map(path => ann.owner.get(path))

    // Bo sells tonight and last year's night, makes both holidays, and moves to where it's still
    // February.
    _ = do_business(bo)
    _ = scenes.record_holiday(bo, "Fair", "2026-02-20", "2026-03-10")
    _ = scenes.book(bo, "B", "2026-02-01", "2027-02-28", "2026-01-01")
    expect bo.owner.patch(bo.path, `{"time_zone":"Pacific/Honolulu"}`).status() == 200
    for i, path in reports {
      expect before[i].status() == 200 and ann.owner.get(path).body == before[i].body
    }

    // Owning one hotel doesn't make her more than a clerk at the other.
    expect ann.owner.get("{bo.path}/pace").status() == 403
    expect ann.owner.get("{bo.path}/nights/2027-03-01").status() == 403
  })
}
