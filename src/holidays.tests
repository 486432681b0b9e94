import keys
import tasks
import server/scenarios
import ./scenes { hire, open_hotel, record_holiday, with_server }

with scenarios, Keys, keys.KeyChecks = scenes.server_keys()

test "a manager records, corrects and removes a holiday, and nobody below them can" {
  with_server(() => {
    inn = open_hotel("ann")
    (list, manager) = ("{inn.path}/holidays", hire(inn, "mo", "manager").client)
    easter = `{"name":"Easter","first_night":"2026-04-03","last_night":"2026-04-05"}`
    added = manager.post(list, easter)
    expect added.status() == 201 and added.body == "\{\"id\":{added.int_at("id")},{easter[1..]}"

    one = "{list}/{added.int_at("id")}"
    for (client, status) in [
      (hire(inn, "cy", "clerk").client, 403),
      (scenes.new_account("bo").client, 404),
    ] {
      expect client.post(list, easter).status() == status and client.get(list).status() == status
      expect client.patch(one, `{"name":"x"}`).status() == status
      expect client.delete(one).status() == status
    }

    // It may move onto its own nights.
    moved = manager.patch(one, `{"first_night":"2026-04-05"}`)
    expect moved.text_at("name") == "Easter" and moved.text_at("first_night") == "2026-04-05"
    expect manager.get(list).json_at("items") == "[{moved.body}]"

    expect manager.delete(one).status() == 204 and manager.get(list).int_at("items.size") == 0
    expect manager.delete(one).status() == 404 and manager.patch(one, `{}`).status() == 404
  })
}

test "a holiday has a name, and 1 to 31 nights" {
  with_server(() => {
    inn = open_hotel("ann")
    july = record_holiday(inn, "é".repeat(100), "2026-07-01", "2026-07-31")
    expect july.status() == 201
    for (name, last_night, field) in [
      (Text("Fair"), "2026-10-02", "last_night"),
      (Text("Fair"), "2026-08-31", "last_night"),
      (Text(""), "2026-09-01", "name"),
      ("x".repeat(101), "2026-09-01", "name"),
    ] {
      refusal = record_holiday(inn, name, "2026-09-01", last_night)
      expect refusal.status() == 400 and refusal.text_at("field") == field
    }

    expect record_holiday(inn, "a\u{0}b", "2026-09-01", "2026-09-01").status() == 400
    for change in [`{"last_night":"2026-08-01"}`, `{"first_night":"2026-08-01"}`, `{"name":""}`] {
      expect inn.owner.patch("{inn.path}/holidays/{july.int_at("id")}", change).status() == 400
    }
  })
}

test "no night is in two of a hotel's holidays, and the latest is listed first" {
  with_server(() => {
    inn = open_hotel("ann")
    july = record_holiday(inn, "July", "2026-07-01", "2026-07-31")
    for (first_night, last_night) in [
      ("2026-07-31", "2026-08-02"),
      ("2026-06-30", "2026-07-01"),
      ("2026-07-10", "2026-07-10"),
    ] {
      refusal = record_holiday(inn, "Fair", first_night, last_night)
      expect refusal.status() == 409 and refusal.text_at("code") == "holiday_overlap"
    }

    expect record_holiday(open_hotel("bo"), "Fair", "2026-07-31", "2026-08-02").status() == 201

    fair = record_holiday(inn, "Fair", "2026-08-01", "2026-08-02")
    expect fair.status() == 201
    refusal =
      inn.owner.patch("{inn.path}/holidays/{fair.int_at("id")}", `{"first_night":"2026-07-31"}`)
    expect refusal.status() == 409 and refusal.text_at("code") == "holiday_overlap"

    june = record_holiday(inn, "June", "2026-06-30", "2026-06-30")
    page = inn.owner.get("{inn.path}/holidays?limit=2")
    expect page.json_at("items") == "[{fair.body},{july.body}]"
    expect inn.owner.get("{inn.path}/holidays?after={page.text_at("next")}").json_at("items")
      == "[{june.body}]"
  })
}

test "when two writes want the same night, only one gets it" {
  with_server(() => {
    inn = open_hotel("ann")
    fair =
      "{inn.path}/holidays/{record_holiday(inn, "Fair", "2026-08-01", "2026-08-02").int_at("id")}"
    replies = simulate(only: [], () => tasks.map_index(3, i => {
      if i == 0 { return inn.owner.patch(fair, `{"last_night":"2026-08-05"}`) }
      record_holiday(inn, "Feast {i}", "2026-08-05", "2026-08-06")
    }))

    refused = replies.filter(reply => reply.status() >= 300)
    expect refused.size == 2 and refused.all(reply => reply.text_at("code") == "holiday_overlap")
  })
}

test "the database refuses another program's holiday that overlaps or is too long" {
  with_server(() => {
    inn = open_hotel("ann")
    _ = record_holiday(inn, "July", "2026-07-01", "2026-07-31")
    _ = record_holiday(inn, "Fair", "2026-08-01", "2026-08-02")
    expect scenes.is_refused("update holiday set first_night = '2026-07-31' where name = 'Fair'")
    expect scenes.is_refused("update holiday set first_night = '2026-06-30' where name = 'July'")
    expect scenes.is_refused("""
      insert into holiday (hotel_id, name, first_night, last_night)
      select id, 'Feast', '2026-08-02', '2026-08-03' from hotel
      """)
    expect not scenes.is_refused("update holiday set last_night = '2026-08-31' where name = 'Fair'")
  })
}
