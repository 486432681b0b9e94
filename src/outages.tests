import keys
import tasks
import server/scenarios
import ./scenes { open_hotel, take_out, with_server }

with scenarios, Keys, keys.KeyChecks = scenes.server_keys()

test "an outage is recorded, ended early and removed" {
  with_server(() => {
    inn = open_hotel("ann")
    outage = "{inn.path}/outages/{take_out(inn, 2, "2027-04-01", "2027-04-10").int_at("id")}"
    expect take_out(inn, 2, "2027-04-01", "2027-04-01").text_at("field") == "back_on"
    expect inn.owner.patch(outage, `{"back_on":"2027-03-31"}`).status() == 400

    expect inn.owner.patch(outage, `{"back_on":"2027-04-05"}`).status() == 200
    expect inn.owner.get("{inn.path}/outages").text_at("items.0.back_on") == "2027-04-05"
    expect inn.owner.delete(outage).status() == 204
    expect inn.owner.get("{inn.path}/outages").int_at("items.size") == 0
  })
}

test "no night has more rooms out of service than the hotel has" {
  with_server(() => {
    inn = open_hotel("ann", rooms: 10)
    expect take_out(inn, 11, "2027-04-01", "2027-04-10").status() == 409
    first = take_out(inn, 6, "2027-04-01", "2027-04-10").int_at("id")
    expect take_out(inn, 5, "2027-04-09", "2027-04-20").status() == 409

    // The first six are back on the 10th, and this meets each of the others on different nights.
    expect take_out(inn, 6, "2027-04-10", "2027-04-20").status() == 201
    expect take_out(inn, 4, "2027-03-01", "2027-05-01").status() == 201

    expect inn.owner.patch("{inn.path}/outages/{first}", `{"back_on":"2027-04-11"}`).status() == 409
    expect inn.owner.patch(inn.path, `{"rooms":9}`).status() == 409
  })
}

test "when two outages don't both fit, only one is recorded" {
  with_server(() => {
    inn = open_hotel("ann", rooms: 10)
    statuses = tasks.map_index(2, _ => take_out(inn, 6, "2027-04-01", "2027-04-10").status())
    expect statuses.sorted() == [201, 409]
  })
}

test "a hotel can't shrink while an outage takes the rooms that it would lose" {
  with_server(() => {
    inn = open_hotel("ann", rooms: 10)
    statuses = simulate(only: [], () => tasks.map_index(2, i => {
      if i == 0 { return inn.owner.patch(inn.path, `{"rooms":5}`).status() }
      take_out(inn, 6, "2027-04-01", "2027-04-10").status()
    }))

    expect statuses == [200, 409] or statuses == [409, 201]
  })
}

test "the database refuses another program's outage that doesn't fit" {
  with_server(() => {
    _ = take_out(open_hotel("ann", rooms: 10), 6, "2027-04-01", "2027-04-10")
    expect scenes.is_refused("update outage set rooms = 11")
    expect scenes.is_refused("update hotel set rooms = 5")
    expect not scenes.is_refused("update outage set rooms = 10")
  })
}
