// One night's report, at each lead time.
import keys
import server/scenarios
import ../scenes { book, hire, open_hotel, take_out, with_server }

with scenarios, Keys, keys.KeyChecks = scenes.server_keys()

test "a booking that was canceled later still counts at the lead times when it stood" {
  with_server(() => {
    inn = open_hotel("ann", records_from: "2026-02-01")
    stay = book(inn, "A", "2027-02-19", "2027-02-21", "2027-02-10")
    _ = inn.owner.post("{stay}/cancellation", `{"canceled_on":"2027-02-15"}`)
    _ = book(inn, "LEAVES-THAT-DAY", "2027-02-18", "2027-02-20", "2027-02-01")
    _ = book(inn, "B", "2026-02-21", "2026-02-22", "2026-02-18", "business", rate: 90)
    _ = take_out(inn, 2, "2026-02-21", "2026-02-22")

    curve = inn.owner.get("{inn.path}/nights/2027-02-20")
    expect curve.text_at("last_year_night") == "2026-02-21" and curve.int_at("leads.size") == 91
    for lead in 0..=20 {
      expect curve.int_at("leads.{lead}.this_year.rooms_sold") == Int(6 <= lead <= 10)
      expect curve.int_at("leads.{lead}.last_year.rooms_sold") == Int(lead <= 3)
    }

    expect curve.json_at("leads.0.last_year")
      == `{"rooms_sold":1,"occupancy":12.5,"revenue":90.00,"average_rate":90.00}`
    expect curve.json_at("leads.21.last_year") == "null"  // That's before the records begin.

    leisure = inn.owner.get("{inn.path}/nights/2027-02-20?customer_type=leisure&max_lead_days=6")
    expect leisure.int_at("leads.6.this_year.rooms_sold") == 1
    expect leisure.int_at("leads.0.last_year.rooms_sold") == 0
  })
}

test "a later rate is only in `latest`, and a stay that's canceled as it's booked never counts" {
  with_server(() => {
    inn = open_hotel("ann", records_from: "2022-01-01")
    stay = book(inn, "A", "2026-12-10", "2026-12-13", "2026-12-01")
    expect inn.owner.post("{stay}/changes", `{"rate":50,"changed_on":"2026-12-12"}`).status() == 200
    brief = book(inn, "B", "2026-12-10", "2026-12-11", "2026-12-05")
    expect inn.owner.post("{brief}/cancellation", `{"canceled_on":"2026-12-05"}`).status() == 200

    curve = inn.owner.get("{inn.path}/nights/2026-12-10")
    for lead in 0..=10 {
      expect curve.int_at("leads.{lead}.this_year.rooms_sold") == Int(lead <= 9)
    }

    expect curve.json_at("leads.0.this_year.revenue") == "100.00"
    expect curve.json_at("latest.revenue") == "50.00"
  })
}

test "a manager sees a future night up to today's lead time, and a clerk doesn't see it" {
  with_server(() => {
    inn = open_hotel("ann")
    _ = book(inn, "A", "2027-04-10", "2027-04-11", "2027-03-01")
    path = "{inn.path}/nights/2027-04-10?weeks_back=53"
    expect hire(inn, "cy", "clerk").client.get(path).status() == 403

    curve = hire(inn, "mo", "manager").client.get(path)
    expect curve.text_at("last_year_night") == "2026-04-04"
    expect curve.int_at("latest.rooms_sold") == 1
    expect curve.int_at("leads.40.this_year.rooms_sold") == 1
    expect curve.json_at("leads.39.this_year") == "null"
    expect curve.int_at("leads.39.last_year.rooms_sold") == 0
  })
}
