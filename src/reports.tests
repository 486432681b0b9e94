import keys
import tasks
import server/scenarios { move_clock, wait }
import ./replay { date }
import ./scenes {
  Inn, book, expect_fields, fill, hire, open_hotel, pace_from, record_holiday, take_out,
  with_server,
}

with scenarios, Keys, keys.KeyChecks = scenes.server_keys()

test "a booking that was canceled later still counts at the lead times when it stood" {
  with_server(() => {
    inn = open_hotel("ann", records_from: "2026-02-01")
    stay = book(inn, "A", "2027-02-19", "2027-02-21", "2027-02-10")
    _ = inn.owner.post("{stay}/cancellation", `{"canceled_on":"2027-02-15"}`)
    _ = book(inn, "LEAVES-THAT-DAY", "2027-02-18", "2027-02-20", "2027-02-01")
    _ = book(inn, "B", "2026-02-21", "2026-02-22", "2026-02-18", "business", rate: 90)
    _ = take_out(inn, 2, "2026-02-21", "2026-02-22")

    curve = inn.owner.get("{inn.path}/nights/2027-02-20")
    expect curve.text_at("last_year_night") == "2026-02-21" and curve.int_at("leads.size") == 91
    for lead in 0..=20 {
      expect curve.int_at("leads.{lead}.this_year.rooms_sold") == Int(6 <= lead <= 10)
      expect curve.int_at("leads.{lead}.last_year.rooms_sold") == Int(lead <= 3)
    }

    expect curve.json_at("leads.0.last_year")
      == `{"rooms_sold":1,"occupancy":12.5,"revenue":90.00,"average_rate":90.00}`
    expect curve.json_at("leads.21.last_year") == "null"  // That's before the records begin.

    leisure = inn.owner.get("{inn.path}/nights/2027-02-20?customer_type=leisure&max_lead_days=6")
    expect leisure.int_at("leads.6.this_year.rooms_sold") == 1
    expect leisure.int_at("leads.0.last_year.rooms_sold") == 0
  })
}

test "a later rate is only in `latest`, and a stay that's canceled as it's booked never counts" {
  with_server(() => {
    inn = open_hotel("ann", records_from: "2022-01-01")
    stay = book(inn, "A", "2026-12-10", "2026-12-13", "2026-12-01")
    expect inn.owner.post("{stay}/changes", `{"rate":50,"changed_on":"2026-12-12"}`).status() == 200
    brief = book(inn, "B", "2026-12-10", "2026-12-11", "2026-12-05")
    expect inn.owner.post("{brief}/cancellation", `{"canceled_on":"2026-12-05"}`).status() == 200

    curve = inn.owner.get("{inn.path}/nights/2026-12-10")
    for lead in 0..=10 {
      expect curve.int_at("leads.{lead}.this_year.rooms_sold") == Int(lead <= 9)
    }

    expect curve.json_at("leads.0.this_year.revenue") == "100.00"
    expect curve.json_at("latest.revenue") == "50.00"
  })
}

test "a manager sees a future night up to today's lead time, and a clerk doesn't see it" {
  with_server(() => {
    inn = open_hotel("ann")
    _ = book(inn, "A", "2027-04-10", "2027-04-11", "2027-03-01")
    path = "{inn.path}/nights/2027-04-10?weeks_back=53"
    expect hire(inn, "cy", "clerk").client.get(path).status() == 403

    curve = hire(inn, "mo", "manager").client.get(path)
    expect curve.text_at("last_year_night") == "2026-04-04"
    expect curve.int_at("latest.rooms_sold") == 1
    expect curve.int_at("leads.40.this_year.rooms_sold") == 1
    expect curve.json_at("leads.39.this_year") == "null"
    expect curve.int_at("leads.39.last_year.rooms_sold") == 0
  })
}

// Saturday 2027-04-10 is 40 days away, and half full. On each Saturday of last year's season, eight
// rooms were sold by then, one of those was canceled, and two more came late.
fn with_half_full_saturday(owner: Str) -> Inn {
  inn = open_hotel(owner, rooms: 10)
  for (night, next_day, early, late) in [
    ("2026-03-21", "2026-03-22", "2026-02-09", "2026-02-10"),
    ("2026-03-28", "2026-03-29", "2026-02-16", "2026-02-17"),
    ("2026-04-04", "2026-04-05", "2026-02-23", "2026-02-24"),
    ("2026-04-11", "2026-04-12", "2026-03-02", "2026-03-03"),
    ("2026-04-18", "2026-04-19", "2026-03-09", "2026-03-10"),
    ("2026-04-25", "2026-04-26", "2026-03-16", "2026-03-17"),
    ("2026-05-02", "2026-05-03", "2026-03-23", "2026-03-24"),
  ] {
    stays = List.filled_by(8, i => book(inn, "{night}-{i}", night, next_day, early))
    _ = inn.owner.post("{stays[0]}/cancellation", json.object().put("canceled_on", late).finish())
    for i in 8..10 {
      _ = book(inn, "{night}-{i}", night, next_day, late, "business")
    }
  }

  for i in 0..4 {
    _ = book(inn, "L{i}", "2027-04-09", "2027-04-11", "2027-02-01", rate: 120)
  }

  _ = book(inn, "B", "2027-04-10", "2027-04-11", "2027-03-01", "business", rate: 200)
  inn
}

test "forty days out, a manager sees that half full is behind" {
  with_server(() => {
    inn = with_half_full_saturday("ann")
    report = pace_from(inn, "2027-04-09", as_of: "2027-03-01", rest: "nights=3")
    expect report.text_at("as_of") == "2027-03-01" and report.text_at("to") == "2027-04-11"

    expect_fields(report, "nights.1", [
      ("lead_days", "40"),
      ("rooms_sold", "5"),
      ("occupancy", "50.0"),
      ("average_rate", "136.00"),
      ("last_year", `{"rooms_sold":8,"occupancy":80.0,"revenue":800.00,"average_rate":100.00}`),
      ("usual_rooms_sold", "8"),
      ("pace", `"lagging"`),
      ("forecast", `{"usual_gain":1,"rooms":6,"occupancy":60.0}`),
      ("similar_nights.size", "7"),
      ("by_customer_type.leisure.pace", `"lagging"`),
      ("by_customer_type.business.pace", `"on_pace"`),
      ("by_customer_type.business.average_rate", "200.00"),
    ])

    expect_fields(report, "summary", [
      ("rooms_sold", "9"),
      ("occupancy", "30.0"),
      ("average_rate", "128.89"),
      ("last_year.rooms_sold", "8"),
      ("lagging_nights", `["2027-04-10"]`),
      ("forecast.rooms", "10"),
      ("by_customer_type.leisure.rooms_sold", "8"),
      ("by_customer_type.business.lagging_nights", "[]"),
    ])
  })
}

test "a night only lags behind all of its similar nights, and holidays aren't among them" {
  with_server(() => {
    inn = open_hotel("ann", rooms: 40, records_from: "2022-01-01")
    _ = fill(inn, "2025-03-15", 5)
    for weeks in 1..=6 {
      _ = fill(inn, scenes.days_after("2025-03-15", 7 * weeks), 20)
    }

    stays = fill(inn, "2026-04-04", 5)

    path = "{inn.path}/pace?as_of=2026-02-23&from=2026-04-04&nights=1"
    expect inn.owner.get(path).int_at("nights.0.usual_rooms_sold") == 20
    expect inn.owner.get(path).text_at("nights.0.pace") == "on_pace"

    _ = inn.owner.post("{stays[0]}/cancellation", `{"canceled_on":"2026-02-20"}`)
    before = inn.owner.get(path)
    expect before.text_at("nights.0.pace") == "lagging"

    // This leaves three of last year's Saturdays, so it goes by the last eight.
    festival = record_holiday(inn, "Festival", "2025-03-29", "2025-04-19").int_at("id")
    expect_fields(inn.owner.get(path), "nights.0", [
      ("similar_nights.size", "8"),
      ("similar_nights.0", `"2026-01-03"`),
      ("similar_nights.7", `"2026-02-21"`),
      ("usual_rooms_sold", "0"),
      ("pace", `"on_pace"`),
      ("last_year_night", `"2025-03-22"`),
      ("last_year.rooms_sold", "20"),
    ])

    expect inn.owner.delete("{inn.path}/holidays/{festival}").status() == 204
    expect inn.owner.get(path).body == before.body
  })
}

test "tonight doesn't lag in the morning, at a hotel that sells rooms on the day" {
  set_time_limit(2m)
  with_server(() => {
    inn = open_hotel("ann", rooms: 40, records_from: date(-100))
    for weeks in 0..=8 {
      night = -7 * weeks
      for i in 0..(if weeks == 0 { 20 } else { 30 }) {
        booked_on = if i < 20 { night - 7 } else { night }
        _ = book(inn, "{weeks}-{i}", date(night), date(night + 1), date(booked_on))
      }
    }

    (by_default, as_of_today) =
      ("{inn.path}/pace?nights=1", "{inn.path}/pace?nights=1&as_of={date(0)}")
    (morning, so_far) = (inn.owner.get(by_default), inn.owner.get(as_of_today))
    expect morning.text_at("nights.0.pace") == "on_pace"
    expect morning.text_at("as_of") == date(-1) and morning.text_at("from") == date(0)
    expect so_far.text_at("nights.0.pace") == "lagging"
    for (field, yesterday, today) in [
      ("lead_days", 1, 0),
      ("rooms_sold", 20, 20),
      ("usual_rooms_sold", 20, 30),
      ("forecast.usual_gain", 10, 0),
      ("forecast.rooms", 30, 20),
    ] {
      expect morning.int_at("nights.0.{field}") == yesterday
      expect so_far.int_at("nights.0.{field}") == today
    }

    _ = book(inn, "WALK-IN", date(0), date(1), date(0))
    expect inn.owner.get(by_default).body == morning.body
    expect inn.owner.get(as_of_today).int_at("nights.0.rooms_sold") == 21
    expect inn.owner.get("{inn.path}/nights/{date(0)}").int_at("latest.rooms_sold") == 21
  })
}

// Easter Saturday is 2027-03-27, and was 2026-04-04, which is 51 weeks earlier.
test "weeks_back follows a holiday that moves" {
  with_server(() => {
    inn = open_hotel("ann")
    _ = book(inn, "EASTER", "2026-04-04", "2026-04-05", "2026-03-09")
    _ = book(inn, "A-DAY-LATER", "2026-04-04", "2026-04-05", "2026-03-10")

    easter = "as_of=2027-03-01&from=2027-03-27&nights=1"
    expect inn.owner.get("{inn.path}/pace?{easter}").int_at("nights.0.last_year.rooms_sold") == 0

    report = inn.owner.get("{inn.path}/pace?{easter}&weeks_back=51")
    expect report.text_at("nights.0.last_year_night") == "2026-04-04"
    expect report.text_at("nights.0.similar_nights.3") == "2026-04-04"
    expect report.int_at("nights.0.last_year.rooms_sold") == 1

    comparison = inn.owner.get("/comparison?{easter}&weeks_back=51")
    expect comparison.int_at("items.0.summary.last_year.rooms_sold") == 1
    for path in ["{inn.path}/pace", "{inn.path}/nights/2027-03-27", "/comparison"] {
      for weeks in [45, 59] {
        expect inn.owner.get("{path}?weeks_back={weeks}").status() == 400
      }
    }
  })
}

test "a report as of an earlier day isn't changed by what has happened since" {
  with_server(() => {
    inn = with_half_full_saturday("ann")
    stay = book(inn, "X", "2027-04-10", "2027-04-12", "2027-02-01")
    before = inn.owner.get("{inn.path}/pace?as_of=2027-03-01").body

    wait(48h)
    _ = inn.owner.post("{stay}/changes", `{"check_in":"2027-04-01","rate":5}`)
    _ = inn.owner.post("{stay}/cancellation", `{}`)
    _ = book(inn, "Y", "2027-04-10", "2027-04-12", "2027-03-02")
    expect inn.owner.get("{inn.path}/pace?as_of=2027-03-01").body == before
  })
}

test "a hotel can be overbooked, and new rooms or a new currency apply to an earlier report" {
  with_server(() => {
    inn = open_hotel("ann", rooms: 2, records_from: "2022-01-01")
    for i in 0..3 {
      _ = book(inn, "A{i}", "2027-02-10", "2027-02-11", "2027-01-01")
    }

    for (correction, occupancy, forecast) in [
      (`{}`, "150.0", "2"),
      (`{"rooms":4,"currency":"JPY"}`, "75.0", "3"),
    ] {
      expect inn.owner.patch(inn.path, correction).status() == 200
      report = pace_from(inn, "2027-02-10", as_of: "2027-01-06")
      expect_fields(report, "nights.0", [
        ("rooms_sold", "3"),
        ("occupancy", occupancy),
        ("revenue", "300.00"),
        ("forecast.rooms", forecast),
      ])
    }
  })
}

test "a new hotel is only judged where it has enough past nights" {
  with_server(() => {
    inn = open_hotel("ann", records_from: "2027-02-01")
    report = inn.owner.get("{inn.path}/pace?as_of=2027-03-01")
    expect report.int_at("nights.size") == 90 and report.text_at("nights.7.pace") == "unknown"
    expect report.json_at("nights.7.forecast") == "null"

    // It has four weeks of records, which is only enough for the coming week.
    expect report.text_at("nights.6.pace") == "on_pace"
    expect report.int_at("summary.nights_not_judged") == 83
    expect report.json_at("summary.last_year") == "null"
    expect report.json_at("summary.forecast") == "null"
  })
}

test "a hotel isn't shown as empty on a day before its records begin" {
  with_server(() => {
    // Of those who stayed on the last night of January, only this guest was still there to enter.
    inn = open_hotel("ann", records_from: "2027-02-01")
    _ = book(inn, "A", "2027-01-31", "2027-02-02", "2027-01-10")
    expect inn.owner.get("{inn.path}/nights/2027-01-31").json_at("latest") == "null"
    expect inn.owner.get("{inn.path}/nights/2027-02-01").int_at("latest.rooms_sold") == 1

    early = "as_of=2027-01-31&from=2027-02-01&nights=1"
    (report, hotels) =
      (inn.owner.get("{inn.path}/pace?{early}"), inn.owner.get("/comparison?{early}"))
    for figure in ["rooms_sold", "occupancy", "revenue", "average_rate"] {
      expect report.json_at("nights.0.{figure}") == "null"
      expect report.json_at("nights.0.by_customer_type.group.{figure}") == "null"
      expect hotels.json_at("items.0.summary.{figure}") == "null"
    }

    expect inn.owner.get("{inn.path}/pace?as_of=2027-02-01").int_at("summary.rooms_sold") == 1
  })
}

test "a report is about coming nights, however far off" {
  with_server(() => {
    inn = open_hotel("ann")
    for query in [
      "as_of=2027-03-02", "from=2027-02-27", "as_of=2027-03-01&from=2027-02-28", "nights=0",
      "nights=101", "weeks_back=1",
    ] {
      expect inn.owner.get("{inn.path}/pace?{query}").status() == 400
    }

    for path in ["pace?from=2999-12-31", "pace?as_of=1900-01-01", "nights/1900-01-01"] {
      expect inn.owner.get("{inn.path}/{path}").status() == 200
    }
  })
}

test "an owner compares their own hotels, over the same nights" {
  with_server(() => {
    inn = with_half_full_saturday("ann")
    ann = scenes.Account { id: inn.owner_id, client: inn.owner }
    lodge = scenes.add_hotel(ann, "beach lodge", rooms: 4)
    _ = book(lodge, "A", "2027-04-10", "2027-04-11", "2027-02-01")

    // She only manages this one.
    other = open_hotel("bo")
    expect scenes.give(other.owner, other, ann.id, "manager").status() == 200
    expect hire(inn, "cy", "clerk").client.get("/comparison").int_at("items.size") == 0

    saturday = "from=2027-04-10&nights=1"
    both = ann.client.get("/comparison?{saturday}")
    expect both.int_at("items.size") == 2 and both.json_at("items.1.summary.occupancy") == "25.0"
    expect both.json_at("items.0.summary")
      == ann.client.get("{inn.path}/pace?{saturday}").json_at("summary")

    // It's still February in Hawaii, and that goes for every page.
    _ = ann.client.patch(lodge.path, `{"time_zone":"Pacific/Honolulu"}`)
    first = ann.client.get("/comparison?limit=1")
    second = ann.client.get("/comparison?limit=1&after={first.text_at("next")}")
    expect second.text_at("items.0.hotel.name") == "beach lodge"
    for page in [first, second] { expect page.text_at("items.0.from") == "2027-02-28" }
  })
}

test "a comparison has up to 20 hotels on a page" {
  with_server(() => {
    ann = scenes.new_account("ann")
    for i in 0..=20 {
      _ = scenes.add_hotel(ann, "Inn {i.zero_pad(2)}", 10, "2022-01-01")
    }

    first = ann.client.get("/comparison?nights=1")
    second = ann.client.get("/comparison?nights=1&after={first.text_at("next")}")
    expect first.int_at("items.size") == 20 and second.int_at("items.size") == 1
    expect second.text_at("items.0.hotel.name") == "Inn 20"
    expect ann.client.get("/comparison?limit=21").status() == 400
  })
}

test "a comparison is as of the last day that has ended at all of its hotels" {
  with_server(() => {
    ann = scenes.new_account("ann")
    (east, west) = (scenes.add_hotel(ann, "east", 10), scenes.add_hotel(ann, "west", 10))
    _ = ann.client.patch(east.path, `{"time_zone":"UTC"}`)
    _ = ann.client.patch(west.path, `{"time_zone":"Pacific/Pago_Pago"}`)
    move_clock(9 * 24h - 4h)  // To 05:00 UTC on 10 March.

    for (query, as_of) in [("", "2027-03-08"), ("&as_of=2027-03-09", "2027-03-09")] {
      both = ann.client.get("/comparison?nights=1{query}")
      for item in ["items.0", "items.1"] {
        expect both.text_at("{item}.as_of") == as_of and both.text_at("{item}.from") == "2027-03-09"
      }
    }

    own = ann.client.get("{east.path}/pace?nights=1")
    expect own.text_at("as_of") == "2027-03-09" and own.text_at("from") == "2027-03-10"
  })
}

test "an owner gets her comparison, whatever happens to one of her hotels while it's being made" {
  (method, path, body) = each(
    ("DELETE", "/members/2", ""),
    ("PUT", "/members/2", `{"role":"clerk"}`),
    ("PUT", "/members/2", `{"role":"manager"}`),
    ("PATCH", "", `{"time_zone":"Pacific/Honolulu"}`),
    ("PATCH", "", `{"name":"a new name","rooms":1,"records_from":"2027-03-02"}`),
    ("POST", "/outages", `{"rooms":10,"first_night":"2027-01-01","back_on":"2027-04-01"}`),
  )

  with_server(() => {
    (inn, shared) = (open_hotel("ann"), open_hotel("bo"))
    expect inn.owner_id == 2
    expect scenes.give(shared.owner, shared, 2, "owner").status() == 202
    expect scenes.accept(inn.owner, shared).status() == 200

    replies = simulate(only: [], () => tasks.map_index(2, i => {
      if i == 0 { return inn.owner.get("/comparison?nights=1") }
      shared.owner.call(method, "{shared.path}{path}", body)
    }))

    expect replies[0].status() == 200 and replies[1].status() < 300

    // It has the hotel that didn't change, and all of its hotels are as of the same day.
    items = List.filled_by(replies[0].int_at("items.size"), i => "items.{i}")
    expect items.count(item => replies[0].text_at("{item}.hotel.name") == "ann's inn") == 1
    expect Set.of(items.map(item => replies[0].text_at("{item}.as_of"))).size == 1

    // That day has ended at each of them. It's still February in Hawaii.
    for item in items {
      is_in_hawaii = replies[0].text_at("{item}.hotel.time_zone") == "Pacific/Honolulu"
      expect replies[0].text_at("{item}.as_of") < if is_in_hawaii { date(-1) } else { date(0) }
    }
  })
}

// ## Holidays

// Easter Saturday was 2025-04-19, and is 2026-04-04. No holidays are recorded yet.
fn with_easter_ahead() -> Inn {
  inn = open_hotel("ann", rooms: 40, records_from: "2022-01-01")
  for weeks in 0..=8 {
    night = scenes.days_after("2025-03-15", 7 * weeks)
    _ = if night == "2025-04-19" { fill(inn, night, 30, 8) } else { fill(inn, night, 8, 12) }
  }

  _ = fill(inn, "2026-04-04", 20)
  inn
}

fn record_easter(inn: Inn, friday: Str) {
  expect record_holiday(inn, "Easter", friday, scenes.days_after(friday, 2)).status() == 201
}

test "Easter is compared with Easter, and an ordinary Saturday with ordinary ones" {
  set_time_limit(2m)
  with_server(() => {
    inn = with_easter_ahead()
    expect_fields(pace_from(inn, "2026-04-04", as_of: "2026-02-23"), "nights.0", [
      ("holiday", "null"),
      ("last_year_night", `"2025-04-05"`),
      ("usual_rooms_sold", "8"),
      ("pace", `"on_pace"`),
      ("forecast.rooms", "32"),
    ])

    for friday in ["2025-04-18", "2026-04-03"] { record_easter(inn, friday) }
    expect_fields(pace_from(inn, "2026-04-04", as_of: "2026-02-23"), "nights.0", [
      ("rooms_sold", "20"),
      ("revenue", "2000.00"),
      ("last_year_night", `"2025-04-19"`),
      ("last_year.rooms_sold", "30"),
      ("similar_nights", `["2025-04-19"]`),
      ("usual_rooms_sold", "null"),
      ("pace", `"unknown"`),
      ("by_customer_type.leisure.usual_rooms_sold", "null"),
      ("by_customer_type.leisure.pace", `"unknown"`),
      (
        "holiday",
        `{"name":"Easter","earlier":[{"night":"2025-04-19","rooms_sold":30,"final_rooms_sold":38}]}`,
      ),
      ("forecast.usual_gain", "8"),
      ("forecast.rooms", "28"),
    ])

    curve = inn.owner.get("{inn.path}/nights/2026-04-04")
    expect curve.text_at("last_year_night") == "2025-04-19"
    expect curve.int_at("leads.40.last_year.rooms_sold") == 30
    expect curve.int_at("leads.0.last_year.rooms_sold") == 38

    weekend = pace_from(inn, "2026-04-03", as_of: "2026-02-23", rest: "nights=3")
    expect_fields(weekend, "summary", [
      (
        "holidays",
        `[{"name":"Easter","rooms_sold":20,"last_year_rooms_sold":30,"forecast_rooms":28}]`,
      ),
      ("nights_not_judged", "3"),
      ("forecast.rooms", "28"),
      ("last_year.rooms_sold", "30"),
    ])

    comparison = inn.owner.get("/comparison?as_of=2026-02-23&from=2026-04-03&nights=3")
    expect comparison.json_at("items.0.summary") == weekend.json_at("summary")

    ordinary = pace_from(inn, "2026-04-18", as_of: "2026-02-23")
    expect ordinary.json_at("summary.holidays") == "[]"
    expect_fields(ordinary, "nights.0", [
      ("last_year_night", `"2025-04-12"`),
      ("last_year.rooms_sold", "8"),
      (
        "similar_nights",
        `["2025-03-29","2025-04-05","2025-04-12","2025-04-26","2025-05-03","2025-05-10"]`,
      ),
    ])
  })
}

test "four earlier Easters are enough to call one lagging, if the hotel was open for them" {
  set_time_limit(2m)
  with_server(() => {
    inn = with_easter_ahead()
    for friday in ["2025-04-18", "2026-04-03"] { record_easter(inn, friday) }
    for (friday, early, late) in [
      ("2022-04-15", 26, 10),
      ("2023-04-07", 28, 12),
      ("2024-03-29", 32, 4),
    ] {
      record_easter(inn, friday)
      _ = fill(inn, scenes.days_after(friday, 1), early, late)
    }

    expect_fields(pace_from(inn, "2026-04-04", as_of: "2026-02-23"), "nights.0", [
      ("similar_nights", `["2022-04-16","2023-04-08","2024-03-30","2025-04-19"]`),
      ("usual_rooms_sold", "29"),
      ("pace", `"lagging"`),
      ("by_customer_type.leisure.pace", `"lagging"`),
      ("forecast.usual_gain", "9"),
      ("forecast.rooms", "29"),
    ])

    _ = take_out(inn, 40, "2022-04-16", "2022-04-17")
    expect_fields(pace_from(inn, "2026-04-04", as_of: "2026-02-23"), "nights.0", [
      ("holiday.earlier.size", "3"),
      ("pace", `"unknown"`),
      ("forecast.usual_gain", "8"),
      ("forecast.rooms", "28"),
    ])
  })
}

test "a holiday on another weekday gives a forecast but no verdict, while its name is the same" {
  with_server(() => {
    inn = open_hotel("ann", rooms: 40, records_from: "2022-01-01")
    first = record_holiday(inn, "Fair", "2025-04-01", "2025-04-01").int_at("id")
    _ = record_holiday(inn, "Fair", "2026-04-01", "2026-04-02")
    _ = fill(inn, "2025-04-01", 10, 25)
    _ = fill(inn, "2026-04-01", 18)

    for rest in ["nights=1", "nights=1&weeks_back=50"] {
      expect_fields(pace_from(inn, "2026-04-01", as_of: "2026-02-23", rest: rest), "nights.0", [
        ("last_year_night", `"2025-04-01"`),
        ("last_year.rooms_sold", "10"),
        ("holiday.earlier.size", "1"),
        ("similar_nights", "[]"),
        ("pace", `"unknown"`),
        ("forecast.usual_gain", "25"),
        ("forecast.rooms", "40"),
      ])
    }

    // Last year's had no second night.
    expect_fields(pace_from(inn, "2026-04-02", as_of: "2026-02-23"), "nights.0", [
      ("holiday.earlier", "[]"),
      ("last_year_night", `"2025-04-03"`),
      ("pace", `"unknown"`),
      ("forecast.rooms", "0"),
    ])

    expect inn.owner.patch("{inn.path}/holidays/{first}", `{"name":"Fairs"}`).status() == 200
    expect_fields(pace_from(inn, "2026-04-01", as_of: "2026-02-23"), "nights.0", [
      ("holiday.earlier", "[]"),
      ("last_year_night", `"2025-04-02"`),
      ("pace", `"unknown"`),
      ("forecast.rooms", "18"),
    ])
  })
}

test "a summary adds up each holiday's nights in the report, even if the next has the same name" {
  with_server(() => {
    // The records are too short for last year, and for a forecast over six days ahead.
    inn = open_hotel("ann", records_from: "2026-01-26")
    _ = record_holiday(inn, "Fair", "2026-03-01", "2026-03-09")
    _ = record_holiday(inn, "Fair", "2026-02-24", "2026-02-28")
    _ = book(inn, "A", "2026-02-24", "2026-03-10", "2026-02-01")
    expect_fields(
      pace_from(inn, "2026-02-26", as_of: "2026-02-23", rest: "nights=5"),
      "summary.holidays",
      [
        ("size", "2"),
        ("0", `{"name":"Fair","rooms_sold":3,"last_year_rooms_sold":null,"forecast_rooms":3}`),
        ("1", `{"name":"Fair","rooms_sold":2,"last_year_rooms_sold":null,"forecast_rooms":null}`),
      ],
    )
  })
}

test "two nights can have the same last year's night, and the summary counts it for each" {
  with_server(() => {
    inn = open_hotel("ann", records_from: "2022-01-01")
    _ = record_holiday(inn, "Fair", "2026-02-11", "2026-02-11")
    _ = book(inn, "A", "2026-02-04", "2026-02-05", "2025-11-01")

    report = pace_from(inn, "2027-02-03", as_of: "2027-01-06", rest: "nights=8")
    for at in [0, 7] {
      expect report.text_at("nights.{at}.last_year_night") == "2026-02-04"
    }

    expect report.int_at("summary.last_year.rooms_sold") == 2
  })
}

test "a match counts the hotel's longest stay, which began that night until it was changed" {
  with_server(() => {
    inn = open_hotel("ann", records_from: "2022-01-01")
    for night in ["2023-04-01", "2026-04-01"] { _ = record_holiday(inn, "Fair", night, night) }
    _ = fill(inn, "2023-04-01", 1)
    long = book(inn, "A", "2023-04-01", "2999-12-31", "2023-01-01")
    shorter = `{"check_in":"2023-04-02","check_out":"2023-04-03","changed_on":"2023-03-31"}`
    expect inn.owner.post("{long}/changes", shorter).status() == 200

    expect pace_from(inn, "2026-04-01", as_of: "2026-02-23").json_at("nights.0.holiday.earlier")
      == `[{"night":"2023-04-01","rooms_sold":2,"final_rooms_sold":1}]`
  })
}

// ## Renovations

// Wednesday 2027-01-27 has 3 of its 40 rooms sold. Last season's Wednesdays had 2, and each of the
// last eight had 20 by the same lead time, and then gained 10.
fn with_quiet_last_season() -> Inn {
  inn = open_hotel("ann", rooms: 40, records_from: "2022-01-01")
  for (first, weeks, rooms, lead) in [
    ("2027-01-27", 1, 3, 30),
    ("2026-01-07", 7, 2, 40),
    ("2026-11-11", 8, 20, 40),
    ("2026-11-11", 8, 10, 2),
  ] {
    for week in 0..weeks {
      night = scenes.days_after(first, 7 * week)
      (check_out, booked_on) = (scenes.days_after(night, 1), scenes.days_after(night, -lead))
      for i in 0..rooms {
        _ = book(inn, "{night}-{lead}-{i}", night, check_out, booked_on)
      }
    }
  }

  inn
}

fn renovate(inn: Inn, rooms: Int) -> Int {
  take_out(inn, rooms, "2025-12-29", "2026-02-27").int_at("id")
}

test "a night isn't judged by those that had fewer than half as many rooms in service" {
  set_time_limit(2m)
  with_server(() => {
    inn = with_quiet_last_season()
    for (out_then, out_now, goes_by_last_season, forecast) in [
      (38, 0, false, 13),
      (21, 0, false, 13),
      (20, 0, true, 3),
      (38, 36, true, 3),
      (38, 35, false, 5),
      (40, 40, false, 0),
    ] {
      var outages: List<Int> = [renovate(inn, out_then)]
      if out_now > 0 {
        outages.push(take_out(inn, out_now, "2027-01-27", "2027-01-28").int_at("id"))
      }

      expect_fields(pace_from(inn, "2027-01-27", as_of: "2027-01-06"), "nights.0", [
        ("similar_nights.size", if goes_by_last_season { "7" } else { "8" }),
        ("similar_nights.0", if goes_by_last_season { `"2026-01-07"` } else { `"2026-11-11"` }),
        ("usual_rooms_sold", if goes_by_last_season { "2" } else { "20" }),
        ("pace", if goes_by_last_season or out_now == 40 { `"on_pace"` } else { `"lagging"` }),
        ("forecast.rooms", "{forecast}"),
        ("last_year_night", `"2026-01-28"`),
      ])

      for id in outages {
        expect inn.owner.delete("{inn.path}/outages/{id}").status() == 204
      }
    }
  })
}

test "a holiday that fell in a renovation isn't one of `earlier`, but is still last year's night" {
  set_time_limit(2m)
  with_server(() => {
    inn = with_quiet_last_season()
    _ = renovate(inn, 38)
    for night in ["2025-01-29", "2026-01-28", "2027-01-27"] {
      _ = record_holiday(inn, "Fair", night, night)
    }

    expect_fields(pace_from(inn, "2027-01-27", as_of: "2027-01-06"), "nights.0", [
      ("holiday.earlier", `[{"night":"2025-01-29","rooms_sold":0,"final_rooms_sold":0}]`),
      ("last_year_night", `"2026-01-28"`),
    ])
  })
}

// ## Holidays' names

test "a holiday keeps its earlier years under a name that looks the same, and is shown as entered" {
  set_time_limit(2m)
  with_server(() => {
    inn = with_quiet_last_season()
    _ = record_holiday(inn, "P\u{e1}scoa", "2026-02-04", "2026-02-04")
    for (name, is_same) in [
      ("P\u{e1}scoa ", true),
      (" P\u{c1}SCOA", true),
      ("Pa\u{301}scoa", true),
      ("Pascoa", false),
      ("P\u{e1}s coa", false),
    ] {
      added = record_holiday(inn, name, "2027-01-27", "2027-01-27")
      report = pace_from(inn, "2027-01-27", as_of: "2027-01-06")
      earlier = `[{"night":"2026-02-04","rooms_sold":2,"final_rooms_sold":2}]`
      expect_fields(report, "nights.0", [
        ("holiday.earlier", if is_same { earlier } else { "[]" }),
        ("last_year_night", if is_same { `"2026-02-04"` } else { `"2026-01-28"` }),
      ])

      expect added.text_at("name") == name and report.text_at("nights.0.holiday.name") == name
      expect report.text_at("summary.holidays.0.name") == name
      expect inn.owner.get("{inn.path}/nights/2027-01-27").text_at("last_year_night")
        == report.text_at("nights.0.last_year_night")
      expect inn.owner.delete("{inn.path}/holidays/{added.int_at("id")}").status() == 204
    }
  })
}

test "capitals in a holiday's name follow Unicode's default rules, and not Turkish ones" {
  (last_years, this_years, earlier) = each(
    ("Straße", "STRASSE", `[{"night":"2026-02-04","rooms_sold":0,"final_rooms_sold":0}]`),
    ("Bayramı", "BAYRAMI", "[]"),
  )

  with_server(() => {
    inn = open_hotel("ann", records_from: "2022-01-01")
    _ = record_holiday(inn, last_years, "2026-02-04", "2026-02-04")
    _ = record_holiday(inn, this_years, "2027-01-27", "2027-01-27")
    expect pace_from(inn, "2027-01-27", as_of: "2027-01-06").json_at("nights.0.holiday.earlier")
      == earlier
  })
}
