// Reports on holiday nights, and on the ordinary nights around them.
import keys
import server/scenarios
import ../scenes {
  Inn, book, days_after, expect_fields, fill, open_hotel, pace_from, record_holiday, take_out,
  with_server,
}

with scenarios, Keys, keys.KeyChecks = scenes.server_keys()

// Easter Saturday was 2025-04-19, and is 2026-04-04. No holidays are recorded yet.
fn with_easter_ahead() -> Inn {
  inn = open_hotel("ann", rooms: 40, records_from: "2022-01-01")
  for weeks in 0..=8 {
    night = days_after("2025-03-15", 7 * weeks)
    _ = if night == "2025-04-19" { fill(inn, night, 30, 8) } else { fill(inn, night, 8, 12) }
  }

  _ = fill(inn, "2026-04-04", 20)
  inn
}

fn record_easter(inn: Inn, friday: Str) {
  expect record_holiday(inn, "Easter", friday, days_after(friday, 2)).status() == 201
}

test "Easter is compared with Easter, and an ordinary Saturday with ordinary ones" {
  set_time_limit(2m)
  with_server(() => {
    inn = with_easter_ahead()
    expect_fields(pace_from(inn, "2026-04-04", as_of: "2026-02-23"), "nights.0", [
      ("holiday", "null"),
      ("last_year_night", `"2025-04-05"`),
      ("usual_rooms_sold", "8"),
      ("pace", `"on_pace"`),
      ("forecast.rooms", "32"),
    ])

    for friday in ["2025-04-18", "2026-04-03"] { record_easter(inn, friday) }
    expect_fields(pace_from(inn, "2026-04-04", as_of: "2026-02-23"), "nights.0", [
      ("rooms_sold", "20"),
      ("revenue", "2000.00"),
      ("last_year_night", `"2025-04-19"`),
      ("last_year.rooms_sold", "30"),
      ("similar_nights", `["2025-04-19"]`),
      ("usual_rooms_sold", "null"),
      ("pace", `"unknown"`),
      ("by_customer_type.leisure.usual_rooms_sold", "null"),
      ("by_customer_type.leisure.pace", `"unknown"`),
      (
        "holiday",
        `{"name":"Easter","earlier":[{"night":"2025-04-19","rooms_sold":30,"final_rooms_sold":38}]}`,
      ),
      ("forecast.usual_gain", "8"),
      ("forecast.rooms", "28"),
    ])

    curve = inn.owner.get("{inn.path}/nights/2026-04-04")
    expect curve.text_at("last_year_night") == "2025-04-19"
    expect curve.int_at("leads.40.last_year.rooms_sold") == 30
    expect curve.int_at("leads.0.last_year.rooms_sold") == 38

    weekend = pace_from(inn, "2026-04-03", as_of: "2026-02-23", rest: "nights=3")
    expect_fields(weekend, "summary", [
      (
        "holidays",
        `[{"name":"Easter","rooms_sold":20,"last_year_rooms_sold":30,"forecast_rooms":28}]`,
      ),
      ("nights_not_judged", "3"),
      ("forecast.rooms", "28"),
      ("last_year.rooms_sold", "30"),
    ])

    comparison = inn.owner.get("/comparison?as_of=2026-02-23&from=2026-04-03&nights=3")
    expect comparison.json_at("items.0.summary") == weekend.json_at("summary")

    ordinary = pace_from(inn, "2026-04-18", as_of: "2026-02-23")
    expect ordinary.json_at("summary.holidays") == "[]"
    expect_fields(ordinary, "nights.0", [
      ("last_year_night", `"2025-04-12"`),
      ("last_year.rooms_sold", "8"),
      (
        "similar_nights",
        `["2025-03-29","2025-04-05","2025-04-12","2025-04-26","2025-05-03","2025-05-10"]`,
      ),
    ])
  })
}

test "four earlier Easters are enough to call one lagging, if the hotel was open for them" {
  set_time_limit(2m)
  with_server(() => {
    inn = with_easter_ahead()
    for friday in ["2025-04-18", "2026-04-03"] { record_easter(inn, friday) }
    for (friday, early, late) in [
      ("2022-04-15", 26, 10),
      ("2023-04-07", 28, 12),
      ("2024-03-29", 32, 4),
    ] {
      record_easter(inn, friday)
      _ = fill(inn, days_after(friday, 1), early, late)
    }

    expect_fields(pace_from(inn, "2026-04-04", as_of: "2026-02-23"), "nights.0", [
      ("similar_nights", `["2022-04-16","2023-04-08","2024-03-30","2025-04-19"]`),
      ("usual_rooms_sold", "29"),
      ("pace", `"lagging"`),
      ("by_customer_type.leisure.pace", `"lagging"`),
      ("forecast.usual_gain", "9"),
      ("forecast.rooms", "29"),
    ])

    _ = take_out(inn, 40, "2022-04-16", "2022-04-17")
    expect_fields(pace_from(inn, "2026-04-04", as_of: "2026-02-23"), "nights.0", [
      ("holiday.earlier.size", "3"),
      ("pace", `"unknown"`),
      ("forecast.usual_gain", "8"),
      ("forecast.rooms", "28"),
    ])
  })
}

test "a holiday on another weekday gives a forecast but no verdict, while its name is the same" {
  with_server(() => {
    inn = open_hotel("ann", rooms: 40, records_from: "2022-01-01")
    first = record_holiday(inn, "Fair", "2025-04-01", "2025-04-01").int_at("id")
    _ = record_holiday(inn, "Fair", "2026-04-01", "2026-04-02")
    _ = fill(inn, "2025-04-01", 10, 25)
    _ = fill(inn, "2026-04-01", 18)

    for rest in ["nights=1", "nights=1&weeks_back=50"] {
      expect_fields(pace_from(inn, "2026-04-01", as_of: "2026-02-23", rest: rest), "nights.0", [
        ("last_year_night", `"2025-04-01"`),
        ("last_year.rooms_sold", "10"),
        ("holiday.earlier.size", "1"),
        ("similar_nights", "[]"),
        ("pace", `"unknown"`),
        ("forecast.usual_gain", "25"),
        ("forecast.rooms", "40"),
      ])
    }

    // Last year's had no second night.
    expect_fields(pace_from(inn, "2026-04-02", as_of: "2026-02-23"), "nights.0", [
      ("holiday.earlier", "[]"),
      ("last_year_night", `"2025-04-03"`),
      ("pace", `"unknown"`),
      ("forecast.rooms", "0"),
    ])

    expect inn.owner.patch("{inn.path}/holidays/{first}", `{"name":"Fairs"}`).status() == 200
    expect_fields(pace_from(inn, "2026-04-01", as_of: "2026-02-23"), "nights.0", [
      ("holiday.earlier", "[]"),
      ("last_year_night", `"2025-04-02"`),
      ("pace", `"unknown"`),
      ("forecast.rooms", "18"),
    ])
  })
}

test "a summary adds up each holiday's nights in the report, even if the next has the same name" {
  with_server(() => {
    // The records are too short for last year, and for a forecast over six days ahead.
    inn = open_hotel("ann", records_from: "2026-01-26")
    _ = record_holiday(inn, "Fair", "2026-03-01", "2026-03-09")
    _ = record_holiday(inn, "Fair", "2026-02-24", "2026-02-28")
    _ = book(inn, "A", "2026-02-24", "2026-03-10", "2026-02-01")
    expect_fields(
      pace_from(inn, "2026-02-26", as_of: "2026-02-23", rest: "nights=5"),
      "summary.holidays",
      [
        ("size", "2"),
        ("0", `{"name":"Fair","rooms_sold":3,"last_year_rooms_sold":null,"forecast_rooms":3}`),
        ("1", `{"name":"Fair","rooms_sold":2,"last_year_rooms_sold":null,"forecast_rooms":null}`),
      ],
    )
  })
}

test "two nights can have the same last year's night, and the summary counts it for each" {
  with_server(() => {
    inn = open_hotel("ann", records_from: "2022-01-01")
    _ = record_holiday(inn, "Fair", "2026-02-11", "2026-02-11")
    _ = book(inn, "A", "2026-02-04", "2026-02-05", "2025-11-01")

    report = pace_from(inn, "2027-02-03", as_of: "2027-01-06", rest: "nights=8")
    for at in [0, 7] {
      expect report.text_at("nights.{at}.last_year_night") == "2026-02-04"
    }

    expect report.int_at("summary.last_year.rooms_sold") == 2
  })
}

test "a match counts the hotel's longest stay, which began that night until it was changed" {
  with_server(() => {
    inn = open_hotel("ann", records_from: "2022-01-01")
    for night in ["2023-04-01", "2026-04-01"] { _ = record_holiday(inn, "Fair", night, night) }
    _ = fill(inn, "2023-04-01", 1)
    long = book(inn, "A", "2023-04-01", "2999-12-31", "2023-01-01")
    shorter = `{"check_in":"2023-04-02","check_out":"2023-04-03","changed_on":"2023-03-31"}`
    expect inn.owner.post("{long}/changes", shorter).status() == 200

    expect pace_from(inn, "2026-04-01", as_of: "2026-02-23").json_at("nights.0.holiday.earlier")
      == `[{"night":"2023-04-01","rooms_sold":2,"final_rooms_sold":1}]`
  })
}
