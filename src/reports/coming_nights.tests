// The pace report: its figures and verdicts, and the days that it's for.
import keys
import server/scenarios { wait }
import ../model { date }
import ../scenes {
  book, days_after, expect_fields, fill, open_hotel, pace_from, record_holiday, with_server,
}
import ./setups { with_half_full_saturday }

with scenarios, Keys, keys.KeyChecks = scenes.server_keys()

test "forty days out, a manager sees that half full is behind" {
  with_server(() => {
    inn = with_half_full_saturday("ann")
    report = pace_from(inn, "2027-04-09", as_of: "2027-03-01", rest: "nights=3")
    expect report.text_at("as_of") == "2027-03-01" and report.text_at("to") == "2027-04-11"

    expect_fields(report, "nights.1", [
      ("lead_days", "40"),
      ("rooms_sold", "5"),
      ("occupancy", "50.0"),
      ("average_rate", "136.00"),
      ("last_year", `{"rooms_sold":8,"occupancy":80.0,"revenue":800.00,"average_rate":100.00}`),
      ("usual_rooms_sold", "8"),
      ("pace", `"lagging"`),
      ("forecast", `{"usual_gain":1,"rooms":6,"occupancy":60.0}`),
      ("similar_nights.size", "7"),
      ("by_customer_type.leisure.pace", `"lagging"`),
      ("by_customer_type.business.pace", `"on_pace"`),
      ("by_customer_type.business.average_rate", "200.00"),
    ])

    expect_fields(report, "summary", [
      ("rooms_sold", "9"),
      ("occupancy", "30.0"),
      ("average_rate", "128.89"),
      ("last_year.rooms_sold", "8"),
      ("lagging_nights", `["2027-04-10"]`),
      ("forecast.rooms", "10"),
      ("by_customer_type.leisure.rooms_sold", "8"),
      ("by_customer_type.business.lagging_nights", "[]"),
    ])
  })
}

test "a night only lags behind all of its similar nights, and holidays aren't among them" {
  with_server(() => {
    inn = open_hotel("ann", rooms: 40, records_from: "2022-01-01")
    _ = fill(inn, "2025-03-15", 5)
    for weeks in 1..=6 { _ = fill(inn, days_after("2025-03-15", 7 * weeks), 20) }

    stays = fill(inn, "2026-04-04", 5)

    path = "{inn.path}/pace?as_of=2026-02-23&from=2026-04-04&nights=1"
    expect inn.owner.get(path).int_at("nights.0.usual_rooms_sold") == 20
    expect inn.owner.get(path).text_at("nights.0.pace") == "on_pace"

    _ = inn.owner.post("{stays[0]}/cancellation", `{"canceled_on":"2026-02-20"}`)
    before = inn.owner.get(path)
    expect before.text_at("nights.0.pace") == "lagging"

    // This leaves three of last year's Saturdays, so it goes by the last eight.
    festival = record_holiday(inn, "Festival", "2025-03-29", "2025-04-19").int_at("id")
    expect_fields(inn.owner.get(path), "nights.0", [
      ("similar_nights.size", "8"),
      ("similar_nights.0", `"2026-01-03"`),
      ("similar_nights.7", `"2026-02-21"`),
      ("usual_rooms_sold", "0"),
      ("pace", `"on_pace"`),
      ("last_year_night", `"2025-03-22"`),
      ("last_year.rooms_sold", "20"),
    ])

    expect inn.owner.delete("{inn.path}/holidays/{festival}").status() == 204
    expect inn.owner.get(path).body == before.body
  })
}

test "tonight doesn't lag in the morning, at a hotel that sells rooms on the day" {
  set_time_limit(2m)
  with_server(() => {
    inn = open_hotel("ann", rooms: 40, records_from: date(-100))
    for weeks in 0..=8 {
      night = -7 * weeks
      for i in 0..(if weeks == 0 { 20 } else { 30 }) {
        booked_on = if i < 20 { night - 7 } else { night }
        _ = book(inn, "{weeks}-{i}", date(night), date(night + 1), date(booked_on))
      }
    }

    (by_default, as_of_today) =
      ("{inn.path}/pace?nights=1", "{inn.path}/pace?nights=1&as_of={date(0)}")
    (morning, so_far) = (inn.owner.get(by_default), inn.owner.get(as_of_today))
    expect morning.text_at("nights.0.pace") == "on_pace"
    expect morning.text_at("as_of") == date(-1) and morning.text_at("from") == date(0)
    expect so_far.text_at("nights.0.pace") == "lagging"
    for (field, yesterday, today) in [
      ("lead_days", 1, 0),
      ("rooms_sold", 20, 20),
      ("usual_rooms_sold", 20, 30),
      ("forecast.usual_gain", 10, 0),
      ("forecast.rooms", 30, 20),
    ] {
      expect morning.int_at("nights.0.{field}") == yesterday
      expect so_far.int_at("nights.0.{field}") == today
    }

    _ = book(inn, "WALK-IN", date(0), date(1), date(0))
    expect inn.owner.get(by_default).body == morning.body
    expect inn.owner.get(as_of_today).int_at("nights.0.rooms_sold") == 21
    expect inn.owner.get("{inn.path}/nights/{date(0)}").int_at("latest.rooms_sold") == 21
  })
}

// Easter Saturday is 2027-03-27, and was 2026-04-04, which is 51 weeks earlier.
test "weeks_back follows a holiday that moves" {
  with_server(() => {
    inn = open_hotel("ann")
    _ = book(inn, "EASTER", "2026-04-04", "2026-04-05", "2026-03-09")
    _ = book(inn, "A-DAY-LATER", "2026-04-04", "2026-04-05", "2026-03-10")

    easter = "as_of=2027-03-01&from=2027-03-27&nights=1"
    expect inn.owner.get("{inn.path}/pace?{easter}").int_at("nights.0.last_year.rooms_sold") == 0

    report = inn.owner.get("{inn.path}/pace?{easter}&weeks_back=51")
    expect report.text_at("nights.0.last_year_night") == "2026-04-04"
    expect report.text_at("nights.0.similar_nights.3") == "2026-04-04"
    expect report.int_at("nights.0.last_year.rooms_sold") == 1

    comparison = inn.owner.get("/comparison?{easter}&weeks_back=51")
    expect comparison.int_at("items.0.summary.last_year.rooms_sold") == 1
    for path in ["{inn.path}/pace", "{inn.path}/nights/2027-03-27", "/comparison"] {
      for weeks in [45, 59] {
        expect inn.owner.get("{path}?weeks_back={weeks}").status() == 400
      }
    }
  })
}

test "a report as of an earlier day isn't changed by what has happened since" {
  with_server(() => {
    inn = with_half_full_saturday("ann")
    stay = book(inn, "X", "2027-04-10", "2027-04-12", "2027-02-01")
    before = inn.owner.get("{inn.path}/pace?as_of=2027-03-01").body

    wait(48h)
    _ = inn.owner.post("{stay}/changes", `{"check_in":"2027-04-01","rate":5}`)
    _ = inn.owner.post("{stay}/cancellation", `{}`)
    _ = book(inn, "Y", "2027-04-10", "2027-04-12", "2027-03-02")
    expect inn.owner.get("{inn.path}/pace?as_of=2027-03-01").body == before
  })
}

test "a hotel can be overbooked, and new rooms or a new currency apply to an earlier report" {
  with_server(() => {
    inn = open_hotel("ann", rooms: 2, records_from: "2022-01-01")
    for i in 0..3 {
      _ = book(inn, "A{i}", "2027-02-10", "2027-02-11", "2027-01-01")
    }

    for (correction, occupancy, forecast) in [
      (`{}`, "150.0", "2"),
      (`{"rooms":4,"currency":"JPY"}`, "75.0", "3"),
    ] {
      expect inn.owner.patch(inn.path, correction).status() == 200
      report = pace_from(inn, "2027-02-10", as_of: "2027-01-06")
      expect_fields(report, "nights.0", [
        ("rooms_sold", "3"),
        ("occupancy", occupancy),
        ("revenue", "300.00"),
        ("forecast.rooms", forecast),
      ])
    }
  })
}

test "a new hotel is only judged where it has enough past nights" {
  with_server(() => {
    inn = open_hotel("ann", records_from: "2027-02-01")
    report = inn.owner.get("{inn.path}/pace?as_of=2027-03-01")
    expect report.int_at("nights.size") == 90 and report.text_at("nights.7.pace") == "unknown"
    expect report.json_at("nights.7.forecast") == "null"

    // It has four weeks of records, which is only enough for the coming week.
    expect report.text_at("nights.6.pace") == "on_pace"
    expect report.int_at("summary.nights_not_judged") == 83
    expect report.json_at("summary.last_year") == "null"
    expect report.json_at("summary.forecast") == "null"
  })
}

test "a hotel isn't shown as empty on a day before its records begin" {
  with_server(() => {
    // Of those who stayed on the last night of January, only this guest was still there to enter.
    inn = open_hotel("ann", records_from: "2027-02-01")
    _ = book(inn, "A", "2027-01-31", "2027-02-02", "2027-01-10")
    expect inn.owner.get("{inn.path}/nights/2027-01-31").json_at("latest") == "null"
    expect inn.owner.get("{inn.path}/nights/2027-02-01").int_at("latest.rooms_sold") == 1

    early = "as_of=2027-01-31&from=2027-02-01&nights=1"
    (report, hotels) =
      (inn.owner.get("{inn.path}/pace?{early}"), inn.owner.get("/comparison?{early}"))
    for figure in ["rooms_sold", "occupancy", "revenue", "average_rate"] {
      expect report.json_at("nights.0.{figure}") == "null"
      expect report.json_at("nights.0.by_customer_type.group.{figure}") == "null"
      expect hotels.json_at("items.0.summary.{figure}") == "null"
    }

    expect inn.owner.get("{inn.path}/pace?as_of=2027-02-01").int_at("summary.rooms_sold") == 1
  })
}

test "a report is about coming nights, however far off" {
  with_server(() => {
    inn = open_hotel("ann")
    for query in [
      "as_of=2027-03-02", "from=2027-02-27", "as_of=2027-03-01&from=2027-02-28", "nights=0",
      "nights=101", "weeks_back=1",
    ] {
      expect inn.owner.get("{inn.path}/pace?{query}").status() == 400
    }

    for path in ["pace?from=2999-12-31", "pace?as_of=1900-01-01", "nights/1900-01-01"] {
      expect inn.owner.get("{inn.path}/{path}").status() == 200
    }
  })
}
