// Reports whose past nights had few rooms in service.
import keys
import server/scenarios
import ../scenes { Inn, expect_fields, pace_from, record_holiday, take_out, with_server }
import ./setups { with_quiet_last_season }

with scenarios, Keys, keys.KeyChecks = scenes.server_keys()

fn renovate(inn: Inn, rooms: Int) -> Int {
  take_out(inn, rooms, "2025-12-29", "2026-02-27").int_at("id")
}

test "a night isn't judged by those that had fewer than half as many rooms in service" {
  set_time_limit(2m)
  with_server(() => {
    inn = with_quiet_last_season()
    for (out_then, out_now, goes_by_last_season, forecast) in [
      (38, 0, false, 13),
      (21, 0, false, 13),
      (20, 0, true, 3),
      (38, 36, true, 3),
      (38, 35, false, 5),
      (40, 40, false, 0),
    ] {
      var outages: List<Int> = [renovate(inn, out_then)]
      if out_now > 0 {
        outages.push(take_out(inn, out_now, "2027-01-27", "2027-01-28").int_at("id"))
      }

      expect_fields(pace_from(inn, "2027-01-27", as_of: "2027-01-06"), "nights.0", [
        ("similar_nights.size", if goes_by_last_season { "7" } else { "8" }),
        ("similar_nights.0", if goes_by_last_season { `"2026-01-07"` } else { `"2026-11-11"` }),
        ("usual_rooms_sold", if goes_by_last_season { "2" } else { "20" }),
        ("pace", if goes_by_last_season or out_now == 40 { `"on_pace"` } else { `"lagging"` }),
        ("forecast.rooms", "{forecast}"),
        ("last_year_night", `"2026-01-28"`),
      ])

      for id in outages {
        expect inn.owner.delete("{inn.path}/outages/{id}").status() == 204
      }
    }
  })
}

test "a holiday that fell in a renovation isn't one of `earlier`, but is still last year's night" {
  set_time_limit(2m)
  with_server(() => {
    inn = with_quiet_last_season()
    _ = renovate(inn, 38)
    for night in ["2025-01-29", "2026-01-28", "2027-01-27"] {
      _ = record_holiday(inn, "Fair", night, night)
    }

    expect_fields(pace_from(inn, "2027-01-27", as_of: "2027-01-06"), "nights.0", [
      ("holiday.earlier", `[{"night":"2025-01-29","rooms_sold":0,"final_rooms_sold":0}]`),
      ("last_year_night", `"2026-01-28"`),
    ])
  })
}
