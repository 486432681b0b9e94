// Which holidays a report takes to be the same, by their names.
import keys
import server/scenarios
import ../scenes { expect_fields, open_hotel, pace_from, record_holiday, with_server }
import ./setups { with_quiet_last_season }

with scenarios, Keys, keys.KeyChecks = scenes.server_keys()

test "a holiday keeps its earlier years under a name that looks the same, and is shown as entered" {
  set_time_limit(2m)
  with_server(() => {
    inn = with_quiet_last_season()
    _ = record_holiday(inn, "P\u{e1}scoa", "2026-02-04", "2026-02-04")
    for (name, is_same) in [
      ("P\u{e1}scoa ", true),
      (" P\u{c1}SCOA", true),
      ("Pa\u{301}scoa", true),
      ("Pascoa", false),
      ("P\u{e1}s coa", false),
    ] {
      added = record_holiday(inn, name, "2027-01-27", "2027-01-27")
      report = pace_from(inn, "2027-01-27", as_of: "2027-01-06")
      earlier = `[{"night":"2026-02-04","rooms_sold":2,"final_rooms_sold":2}]`
      expect_fields(report, "nights.0", [
        ("holiday.earlier", if is_same { earlier } else { "[]" }),
        ("last_year_night", if is_same { `"2026-02-04"` } else { `"2026-01-28"` }),
      ])

      expect added.text_at("name") == name and report.text_at("nights.0.holiday.name") == name
      expect report.text_at("summary.holidays.0.name") == name
      expect inn.owner.get("{inn.path}/nights/2027-01-27").text_at("last_year_night")
        == report.text_at("nights.0.last_year_night")
      expect inn.owner.delete("{inn.path}/holidays/{added.int_at("id")}").status() == 204
    }
  })
}

test "capitals in a holiday's name follow Unicode's default rules, and not Turkish ones" {
  (last_years, this_years, earlier) = each(
    ("Straße", "STRASSE", `[{"night":"2026-02-04","rooms_sold":0,"final_rooms_sold":0}]`),
    ("Bayramı", "BAYRAMI", "[]"),
  )

  with_server(() => {
    inn = open_hotel("ann", records_from: "2022-01-01")
    _ = record_holiday(inn, last_years, "2026-02-04", "2026-02-04")
    _ = record_holiday(inn, this_years, "2027-01-27", "2027-01-27")
    expect pace_from(inn, "2027-01-27", as_of: "2027-01-06").json_at("nights.0.holiday.earlier")
      == earlier
  })
}
