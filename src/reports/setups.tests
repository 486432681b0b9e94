// Hotels that several of the reports' scenes start from.
import json
import ../scenes { Inn, book, days_after, open_hotel }

// Saturday 2027-04-10 is 40 days away, and half full. On each Saturday of last year's season, eight
// rooms were sold by then, one of those was canceled, and two more came late.
pub fn with_half_full_saturday(owner: Str) -> Inn {
  inn = open_hotel(owner, rooms: 10)
  for (night, next_day, early, late) in [
    ("2026-03-21", "2026-03-22", "2026-02-09", "2026-02-10"),
    ("2026-03-28", "2026-03-29", "2026-02-16", "2026-02-17"),
    ("2026-04-04", "2026-04-05", "2026-02-23", "2026-02-24"),
    ("2026-04-11", "2026-04-12", "2026-03-02", "2026-03-03"),
    ("2026-04-18", "2026-04-19", "2026-03-09", "2026-03-10"),
    ("2026-04-25", "2026-04-26", "2026-03-16", "2026-03-17"),
    ("2026-05-02", "2026-05-03", "2026-03-23", "2026-03-24"),
  ] {
    stays = List.filled_by(8, i => book(inn, "{night}-{i}", night, next_day, early))
    _ = inn.owner.post("{stays[0]}/cancellation", json.object().put("canceled_on", late).finish())
    for i in 8..10 {
      _ = book(inn, "{night}-{i}", night, next_day, late, "business")
    }
  }

  for i in 0..4 {
    _ = book(inn, "L{i}", "2027-04-09", "2027-04-11", "2027-02-01", rate: 120)
  }

  _ = book(inn, "B", "2027-04-10", "2027-04-11", "2027-03-01", "business", rate: 200)
  inn
}

// Wednesday 2027-01-27 has 3 of its 40 rooms sold. Last season's Wednesdays had 2, and each of the
// last eight had 20 by the same lead time, and then gained 10.
pub fn with_quiet_last_season() -> Inn {
  inn = open_hotel("ann", rooms: 40, records_from: "2022-01-01")
  for (first, weeks, rooms, lead) in [
    ("2027-01-27", 1, 3, 30),
    ("2026-01-07", 7, 2, 40),
    ("2026-11-11", 8, 20, 40),
    ("2026-11-11", 8, 10, 2),
  ] {
    for week in 0..weeks {
      night = days_after(first, 7 * week)
      (check_out, booked_on) = (days_after(night, 1), days_after(night, -lead))
      for i in 0..rooms {
        _ = book(inn, "{night}-{lead}-{i}", night, check_out, booked_on)
      }
    }
  }

  inn
}
