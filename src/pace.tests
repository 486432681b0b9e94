import ./forecasts
import ./sample { SampleHotel, coming, season, with_season }

fn SampleHotel.pace(self, customers: Customers = :everyone) -> Pace {
  judge(@books(), coming, 52, customers).pace
}

test "an empty night is lagging against four past nights, but not against three" {
  var hotel = SampleHotel { records_from: 977 - 40 }
  for night in [977, 984, 991, 998] { hotel.sell(10, night, 40) }
  expect hotel.pace() == :lagging

  hotel.records_from += 1
  expect hotel.pace() == :unknown and forecasts.forecast(hotel.books(), coming, 52) is none
}

test "lagging takes over a fifth, and two rooms" {
  for (usually, now, pace) in [
    (10, 8, Pace.on_pace),
    (10, 7, Pace.lagging),
    (1, 0, Pace.on_pace),
    (2, 0, Pace.lagging),
  ] {
    var hotel = with_season(usually, 5)
    hotel.sell(now, coming, 40)
    expect hotel.pace() == pace
  }
}

test "one customer type can lag, until the others have filled the hotel" {
  var hotel = with_season(10, 0)
  hotel.sell(10, coming, 50, customer_type: :group)
  expect hotel.pace() == :on_pace and hotel.pace(:only(:group)) == :on_pace
  expect hotel.pace(:only(:leisure)) == :lagging

  hotel.close(10, coming)
  expect hotel.pace(:only(:leisure)) == :on_pace
}

test "a customer type is only lagging below its own rooms on every similar night" {
  var hotel = with_season(10, 0)
  for night in season[1..] { hotel.sell(6, night, 40, customer_type: :group) }
  hotel.sell(6, season[0], 39, customer_type: :group)  // A day too late to count.
  expect hotel.pace() == :lagging and hotel.pace(:only(:group)) == :on_pace

  hotel.sell(1, season[0], 40, customer_type: :group)
  expect hotel.pace(:only(:group)) == :lagging
}
