import ./sample { SampleHotel, a_year_ago, coming, season, today, with_season }

fn SampleHotel.pace(self, customers: Customers = :everyone) -> Pace {
  judge(@books(), coming, 52, customers).pace
}

test "other nights are loaded once each, in runs" {
  spans = with_nights([Span { first: 5, last: 6 }], [9, 3, 4, 5, 7, 3, 10, 6])
  expect spans.map(span => (span.first, span.last)) == [(5, 6), (3, 4), (7, 7), (9, 10)]
}

test "a long run is loaded in parts" {
  nights = List.filled_by(201, night => Day(night))
  spans = with_nights([], nights + nights)
  expect spans.map(span => (span.first, span.last)) == [(0, 99), (100, 199), (200, 200)]
}

test "similar nights are last season's, or else the latest of the weekday" {
  expect similar_nights(SampleHotel {}.books(), coming, 52) == season
  expect similar_nights(SampleHotel { records_from: a_year_ago - 40 }.books(), coming, 52)
    == season[3..]
  expect similar_nights(SampleHotel { records_from: a_year_ago - 39 }.books(), coming, 52)
    == [949, 956, 963, 970, 977, 984, 991, 998]
}

test "tonight isn't a past night, and nor is last year's if that's still to come" {
  for night in [today, today + 7, today + 700] {
    expect similar_nights(SampleHotel {}.books(night), night, 52).all(past => past < today)
  }

  expect similar_nights(SampleHotel {}.books(today + 364), today + 364, 52).last() == today - 7
  expect similar_nights(SampleHotel {}.books(today + 363), today + 363, 52).last() == today - 1
}

test "a night isn't similar if the hotel was closed, or had under half as many rooms in service" {
  var hotel = SampleHotel {}
  hotel.close(20, season[0])
  hotel.close(19, season[1])
  hotel.close(10, season[2])
  expect similar_nights(hotel.books(), coming, 52) == season[2..]

  // The coming night is left with three rooms, and then two, one and none.
  hotel.close(17, coming)
  expect similar_nights(hotel.books(), coming, 52) == season[2..]
  for _ in 0..3 {
    hotel.close(1, coming)
    expect similar_nights(hotel.books(), coming, 52) == season[1..]
  }
}

test "a holiday is judged by those of its latest eight usable matches that share its weekday" {
  var hotel = SampleHotel { records_from: 60 }
  hotel.celebrate("Fair", coming)
  for first in [99, 102, 200, 301, 403, 501, 600, 704, 802, 900, today] {
    hotel.celebrate("Fair", first)
  }

  expect earlier_nights(hotel.outline(), coming) == [200, 301, 403, 501, 600, 704, 802, 900]
  expect similar_nights(hotel.books(), coming, 52) == [200, 403, 501, 704, 802, 900]

  // One with too few rooms gives its place to an older one, as far back as the records go.
  hotel.close(10, 802)
  hotel.close(20, 900)
  expect earlier_nights(hotel.outline(), coming) == [102, 200, 301, 403, 501, 600, 704, 802]
  hotel.close(1, 802)
  expect earlier_nights(hotel.outline(), coming) == [102, 200, 301, 403, 501, 600, 704]
  expect hotel.pace() == :on_pace

  hotel.close(2, coming)
  expect earlier_nights(hotel.outline(), coming) == [102, 200, 301, 403, 501, 600, 704, 802]
}

test "an empty night is lagging against four past nights, but not against three" {
  var hotel = SampleHotel { records_from: 977 - 40 }
  for night in [977, 984, 991, 998] { hotel.sell(10, night, 40) }
  expect hotel.pace() == :lagging

  hotel.records_from += 1
  expect hotel.pace() == :unknown and forecast(hotel.books(), coming, 52) is none
}

test "lagging takes over a fifth, and two rooms" {
  for (usually, now, pace) in [
    (10, 8, Pace.on_pace),
    (10, 7, Pace.lagging),
    (1, 0, Pace.on_pace),
    (2, 0, Pace.lagging),
  ] {
    var hotel = with_season(usually, 5)
    hotel.sell(now, coming, 40)
    expect hotel.pace() == pace
  }
}

test "one customer type can lag, until the others have filled the hotel" {
  var hotel = with_season(10, 0)
  hotel.sell(10, coming, 50, customer_type: :group)
  expect hotel.pace() == :on_pace and hotel.pace(:only(:group)) == :on_pace
  expect hotel.pace(:only(:leisure)) == :lagging

  hotel.close(10, coming)
  expect hotel.pace(:only(:leisure)) == :on_pace
}

test "a customer type is only lagging below its own rooms on every similar night" {
  var hotel = with_season(10, 0)
  for night in season[1..] { hotel.sell(6, night, 40, customer_type: :group) }
  hotel.sell(6, season[0], 39, customer_type: :group)  // A day too late to count.
  expect hotel.pace() == :lagging and hotel.pace(:only(:group)) == :on_pace

  hotel.sell(1, season[0], 40, customer_type: :group)
  expect hotel.pace(:only(:group)) == :lagging
}

test "a forecast adds the usual gain, up to the rooms in service" {
  var hotel = with_season(10, 5)
  hotel.sell(5, season[2], 1)  // One busy night changes nothing.
  hotel.sell(8, coming, 40)
  expect forecast(hotel.books(), coming, 52) == Forecast { usual_gain: 5, rooms: 13 }

  hotel.close(9, coming)
  expect forecast(hotel.books(), coming, 52) == Forecast { usual_gain: 5, rooms: 11 }
}

test "no-shows that were canceled the next morning are a loss" {
  var hotel = SampleHotel {}
  for night in season { hotel.sell(3, night, 60, canceled_on: night + 1) }
  hotel.sell(2, coming, 40)
  expect forecast(hotel.books(), coming, 52) == Forecast { usual_gain: -3, rooms: 0 }
}
