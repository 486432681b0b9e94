import ./sample { SampleHotel, coming, season, with_season }

test "a forecast adds the usual gain, up to the rooms in service" {
  var hotel = with_season(10, 5)
  hotel.sell(5, season[2], 1)  // One busy night changes nothing.
  hotel.sell(8, coming, 40)
  expect forecast(hotel.books(), coming, 52) == Forecast { usual_gain: 5, rooms: 13 }

  hotel.close(9, coming)
  expect forecast(hotel.books(), coming, 52) == Forecast { usual_gain: 5, rooms: 11 }
}

test "no-shows that were canceled the next morning are a loss" {
  var hotel = SampleHotel {}
  for night in season { hotel.sell(3, night, 60, canceled_on: night + 1) }
  hotel.sell(2, coming, 40)
  expect forecast(hotel.books(), coming, 52) == Forecast { usual_gain: -3, rooms: 0 }
}
