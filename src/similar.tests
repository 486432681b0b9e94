import ./pace
import ./sample { SampleHotel, a_year_ago, coming, season, today }

test "similar nights are last season's, or else the latest of the weekday" {
  expect similar_nights(SampleHotel {}.books(), coming, 52) == season
  expect similar_nights(SampleHotel { records_from: a_year_ago - 40 }.books(), coming, 52)
    == season[3..]
  expect similar_nights(SampleHotel { records_from: a_year_ago - 39 }.books(), coming, 52)
    == [949, 956, 963, 970, 977, 984, 991, 998]
}

test "tonight isn't a past night, and nor is last year's if that's still to come" {
  for night in [today, today + 7, today + 700] {
    expect similar_nights(SampleHotel {}.books(night), night, 52).all(past => past < today)
  }

  expect similar_nights(SampleHotel {}.books(today + 364), today + 364, 52).last() == today - 7
  expect similar_nights(SampleHotel {}.books(today + 363), today + 363, 52).last() == today - 1
}

test "a night isn't similar if the hotel was closed, or had under half as many rooms in service" {
  var hotel = SampleHotel {}
  hotel.close(20, season[0])
  hotel.close(19, season[1])
  hotel.close(10, season[2])
  expect similar_nights(hotel.books(), coming, 52) == season[2..]

  // The coming night is left with three rooms, and then two, one and none.
  hotel.close(17, coming)
  expect similar_nights(hotel.books(), coming, 52) == season[2..]
  for _ in 0..3 {
    hotel.close(1, coming)
    expect similar_nights(hotel.books(), coming, 52) == season[1..]
  }
}

test "a holiday is judged by those of its latest eight usable matches that share its weekday" {
  var hotel = SampleHotel { records_from: 60 }
  hotel.celebrate("Fair", coming)
  for first in [99, 102, 200, 301, 403, 501, 600, 704, 802, 900, today] {
    hotel.celebrate("Fair", first)
  }

  expect earlier_nights(hotel.outline(), coming) == [200, 301, 403, 501, 600, 704, 802, 900]
  expect similar_nights(hotel.books(), coming, 52) == [200, 403, 501, 704, 802, 900]

  // One with too few rooms gives its place to an older one, as far back as the records go.
  hotel.close(10, 802)
  hotel.close(20, 900)
  expect earlier_nights(hotel.outline(), coming) == [102, 200, 301, 403, 501, 600, 704, 802]
  hotel.close(1, 802)
  expect earlier_nights(hotel.outline(), coming) == [102, 200, 301, 403, 501, 600, 704]
  expect pace.judge(hotel.books(), coming, 52, :everyone).pace == :on_pace

  hotel.close(2, coming)
  expect earlier_nights(hotel.outline(), coming) == [102, 200, 301, 403, 501, 600, 704, 802]
}
