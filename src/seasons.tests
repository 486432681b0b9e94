import ./sample { SampleHotel, a_year_ago, coming, today }

test "last year's night is the match nearest to 364 days earlier, from 322 to 406" {
  for (days_back, expected) in [
    ([407, 322], 322),
    ([406, 321], 406),
    ([406, 322], 406),
    ([370, 359], 359),
    ([407, 321], 7 * 46),
  ] {
    var hotel = SampleHotel { records_from: today }  // So none of them is usable.
    hotel.celebrate("Fair", coming)
    for days in days_back { hotel.celebrate("Fair", coming - days) }
    expect last_year(hotel.almanac(), coming, 46) == coming - expected
  }
}

test "otherwise it moves off a holiday, by up to three weeks" {
  for (first, nights, moves) in [(1, 6, 0), (0, 1, -7), (-7, 8, 7), (-21, 36, 21), (-21, 43, 0)] {
    var hotel = SampleHotel {}
    for night in first..first + nights { hotel.celebrate("Feast", a_year_ago + night) }
    if each(false, true) { hotel.celebrate("Fair", coming) }
    expect last_year(hotel.almanac(), coming, 52) == a_year_ago + moves
  }
}
