import ./almanac { Holiday }
import ./books { Records }
import ./history { CustomerType, Terms, Version }
import ./nights { Outage }

const today = 1000
const coming = 1040
const a_year_ago = coming - 364
const season: List<Day> = List.filled_by(7, week => a_year_ago - 21 + 7 * week)

// A hotel of 20 rooms.
type Hotel {
  records_from: Day = 0,
  versions: List<Version> = [],
  outages: List<Outage> = [],
  holidays: List<Holiday> = [],
}

fn Hotel.sell(
  edit self,
  rooms: Size,
  night: Day,
  lead: Int,
  canceled_on: Day? = none,
  customer_type: CustomerType = :leisure,
) {
  terms = Terms { check_in: night, check_out: night + 1, customer_type, rate: 100 }
  @versions.grow_by(rooms, Version { terms, since: night - lead, until: canceled_on })
}

fn Hotel.close(edit self, rooms: Int, night: Day) {
  @outages.push(Outage { first_night: night, back_on: night + 1, rooms })
}

fn Hotel.celebrate(edit self, name: Str, first: Day, nights: Int = 1) {
  @holidays.push(Holiday(name, first, first + nights - 1))
}

fn Hotel.almanac(self) -> Almanac {
  Almanac { holidays: @holidays.sorted_by(one => one.first), outages: @outages }
}

fn Hotel.outline(self) -> Outline {
  Outline { as_of: today, records_from: @records_from, rooms: 20, almanac: @almanac() }
}

fn Hotel.books(self, night: Day = coming) -> Books {
  spans = spans_needed(@outline(), Span { first: night, last: night }, 52)
  records = spans.map(span => Records { span, versions: @versions, outages: @outages })
  Books(@outline(), records)
}

fn Hotel.pace(self, customers: Customers = :everyone) -> Pace {
  judge(@books(), coming, 52, customers).pace
}

// Last season's nights had `early` rooms sold at 40 days, and `late` more came the day after.
fn with_season(early: Size, late: Size) -> Hotel {
  var hotel = Hotel {}
  for night in season {
    hotel.sell(early, night, 40)
    hotel.sell(late, night, 39)
  }

  hotel
}

expect usual([9, 1, 200, 3, 4]) == 4
expect usual([9, 1, 200, 4]) == 6
expect usual([-1, -1, 0, 0]) == -1

test "last year's night is the match nearest to 364 days earlier, from 322 to 406" {
  for (days_back, expected) in [
    ([407, 322], 322),
    ([406, 321], 406),
    ([406, 322], 406),
    ([370, 359], 359),
    ([407, 321], 7 * 46),
  ] {
    var hotel = Hotel { records_from: today }  // So none of them is usable.
    hotel.celebrate("Fair", coming)
    for days in days_back { hotel.celebrate("Fair", coming - days) }
    expect last_year(hotel.almanac(), coming, 46) == coming - expected
  }
}

test "otherwise it moves off a holiday, by up to three weeks" {
  for (first, nights, moves) in [(1, 6, 0), (0, 1, -7), (-7, 8, 7), (-21, 36, 21), (-21, 43, 0)] {
    var hotel = Hotel {}
    for night in first..first + nights { hotel.celebrate("Feast", a_year_ago + night) }
    if each(false, true) { hotel.celebrate("Fair", coming) }
    expect last_year(hotel.almanac(), coming, 52) == a_year_ago + moves
  }
}

test "other nights are loaded once each, in runs" {
  spans = with_nights([Span { first: 5, last: 6 }], [9, 3, 4, 5, 7, 3, 10, 6])
  expect spans.map(span => (span.first, span.last)) == [(5, 6), (3, 4), (7, 7), (9, 10)]
}

test "a long run is loaded in parts" {
  nights = List.filled_by(201, night => Day(night))
  spans = with_nights([], nights + nights)
  expect spans.map(span => (span.first, span.last)) == [(0, 99), (100, 199), (200, 200)]
}

test "similar nights are last season's, or else the latest of the weekday" {
  expect similar_nights(Hotel {}.books(), coming, 52) == season
  expect similar_nights(Hotel { records_from: a_year_ago - 40 }.books(), coming, 52) == season[3..]
  expect similar_nights(Hotel { records_from: a_year_ago - 39 }.books(), coming, 52)
    == [949, 956, 963, 970, 977, 984, 991, 998]
}

test "tonight isn't a past night, and nor is last year's if that's still to come" {
  for night in [today, today + 7, today + 700] {
    expect similar_nights(Hotel {}.books(night), night, 52).all(past => past < today)
  }

  expect similar_nights(Hotel {}.books(today + 364), today + 364, 52).last() == today - 7
  expect similar_nights(Hotel {}.books(today + 363), today + 363, 52).last() == today - 1
}

test "a night isn't similar if the hotel was closed, or had under half as many rooms in service" {
  var hotel = Hotel {}
  hotel.close(20, season[0])
  hotel.close(19, season[1])
  hotel.close(10, season[2])
  expect similar_nights(hotel.books(), coming, 52) == season[2..]

  // The coming night is left with three rooms, and then two, one and none.
  hotel.close(17, coming)
  expect similar_nights(hotel.books(), coming, 52) == season[2..]
  for _ in 0..3 {
    hotel.close(1, coming)
    expect similar_nights(hotel.books(), coming, 52) == season[1..]
  }
}

test "a holiday is judged by those of its latest eight usable matches that share its weekday" {
  var hotel = Hotel { records_from: 60 }
  hotel.celebrate("Fair", coming)
  for first in [99, 102, 200, 301, 403, 501, 600, 704, 802, 900, today] {
    hotel.celebrate("Fair", first)
  }

  expect earlier_nights(hotel.outline(), coming) == [200, 301, 403, 501, 600, 704, 802, 900]
  expect similar_nights(hotel.books(), coming, 52) == [200, 403, 501, 704, 802, 900]

  // One with too few rooms gives its place to an older one, as far back as the records go.
  hotel.close(10, 802)
  hotel.close(20, 900)
  expect earlier_nights(hotel.outline(), coming) == [102, 200, 301, 403, 501, 600, 704, 802]
  hotel.close(1, 802)
  expect earlier_nights(hotel.outline(), coming) == [102, 200, 301, 403, 501, 600, 704]
  expect hotel.pace() == :on_pace

  hotel.close(2, coming)
  expect earlier_nights(hotel.outline(), coming) == [102, 200, 301, 403, 501, 600, 704, 802]
}

test "an empty night is lagging against four past nights, but not against three" {
  var hotel = Hotel { records_from: 977 - 40 }
  for night in [977, 984, 991, 998] { hotel.sell(10, night, 40) }
  expect hotel.pace() == :lagging

  hotel.records_from += 1
  expect hotel.pace() == :unknown and forecast(hotel.books(), coming, 52) is none
}

test "lagging takes over a fifth, and two rooms" {
  for (usually, now, pace) in [
    (10, 8, Pace.on_pace),
    (10, 7, Pace.lagging),
    (1, 0, Pace.on_pace),
    (2, 0, Pace.lagging),
  ] {
    var hotel = with_season(usually, 5)
    hotel.sell(now, coming, 40)
    expect hotel.pace() == pace
  }
}

test "one customer type can lag, until the others have filled the hotel" {
  var hotel = with_season(10, 0)
  hotel.sell(10, coming, 50, customer_type: :group)
  expect hotel.pace() == :on_pace and hotel.pace(:only(:group)) == :on_pace
  expect hotel.pace(:only(:leisure)) == :lagging

  hotel.close(10, coming)
  expect hotel.pace(:only(:leisure)) == :on_pace
}

test "a customer type is only lagging below its own rooms on every similar night" {
  var hotel = with_season(10, 0)
  for night in season[1..] { hotel.sell(6, night, 40, customer_type: :group) }
  hotel.sell(6, season[0], 39, customer_type: :group)  // A day too late to count.
  expect hotel.pace() == :lagging and hotel.pace(:only(:group)) == :on_pace

  hotel.sell(1, season[0], 40, customer_type: :group)
  expect hotel.pace(:only(:group)) == :lagging
}

test "a forecast adds the usual gain, up to the rooms in service" {
  var hotel = with_season(10, 5)
  hotel.sell(5, season[2], 1)  // One busy night changes nothing.
  hotel.sell(8, coming, 40)
  expect forecast(hotel.books(), coming, 52) == Forecast { usual_gain: 5, rooms: 13 }

  hotel.close(9, coming)
  expect forecast(hotel.books(), coming, 52) == Forecast { usual_gain: 5, rooms: 11 }
}

test "no-shows that were canceled the next morning are a loss" {
  var hotel = Hotel {}
  for night in season { hotel.sell(3, night, 60, canceled_on: night + 1) }
  hotel.sell(2, coming, 40)
  expect forecast(hotel.books(), coming, 52) == Forecast { usual_gain: -3, rooms: 0 }
}
