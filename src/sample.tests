// A hotel in memory, for testing the rules of a report without a server.
import ./almanac { Almanac, Holiday }
import ./books { Books, Records, Span }
import ./calendar { Day }
import ./history { CustomerType, Terms, Version }
import ./loading
import ./nights { Outage }
import ./outline { Outline }

pub const today = 1000
pub const coming = 1040
pub const a_year_ago = coming - 364
pub const season: List<Day> = List.filled_by(7, week => a_year_ago - 21 + 7 * week)

// A hotel of 20 rooms.
pub data SampleHotel {
  records_from: Day = 0,
  versions: List<Version> = [],
  outages: List<Outage> = [],
  holidays: List<Holiday> = [],
}

pub fn SampleHotel.sell(
  edit self,
  rooms: Size,
  night: Day,
  lead: Int,
  canceled_on: Day? = none,
  customer_type: CustomerType = :leisure,
) {
  terms = Terms { check_in: night, check_out: night + 1, customer_type, rate: 100 }
  @versions.grow_by(rooms, Version { terms, since: night - lead, until: canceled_on })
}

pub fn SampleHotel.close(edit self, rooms: Int, night: Day) {
  @outages.push(Outage { first_night: night, back_on: night + 1, rooms })
}

pub fn SampleHotel.celebrate(edit self, name: Str, first: Day, nights: Int = 1) {
  @holidays.push(Holiday(name, first, first + nights - 1))
}

pub fn SampleHotel.almanac(self) -> Almanac {
  Almanac { holidays: @holidays.sorted_by(one => one.first), outages: @outages }
}

pub fn SampleHotel.outline(self) -> Outline {
  Outline { as_of: today, records_from: @records_from, rooms: 20, almanac: @almanac() }
}

pub fn SampleHotel.books(self, night: Day = coming) -> Books {
  spans = loading.spans_needed(@outline(), Span { first: night, last: night }, 52)
  records = spans.map(span => Records { span, versions: @versions, outages: @outages })
  Books(@outline(), records)
}

// Last season's nights had `early` rooms sold at 40 days, and `late` more came the day after.
pub fn with_season(early: Size, late: Size) -> SampleHotel {
  var hotel = SampleHotel {}
  for night in season {
    hotel.sell(early, night, 40)
    hotel.sell(late, night, 39)
  }

  hotel
}
