// A hotel's nights over the spans of dates that a report needs.
import ./calendar { Day }
import ./history { Version }
import ./nights { Customers, Night, Outage }
import ./sales { Sales }

pub data Span { first: Day, last: Day } where first <= last

// All that was ever recorded about a span's nights.
pub data Records { span: Span, versions: List<Version>, outages: List<Outage> }

// Nothing that happened after the day `as_of` is known.
pub type Books { pub readonly as_of: Day, pub readonly records_from: Day, nights: Map<Day, Night> }

pub fn Books.new(as_of: Day, records_from: Day, rooms: Int, records: [Records]) -> Books {
  var by_day = Map<Day, Night>()
  for part in records {
    spread = nights.spread(part.versions, part.outages, rooms, part.span.first, part.span.last)
    for i, night in take spread { by_day[part.span.first + i] = night }
  }

  Books { as_of, records_from, nights: by_day }
}

pub fn Books.night(self, night: Day) -> read Night {
  @nights.get(night) else panic("a report loads each night that it reads")
}

// Before the records begin, a count of 0 wouldn't mean that nothing had been booked.
pub fn Books.knows(self, day: Day) -> Bool { @records_from <= day <= @as_of }

pub fn Books.sales(self, night: Day, on: Day, customers: Customers) -> Sales {
  Sales {
    rooms_in_service: @night(night).rooms_in_service,
    rooms_sold: @night(night).rooms_sold(on, customers),
    revenue: @night(night).revenue(on, customers),
  }
}

pub fn Books.known_sales(self, night: Day, on: Day, customers: Customers) -> Sales? {
  if @knows(on) { @sales(night, on, customers) } else { none }
}
