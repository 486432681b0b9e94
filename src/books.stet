// A hotel's nights over the spans of dates that a report needs.
part proofs/books

import ./calendar { Day }
import ./history { History, Version }
import ./ledger { Ledger, rate_for }
import ./nights { Customers, Night, Outage, is_for }
import ./outline { Outline }
import ./sales { Sales }

pub data Span { first: Day, last: Day } where first <= last

// All that was ever recorded about a span's nights.
pub data Records { span: Span, versions: List<Version>, outages: List<Outage> }

// What the proofs take on trust of the database: that it returns each row that has a night in the
// span, once, in any order.
pub spec fn Records.are_from(self, ledger: Ledger) -> Bool {
  is_permutation(@versions, ledger.versions().filter(version => {
    version.terms.check_out > @span.first and version.terms.check_in <= @span.last
  }))
    and is_permutation(@outages, ledger.outages.filter(outage => {
      outage.back_on > @span.first and outage.first_night <= @span.last
    }))
}

pub spec fn are_all_from(ledger: Ledger, records: [Records]) -> Bool {
  every part in records { part.are_from(ledger) }
}

// An outline, and the nights that it called for.
pub type Books { pub readonly outline: Outline, nights: Map<Day, Night> }

pub fn Books.as_of(self) -> Day { @outline.as_of }

pub spec fn is_night_of(ledger: Ledger, day: Day, night: Night) -> Bool {
  night.rooms_in_service == ledger.rooms_in_service(day)
    and is_permutation(night.versions, ledger.versions().filter(version => is_for(version, day)))
}

spec fn are_nights_of(ledger: Ledger, by_day: Map<Day, Night>) -> Bool {
  every day, night in by_day { is_night_of(ledger, day, night) }
}

pub spec fn Books.are_from(self, ledger: Ledger) -> Bool {
  @outline.is_from(ledger) and are_nights_of(ledger, @nights)
}

pub spec fn Books.has(self, night: Day) -> Bool { @nights.has(night) }

pub fn Books.new(take outline: Outline, records: [Records]) -> Books {
  claim result.as_of() == (old outline).as_of
  claim every part in records {
    every night in part.span.first..=part.span.last { result.has(night) }
  }

  claim every ledger: Ledger {
    if (old outline).is_from(ledger) and are_all_from(ledger, records) { result.are_from(ledger) }
  }

  var by_day = Map<Day, Night>()
  for part in records { part.add_nights(outline.rooms, edit by_day) }

  Books { outline, nights: by_day }
}

fn Records.add_nights(self, rooms: Int, edit by_day: Map<Day, Night>) {
  claim every day: Day {
    by_day.has(day) == ((old by_day).has(day) or @span.first <= day <= @span.last)
  }

  claim every ledger: Ledger {
    if ledger.rooms == rooms and @are_from(ledger) and are_nights_of(ledger, old by_day) {
      are_nights_of(ledger, by_day)
    }
  }

  spread = nights.spread(@versions, @outages, rooms, @span.first, @span.last)
  prove every ledger: Ledger {
    if ledger.rooms == rooms and @are_from(ledger) {
      every i, night in spread { is_night_of(ledger, @span.first + i, night) }
    }
  }

  for i, night in take spread { by_day[@span.first + i] = night }
}

pub fn Books.night(self, night: Day) -> read Night {
  claim every ledger: Ledger {
    if @are_from(ledger) { result.rooms_in_service == ledger.rooms_in_service(night) }
  }

  @nights.get(night) else panic("a report loads each night that it reads")
}

pub fn Books.rooms_sold(self, night: Day, on: Day, customers: Customers) -> Int {
  claim every ledger: Ledger {
    if @are_from(ledger) { result == ledger.rooms_sold(night, on, customers) }
  } by {
    night_counts_stays(ledger, night, @night(night), on, customers)
  }

  @night(night).rooms_sold(on, customers)
}

fn Books.sales(self, night: Day, on: Day, customers: Customers) -> Sales {
  claim every ledger: Ledger {
    if @are_from(ledger) {
      result.rooms_in_service == ledger.rooms_in_service(night)
        and result.rooms_sold == ledger.rooms_sold(night, on, customers)
        and result.revenue == ledger.revenue(night, on, customers)
    }
  } by {
    night_counts_stays(ledger, night, @night(night), on, customers)
  }

  Sales {
    rooms_in_service: @night(night).rooms_in_service,
    rooms_sold: @night(night).rooms_sold(on, customers),
    revenue: @night(night).revenue(on, customers),
  }
}

pub fn Books.known_sales(self, night: Day, on: Day, customers: Customers) -> Sales? {
  is_known = @outline.knows(on) and night >= @outline.records_from
  if is_known { @sales(night, on, customers) } else { none }
}
