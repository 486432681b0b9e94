// All that a hotel has recorded, and what its figures are by the rules in NOTES.md. The claims on
// reports are stated in these terms. None of it is built, and it calls none of the reports' code.
import ./calendar { Day }
import ./history { History, Money, Rate, Version }
import ./nights { Customers, Outage }

pub spec data Ledger { rooms: Int, records_from: Int, stays: List<History>, outages: List<Outage> }

// The nightly rate of a stay that had a room for the night, by its terms at the end of the day
// `on`. Its checkout day isn't one of its nights.
pub spec fn rate_for(stay: History, night: Day, on: Day, customers: Customers) -> Rate? {
  [terms] = stay.terms_on(on) else return none
  is_wanted = if customers is :only(wanted) { terms.customer_type == wanted } else { true }
  if is_wanted and terms.check_in <= night < terms.check_out { terms.rate } else { none }
}

// This counts stays and not their versions, so none counts twice.
pub spec fn Ledger.rooms_sold(self, night: Day, on: Day, customers: Customers) -> Int {
  @stays.count(stay => rate_for(stay, night, on, customers) is not none)
}

pub spec fn Ledger.revenue(self, night: Day, on: Day, customers: Customers) -> Money {
  @stays.sum(stay => rate_for(stay, night, on, customers) else 0)
}

pub spec fn Ledger.rooms_in_service(self, night: Int) -> Int {
  @rooms - @outages.sum(outage => {
    if outage.first_night <= night < outage.back_on { outage.rooms } else { 0 }
  })
}

// The database has a row for each of these.
pub spec fn Ledger.versions(self) -> [Version] { @stays.flat_map(stay => stay.versions) }
