// Lemmas that lead from what was loaded for a night to the ledger's stays.
part of books

// Whether a version had sold a room for the night, at the end of the day `as_of`.
spec fn holds_room(version: Version, night: Day, as_of: Day, customers: Customers) -> Bool {
  is_for(version, night)
    and version.since <= as_of
    and (if version.until is some(end) { as_of < end })
    and (if customers is :only(wanted) { version.terms.customer_type == wanted })
}

proof fn one_stay_counts(stay: History, day: Day, on: Day, customers: Customers) {
  claim stay.versions.count(version => holds_room(version, day, on, customers))
    == Int(rate_for(stay, day, on, customers) is not none)
  claim stay.versions.sum(version => {
    if holds_room(version, day, on, customers) { version.terms.rate } else { 0 }
  }) == (rate_for(stay, day, on, customers) else 0)

  history.stands_at_most_once(stay, on)
}

proof fn all_stays_count(stays: [History], day: Day, on: Day, customers: Customers) {
  spec versions = stays.flat_map(stay => stay.versions)
  claim versions.count(version => holds_room(version, day, on, customers))
    == stays.count(stay => rate_for(stay, day, on, customers) is not none)
  claim versions.sum(version => {
    if holds_room(version, day, on, customers) { version.terms.rate } else { 0 }
  }) == stays.sum(stay => rate_for(stay, day, on, customers) else 0)

  if stays.last() is some(last) {
    all_stays_count(stays[..stays.size - 1], day, on, customers)
    one_stay_counts(last, day, on, customers)
  }
}

proof fn night_counts_stays(ledger: Ledger, day: Day, night: Night, on: Day, customers: Customers) {
  require is_night_of(ledger, day, night)
  claim night.rooms_sold(on, customers) == ledger.rooms_sold(day, on, customers)
  claim night.revenue(on, customers) == ledger.revenue(day, on, customers)

  all_stays_count(ledger.stays, day, on, customers)
}
