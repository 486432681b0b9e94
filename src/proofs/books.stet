// Lemmas that lead from what was loaded for a night to the ledger's stays and outages.
part of books

// Whether a version had sold a room for the night, at the end of the day `as_of`.
spec fn holds_room(version: Version, night: Day, as_of: Day, customers: Customers) -> Bool {
  is_for(version, night)
    and version.since <= as_of
    and (if version.until is some(end) { as_of < end })
    and (if customers is :only(wanted) { version.terms.customer_type == wanted })
}

proof fn one_stay_counts(stay: History, day: Day, on: Day, customers: Customers) {
  claim stay.versions.count(version => holds_room(version, day, on, customers))
    == Int(rate_for(stay, day, on, customers) is not none)
  claim stay.versions.sum(version => {
    if holds_room(version, day, on, customers) { version.terms.rate } else { 0 }
  }) == (rate_for(stay, day, on, customers) else 0)

  history.stands_at_most_once(stay, on)
}

proof fn all_stays_count(stays: [History], day: Day, on: Day, customers: Customers) {
  spec versions = stays.flat_map(stay => stay.versions)
  claim versions.count(version => holds_room(version, day, on, customers))
    == stays.count(stay => rate_for(stay, day, on, customers) is not none)
  claim versions.sum(version => {
    if holds_room(version, day, on, customers) { version.terms.rate } else { 0 }
  }) == stays.sum(stay => rate_for(stay, day, on, customers) else 0)

  if stays.last() is some(last) {
    all_stays_count(stays[..stays.size - 1], day, on, customers)
    one_stay_counts(last, day, on, customers)
  }
}

pub proof fn night_counts_stays(
  ledger: Ledger,
  day: Day,
  night: Night,
  on: Day,
  customers: Customers,
) {
  require is_night_of(ledger, day, night)
  claim night.rooms_sold(on, customers) == ledger.rooms_sold(day, on, customers)
  claim night.revenue(on, customers) == ledger.revenue(day, on, customers)

  all_stays_count(ledger.stays, day, on, customers)
}

// An outage that the almanac leaves out takes no room on a holiday night.
proof fn has_all_outages(almanac: Almanac, ledger: Ledger, night: Day) {
  require almanac.is_from(ledger) and not ledger.is_ordinary(night)
  claim ledger.rooms_in_service(night)
    == ledger.rooms - almanac.outages.sum(outage => rooms_taken(outage, night))

  // Those that it keeps take the same rooms as all of them do, in whatever order.
  spec kept = ledger.outages.filter(outage => almanac.meets(outage))
  prove kept.sum(outage => rooms_taken(outage, night))
    == ledger.outages.sum(outage => rooms_taken(outage, night))
  permutation_sum(almanac.outages, kept, outage => rooms_taken(outage, night))
}

spec fn rooms_taken(outage: Outage, night: Int) -> Int {
  if outage.first_night <= night < outage.back_on { outage.rooms } else { 0 }
}
