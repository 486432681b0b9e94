// Lemmas that lead from the rows of a span to one night, and from its versions to the stays.
part of books

proof fn span_has_the_night(ledger: Ledger, part: Records, day: Day) {
  require part.are_from(ledger) and part.span.first <= day <= part.span.last
  claim is_permutation(
    part.versions.filter(version => is_for(version, day)),
    ledger.versions().filter(version => is_for(version, day)),
  )
  claim ledger.rooms_in_service(day)
    == ledger.rooms - part.outages.sum(outage => {
      if outage.first_night <= day < outage.back_on { outage.rooms } else { 0 }
    })
}

proof fn one_stay_counts(stay: History, day: Day, on: Day, customers: Customers) {
  claim stay.versions.count(version => holds_room(version, day, on, customers))
    == Int(rate_for(stay, day, on, customers) is not none)
  claim stay.versions.sum(version => {
    if holds_room(version, day, on, customers) { version.terms.rate } else { 0 }
  }) == (rate_for(stay, day, on, customers) else 0)

  history.stands_at_most_once(stay, on)
}

proof fn all_stays_count(stays: [History], day: Day, on: Day, customers: Customers) {
  spec versions = stays.flat_map(stay => stay.versions)
  claim versions.count(version => holds_room(version, day, on, customers))
    == stays.count(stay => rate_for(stay, day, on, customers) is not none)
  claim versions.sum(version => {
    if holds_room(version, day, on, customers) { version.terms.rate } else { 0 }
  }) == stays.sum(stay => rate_for(stay, day, on, customers) else 0)

  if stays.last() is some(last) {
    all_stays_count(stays[..stays.size - 1], day, on, customers)
    one_stay_counts(last, day, on, customers)
  }
}

pub proof fn night_counts_stays(
  ledger: Ledger,
  day: Day,
  night: Night,
  on: Day,
  customers: Customers,
) {
  require is_night_of(ledger, day, night)
  claim night.rooms_sold(on, customers) == ledger.rooms_sold(day, on, customers)
  claim night.revenue(on, customers) == ledger.revenue(day, on, customers)

  all_stays_count(ledger.stays, day, on, customers)
}
