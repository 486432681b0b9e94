// Lemmas that lead from the nights that the code finds to those that the ledger lists.
part of similar

proof fn lists_the_peers(nights: [Day], ledger: Ledger, asked: Question) {
  require asked.as_of <= asked.night
  require every i in 1..nights.size { nights[i - 1] < nights[i] }
  require every past: Day { nights.has(past) == ledger.is_ordinary_peer(past, asked) }
  claim numbers(nights) == ledger.ordinary_peers(asked)

  lists_all(nights, ledger.records_from, asked.as_of, past => ledger.is_ordinary_peer(past, asked))
}

// From when one holiday begins until the next does, a night is in that one or in none.
proof fn is_in_no_other(almanac: Almanac, ledger: Ledger, at: Int, night: Int) {
  spec holidays = almanac.holidays

  require holidays == ledger.holidays and 0 <= at < holidays.size
  require holidays[at].first <= night
    and (at + 1 == holidays.size or night < holidays[at + 1].first)

  claim if night <= holidays[at].last {
    ledger.holiday_on(night) == holidays[at]
  } else {
    ledger.is_ordinary(night)
  }
}

spec fn is_usable_match(ledger: Ledger, past: Int, night: Int, as_of: Int) -> Bool {
  ledger.is_match(past, night) and ledger.is_usable(past, night, as_of)
}

// A usable match may only be left out if it's before eight others.
proof fn lists_the_latest(nights: [Day], ledger: Ledger, night: Day, as_of: Day) {
  require as_of <= night and nights.size <= 8
  require every i in 1..nights.size { nights[i - 1] < nights[i] }
  require every past: Day {
    nights.has(past)
      == (is_usable_match(ledger, past, night, as_of) and (nights.size < 8 or nights[0] <= past))
  }

  claim numbers(nights) == ledger.earlier(night, as_of)

  if nights.size < 8 {
    lists_all(
      nights,
      ledger.records_from,
      as_of,
      past => is_usable_match(ledger, past, night, as_of),
    )
  } else {
    prove nights.has(nights[0])
    lists_all(nights, nights[0], as_of, past => is_usable_match(ledger, past, night, as_of))
    spec older = range_list(ledger.records_from, nights[0])
    spec latest = range_list(nights[0], as_of)
    prove range_list(ledger.records_from, as_of) == older + latest
    filter_join(older, latest, past => is_usable_match(ledger, past, night, as_of))
  }
}
