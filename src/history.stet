// What a stay was on each day since it was booked. A change never overwrites anything: it ends one
// version and begins the next, so the books can be rebuilt as they were at the end of any day.
import json { Json }
import sql { Row }
import ./calendar { Day }

// In the hotel's own currency.
pub type Money = Decimal(2)
pub type Rate = Money where 0 <= it <= 1_000_000_000

pub type CustomerType = leisure | business | group | other
pub CustomerType is Json
pub CustomerType is Row

// One room, at `rate` a night.
pub data Terms { check_in: Day, check_out: Day, customer_type: CustomerType, rate: Rate }
  where check_in < check_out

// `until` is the day on which it was changed or canceled.
pub data Version { terms: Terms, since: Day, until: Day? }

// Whether it was on the books at the end of that day.
pub fn Version.stood_on(self, day: Day) -> Bool {
  @since <= day and not (@until is some(end) and end <= day)
}

pub type History { pub readonly versions: List<Version> }
  claim @versions.size >= 1
  claim every version in @versions {
    if version.until is some(end) { version.since <= end }
  }
  claim every i in 1..@versions.size {
    @versions[i - 1].until is some(end) and end <= @versions[i].since
  }

  // Nothing that's recorded has a guest leave before the stay was booked, since that would pass for
  // a late booking. Rows that were saved earlier may, and they still have to load.
  claim every method {
    every i in (old @versions).size..@versions.size {
      @versions[0].since <= @versions[i].terms.check_out
    }
  }

pub type Refusal = canceled | not_canceled | out_of_order | ends_before_booking

// The terms of each version that stood on that day.
pub spec fn History.terms_on(self, day: Int) -> [Terms] {
  @versions
    .filter(version => version.since <= day and if version.until is some(end) { day < end })
    .map(version => version.terms)
}

// However often a stay was changed, it's never on the books twice.
pub proof fn stands_at_most_once(history: History, day: Day) {
  claim history.terms_on(day).size <= 1
}

pub fn History.book(terms: Terms, day: Day) -> History {
  proved require day <= terms.check_out
  claim every other: Day {
    result.terms_on(other) == if other < day { [] } else { [terms] }
  }

  History { versions: [Version { terms, since: day, until: none }] }
}

// Returns none if the versions overlap or are out of order.
pub fn History.restore(take versions: List<Version>) -> History? {
  claim if result is some(history) { history.versions == old versions }
  claim every saved: History {
    if saved.versions == old versions { result is not none }
  }

  if versions.is_empty() { return none }
  if versions.any(version => version.until is some(end) and end < version.since) { return none }
  for i in 1..versions.size {
    if try versions[i - 1].until > versions[i].since { return none }
  }

  History { versions }
}

pub fn History.latest(self) -> Version {
  claim result == @versions.last()

  @versions[@versions.size - 1]
}

pub fn History.booked_on(self) -> Day { @versions[0].since }

pub fn History.canceled_on(self) -> Day? {
  // From its last event on, a stay is on the books until it's canceled.
  claim every day: Day {
    if day >= @latest().since {
      @terms_on(day).is_empty() == (result is some(end) and end <= day)
    }
  }

  @latest().until
}

pub fn History.cancel(edit self, day: Day) {
  claim succeeds == ((old self).canceled_on() is none and (old self).latest().since <= day)
  claim if fails { self == old self }
  claim every other: Day {
    if succeeds {
      @terms_on(other) == if other < day { (old self).terms_on(other) } else { [] }
    }
  }

  @check_can_end(day)
  @versions[@versions.size - 1].until = day
}

// Puts a canceled stay back on the books. It stays off them for the days in between.
pub fn History.reinstate(edit self, terms: Terms, day: Day) {
  spec is_in_order = (old self).canceled_on() is some(end) and end <= day
  claim succeeds == (is_in_order and (old self).booked_on() <= terms.check_out)
  claim if fails { self == old self }
  claim every other: Day {
    if succeeds {
      @terms_on(other) == if other < day { (old self).terms_on(other) } else { [terms] }
    }
  }

  end = @canceled_on() else fail Refusal.not_canceled
  if day < end { fail Refusal.out_of_order }
  @check_ends_in_time(terms)
  @versions.push(Version { terms, since: day, until: none })
}

pub fn History.change(edit self, terms: Terms, day: Day) {
  spec is_in_order = (old self).canceled_on() is none and (old self).latest().since <= day
  claim succeeds == (is_in_order and (old self).booked_on() <= terms.check_out)
  claim if fails { self == old self }
  claim every other: Day {
    if succeeds {
      @terms_on(other) == if other < day { (old self).terms_on(other) } else { [terms] }
    }
  }

  // Nothing is recorded unless it makes a difference to some day.
  claim if (old self).terms_on(day) == [terms] { self == old self }

  @check_ends_in_time(terms)
  @check_can_end(day)
  if terms == @latest().terms { return }

  @cancel(day)
  @reinstate(terms, day)
}

fn History.check_can_end(self, day: Day) {
  if @canceled_on() is not none { fail Refusal.canceled }
  if day < @latest().since { fail Refusal.out_of_order }
}

fn History.check_ends_in_time(self, terms: Terms) {
  if terms.check_out < @booked_on() { fail Refusal.ends_before_booking }
}
