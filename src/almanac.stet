// Which of a hotel's nights are holidays, and which are the same night of the same holiday.
import unicode
import ./calendar { Day }
import ./ledger { Ledger }
import ./nights { Outage }

// `name` is as it was entered. Holidays are compared by `key`, which is the same for names that
// differ only in capitals, in white space at either end, or in how an accent is encoded.
pub type Holiday {
  pub readonly name: Text,
  pub readonly key: Text,
  pub readonly first: Day,
  pub readonly last: Day,
} where first <= last
  claim @key == unicode.name_key(@name)

pub fn Holiday.new(name: Str, first: Day, last: Day) -> Holiday {
  Holiday { name, key: unicode.name_key(name), first, last }
}

// All of a hotel's holidays, in date order, and the outages that have a night in one. Those show
// which past holidays had enough rooms, so that a report only has to load the stays of a few.
pub data Almanac { holidays: List<Holiday>, outages: List<Outage> = [] }
  where every i in 1..holidays.size { holidays[i - 1].last < holidays[i].first }

// What the proofs take on trust of the database.
pub spec fn Almanac.is_from(self, ledger: Ledger) -> Bool {
  @holidays == ledger.holidays
    and is_permutation(@outages, ledger.outages.filter(outage => @meets(outage)))
}

pub spec fn Almanac.meets(self, outage: Outage) -> Bool {
  any holiday in @holidays {
    outage.back_on > holiday.first and outage.first_night <= holiday.last
  }
}

pub fn Almanac.holiday_on(self, night: Day) -> read Holiday? {
  claim every ledger: Ledger {
    if @is_from(ledger) { result == ledger.holiday_on(night) }
  }

  next = try @holidays.get(@holidays.partition_point(holiday => holiday.last < night))
  if next.first <= night { next } else { none }
}

pub fn Almanac.is_ordinary(self, night: Day) -> Bool {
  claim every ledger: Ledger {
    if @is_from(ledger) { result == ledger.is_ordinary(night) }
  }

  @holiday_on(night) is none
}

// The night of `earlier` that's in the same position as `night` is in this holiday.
pub fn Holiday.match_in(self, earlier: Holiday, night: Day) -> Day? {
  require @first <= night <= @last

  past = earlier.first + (night - @first)
  if earlier.first < @first and past <= earlier.last and earlier.key == @key { past } else { none }
}

pub fn Almanac.is_match(self, past: Day, night: Day) -> Bool {
  claim every ledger: Ledger {
    if @is_from(ledger) { result == ledger.is_match(past, night) }
  }

  holiday = @holiday_on(night) else return false
  earlier = @holiday_on(past) else return false
  holiday.match_in(earlier, night) == past
}
