// What a report knows of a hotel before it has loaded any night. That's enough to choose which
// nights to load, and nothing here can ask for one that's missing.
import ./almanac { Almanac }
import ./calendar { Day }
import ./ledger { Ledger }
import ./nights { Outage }

// Nothing that happened after the day `as_of` is known.
pub data Outline { as_of: Day, records_from: Day, rooms: Int, almanac: Almanac }

pub spec fn Outline.is_from(self, ledger: Ledger) -> Bool {
  @records_from == ledger.records_from and @rooms == ledger.rooms and @almanac.is_from(ledger)
}

// Before the records begin, a count of 0 wouldn't mean that nothing had been booked.
pub fn Outline.knows(self, day: Day) -> Bool { @records_from <= day <= @as_of }

// The day on which `past` had the lead time that `night` has now.
pub fn Outline.at_same_lead(self, night: Day, past: Day) -> Day { past - (night - @as_of) }

// Whether `past` is over, and the records reach back to when it had the lead time of `night`.
pub fn Outline.is_on_record(self, night: Day, past: Day) -> Bool {
  past < @as_of and @knows(@at_same_lead(night, past))
}

// A holiday night's rooms in service.
pub fn Outline.rooms_for_holiday(self, night: Day) -> Int {
  claim every ledger: Ledger {
    if @is_from(ledger) and not ledger.is_ordinary(night) {
      result == ledger.rooms_in_service(night)
    }
  } by {
    has_all_outages(@almanac, ledger, night)
  }

  @rooms - nights.rooms_out(@almanac.outages, night)
}

// An outage that the almanac leaves out takes no room on a holiday night.
proof fn has_all_outages(almanac: Almanac, ledger: Ledger, night: Day) {
  require almanac.is_from(ledger) and not ledger.is_ordinary(night)
  claim ledger.rooms_in_service(night)
    == ledger.rooms - almanac.outages.sum(outage => rooms_taken(outage, night))

  // Those that it keeps take the same rooms as all of them do, in whatever order.
  spec kept = ledger.outages.filter(outage => almanac.meets(outage))
  prove kept.sum(outage => rooms_taken(outage, night))
    == ledger.outages.sum(outage => rooms_taken(outage, night))
  permutation_sum(almanac.outages, kept, outage => rooms_taken(outage, night))
}

spec fn rooms_taken(outage: Outage, night: Int) -> Int {
  if outage.first_night <= night < outage.back_on { outage.rooms } else { 0 }
}
