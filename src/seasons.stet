// Last year's season, and which of its nights a coming night is shown beside.
import ./almanac { Almanac }
import ./calendar { Day }
import ./ledger { Ledger, nearest_to }
import ./proofs/lists { filters_agree, numbers }

// How far back last year's season is. Whole weeks keep the weekday, and the range can follow
// Easter.
pub type WeeksBack = Int where 46 <= it <= 58

pub fn year_ago(night: Day, weeks_back: WeeksBack) -> Day { night - 7 * weeks_back }

pub const season_weeks = 3  // On each side of a year ago.

// A holiday's match from last year is within this many days of 52 weeks earlier.
const holiday_drift = 42

// The nights are in order, so a tie goes to the earlier.
fn nearest(target: Day, nights: [Day]) -> Day? {
  claim (result is none) == nights.is_empty()
  claim if result is some(found) { nearest_to(target, numbers(nights)) == Int(found) }

  nights.min_by(night => (night - target).abs())
}

// The same night of last year's holiday, or else the ordinary night that's nearest to a year ago.
pub fn last_year(almanac: Almanac, night: Day, weeks_back: WeeksBack) -> Day {
  claim every ledger: Ledger {
    if almanac.is_from(ledger) { result == ledger.last_year(night, weeks_back) }
  }

  expected = year_ago(night, 52)
  around = List.filled_by(2 * holiday_drift + 1, i => Day(expected - holiday_drift + i))
  matches = around.filter(past => almanac.is_match(past, night))
  prove every ledger: Ledger {
    if almanac.is_from(ledger) {
      numbers(matches)
        == range_list(night - 406, night - 322 + 1).filter(past => ledger.is_match(past, night))
    }
  } by {
    filters_agree(
      around,
      range_list(night - 406, night - 322 + 1),
      past => almanac.is_match(past, night),
      past => ledger.is_match(past, night),
    )
  }

  if nearest(expected, matches) is some(found) { return found }

  middle = year_ago(night, weeks_back)
  season = List.filled_by(2 * season_weeks + 1, i => Day(middle + 7 * (i - season_weeks)))
  ordinary = season.filter(past => almanac.is_ordinary(past))
  spec same_weekday = range_list(-3, 4).map(weeks => night - 7 * weeks_back + 7 * weeks)
  prove every ledger: Ledger {
    if almanac.is_from(ledger) {
      numbers(ordinary) == same_weekday.filter(past => ledger.is_ordinary(past))
    }
  } by {
    filters_agree(
      season,
      same_weekday,
      past => almanac.is_ordinary(past),
      past => ledger.is_ordinary(past),
    )
  }

  nearest(middle, ordinary) else middle
}
