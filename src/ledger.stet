// All that a hotel has recorded, and what its figures are by README.md and NOTES.md. The claims on
// reports are stated in these terms. None of it is built, and it calls none of the reports' code.
import ./almanac { Holiday }
import ./calendar { Day }
import ./history { History, Money, Rate, Version }
import ./nights { Customers, Outage }
import ./sales { SalesView }
import ./seasons { WeeksBack }

// A voided stay isn't one of its `stays`.
pub spec data Ledger {
  rooms: Int,
  records_from: Day,
  stays: List<History>,
  outages: List<Outage>,
  holidays: List<Holiday>,
}

// The database has a row for each of these.
pub spec fn Ledger.versions(self) -> [Version] { @stays.flat_map(stay => stay.versions) }

// The nightly rate of a stay that had a room for the night, by its terms at the end of the day
// `on`. Its checkout day isn't one of its nights.
pub spec fn rate_for(stay: History, night: Int, on: Int, customers: Customers) -> Rate? {
  [terms] = stay.terms_on(on) else return none
  is_wanted = if customers is :only(wanted) { terms.customer_type == wanted } else { true }
  if is_wanted and terms.check_in <= night < terms.check_out { terms.rate } else { none }
}

// This counts stays and not their versions, so none counts twice.
pub spec fn Ledger.rooms_sold(self, night: Int, on: Int, customers: Customers) -> Int {
  @stays.count(stay => rate_for(stay, night, on, customers) is not none)
}

pub spec fn Ledger.revenue(self, night: Int, on: Int, customers: Customers) -> Money {
  @stays.sum(stay => rate_for(stay, night, on, customers) else 0)
}

pub spec fn Ledger.rooms_in_service(self, night: Int) -> Int {
  @rooms - @outages.sum(outage => {
    if outage.first_night <= night < outage.back_on { outage.rooms } else { 0 }
  })
}

// ## What a report shows

// Before the records begin, nothing is known of what had been sold, or of who stayed the night.
pub spec fn Ledger.knows(self, night: Int, on: Int) -> Bool {
  @records_from <= on and @records_from <= night
}

// A figure is shown just if it's known, and its day isn't after the report's `as_of`.
pub spec fn Ledger.gives_sales(
  self,
  view: SalesView?,
  night: Int,
  on: Int,
  as_of: Int,
  customers: Customers,
) -> Bool {
  (view is not none) == (@knows(night, on) and on <= as_of)
    and if view is some(shown) {
      shown.shows(
        @rooms_in_service(night),
        @rooms_sold(night, on, customers),
        @revenue(night, on, customers),
      )
    }
}

// ## Holidays

pub spec fn covers(holiday: Holiday, night: Int) -> Bool { holiday.first <= night <= holiday.last }

pub spec fn Ledger.holiday_on(self, night: Int) -> Holiday? {
  @holidays.first_where(holiday => covers(holiday, night))
}

pub spec fn Ledger.is_ordinary(self, night: Int) -> Bool { @holiday_on(night) is none }

// Whether `past` is in the same position as `night`, in an earlier holiday with a matching name.
pub spec fn Ledger.is_match(self, past: Int, night: Int) -> Bool {
  @holiday_on(night) is some(this)
    and @holiday_on(past) is some(other)
    and other.first < this.first
    and other.key == this.key
    and past - other.first == night - this.first
}

// ## Last year's night

// The nights are in order, so a tie goes to the earlier.
pub spec fn nearest_to(target: Int, nights: [Int]) -> Int? {
  nights.first_where(night => every other in nights {
    (night - target).abs() <= (other - target).abs()
  })
}

pub spec fn Ledger.last_year(self, night: Int, weeks_back: Int) -> Int {
  opaque
  matches = range_list(night - 406, night - 322 + 1).filter(past => @is_match(past, night))
  if nearest_to(night - 364, matches) is some(found) { return found }

  // If that night is ordinary, it's the nearest itself.
  year_ago = night - 7 * weeks_back
  same_weekday = range_list(-3, 4).map(weeks => year_ago + 7 * weeks)
  nearest_to(year_ago, same_weekday.filter(past => @is_ordinary(past))) else year_ago
}

// ## Similar nights

// What a manager asks about a coming night.
pub spec data Question { night: Day, as_of: Day, weeks_back: WeeksBack }

pub spec fn Question.lead(self) -> Int { @night - @as_of }

// How many days earlier last year's night is.
pub spec fn Ledger.days_back(self, asked: Question) -> Int {
  asked.night - @last_year(asked.night, asked.weeks_back)
}

// A past night when the hotel was open, with at least half as many rooms in service, and whose
// records reach back to the same lead time.
pub spec fn Ledger.is_usable(self, past: Int, night: Int, as_of: Int) -> Bool {
  past < as_of
    and past - (night - as_of) >= @records_from
    and @rooms_in_service(past) > 0
    and 2 * @rooms_in_service(past) >= @rooms_in_service(night)
}

pub spec fn Ledger.is_comparable(self, past: Int, night: Int, as_of: Int) -> Bool {
  @is_usable(past, night, as_of) and (night - past) % 7 == 0 and @is_ordinary(past)
}

// Those within three weeks of `weeks_back` ago, if there are four, or else of the last eight weeks.
pub spec fn Ledger.is_ordinary_peer(self, past: Int, asked: Question) -> Bool {
  year_ago = asked.night - 7 * asked.weeks_back
  in_season =
    range_list(-3, 4).count(weeks => @is_comparable(year_ago + 7 * weeks, asked.night, asked.as_of))
  @is_comparable(past, asked.night, asked.as_of)
    and if in_season >= 4 {
      year_ago - 21 <= past <= year_ago + 21
    } else {
      asked.as_of - 56 <= past
    }
}

// The similar nights that it has if it's ordinary.
pub spec fn Ledger.ordinary_peers(self, asked: Question) -> [Int] {
  range_list(@records_from, asked.as_of).filter(past => @is_ordinary_peer(past, asked))
}

// The latest eight usable matches. An ordinary night has none.
pub spec fn Ledger.earlier(self, night: Int, as_of: Int) -> [Int] {
  range_list(@records_from, as_of)
    .filter(past => @is_match(past, night) and @is_usable(past, night, as_of))
    .last_items(8)
}

pub spec fn Ledger.similar_nights(self, asked: Question) -> [Int] {
  if @is_ordinary(asked.night) { return @ordinary_peers(asked) }
  @earlier(asked.night, asked.as_of).filter(past => (asked.night - past) % 7 == 0)
}

// What each similar night had sold at the same lead time.
pub spec fn Ledger.sold_by_then(self, asked: Question, customers: Customers) -> [Int] {
  @similar_nights(asked).map(past => @rooms_sold(past, past - asked.lead(), customers))
}

// The nights that its forecast goes by. It has no forecast if there are none.
pub spec fn Ledger.forecast_nights(self, asked: Question) -> [Int] {
  (earlier, peers) = (@earlier(asked.night, asked.as_of), @ordinary_peers(asked))
  if earlier.size > 0 { earlier } else if peers.size >= 4 { peers } else { [] }
}

// What each of those gained after that lead time.
pub spec fn Ledger.late_gains(self, asked: Question) -> [Int] {
  @forecast_nights(asked).map(past => {
    @rooms_sold(past, asked.as_of, :everyone) - @rooms_sold(past, past - asked.lead(), :everyone)
  })
}

// ## Verdicts and forecasts

// Whether `value` would be at that position, counting from 0, if the values were in order.
pub spec fn has_rank(value: Int, rank: Int, values: [Int]) -> Bool {
  values.count(other => other < value) <= rank < values.count(other => other <= value)
}

pub spec fn ranked(values: [Int], rank: Int) -> Int {
  values.first_where(value => has_rank(value, rank, values)) else 0
}

// Halfway between the two middle values, rounded down. If their number is odd, those are the same.
pub spec fn median(values: [Int]) -> Int {
  opaque
  (ranked(values, (values.size - 1) / 2) + ranked(values, values.size / 2)).floor_div(2)
}

pub spec fn Ledger.is_judged(self, asked: Question) -> Bool { @similar_nights(asked).size >= 4 }

pub spec fn Ledger.usually_sold(self, asked: Question, customers: Customers) -> Int {
  median(@sold_by_then(asked, customers))
}

// Two rooms and over 20% short of what's usual, or of what the night has room for, and behind every
// similar night.
pub spec fn Ledger.is_lagging(self, asked: Question, customers: Customers) -> Bool {
  has = @rooms_sold(asked.night, asked.as_of, customers)
  left = @rooms_in_service(asked.night) - @rooms_sold(asked.night, asked.as_of, :everyone)
  target = min(@usually_sold(asked, customers), has + left)
  @is_judged(asked)
    and has <= target - 2
    and 5 * has < 4 * target
    and every had in @sold_by_then(asked, customers) { has < had }
}

pub spec fn Ledger.has_forecast(self, asked: Question) -> Bool { @forecast_nights(asked).size > 0 }

pub spec fn Ledger.usual_gain(self, asked: Question) -> Int { median(@late_gains(asked)) }

pub spec fn Ledger.forecast(self, asked: Question) -> Int {
  expected = @rooms_sold(asked.night, asked.as_of, :everyone) + @usual_gain(asked)
  max(0, min(expected, @rooms_in_service(asked.night)))
}
