// Judges a coming night against similar nights of the past: whether it's lagging, and how full it
// will be. A night's lead time is the number of days from the books' `as_of` to it.
import json { Json }
import ./almanac { Almanac, Holiday }
import ./books { Books, Span, night_counts_stays }
import ./calendar { Day }
import ./ledger { Ledger, Question }
import ./medians
import ./nights { Customers }
import ./outline { Outline }
import ./proofs/lists { filters_agree, lists_all, numbers }
import ./seasons { WeeksBack }
import ./similar { earlier_nights, enough_nights, ordinary_peers, similar_nights }

// ## Lagging

pub type Pace = unknown | on_pace | lagging
pub Pace is Json

pub data Verdict { usual_rooms_sold: Int?, pace: Pace }

pub spec fn is_verdict(
  usual_rooms_sold: Int?,
  pace: Pace,
  ledger: Ledger,
  asked: Question,
  customers: Customers,
) -> Bool {
  (usual_rooms_sold is not none) == ledger.is_judged(asked)
    and (if usual_rooms_sold is some(usually) { usually == ledger.usually_sold(asked, customers) })
    and (pace is :unknown) != ledger.is_judged(asked)
    and (pace is :lagging) == ledger.is_lagging(asked, customers)
}

const min_rooms_short = 2
const tolerated_percent = 20

// A night can't be short of more rooms than it has left to sell.
fn is_far_short(sold: Int, usually_sold: Int, rooms_left: Int) -> Bool {
  short = min(usually_sold - sold, rooms_left)
  short >= min_rooms_short and 100 * short > tolerated_percent * (sold + short)
}

pub fn sold(books: Books, night: Day, on: Day, customers: Customers) -> Int {
  claim every ledger: Ledger {
    if books.are_from(ledger) { result == ledger.rooms_sold(night, on, customers) }
  } by {
    night_counts_stays(ledger, night, books.night(night), on, customers)
  }

  books.night(night).rooms_sold(on, customers)
}

pub fn judge(books: Books, night: Day, weeks_back: WeeksBack, customers: Customers) -> Verdict {
  claim every ledger: Ledger {
    if books.are_from(ledger) and books.as_of() <= night {
      asked = Question { night, as_of: books.as_of(), weeks_back }
      is_verdict(result.usual_rooms_sold, result.pace, ledger, asked, customers)
    }
  }

  // Whatever was loaded, nobody is told to chase bookings for a night that's full, that has under
  // four similar nights, or that none of them was ahead of.
  claim if result.pace is :lagging {
    sold(books, night, books.as_of(), :everyone) < books.night(night).rooms_in_service
      and similar_nights(books, night, weeks_back).size >= 4
      and any past in similar_nights(books, night, weeks_back) {
        sold(books, past, past - (night - books.as_of()), customers)
          > sold(books, night, books.as_of(), customers)
      }
  }

  similar = similar_nights(books, night, weeks_back)
  if similar.size < enough_nights { return Verdict { usual_rooms_sold: none, pace: :unknown } }

  sold_by_then =
    similar.map(past => sold(books, past, books.outline.at_same_lead(night, past), customers))
  prove every ledger: Ledger {
    if books.are_from(ledger) and books.as_of() <= night {
      sold_by_then
        == ledger.sold_by_then(Question { night, as_of: books.as_of(), weeks_back }, customers)
    }
  }

  usually_sold = medians.usual(sold_by_then)
  rooms_left = books.night(night).rooms_in_service - sold(books, night, books.as_of(), :everyone)
  sold_now = sold(books, night, books.as_of(), customers)
  is_behind =
    is_far_short(sold_now, usually_sold, rooms_left) and sold_by_then.all(had => sold_now < had)
  Verdict { usual_rooms_sold: usually_sold, pace: if is_behind { :lagging } else { :on_pace } }
}

// ## Forecasts

// The gain is net of cancellations and no-shows, so it can be negative.
pub data Forecast { usual_gain: Int, rooms: Int }

pub spec fn is_forecast(usual_gain: Int, rooms: Int, ledger: Ledger, asked: Question) -> Bool {
  usual_gain == ledger.usual_gain(asked) and rooms == ledger.forecast(asked)
}

// One earlier holiday says more than ordinary nights do, whatever its weekday.
fn forecast_nights(books: Books, night: Day, weeks_back: WeeksBack) -> List<Day> {
  claim every ledger: Ledger {
    if books.are_from(ledger) and books.as_of() <= night {
      numbers(result)
        == ledger.forecast_nights(Question { night, as_of: books.as_of(), weeks_back })
    }
  }

  earlier = earlier_nights(books.outline, night)
  if not earlier.is_empty() { return earlier }

  peers = ordinary_peers(books, night, weeks_back)
  if peers.size >= enough_nights { peers } else { [] }
}

fn gain(books: Books, night: Day, past: Day) -> Int {
  sold(books, past, books.as_of(), :everyone)
    - sold(books, past, books.outline.at_same_lead(night, past), :everyone)
}

pub fn forecast(books: Books, night: Day, weeks_back: WeeksBack) -> Forecast? {
  require books.night(night).rooms_in_service >= 0
  claim every ledger: Ledger {
    if books.are_from(ledger) and books.as_of() <= night {
      asked = Question { night, as_of: books.as_of(), weeks_back }
      (result is none) != ledger.has_forecast(asked)
        and if result is some(made) { is_forecast(made.usual_gain, made.rooms, ledger, asked) }
    }
  }

  // Whatever was loaded, it's a number of rooms that the hotel could sell.
  claim if result is some(made) { 0 <= made.rooms <= books.night(night).rooms_in_service }

  past_nights = forecast_nights(books, night, weeks_back)
  if past_nights.is_empty() { return none }

  gained = past_nights.map(past => gain(books, night, past))
  prove every ledger: Ledger {
    if books.are_from(ledger) and books.as_of() <= night {
      gained == ledger.late_gains(Question { night, as_of: books.as_of(), weeks_back })
    }
  }

  usual_gain = medians.usual(gained)
  expected = sold(books, night, books.as_of(), :everyone) + usual_gain
  Forecast { usual_gain, rooms: expected.clamp(0, books.night(night).rooms_in_service) }
}
