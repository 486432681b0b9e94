// How full a coming night will be, going by what past nights gained from the same lead time on.
import ./books { Books }
import ./calendar { Day }
import ./ledger { Ledger, Question }
import ./medians
import ./proofs/lists { numbers }
import ./seasons { WeeksBack }
import ./similar { earlier_nights, enough_nights, ordinary_peers }

// The gain is net of cancellations and no-shows, so it can be negative.
pub data Forecast { usual_gain: Int, rooms: Int }

pub spec fn is_forecast(usual_gain: Int, rooms: Int, ledger: Ledger, asked: Question) -> Bool {
  usual_gain == ledger.usual_gain(asked) and rooms == ledger.forecast(asked)
}

// One earlier holiday says more than ordinary nights do, whatever its weekday.
fn forecast_nights(books: Books, night: Day, weeks_back: WeeksBack) -> List<Day> {
  claim every ledger: Ledger {
    if books.are_from(ledger) and books.as_of() <= night {
      numbers(result)
        == ledger.forecast_nights(Question { night, as_of: books.as_of(), weeks_back })
    }
  }

  earlier = earlier_nights(books.outline, night)
  if not earlier.is_empty() { return earlier }

  peers = ordinary_peers(books, night, weeks_back)
  if peers.size >= enough_nights { peers } else { [] }
}

fn gain(books: Books, night: Day, past: Day) -> Int {
  books.rooms_sold(past, books.as_of(), :everyone)
    - books.rooms_sold(past, books.outline.at_same_lead(night, past), :everyone)
}

pub fn forecast(books: Books, night: Day, weeks_back: WeeksBack) -> Forecast? {
  require books.night(night).rooms_in_service >= 0
  claim every ledger: Ledger {
    if books.are_from(ledger) and books.as_of() <= night {
      asked = Question { night, as_of: books.as_of(), weeks_back }
      (result is none) != ledger.has_forecast(asked)
        and if result is some(made) { is_forecast(made.usual_gain, made.rooms, ledger, asked) }
    }
  }

  // Whatever was loaded, it's a number of rooms that the hotel could sell.
  claim if result is some(made) { 0 <= made.rooms <= books.night(night).rooms_in_service }

  past_nights = forecast_nights(books, night, weeks_back)
  if past_nights.is_empty() { return none }

  gained = past_nights.map(past => gain(books, night, past))
  prove every ledger: Ledger {
    if books.are_from(ledger) and books.as_of() <= night {
      gained == ledger.late_gains(Question { night, as_of: books.as_of(), weeks_back })
    }
  }

  usual_gain = medians.usual(gained)
  expected = books.rooms_sold(night, books.as_of(), :everyone) + usual_gain
  Forecast { usual_gain, rooms: expected.clamp(0, books.night(night).rooms_in_service) }
}
