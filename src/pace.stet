// Judges whether a coming night is lagging behind its similar nights. A night's lead time is the
// number of days from the books' `as_of` to it.
import json { Json }
import ./books { Books }
import ./calendar { Day }
import ./ledger { Ledger, Question }
import ./medians
import ./nights { Customers }
import ./seasons { WeeksBack }
import ./similar { enough_nights, similar_nights }

pub type Pace = unknown | on_pace | lagging
pub Pace is Json

pub data Verdict { usual_rooms_sold: Int?, pace: Pace }

pub spec fn is_verdict(
  usual_rooms_sold: Int?,
  pace: Pace,
  ledger: Ledger,
  asked: Question,
  customers: Customers,
) -> Bool {
  (usual_rooms_sold is not none) == ledger.is_judged(asked)
    and (if usual_rooms_sold is some(usually) { usually == ledger.usually_sold(asked, customers) })
    and (pace is :unknown) != ledger.is_judged(asked)
    and (pace is :lagging) == ledger.is_lagging(asked, customers)
}

const min_rooms_short = 2
const tolerated_percent = 20

// A night can't be short of more rooms than it has left to sell.
fn is_far_short(sold: Int, usually_sold: Int, rooms_left: Int) -> Bool {
  short = min(usually_sold - sold, rooms_left)
  short >= min_rooms_short and 100 * short > tolerated_percent * (sold + short)
}

pub fn judge(books: Books, night: Day, weeks_back: WeeksBack, customers: Customers) -> Verdict {
  claim every ledger: Ledger {
    if books.are_from(ledger) and books.as_of() <= night {
      asked = Question { night, as_of: books.as_of(), weeks_back }
      is_verdict(result.usual_rooms_sold, result.pace, ledger, asked, customers)
    }
  }

  // Whatever was loaded, nobody is told to chase bookings for a night that's full, that has under
  // four similar nights, or that none of them was ahead of.
  claim if result.pace is :lagging {
    books.rooms_sold(night, books.as_of(), :everyone) < books.night(night).rooms_in_service
      and similar_nights(books, night, weeks_back).size >= 4
      and any past in similar_nights(books, night, weeks_back) {
        books.rooms_sold(past, past - (night - books.as_of()), customers)
          > books.rooms_sold(night, books.as_of(), customers)
      }
  }

  past_nights = similar_nights(books, night, weeks_back)
  if past_nights.size < enough_nights { return Verdict { usual_rooms_sold: none, pace: :unknown } }

  sold_by_then = past_nights.map(
    past => books.rooms_sold(past, books.outline.at_same_lead(night, past), customers)
  )
  prove every ledger: Ledger {
    if books.are_from(ledger) and books.as_of() <= night {
      sold_by_then
        == ledger.sold_by_then(Question { night, as_of: books.as_of(), weeks_back }, customers)
    }
  }

  usually_sold = medians.usual(sold_by_then)
  rooms_left =
    books.night(night).rooms_in_service - books.rooms_sold(night, books.as_of(), :everyone)
  sold_now = books.rooms_sold(night, books.as_of(), customers)
  is_behind =
    is_far_short(sold_now, usually_sold, rooms_left) and sold_by_then.all(had => sold_now < had)
  Verdict { usual_rooms_sold: usually_sold, pace: if is_behind { :lagging } else { :on_pace } }
}
