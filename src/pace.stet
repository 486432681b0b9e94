// Judges a coming night against similar nights of the past: whether it's lagging, and how full it
// will be. A night's lead time is the number of days from the books' `as_of` to it.
part proofs/pace

import json { Json }
import ./almanac { Almanac, Holiday }
import ./books { Books, Span, night_counts_stays }
import ./calendar { Day }
import ./ledger { Ledger, Question }
import ./medians
import ./nights { Customers }
import ./outline { Outline }
import ./proofs/lists { filters_agree, lists_all, numbers }
import ./seasons { WeeksBack, season_weeks, year_ago }

// ## Similar nights

const enough_nights = 4
const recent_weeks = 8
const latest_matches = 8

// The nights that have to be in the books, to judge those in `ahead`.
pub fn spans_needed(outline: Outline, ahead: Span, weeks_back: WeeksBack) -> List<Span> {
  season = Span {
    first: year_ago(ahead.first, weeks_back) - 7 * season_weeks,
    last: year_ago(ahead.last, weeks_back) + 7 * season_weeks,
  }

  var for_holidays = List<Day>()
  for night in ahead.first..=ahead.last {
    for_holidays.push(seasons.last_year(outline.almanac, night, weeks_back))
    for_holidays.append(earlier_nights(outline, night))
  }

  recent = Span { first: outline.as_of - 7 * recent_weeks, last: outline.as_of - 1 }
  with_nights([ahead, season, recent], for_holidays)
}

// A span's rows are read at once, and the database only waits 3 s for its next statement. At the
// largest hotel, that isn't enough for all 800 nights that a report's matches can cover.
const longest_run = 100

// Adds a span for each run of those nights that isn't in one already.
fn with_nights(spans: [Span], nights: [Day]) -> List<Span> {
  var runs = List<Span>()
  for night in nights.sorted() {
    if spans.any(span => span.first <= night <= span.last) { continue }

    if runs.last() is some(run) and night <= run.last + 1 and night - run.first < longest_run {
      runs[runs.size - 1] = Span { first: run.first, last: night }
    } else {
      runs.push(Span { first: night, last: night })
    }
  }

  spans + runs
}

// A night that was closed, or mostly so, shows what the hotel could sell and not what was wanted.
fn had_enough_rooms(in_service_then: Int, in_service_now: Int) -> Bool {
  in_service_then > 0 and 2 * in_service_then >= in_service_now
}

// Of `count` nights a week apart, returns the ordinary ones that can show how `night` may go.
fn weekly(books: Books, night: Day, first: Day, count: Size) -> List<Day> {
  require (night - first) % 7 == 0
  claim every ledger: Ledger {
    if books.are_from(ledger) and books.as_of() <= night {
      result.size == range_list(0, count)
        .count(week => { ledger.is_comparable(first + 7 * week, night, books.as_of()) })
    }
  }

  claim every ledger: Ledger {
    if books.are_from(ledger) and books.as_of() <= night {
      every past: Day {
        result.has(past)
          == (first <= past < first + 7 * count
            and ledger.is_comparable(past, night, books.as_of()))
      }
    }
  }

  candidates = List.filled_by(count, week => Day(first + 7 * week))
  candidates.filter(past => {
    books.outline.is_on_record(night, past)
      and books.outline.almanac.is_ordinary(past)
      and had_enough_rooms(books.night(past).rooms_in_service, books.night(night).rooms_in_service)
  })
}

// Those of the same season last year, or the latest ones if the season has too few.
fn ordinary_peers(books: Books, night: Day, weeks_back: WeeksBack) -> List<Day> {
  claim every past in result { past < books.as_of() and (night - past) % 7 == 0 }
  claim every i in 1..result.size { result[i - 1] < result[i] }
  claim every past in result {
    past - (night - books.as_of()) >= books.outline.records_from
      and books.night(past).rooms_in_service > 0
  }

  // None is left out.
  claim every ledger: Ledger {
    if books.are_from(ledger) and books.as_of() <= night {
      numbers(result) == ledger.ordinary_peers(Question { night, as_of: books.as_of(), weeks_back })
    }
  } by {
    lists_the_peers(result, ledger, Question { night, as_of: books.as_of(), weeks_back })
  }

  season_starts = year_ago(night, weeks_back) - 7 * season_weeks
  season = weekly(books, night, season_starts, 2 * season_weeks + 1)
  if season.size >= enough_nights { return season }

  recent_starts = books.as_of() - 7 * recent_weeks + (night - books.as_of()).floor_mod(7)
  weekly(books, night, recent_starts, recent_weeks)
}

// The latest matches that can show how a holiday night may go, oldest first.
pub fn earlier_nights(outline: Outline, night: Day) -> List<Day> {
  claim every past in result {
    past < outline.as_of and past - (night - outline.as_of) >= outline.records_from
  }

  claim every i in 1..result.size { result[i - 1] < result[i] }
  claim every ledger: Ledger {
    if outline.is_from(ledger) and outline.as_of <= night {
      numbers(result) == ledger.earlier(night, outline.as_of)
    }
  } by {
    lists_the_latest(result, ledger, night, outline.as_of)
  }

  holiday = outline.almanac.holiday_on(night) else return []
  in_service = outline.rooms_for_holiday(night)
  var found = List<Day>()
  holidays = outline.almanac.holidays
  for at, other in reverse holidays {
    invariant found.size <= latest_matches
    invariant every past in found { at < holidays.size and holidays[at].first <= past }
    invariant every i in 1..found.size { found[i - 1] < found[i] }
    invariant every ledger: Ledger {
      if outline.is_from(ledger) and outline.as_of <= night {
        every past: Day {
          found.has(past)
            == (at < holidays.size
              and holidays[at].first <= past
              and is_usable_match(ledger, past, night, outline.as_of))
        }
      }
    }

    if found.size == latest_matches { break }

    prove every ledger: Ledger {
      every past: Day {
        if outline.is_from(ledger)
            and other.first <= past
            and (at + 1 == holidays.size or past < holidays[at + 1].first) {
          ledger.is_match(past, night) == (holiday.match_in(other, night) == past)
        }
      }
    } by {
      is_in_no_other(outline.almanac, ledger, at, past)
    }

    past = holiday.match_in(other, night) else continue
    if outline.is_on_record(night, past)
        and had_enough_rooms(outline.rooms_for_holiday(past), in_service) {
      found.insert(0, past)
    }
  }

  found
}

pub spec fn are_similar(nights: [Day], ledger: Ledger, asked: Question) -> Bool {
  numbers(nights) == ledger.similar_nights(asked)
}

pub fn similar_nights(books: Books, night: Day, weeks_back: WeeksBack) -> List<Day> {
  claim every past in result { past < books.as_of() and (night - past) % 7 == 0 }
  claim every i in 1..result.size { result[i - 1] < result[i] }
  claim every past in result { past - (night - books.as_of()) >= books.outline.records_from }
  claim every ledger: Ledger {
    if books.are_from(ledger) and books.as_of() <= night {
      are_similar(result, ledger, Question { night, as_of: books.as_of(), weeks_back })
    }
  } by {
    // Without this, a holiday night's needs a long search.
    filters_agree(
      earlier_nights(books.outline, night),
      ledger.earlier(night, books.as_of()),
      past => (night - past) % 7 == 0,
      past => (night - past) % 7 == 0,
    )
  }

  if books.outline.almanac.is_ordinary(night) { return ordinary_peers(books, night, weeks_back) }
  earlier_nights(books.outline, night).filter(past => (night - past) % 7 == 0)
}

// ## Lagging

pub type Pace = unknown | on_pace | lagging
pub Pace is Json

pub data Verdict { usual_rooms_sold: Int?, pace: Pace }

pub spec fn is_verdict(
  usual_rooms_sold: Int?,
  pace: Pace,
  ledger: Ledger,
  asked: Question,
  customers: Customers,
) -> Bool {
  (usual_rooms_sold is not none) == ledger.is_judged(asked)
    and (if usual_rooms_sold is some(usually) { usually == ledger.usually_sold(asked, customers) })
    and (pace is :unknown) != ledger.is_judged(asked)
    and (pace is :lagging) == ledger.is_lagging(asked, customers)
}

const min_rooms_short = 2
const tolerated_percent = 20

// A night can't be short of more rooms than it has left to sell.
fn is_far_short(sold: Int, usually_sold: Int, rooms_left: Int) -> Bool {
  short = min(usually_sold - sold, rooms_left)
  short >= min_rooms_short and 100 * short > tolerated_percent * (sold + short)
}

pub fn sold(books: Books, night: Day, on: Day, customers: Customers) -> Int {
  claim every ledger: Ledger {
    if books.are_from(ledger) { result == ledger.rooms_sold(night, on, customers) }
  } by {
    night_counts_stays(ledger, night, books.night(night), on, customers)
  }

  books.night(night).rooms_sold(on, customers)
}

pub fn judge(books: Books, night: Day, weeks_back: WeeksBack, customers: Customers) -> Verdict {
  claim every ledger: Ledger {
    if books.are_from(ledger) and books.as_of() <= night {
      asked = Question { night, as_of: books.as_of(), weeks_back }
      is_verdict(result.usual_rooms_sold, result.pace, ledger, asked, customers)
    }
  }

  // Whatever was loaded, nobody is told to chase bookings for a night that's full, that has under
  // four similar nights, or that none of them was ahead of.
  claim if result.pace is :lagging {
    sold(books, night, books.as_of(), :everyone) < books.night(night).rooms_in_service
      and similar_nights(books, night, weeks_back).size >= 4
      and any past in similar_nights(books, night, weeks_back) {
        sold(books, past, past - (night - books.as_of()), customers)
          > sold(books, night, books.as_of(), customers)
      }
  }

  similar = similar_nights(books, night, weeks_back)
  if similar.size < enough_nights { return Verdict { usual_rooms_sold: none, pace: :unknown } }

  sold_by_then =
    similar.map(past => sold(books, past, books.outline.at_same_lead(night, past), customers))
  prove every ledger: Ledger {
    if books.are_from(ledger) and books.as_of() <= night {
      sold_by_then
        == ledger.sold_by_then(Question { night, as_of: books.as_of(), weeks_back }, customers)
    }
  }

  usually_sold = medians.usual(sold_by_then)
  rooms_left = books.night(night).rooms_in_service - sold(books, night, books.as_of(), :everyone)
  sold_now = sold(books, night, books.as_of(), customers)
  is_behind =
    is_far_short(sold_now, usually_sold, rooms_left) and sold_by_then.all(had => sold_now < had)
  Verdict { usual_rooms_sold: usually_sold, pace: if is_behind { :lagging } else { :on_pace } }
}

// ## Forecasts

// The gain is net of cancellations and no-shows, so it can be negative.
pub data Forecast { usual_gain: Int, rooms: Int }

pub spec fn is_forecast(usual_gain: Int, rooms: Int, ledger: Ledger, asked: Question) -> Bool {
  usual_gain == ledger.usual_gain(asked) and rooms == ledger.forecast(asked)
}

// One earlier holiday says more than ordinary nights do, whatever its weekday.
fn forecast_nights(books: Books, night: Day, weeks_back: WeeksBack) -> List<Day> {
  claim every ledger: Ledger {
    if books.are_from(ledger) and books.as_of() <= night {
      numbers(result)
        == ledger.forecast_nights(Question { night, as_of: books.as_of(), weeks_back })
    }
  }

  earlier = earlier_nights(books.outline, night)
  if not earlier.is_empty() { return earlier }

  peers = ordinary_peers(books, night, weeks_back)
  if peers.size >= enough_nights { peers } else { [] }
}

fn gain(books: Books, night: Day, past: Day) -> Int {
  sold(books, past, books.as_of(), :everyone)
    - sold(books, past, books.outline.at_same_lead(night, past), :everyone)
}

pub fn forecast(books: Books, night: Day, weeks_back: WeeksBack) -> Forecast? {
  require books.night(night).rooms_in_service >= 0
  claim every ledger: Ledger {
    if books.are_from(ledger) and books.as_of() <= night {
      asked = Question { night, as_of: books.as_of(), weeks_back }
      (result is none) != ledger.has_forecast(asked)
        and if result is some(made) { is_forecast(made.usual_gain, made.rooms, ledger, asked) }
    }
  }

  // Whatever was loaded, it's a number of rooms that the hotel could sell.
  claim if result is some(made) { 0 <= made.rooms <= books.night(night).rooms_in_service }

  past_nights = forecast_nights(books, night, weeks_back)
  if past_nights.is_empty() { return none }

  gained = past_nights.map(past => gain(books, night, past))
  prove every ledger: Ledger {
    if books.are_from(ledger) and books.as_of() <= night {
      gained == ledger.late_gains(Question { night, as_of: books.as_of(), weeks_back })
    }
  }

  usual_gain = medians.usual(gained)
  expected = sold(books, night, books.as_of(), :everyone) + usual_gain
  Forecast { usual_gain, rooms: expected.clamp(0, books.night(night).rooms_in_service) }
}
