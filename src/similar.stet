// Which past nights can show how a coming night may go. An ordinary night has its peers, and a
// holiday night has its earlier matches.
part proofs/similar

import ./almanac { Almanac }
import ./books { Books }
import ./calendar { Day }
import ./ledger { Ledger, Question }
import ./outline { Outline }
import ./proofs/lists { filters_agree, lists_all, numbers }
import ./seasons { WeeksBack, season_weeks, year_ago }

pub const enough_nights = 4
pub const recent_weeks = 8
const latest_matches = 8

// A night that was closed, or mostly so, shows what the hotel could sell and not what was wanted.
fn had_enough_rooms(in_service_then: Int, in_service_now: Int) -> Bool {
  in_service_then > 0 and 2 * in_service_then >= in_service_now
}

// Of `count` nights a week apart, returns the ordinary ones that can show how `night` may go.
fn weekly(books: Books, night: Day, first: Day, count: Size) -> List<Day> {
  require (night - first) % 7 == 0
  claim every ledger: Ledger {
    if books.are_from(ledger) and books.as_of() <= night {
      result.size == range_list(0, count)
        .count(week => { ledger.is_comparable(first + 7 * week, night, books.as_of()) })
    }
  }

  claim every ledger: Ledger {
    if books.are_from(ledger) and books.as_of() <= night {
      every past: Day {
        result.has(past)
          == (first <= past < first + 7 * count
            and ledger.is_comparable(past, night, books.as_of()))
      }
    }
  }

  candidates = List.filled_by(count, week => Day(first + 7 * week))
  candidates.filter(past => {
    books.outline.is_on_record(night, past)
      and books.outline.almanac.is_ordinary(past)
      and had_enough_rooms(books.night(past).rooms_in_service, books.night(night).rooms_in_service)
  })
}

// Those of the same season last year, or the latest ones if the season has too few.
pub fn ordinary_peers(books: Books, night: Day, weeks_back: WeeksBack) -> List<Day> {
  claim every past in result { past < books.as_of() and (night - past) % 7 == 0 }
  claim every i in 1..result.size { result[i - 1] < result[i] }
  claim every past in result {
    past - (night - books.as_of()) >= books.outline.records_from
      and books.night(past).rooms_in_service > 0
  }

  // None is left out.
  claim every ledger: Ledger {
    if books.are_from(ledger) and books.as_of() <= night {
      numbers(result) == ledger.ordinary_peers(Question { night, as_of: books.as_of(), weeks_back })
    }
  } by {
    lists_the_peers(result, ledger, Question { night, as_of: books.as_of(), weeks_back })
  }

  season_starts = year_ago(night, weeks_back) - 7 * season_weeks
  season = weekly(books, night, season_starts, 2 * season_weeks + 1)
  if season.size >= enough_nights { return season }

  recent_starts = books.as_of() - 7 * recent_weeks + (night - books.as_of()).floor_mod(7)
  weekly(books, night, recent_starts, recent_weeks)
}

// The latest matches that can show how a holiday night may go, oldest first.
pub fn earlier_nights(outline: Outline, night: Day) -> List<Day> {
  claim every past in result {
    past < outline.as_of and past - (night - outline.as_of) >= outline.records_from
  }

  claim every i in 1..result.size { result[i - 1] < result[i] }
  claim every ledger: Ledger {
    if outline.is_from(ledger) and outline.as_of <= night {
      numbers(result) == ledger.earlier(night, outline.as_of)
    }
  } by {
    lists_the_latest(result, ledger, night, outline.as_of)
  }

  holiday = outline.almanac.holiday_on(night) else return []
  in_service = outline.rooms_for_holiday(night)
  var found = List<Day>()
  holidays = outline.almanac.holidays
  for at, other in reverse holidays {
    invariant found.size <= latest_matches
    invariant every past in found { at < holidays.size and holidays[at].first <= past }
    invariant every i in 1..found.size { found[i - 1] < found[i] }
    invariant every ledger: Ledger {
      if outline.is_from(ledger) and outline.as_of <= night {
        every past: Day {
          found.has(past)
            == (at < holidays.size
              and holidays[at].first <= past
              and is_usable_match(ledger, past, night, outline.as_of))
        }
      }
    }

    if found.size == latest_matches { break }

    prove every ledger: Ledger {
      every past: Day {
        if outline.is_from(ledger)
            and other.first <= past
            and (at + 1 == holidays.size or past < holidays[at + 1].first) {
          ledger.is_match(past, night) == (holiday.match_in(other, night) == past)
        }
      }
    } by {
      is_in_no_other(outline.almanac, ledger, at, past)
    }

    past = holiday.match_in(other, night) else continue
    if outline.is_on_record(night, past)
        and had_enough_rooms(outline.rooms_for_holiday(past), in_service) {
      found.insert(0, past)
    }
  }

  found
}

pub spec fn are_similar(nights: [Day], ledger: Ledger, asked: Question) -> Bool {
  numbers(nights) == ledger.similar_nights(asked)
}

pub fn similar_nights(books: Books, night: Day, weeks_back: WeeksBack) -> List<Day> {
  claim every past in result { past < books.as_of() and (night - past) % 7 == 0 }
  claim every i in 1..result.size { result[i - 1] < result[i] }
  claim every past in result { past - (night - books.as_of()) >= books.outline.records_from }
  claim every ledger: Ledger {
    if books.are_from(ledger) and books.as_of() <= night {
      are_similar(result, ledger, Question { night, as_of: books.as_of(), weeks_back })
    }
  } by {
    // Without this, a holiday night's needs a long search.
    filters_agree(
      earlier_nights(books.outline, night),
      ledger.earlier(night, books.as_of()),
      past => (night - past) % 7 == 0,
      past => (night - past) % 7 == 0,
    )
  }

  if books.outline.almanac.is_ordinary(night) { return ordinary_peers(books, night, weeks_back) }
  earlier_nights(books.outline, night).filter(past => (night - past) % 7 == 0)
}

// ## What's true of all those nights

pub proof fn similar_nights_are_alike(ledger: Ledger, asked: Question) {
  spec similar = ledger.similar_nights(asked)
  claim every i in 1..similar.size { similar[i - 1] < similar[i] }
  claim every past in similar {
    ledger.is_usable(past, asked.night, asked.as_of)
      and (asked.night - past) % 7 == 0
      and ledger.holiday_on(past)?.key == ledger.holiday_on(asked.night)?.key
  }

  spec all = range_list(ledger.records_from, asked.as_of)
    .filter(past => is_usable_match(ledger, past, asked.night, asked.as_of))
  spec earlier = ledger.earlier(asked.night, asked.as_of)
  prove all.strictly_sorted((a, b) => a < b)
  prove earlier.strictly_sorted((a, b) => a < b)
  prove every past in earlier { is_usable_match(ledger, past, asked.night, asked.as_of) }
}

pub proof fn past_nights_are_usable(ledger: Ledger, asked: Question) {
  claim every past in ledger.earlier(asked.night, asked.as_of) {
    ledger.is_usable(past, asked.night, asked.as_of)
  }

  claim every past in ledger.forecast_nights(asked) {
    ledger.is_usable(past, asked.night, asked.as_of)
  }
}
