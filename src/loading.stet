// Which nights a pace report has to load, and in what spans.
import ./books { Span }
import ./calendar { Day }
import ./outline { Outline }
import ./seasons { WeeksBack, season_weeks, year_ago }
import ./similar { earlier_nights, recent_weeks }

// The nights that have to be in the books, to judge those in `ahead`.
pub fn spans_needed(outline: Outline, ahead: Span, weeks_back: WeeksBack) -> List<Span> {
  season = Span {
    first: year_ago(ahead.first, weeks_back) - 7 * season_weeks,
    last: year_ago(ahead.last, weeks_back) + 7 * season_weeks,
  }

  var for_holidays = List<Day>()
  for night in ahead.first..=ahead.last {
    for_holidays.push(seasons.last_year(outline.almanac, night, weeks_back))
    for_holidays.append(earlier_nights(outline, night))
  }

  recent = Span { first: outline.as_of - 7 * recent_weeks, last: outline.as_of - 1 }
  with_nights([ahead, season, recent], for_holidays)
}

// A span's rows are read at once, and the database only waits 3 s for its next statement. At the
// largest hotel, that isn't enough for all 800 nights that a report's matches can cover.
const longest_run = 100

// Adds a span for each run of those nights that isn't in one already.
fn with_nights(spans: [Span], nights: [Day]) -> List<Span> {
  var runs = List<Span>()
  for night in nights.sorted() {
    if spans.any(span => span.first <= night <= span.last) { continue }

    if runs.last() is some(run) and night <= run.last + 1 and night - run.first < longest_run {
      runs[runs.size - 1] = Span { first: run.first, last: night }
    } else {
      runs.push(Span { first: night, last: night })
    }
  }

  spans + runs
}
