// The pace report: each coming night, and a summary of them all, in total and by customer type.
part outlook_rules, proofs/outlook

import format { Flat }
import json { Json }
import time { Date }
import ./almanac { Holiday }
import ./books { Books, Span }
import ./calendar { Day, date_of }
import ./forecasts { Forecast }
import ./history { CustomerType }
import ./ledger { Ledger, Question, covers }
import ./nights { Customers }
import ./pace { Pace, Verdict }
import ./sales { Percent, Sales, SalesView }
import ./seasons { WeeksBack }
import ./similar

// ## Working it out

// One night, for some of its customers. Last year's sales are those at the same lead time.
data Standing { night: Day, now: Sales?, last_year: Sales?, verdict: Verdict }

fn standing(books: Books, night: Day, weeks_back: WeeksBack, customers: Customers) -> Standing {
  claim every ledger: Ledger {
    if books.are_from(ledger) and books.as_of() <= night {
      result.agrees_with(ledger, Question { night, as_of: books.as_of(), weeks_back }, customers)
    }
  }

  last_year = seasons.last_year(books.outline.almanac, night, weeks_back)
  Standing {
    night,
    now: books.known_sales(night, books.as_of(), customers),
    last_year: books.known_sales(
      last_year,
      books.outline.at_same_lead(night, last_year),
      customers,
    ),
    verdict: pace.judge(books, night, weeks_back, customers),
  }
}

// A night of an earlier holiday, at the same lead time and as it ended up.
pub data MatchView is Json { night: Date, rooms_sold: Int, final_rooms_sold: Int }
pub data HolidayView is Json { name: Text, earlier: List<MatchView> }

fn view_holiday(books: Books, night: Day) -> HolidayView? {
  claim every ledger: Ledger {
    if books.are_from(ledger) and books.as_of() <= night {
      is_holiday_of(ledger, result, night, books.as_of())
    }
  }

  holiday = try books.outline.almanac.holiday_on(night)
  HolidayView {
    name: holiday.name,
    earlier: similar.earlier_nights(books.outline, night).map(past => MatchView {
      night: date_of(past),
      rooms_sold: books.rooms_sold(past, books.outline.at_same_lead(night, past), :everyone),
      final_rooms_sold: books.rooms_sold(past, books.as_of(), :everyone),
    }),
  }
}

// All that's said of one night. `by_type` is in the order of `CustomerType.all`.
data Prospect {
  rooms_in_service: Int,
  everyone: Standing,
  by_type: List<Standing>,
  last_year_night: Day,
  similar_nights: List<Day>,
  holiday: HolidayView?,
  forecast: Forecast?,
} where by_type.size == CustomerType.all.size

fn prospect(books: Books, night: Day, weeks_back: WeeksBack) -> Prospect {
  claim every ledger: Ledger {
    if books.are_from(ledger) and books.as_of() <= night {
      result.agrees_with(ledger, Question { night, as_of: books.as_of(), weeks_back })
    }
  }

  Prospect {
    rooms_in_service: books.night(night).rooms_in_service,
    everyone: standing(books, night, weeks_back, :everyone),
    by_type: CustomerType.all.map(only => standing(books, night, weeks_back, :only(only))),
    last_year_night: seasons.last_year(books.outline.almanac, night, weeks_back),
    similar_nights: similar.similar_nights(books, night, weeks_back),
    holiday: view_holiday(books, night),
    forecast: forecasts.forecast(books, night, weeks_back),
  }
}

// `holidays` are those that have one of its nights.
pub type Outlook { pub readonly as_of: Day, prospects: List<Prospect>, holidays: List<Holiday> }

pub fn Outlook.new(books: Books, ahead: Span, weeks_back: WeeksBack) -> Outlook {
  claim result.as_of == books.as_of()
  claim every ledger: Ledger {
    if books.are_from(ledger) and books.as_of() <= ahead.first {
      result.agrees_with(ledger, questions(ahead, books.as_of(), weeks_back))
    }
  } by {
    finds_the_holidays(ledger, ahead, questions(ahead, books.as_of(), weeks_back))
  }

  count = ahead.last - ahead.first + 1
  Outlook {
    as_of: books.as_of(),
    prospects: List.filled_by(count, i => prospect(books, ahead.first + i, weeks_back)),
    holidays: books.outline.almanac.holidays.filter(
      one => one.last >= ahead.first and one.first <= ahead.last
    ),
  }
}

// Takes a value for each of `CustomerType.all`.
fn by_name<T: Copy + Owned>(values: [T]) -> Map<Text, T> {
  require values.size == CustomerType.all.size
  claim every only: CustomerType {
    result.get(only.name) is some(value) and identical(value, values[Int(only)])
  }

  Map.of(CustomerType.all, only => (Text(only.name), values[Int(only)]))
}

// ## Each night

pub data ForecastView { usual_gain: Int, rooms: Int, occupancy: Percent? }
pub ForecastView is Json { writes_null = true }

fn view_forecast(forecast: Forecast, rooms_in_service: Int) -> ForecastView {
  ForecastView {
    usual_gain: forecast.usual_gain,
    rooms: forecast.rooms,
    occupancy: sales.occupancy(forecast.rooms, rooms_in_service),
  }
}

pub data Figures { now: Flat<SalesView>, last_year: SalesView?, usual_rooms_sold: Int?, pace: Pace }
pub Figures is Json { writes_null = true }

fn Standing.figures(self) -> Figures {
  claim every ledger: Ledger {
    every asked: Question {
      every customers: Customers {
        if @agrees_with(ledger, asked, customers) { result.agree_with(ledger, asked, customers) }
      }
    }
  }

  Figures {
    now: sales.flat(@now?.view()),
    last_year: @last_year?.view(),
    usual_rooms_sold: @verdict.usual_rooms_sold,
    pace: @verdict.pace,
  }
}

pub data NightView {
  night: Date,
  lead_days: Int,
  rooms_in_service: Int,
  total: Flat<Figures>,
  forecast: ForecastView?,
  last_year_night: Date,
  similar_nights: List<Date>,
  holiday: HolidayView?,
  by_customer_type: Map<Text, Figures>,
}

pub NightView is Json { writes_null = true }

fn Prospect.view(self, as_of: Day) -> NightView {
  claim every ledger: Ledger {
    every asked: Question {
      if asked.as_of == as_of and @agrees_with(ledger, asked) { result.agrees_with(ledger, asked) }
    }
  }

  total = @everyone
  NightView {
    night: date_of(total.night),
    lead_days: total.night - as_of,
    rooms_in_service: @rooms_in_service,
    total: Flat(total.figures()),
    forecast: @forecast.map(forecast => view_forecast(forecast, @rooms_in_service)),
    last_year_night: date_of(@last_year_night),
    similar_nights: @similar_nights.map(date_of),
    holiday: @holiday,
    by_customer_type: by_name(@by_type.map(standing => standing.figures())),
  }
}

pub fn Outlook.nights(self) -> List<NightView> {
  claim every ledger: Ledger {
    every nights: List<Question> {
      if @agrees_with(ledger, nights) {
        result.size == nights.size
          and every i, asked in nights { result[i].agrees_with(ledger, asked) }
      }
    }
  }

  @prospects.map(prospect => prospect.view(@as_of))
}

// ## The summary
// A total that would leave some nights out is none, so that it can't be mistaken for all of them.

pub data Totals { now: Flat<SalesView>, last_year: SalesView?, lagging_nights: List<Date> }

pub Totals is Json { writes_null = true }

fn total_if_known(nights: [Sales?]) -> SalesView? {
  claim is_total(result, nights)

  known = nights.filter_map(night => night)
  if known.size == nights.size { sales.total(known).view() } else { none }
}

fn totals(nights: [Standing]) -> Totals {
  claim result.add_up(nights)

  lagging = nights.filter(night => night.verdict.pace is :lagging).map(night => night.night)
  Totals {
    now: sales.flat(total_if_known(nights.map(night => night.now))),
    last_year: total_if_known(nights.map(night => night.last_year)),
    lagging_nights: lagging.map(date_of),
  }
}

pub data HolidayTotals {
  name: Text,
  rooms_sold: Int?,
  last_year_rooms_sold: Int?,
  forecast_rooms: Int?,
}

pub HolidayTotals is Json { writes_null = true }

fn total_during(holiday: Holiday, nights: [Prospect], rooms: fn(Prospect) -> Int?) -> Int? {
  claim is_sum_during(result, holiday, nights, rooms)

  var total = 0
  for night in nights {
    if holiday.first <= night.everyone.night <= holiday.last { total += try rooms(night) }
  }

  total
}

fn Outlook.holiday_totals(self, holiday: Holiday) -> HolidayTotals {
  claim every ledger: Ledger {
    every nights: List<Question> {
      if @agrees_with(ledger, nights) { result.agree_with(ledger, nights, holiday) }
    }
  } by {
    holiday_agrees(result, holiday, self, ledger, nights)
  }

  HolidayTotals {
    name: holiday.name,
    rooms_sold: total_during(holiday, @prospects, night => night.everyone.now?.rooms_sold),
    last_year_rooms_sold: total_during(
      holiday,
      @prospects,
      night => night.everyone.last_year?.rooms_sold,
    ),
    forecast_rooms: total_during(holiday, @prospects, night => night.forecast?.rooms),
  }
}

pub data Summary {
  rooms_in_service: Int,
  total: Flat<Totals>,
  nights_not_judged: Int,
  forecast: ForecastView?,
  holidays: List<HolidayTotals>,
  by_customer_type: Map<Text, Totals>,
}

pub Summary is Json { writes_null = true }

pub fn Outlook.summary(self) -> Summary {
  claim result.adds_up(@prospects)
  claim every ledger: Ledger {
    every nights: List<Question> {
      if @agrees_with(ledger, nights) { result.agrees_with(ledger, nights) }
    }
  } by {
    summary_agrees(result, self, ledger, nights)
  }

  everyone = @prospects.map(night => night.everyone)
  rooms_in_service = @prospects.sum(night => night.rooms_in_service)
  made = @prospects.filter_map(night => night.forecast)
  whole = Forecast {
    usual_gain: made.sum(one => one.usual_gain),
    rooms: made.sum(one => one.rooms),
  }

  by_type = CustomerType.all.map(only => totals(@prospects.map(night => night.by_type[Int(only)])))
  prove every only: CustomerType {
    by_type[Int(only)].add_up(@prospects.map(night => night.by_type[Int(only)]))
  }

  Summary {
    rooms_in_service,
    total: Flat(totals(everyone)),
    nights_not_judged: everyone.count(night => night.verdict.pace is :unknown),
    forecast: if made.size == @prospects.size {
      view_forecast(whole, rooms_in_service)
    } else {
      none
    },
    holidays: @holidays.map(holiday => @holiday_totals(holiday)),
    by_customer_type: by_name(by_type),
  }
}
