// The pace report: each coming night, and a summary of them all, in total and by customer type.
import format { Flat }
import json { Json }
import time { Date }
import ./books { Books, Span }
import ./calendar { Day, date_of }
import ./history { CustomerType }
import ./nights { Customers }
import ./pace { Forecast, Pace, Verdict, WeeksBack }
import ./sales { Percent, Sales, SalesView }

// ## Working it out

// One night, for some of its customers. Last year's sales are those at the same lead time.
data Standing { night: Day, now: Sales, last_year: Sales?, verdict: Verdict }

fn standing(books: Books, night: Day, weeks_back: WeeksBack, customers: Customers) -> Standing {
  Standing {
    night,
    now: books.sales(night, books.as_of, customers),
    last_year: books.known_sales(
      pace.last_year(night, weeks_back),
      pace.last_year(books.as_of, weeks_back),
      customers,
    ),
    verdict: pace.judge(books, night, weeks_back, customers),
  }
}

// Each list has an item for each night.
pub type Outlook {
  weeks_back: WeeksBack,
  everyone: List<Standing>,
  by_type: List<(CustomerType, List<Standing>)>,
  forecasts: List<Forecast?>,
}

pub fn Outlook.new(books: Books, ahead: Span, weeks_back: WeeksBack) -> Outlook {
  days = List.filled_by(ahead.last - ahead.first + 1, i => Day(ahead.first + i))
  Outlook {
    weeks_back,
    everyone: days.map(night => standing(books, night, weeks_back, :everyone)),
    by_type: CustomerType.all.map(only => {
      (only, days.map(night => standing(books, night, weeks_back, :only(only))))
    }),
    forecasts: days.map(night => pace.forecast(books, night, weeks_back)),
  }
}

// ## Each night

pub data ForecastView { usual_gain: Int, rooms: Int, occupancy: Percent? }
pub ForecastView is Json { writes_null = true }

fn view_forecast(forecast: Forecast, rooms_in_service: Int) -> ForecastView {
  ForecastView {
    usual_gain: forecast.usual_gain,
    rooms: forecast.rooms,
    occupancy: sales.occupancy(forecast.rooms, rooms_in_service),
  }
}

pub data Figures { now: Flat<SalesView>, last_year: SalesView?, usual_rooms_sold: Int?, pace: Pace }
pub Figures is Json { writes_null = true }

fn Standing.figures(self) -> Figures {
  Figures {
    now: Flat(@now.view()),
    last_year: @last_year?.view(),
    usual_rooms_sold: @verdict.usual_rooms_sold,
    pace: @verdict.pace,
  }
}

pub data NightView {
  night: Date,
  lead_days: Int,
  rooms_in_service: Int,
  total: Flat<Figures>,
  forecast: ForecastView?,
  last_year_night: Date,
  similar_nights: List<Date>,
  by_customer_type: Map<Text, Figures>,
}

pub NightView is Json { writes_null = true }

pub fn Outlook.nights(self, books: Books) -> List<NightView> {
  List.filled_by(@everyone.size, i => {
    total = @everyone[i]
    NightView {
      night: date_of(total.night),
      lead_days: total.night - books.as_of,
      rooms_in_service: total.now.rooms_in_service,
      total: Flat(total.figures()),
      forecast: @forecasts[i].map(forecast => view_forecast(forecast, total.now.rooms_in_service)),
      last_year_night: date_of(pace.last_year(total.night, @weeks_back)),
      similar_nights: pace.similar_nights(books, total.night, @weeks_back).map(date_of),
      by_customer_type: Map.of(
        @by_type,
        ((only, nights)) => (Text(only.name), nights[i].figures()),
      ),
    }
  })
}

// ## The summary
// A total that would leave some nights out is none, so that it can't be mistaken for all of them.

pub data Totals { now: Flat<SalesView>, last_year: SalesView?, lagging_nights: List<Date> }

pub Totals is Json { writes_null = true }

fn totals(nights: [Standing]) -> Totals {
  last_year = nights.filter_map(night => night.last_year)
  lagging = nights.filter(night => night.verdict.pace is :lagging)
  Totals {
    now: Flat(sales.total(nights.map(night => night.now)).view()),
    last_year: if last_year.size == nights.size { sales.total(last_year).view() } else { none },
    lagging_nights: lagging.map(night => date_of(night.night)),
  }
}

pub data Summary {
  rooms_in_service: Int,
  total: Flat<Totals>,
  nights_not_judged: Int,
  forecast: ForecastView?,
  by_customer_type: Map<Text, Totals>,
}

pub Summary is Json { writes_null = true }

pub fn Outlook.summary(self) -> Summary {
  rooms_in_service = @everyone.sum(night => night.now.rooms_in_service)
  made = @forecasts.filter_map(forecast => forecast)
  whole = Forecast {
    usual_gain: made.sum(one => one.usual_gain),
    rooms: made.sum(one => one.rooms),
  }

  Summary {
    rooms_in_service,
    total: Flat(totals(@everyone)),
    nights_not_judged: @everyone.count(night => night.verdict.pace is :unknown),
    forecast: if made.size == @forecasts.size {
      view_forecast(whole, rooms_in_service)
    } else {
      none
    },
    by_customer_type: Map.of(@by_type, ((only, nights)) => (Text(only.name), totals(nights))),
  }
}
