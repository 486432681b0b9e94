// What the pace report has to show. None of this is built.
part of outlook

// ## Each night

spec fn Figures.agree_with(self, ledger: Ledger, asked: Question, customers: Customers) -> Bool {
  back = 7 * asked.weeks_back
  ledger.matches(@now.value, asked.night, asked.as_of, customers)
    and ledger.matches_if_known(
      @last_year,
      asked.night - back,
      asked.as_of - back,
      asked.as_of,
      customers,
    )
    and pace.is_verdict(@usual_rooms_sold, @pace, ledger, asked, customers)
}

spec fn ForecastView.agrees_with(self, ledger: Ledger, asked: Question) -> Bool {
  pace.is_forecast(@usual_gain, @rooms, ledger, asked)
    and sales.is_occupancy(@occupancy, @rooms, ledger.rooms_in_service(asked.night))
}

// Whether every date, figure and verdict is what the ledger gives.
pub spec fn NightView.agrees_with(self, ledger: Ledger, asked: Question) -> Bool {
  @night.day_number() == asked.night
    and @lead_days == asked.lead()
    and @last_year_night.day_number() == asked.night - 7 * asked.weeks_back
    and @rooms_in_service == ledger.rooms_in_service(asked.night)
    and @similar_nights.map(date => Int(date.day_number())) == ledger.similar_nights(asked)
    and (@forecast is none) == (@similar_nights.size < 4)
    and (if @forecast is some(forecast) { forecast.agrees_with(ledger, asked) })
    and @total.value.agree_with(ledger, asked, :everyone)
    and every only: CustomerType {
      @by_customer_type.get(only.name) is some(figures)
        and figures.agree_with(ledger, asked, :only(only))
    }
}

// ## What it's worked out from

spec fn are_sales_of(
  ledger: Ledger,
  sales: Sales,
  night: Int,
  on: Int,
  customers: Customers,
) -> Bool {
  sales.rooms_in_service == ledger.rooms_in_service(night)
    and sales.rooms_sold == ledger.rooms_sold(night, on, customers)
    and sales.revenue == ledger.revenue(night, on, customers)
}

spec fn Standing.agrees_with(self, ledger: Ledger, asked: Question, customers: Customers) -> Bool {
  back = 7 * asked.weeks_back
  @night == asked.night
    and are_sales_of(ledger, @now, asked.night, asked.as_of, customers)
    and (@last_year is not none) == (asked.as_of - back >= ledger.records_from)
    and (if @last_year is some(then) {
      are_sales_of(ledger, then, asked.night - back, asked.as_of - back, customers)
    })
    and pace.is_verdict(@verdict.usual_rooms_sold, @verdict.pace, ledger, asked, customers)
}

spec fn Prospect.agrees_with(self, ledger: Ledger, asked: Question) -> Bool {
  @everyone.agrees_with(ledger, asked, :everyone)
    and (every only: CustomerType { @by_type[Int(only)].agrees_with(ledger, asked, :only(only)) })
    and pace.are_similar(@similar_nights, ledger, asked)
    and (@forecast is none) == (@similar_nights.size < 4)
    and if @forecast is some(made) { pace.is_forecast(made.usual_gain, made.rooms, ledger, asked) }
}

// Whether it has the nights of `ahead`, in order, as the ledger gives them.
pub spec fn Outlook.agrees_with(self, ledger: Ledger, ahead: Span) -> Bool {
  @prospects.size == ahead.last - ahead.first + 1 and every night in ahead.first..=ahead.last {
    @prospects[night - ahead.first].agrees_with(ledger, Question {
      night,
      as_of: @as_of,
      weeks_back: @weeks_back,
    })
  }
}
