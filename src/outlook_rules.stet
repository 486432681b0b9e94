// What the pace report has to show. None of this is built.
part of outlook

// A question for each night that a report covers.
pub spec fn questions(ahead: Span, as_of: Day, weeks_back: WeeksBack) -> [Question] {
  claim result.size == ahead.last - ahead.first + 1
  claim every i, asked in result {
    asked == Question { night: ahead.first + i, as_of, weeks_back }
  }

  range_list(ahead.first, ahead.last + 1).map(night => Question { night, as_of, weeks_back })
}

// ## Each night

spec fn Figures.agree_with(self, ledger: Ledger, asked: Question, customers: Customers) -> Bool {
  back = ledger.days_back(asked)
  ledger.gives_sales(@now.value.unless_blank(), asked.night, asked.as_of, asked.as_of, customers)
    and ledger.gives_sales(
      @last_year,
      asked.night - back,
      asked.as_of - back,
      asked.as_of,
      customers,
    )
    and pace.is_verdict(@usual_rooms_sold, @pace, ledger, asked, customers)
}

spec fn ForecastView.agrees_with(self, ledger: Ledger, asked: Question) -> Bool {
  forecasts.is_forecast(@usual_gain, @rooms, ledger, asked)
    and sales.is_occupancy(@occupancy, @rooms, ledger.rooms_in_service(asked.night))
}

spec fn is_holiday_of(ledger: Ledger, view: HolidayView?, night: Int, as_of: Int) -> Bool {
  opaque
  earlier = ledger.earlier(night, as_of)
  view?.name == ledger.holiday_on(night)?.name
    and if view is some(shown) {
      shown.earlier.size == earlier.size and every i, past in earlier {
        shown.earlier[i].night.day_number() == past
          and shown.earlier[i].rooms_sold
            == ledger.rooms_sold(past, past - (night - as_of), :everyone)
          and shown.earlier[i].final_rooms_sold == ledger.rooms_sold(past, as_of, :everyone)
      }
    }
}

// Whether every date, figure and verdict is what the ledger gives.
pub spec fn NightView.agrees_with(self, ledger: Ledger, asked: Question) -> Bool {
  @night.day_number() == asked.night
    and @lead_days == asked.lead()
    and @last_year_night.day_number() == ledger.last_year(asked.night, asked.weeks_back)
    and @rooms_in_service == ledger.rooms_in_service(asked.night)
    and @similar_nights.map(date => Int(date.day_number())) == ledger.similar_nights(asked)
    and is_holiday_of(ledger, @holiday, asked.night, asked.as_of)
    and (@forecast is none) != ledger.has_forecast(asked)
    and (if @forecast is some(forecast) { forecast.agrees_with(ledger, asked) })
    and @total.value.agree_with(ledger, asked, :everyone)
    and every only: CustomerType {
      @by_customer_type.get(only.name) is some(figures)
        and figures.agree_with(ledger, asked, :only(only))
    }
}

// Rules 3 and 4 of NOTES.md, as a manager could check them from the report and the holidays.
pub proof fn night_does_no_harm(
  view: NightView,
  ledger: Ledger,
  asked: Question,
  figures: Figures,
) {
  require view.agrees_with(ledger, asked) and asked.as_of <= asked.night
  require figures == view.total.value
    or any only: CustomerType { view.by_customer_type.get(only.name) == figures }

  spec night = view.night.day_number()
  spec listed = view.similar_nights.map(date => Int(date.day_number()))
  claim every past in listed { past < night - view.lead_days and (night - past) % 7 == 0 }
  claim every i in 1..listed.size { listed[i - 1] < listed[i] }
  claim if figures.pace is :lagging {
    listed.size >= 4
      and view.total.value.now.value.rooms_sold is some(sold)
      and sold < view.rooms_in_service
  }

  // It's only judged against nights of a holiday with a matching name, or like itself, of none.
  claim every past in listed {
    ledger.holiday_on(past)?.key == ledger.holiday_on(night)?.key
  }

  claim every past in listed { ledger.rooms_in_service(past) > 0 }
  claim if listed.size >= 4 { view.forecast is not none }
  claim if view.forecast is some(made) { 0 <= made.rooms <= max(view.rooms_in_service, 0) }

  similar.similar_nights_are_alike(ledger, asked)
}

// The rest of rule 3. No past night that's shown, or that a verdict or a forecast goes by, had
// under half of the rooms that the report says are in service.
pub proof fn goes_by_no_renovation(view: NightView, ledger: Ledger, asked: Question) {
  require view.agrees_with(ledger, asked)

  claim every past in view.similar_nights {
    2 * ledger.rooms_in_service(past.day_number()) >= view.rooms_in_service
  }

  claim if view.holiday is some(holiday) {
    every past in holiday.earlier {
      2 * ledger.rooms_in_service(past.night.day_number()) >= view.rooms_in_service
    }
  }

  claim every past in ledger.forecast_nights(asked) {
    2 * ledger.rooms_in_service(past) >= view.rooms_in_service
  }

  similar.past_nights_are_usable(ledger, asked)
  similar.similar_nights_are_alike(ledger, asked)
}

// ## The summary

// Whether it adds up the nights, or is none if any isn't known. Each is taken `back` days earlier,
// at the same lead time.
spec fn adds_up(
  view: SalesView?,
  ledger: Ledger,
  nights: [Question],
  back: fn(Question) -> Int,
  customers: Customers,
) -> Bool {
  (view is not none) == (every asked in nights {
    ledger.knows(asked.night - back(asked), asked.as_of - back(asked))
  })
    and if view is some(shown) {
      shown.shows(
        nights.sum(asked => ledger.rooms_in_service(asked.night - back(asked))),
        nights.sum(
          asked => ledger.rooms_sold(
            asked.night - back(asked),
            asked.as_of - back(asked),
            customers,
          )
        ),
        nights.sum(
          asked => ledger.revenue(asked.night - back(asked), asked.as_of - back(asked), customers)
        ),
      )
    }
}

spec fn Totals.agree_with(self, ledger: Ledger, nights: [Question], customers: Customers) -> Bool {
  adds_up(@now.value.unless_blank(), ledger, nights, _ => 0, customers)
    and adds_up(@last_year, ledger, nights, asked => ledger.days_back(asked), customers)
    and @lagging_nights.map(date => date.day_number())
      == nights.filter(asked => ledger.is_lagging(asked, customers)).map(asked => asked.night)
}

// Whether it adds up the holiday's nights, or is none if any of those has no figure.
spec fn is_total_during(
  total: Int?,
  holiday: Holiday,
  nights: [Question],
  rooms: fn(Question) -> Int?,
) -> Bool {
  (total is none) == (any asked in nights { covers(holiday, asked.night) and rooms(asked) is none })
    and if total is some(shown) {
      shown
        == nights.sum(asked => if covers(holiday, asked.night) { rooms(asked) else 0 } else { 0 })
    }
}

spec fn known_rooms(ledger: Ledger, asked: Question, back: Int) -> Int? {
  (night, on) = (asked.night - back, asked.as_of - back)
  if ledger.knows(night, on) { ledger.rooms_sold(night, on, :everyone) } else { none }
}

spec fn forecast_rooms(ledger: Ledger, asked: Question) -> Int? {
  if ledger.has_forecast(asked) { ledger.forecast(asked) } else { none }
}

spec fn HolidayTotals.agree_with(
  self,
  ledger: Ledger,
  nights: [Question],
  holiday: Holiday,
) -> Bool {
  opaque
  @name == holiday.name
    and is_total_during(@rooms_sold, holiday, nights, asked => known_rooms(ledger, asked, 0))
    and is_total_during(
      @last_year_rooms_sold,
      holiday,
      nights,
      asked => known_rooms(ledger, asked, ledger.days_back(asked)),
    )
    and is_total_during(@forecast_rooms, holiday, nights, asked => forecast_rooms(ledger, asked))
}

spec fn holidays_among(ledger: Ledger, nights: [Question]) -> [Holiday] {
  ledger.holidays.filter(holiday => any asked in nights { covers(holiday, asked.night) })
}

spec fn are_holiday_totals(shown: [HolidayTotals], ledger: Ledger, nights: [Question]) -> Bool {
  holidays = holidays_among(ledger, nights)
  shown.size == holidays.size
    and every i, holiday in holidays { shown[i].agree_with(ledger, nights, holiday) }
}

// Whether every figure is the ledger's total for those nights.
pub spec fn Summary.agrees_with(self, ledger: Ledger, nights: [Question]) -> Bool {
  @rooms_in_service == nights.sum(asked => ledger.rooms_in_service(asked.night))
    and @nights_not_judged == nights.count(asked => not ledger.is_judged(asked))
    and (@forecast is not none) == (every asked in nights { ledger.has_forecast(asked) })
    and (if @forecast is some(whole) {
      whole.usual_gain == nights.sum(asked => ledger.usual_gain(asked))
        and whole.rooms == nights.sum(asked => ledger.forecast(asked))
        and sales.is_occupancy(whole.occupancy, whole.rooms, @rooms_in_service)
    })
    and are_holiday_totals(@holidays, ledger, nights)
    and @total.value.agree_with(ledger, nights, :everyone)
    and every only: CustomerType {
      @by_customer_type.get(only.name) is some(totals)
        and totals.agree_with(ledger, nights, :only(only))
    }
}

// ## What it's worked out from

spec fn are_sales_of(
  ledger: Ledger,
  known: Sales?,
  night: Int,
  on: Int,
  customers: Customers,
) -> Bool {
  (known is not none) == ledger.knows(night, on)
    and if known is some(sales) {
      sales.rooms_in_service == ledger.rooms_in_service(night)
        and sales.rooms_sold == ledger.rooms_sold(night, on, customers)
        and sales.revenue == ledger.revenue(night, on, customers)
    }
}

spec fn Standing.agrees_with(self, ledger: Ledger, asked: Question, customers: Customers) -> Bool {
  back = ledger.days_back(asked)
  @night == asked.night
    and are_sales_of(ledger, @now, asked.night, asked.as_of, customers)
    and are_sales_of(ledger, @last_year, asked.night - back, asked.as_of - back, customers)
    and pace.is_verdict(@verdict.usual_rooms_sold, @verdict.pace, ledger, asked, customers)
}

spec fn Prospect.agrees_with(self, ledger: Ledger, asked: Question) -> Bool {
  @rooms_in_service == ledger.rooms_in_service(asked.night)
    and @everyone.agrees_with(ledger, asked, :everyone)
    and (every only: CustomerType { @by_type[Int(only)].agrees_with(ledger, asked, :only(only)) })
    and @last_year_night == ledger.last_year(asked.night, asked.weeks_back)
    and similar.are_similar(@similar_nights, ledger, asked)
    and is_holiday_of(ledger, @holiday, asked.night, asked.as_of)
    and (@forecast is none) != ledger.has_forecast(asked)
    and if @forecast is some(made) {
      forecasts.is_forecast(made.usual_gain, made.rooms, ledger, asked)
    }
}

spec fn all_agree(
  standings: [Standing],
  ledger: Ledger,
  nights: [Question],
  customers: Customers,
) -> Bool {
  standings.size == nights.size
    and every i, asked in nights { standings[i].agrees_with(ledger, asked, customers) }
}

// Whether it has those nights, in order, as the ledger gives them.
pub spec fn Outlook.agrees_with(self, ledger: Ledger, nights: [Question]) -> Bool {
  @holidays == holidays_among(ledger, nights)
    and @prospects.size == nights.size
    and every i, asked in nights {
      asked.as_of == @as_of and @prospects[i].agrees_with(ledger, asked)
    }
}
