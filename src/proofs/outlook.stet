// Lemmas that take a summary from the nights that it adds up to the ledger.
part of outlook

spec fn is_total(view: SalesView?, nights: [Sales?]) -> Bool {
  known = nights.filter_map(night => night)
  (view is not none) == (known.size == nights.size)
    and if view is some(shown) {
      shown.shows(
        known.sum(night => night.rooms_in_service),
        known.sum(night => night.rooms_sold),
        known.sum(night => night.revenue),
      )
    }
}

spec fn Totals.add_up(self, nights: [Standing]) -> Bool {
  opaque
  is_total(@now.value.unless_blank(), nights.map(night => night.now))
    and is_total(@last_year, nights.map(night => night.last_year))
    and @lagging_nights.map(date => date.day_number())
      == nights.filter(night => night.verdict.pace is :lagging).map(night => night.night)
}

proof fn keeps_all<T: Exact, U: Exact>(items: [T], f: fn(T) -> U?) {
  spec kept = items.filter_map(f)
  claim kept.size <= items.size
  claim (kept.size == items.size) == every item in items { f(item) is not none }
  claim if kept.size == items.size {
    every i, item in items { f(item) is some(value) and identical(value, kept[i]) }
  }

  if items.size > 0 { keeps_all(items[..items.size - 1], f) }
}

proof fn same_lagging(
  standings: [Standing],
  ledger: Ledger,
  nights: [Question],
  customers: Customers,
) {
  require all_agree(standings, ledger, nights, customers)
  claim standings.filter(night => night.verdict.pace is :lagging).map(night => night.night)
    == nights.filter(asked => ledger.is_lagging(asked, customers)).map(asked => asked.night)

  if nights.size > 0 {
    same_lagging(standings[..nights.size - 1], ledger, nights[..nights.size - 1], customers)
  }
}

proof fn total_agrees(
  view: SalesView?,
  parts: [Sales?],
  ledger: Ledger,
  nights: [Question],
  back: fn(Question) -> Int,
  customers: Customers,
) {
  require is_total(view, parts) and parts.size == nights.size
  require every i, asked in nights {
    are_sales_of(ledger, parts[i], asked.night - back(asked), asked.as_of - back(asked), customers)
  }

  claim adds_up(view, ledger, nights, back, customers)

  spec known = parts.filter_map(night => night)
  keeps_all(parts, night => night)
  if view is not none {
    // Taking the three sums one at a time keeps the search short.
    prove known.sum(night => night.rooms_in_service)
      == nights.sum(asked => ledger.rooms_in_service(asked.night - back(asked)))
    prove known.sum(night => night.rooms_sold) == nights.sum(
      asked => ledger.rooms_sold(asked.night - back(asked), asked.as_of - back(asked), customers)
    )
    prove known.sum(night => night.revenue) == nights.sum(
      asked => ledger.revenue(asked.night - back(asked), asked.as_of - back(asked), customers)
    )
  }
}

proof fn totals_agree(
  totals: Totals,
  standings: [Standing],
  ledger: Ledger,
  nights: [Question],
  customers: Customers,
) {
  require totals.add_up(standings) and all_agree(standings, ledger, nights, customers)
  claim totals.agree_with(ledger, nights, customers)

  same_lagging(standings, ledger, nights, customers)

  spec now = standings.map(night => night.now)
  total_agrees(totals.now.value.unless_blank(), now, ledger, nights, _ => 0, customers)

  spec last_year = standings.map(night => night.last_year)
  total_agrees(
    totals.last_year,
    last_year,
    ledger,
    nights,
    asked => ledger.days_back(asked),
    customers,
  )
}

proof fn finds_the_holidays(ledger: Ledger, ahead: Span, nights: [Question]) {
  require nights.size == ahead.last - ahead.first + 1
  require every i, asked in nights { asked.night == ahead.first + i }
  claim holidays_among(ledger, nights)
    == ledger.holidays.filter(one => one.last >= ahead.first and one.first <= ahead.last)

  prove every one in ledger.holidays {
    if one.last >= ahead.first and one.first <= ahead.last {
      any asked in nights { covers(one, asked.night) }
    }
  } by {
    prove covers(one, nights[max(one.first - ahead.first, 0)].night)
  }
}

spec fn is_sum_during(
  total: Int?,
  holiday: Holiday,
  nights: [Prospect],
  rooms: fn(Prospect) -> Int?,
) -> Bool {
  (total is none) == (any night in nights {
    covers(holiday, night.everyone.night) and rooms(night) is none
  })
    and if total is some(shown) {
      shown == nights.sum(night => if covers(holiday, night.everyone.night) {
        rooms(night) else 0
      } else {
        0
      })
    }
}

proof fn sum_agrees(
  total: Int?,
  holiday: Holiday,
  prospects: [Prospect],
  nights: [Question],
  found: fn(Prospect) -> Int?,
  wanted: fn(Question) -> Int?,
) {
  require is_sum_during(total, holiday, prospects, found) and prospects.size == nights.size
  require every i, asked in nights {
    prospects[i].everyone.night == asked.night and found(prospects[i]) == wanted(asked)
  }

  claim is_total_during(total, holiday, nights, wanted)
}

proof fn holiday_agrees(
  totals: HolidayTotals,
  holiday: Holiday,
  outlook: Outlook,
  ledger: Ledger,
  nights: [Question],
) {
  spec prospects = outlook.prospects

  require outlook.agrees_with(ledger, nights) and totals.name == holiday.name
  require is_sum_during(
    totals.rooms_sold,
    holiday,
    prospects,
    night => night.everyone.now?.rooms_sold,
  )
  require is_sum_during(
    totals.last_year_rooms_sold,
    holiday,
    prospects,
    night => night.everyone.last_year?.rooms_sold,
  )
  require is_sum_during(totals.forecast_rooms, holiday, prospects, night => night.forecast?.rooms)

  claim totals.agree_with(ledger, nights, holiday)

  sum_agrees(
    totals.rooms_sold,
    holiday,
    prospects,
    nights,
    night => night.everyone.now?.rooms_sold,
    asked => known_rooms(ledger, asked, 0),
  )
  sum_agrees(
    totals.last_year_rooms_sold,
    holiday,
    prospects,
    nights,
    night => night.everyone.last_year?.rooms_sold,
    asked => known_rooms(ledger, asked, ledger.days_back(asked)),
  )
  sum_agrees(
    totals.forecast_rooms,
    holiday,
    prospects,
    nights,
    night => night.forecast?.rooms,
    asked => forecast_rooms(ledger, asked),
  )
}

spec fn Summary.adds_up(self, nights: [Prospect]) -> Bool {
  made = nights.filter_map(night => night.forecast)
  @rooms_in_service == nights.sum(night => night.rooms_in_service)
    and @nights_not_judged == nights.count(night => night.everyone.verdict.pace is :unknown)
    and (@forecast is not none) == (made.size == nights.size)
    and (if @forecast is some(whole) {
      whole.usual_gain == made.sum(one => one.usual_gain)
        and whole.rooms == made.sum(one => one.rooms)
        and sales.is_occupancy(whole.occupancy, whole.rooms, @rooms_in_service)
    })
    and @total.value.add_up(nights.map(night => night.everyone))
    and every only: CustomerType {
      @by_customer_type.get(only.name) is some(totals)
        and totals.add_up(nights.map(night => night.by_type[Int(only)]))
    }
}

proof fn summary_agrees(summary: Summary, outlook: Outlook, ledger: Ledger, nights: [Question]) {
  require summary.adds_up(outlook.prospects) and outlook.agrees_with(ledger, nights)
  require are_holiday_totals(summary.holidays, ledger, nights)
  claim summary.agrees_with(ledger, nights)

  spec prospects = outlook.prospects
  totals_agree(
    summary.total.value,
    prospects.map(night => night.everyone),
    ledger,
    nights,
    :everyone,
  )
  prove every only: CustomerType {
    if summary.by_customer_type.get(only.name) is some(totals) {
      totals.agree_with(ledger, nights, :only(only))
    }
  } by {
    if summary.by_customer_type.get(only.name) is some(totals) {
      totals_agree(
        totals,
        prospects.map(night => night.by_type[Int(only)]),
        ledger,
        nights,
        :only(only),
      )
    }
  }

  spec made = prospects.filter_map(night => night.forecast)
  prove summary.rooms_in_service == nights.sum(asked => ledger.rooms_in_service(asked.night))
  prove summary.nights_not_judged == nights.count(asked => not ledger.is_judged(asked))
  keeps_all(prospects, night => night.forecast)
  prove (summary.forecast is not none) == every asked in nights { ledger.has_forecast(asked) }
  if summary.forecast is some(whole) {
    prove every i, one in made { prospects[i].forecast == one }
    prove whole.usual_gain == nights.sum(asked => ledger.usual_gain(asked))

    // Without this, the sum of the rooms needs a long search.
    prove every i, asked in nights { made[i].rooms == ledger.forecast(asked) }
    prove whole.rooms == nights.sum(asked => ledger.forecast(asked))
  }
}
