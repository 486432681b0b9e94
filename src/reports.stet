// The routes for reports. Each reads its rows at one moment, and lets go of the database before it
// works out its answer.
import format
import json { Json }
import time
import server/db { Page, Tx }
import server/http { SignedIn }
import server/owned
import server/verbs { Verbs }
import ./access { Manager }
import ./almanac { Almanac }
import ./books { Books, Records, Span }
import ./calendar { Date, Day, date_of }
import ./curve { Curve }
import ./fields { bad_field }
import ./history { CustomerType }
import ./holidays
import ./hotels { Hotel }
import ./ledger { Ledger }
import ./loading
import ./nights { Customers }
import ./outages
import ./outline { Outline }
import ./outlook { NightView, Outlook, Summary, questions }
import ./queries
import ./seasons { WeeksBack }
import ./stay_rows

pub fn add_routes(edit router: http.Router<Text>) {
  // These are enough for the largest hotel, full on every night, even if each night of a report is
  // a holiday with eight matches (slow/largest_hotel.sh).
  router.with(http.Options { cpu: 10s, memory: 2 << 30, time_limit: 2m }, reports => {
    reports.read("GET /hotels/:hotel/nights/:night", show_night)
    reports.read("GET /hotels/:hotel/pace", show_pace)
    reports.read("GET /comparison", compare)
  })
}

fn load(manager: Manager, edit tx: Tx, spans: [Span]) -> List<Records> {
  var records = List<Records>()
  for span in spans {
    records.push(Records {
      span,
      versions: stay_rows.versions_during(manager, edit tx, span),
      outages: outages.during(manager.member, edit tx, span),
    })
  }

  records
}

// Whether these are the rows that the database has for a hotel with that ledger.
spec fn are_rows_of(ledger: Ledger, hotel: Hotel, almanac: Almanac, records: [Records]) -> Bool {
  details = hotel.details.value
  ledger.records_from == details.records_from.day_number()
    and ledger.rooms == details.rooms
    and almanac.is_from(ledger)
    and books.are_all_from(ledger, records)
}

fn outline_of(hotel: Hotel, as_of: Day, almanac: Almanac) -> Outline {
  details = hotel.details.value
  Outline { as_of, records_from: details.records_from.day_number(), rooms: details.rooms, almanac }
}

fn open_books(hotel: Hotel, as_of: Day, almanac: Almanac, records: [Records]) -> Books {
  claim result.as_of() == as_of
  claim every ledger: Ledger {
    if are_rows_of(ledger, hotel, almanac, records) { result.are_from(ledger) }
  }

  Books(outline_of(hotel, as_of, almanac), records)
}

// ## One night

type LeadDays = Int where 0 <= it <= 730

data NightQuery is http.Query {
  weeks_back: WeeksBack = 52,
  max_lead_days: LeadDays = 90,
  customer_type: CustomerType? = none,
}

fn NightQuery.customers(self) -> Customers {
  claim (result is :everyone) == (@customer_type is none)
  claim if result is :only(wanted) { @customer_type == wanted }

  if @customer_type is some(only) { :only(only) } else { :everyone }
}

spec fn is_night_report(
  curve: Curve,
  hotel: Hotel,
  almanac: Almanac,
  records: [Records],
  night: Day,
  query: NightQuery,
) -> Bool {
  opaque
  curve.leads.size == query.max_lead_days + 1 and every ledger: Ledger {
    if are_rows_of(ledger, hotel, almanac, records) {
      last_year = ledger.last_year(night, query.weeks_back)
      curve.agrees_with(ledger, night, last_year, curve.as_of.day_number(), query.customers())
    }
  }
}

fn night_report(
  hotel: Hotel,
  almanac: Almanac,
  records: [Records],
  today: Day,
  night: Day,
  query: NightQuery,
) -> Curve {
  claim is_night_report(result, hotel, almanac, records, night, query)
  claim result.as_of.day_number() == today

  last_year = seasons.last_year(almanac, night, query.weeks_back)
  curve.of(
    open_books(hotel, today, almanac, records),
    night,
    last_year,
    query.max_lead_days,
    query.customers(),
  )
}

fn show_night(manager: Manager, request: http.Request, night: Date, query: NightQuery) -> Curve {
  claim if succeeds {
    any hotels.find(_, _) returned found {
      any holidays.load(_, _) returned recorded {
        any load(_, _, _) returned rows {
          is_night_report(result, found, recorded, rows, night.day_number(), query)
        }
      }
    }
  }

  queries.take_only(request, queries.names<NightQuery>)
  this_year = night.day_number()
  (hotel, almanac, records) = db.snapshot(tx => {
    recorded = holidays.load(manager, edit tx)
    last_year = seasons.last_year(recorded, this_year, query.weeks_back)
    spans = [Span { first: this_year, last: this_year }, Span { first: last_year, last: last_year }]
    (hotels.find(manager.member, edit tx), recorded, load(manager, edit tx, spans))
  })

  prove any hotels.find(_, _) returned found { identical(found, hotel) }

  today = hotels.today(hotel)
  report = request.compute(() => night_report(hotel, almanac, records, today, this_year, query))
  prove is_night_report(report, hotel, almanac, records, this_year, query)
  report
}

// ## The coming nights

// For later nights, ask again with a later `from`.
type NightCount = Int where 1 <= it <= 100

data PaceQuery is http.Query {
  as_of: Date? = none,
  from: Date? = none,
  nights: NightCount = 90,
  weeks_back: WeeksBack = 52,
}

// What a pace report is worked out from.
data Inputs {
  hotel: Hotel,
  as_of: Day,
  ahead: Span,
  weeks_back: WeeksBack,
  almanac: Almanac,
  records: List<Records>,
} where as_of <= ahead.first

fn read_inputs(
  manager: Manager,
  edit tx: Tx,
  hotel: Hotel,
  query: PaceQuery,
  today: Day,
) -> Inputs {
  // It's for that hotel, and the days that were asked for.
  claim if succeeds {
    result.hotel == hotel
      and result.as_of == (query.as_of?.day_number() else (today - 1))
      and result.ahead.first
        == (query.from?.day_number() else (result.as_of + Int(query.as_of is none)))
      and result.ahead.last - result.ahead.first + 1 == query.nights
      and result.weeks_back == query.weeks_back
  }

  as_of: Day = query.as_of?.day_number() else (today - 1)
  if as_of > today { fail bad_field("as_of", "can't be in the future") }

  first = (query.from else query.as_of)?.day_number() else today
  if first < as_of {
    fail bad_field("from", "can't be before as_of, which is yesterday unless it's given")
  }

  ahead = Span { first, last: first + query.nights - 1 }
  almanac = holidays.load(manager, edit tx)
  spans = loading.spans_needed(outline_of(hotel, as_of, almanac), ahead, query.weeks_back)
  records = load(manager, edit tx, spans)
  Inputs { hotel, as_of, ahead, weeks_back: query.weeks_back, almanac, records }
}

data Overview is Json {
  hotel: Hotel,
  as_of: time.Date,
  from: time.Date,
  to: time.Date,
  summary: Summary,
}

data Report is Json { overview: format.Flat<Overview>, nights: List<NightView> }

// Whether every figure is what the hotel's ledger gives, if the inputs have that ledger's rows.
spec fn Overview.is_right(self, inputs: Inputs) -> Bool {
  opaque
  nights = questions(inputs.ahead, inputs.as_of, inputs.weeks_back)
  @hotel == inputs.hotel
    and @as_of.day_number() == inputs.as_of
    and @from.day_number() == inputs.ahead.first
    and @to.day_number() == inputs.ahead.last
    and every ledger: Ledger {
      if are_rows_of(ledger, inputs.hotel, inputs.almanac, inputs.records) {
        @summary.agrees_with(ledger, nights)
      }
    }
}

// Whether it's about that hotel, and as of an earlier day.
spec fn Overview.is_before(self, day: Day, hotel: Hotel) -> Bool {
  @hotel == hotel and @as_of.day_number() < day
}

spec fn Report.is_right(self, inputs: Inputs) -> Bool {
  opaque
  nights = questions(inputs.ahead, inputs.as_of, inputs.weeks_back)
  @overview.value.is_right(inputs) and every ledger: Ledger {
    if are_rows_of(ledger, inputs.hotel, inputs.almanac, inputs.records) {
      @nights.size == nights.size
        and every i, asked in nights { @nights[i].agrees_with(ledger, asked) }
    }
  }
}

fn Inputs.outlook(self) -> Outlook {
  Outlook(open_books(@hotel, @as_of, @almanac, @records), @ahead, @weeks_back)
}

fn Inputs.overview(self, outlook: Outlook) -> Overview {
  Overview {
    hotel: @hotel,
    as_of: date_of(@as_of),
    from: date_of(@ahead.first),
    to: date_of(@ahead.last),
    summary: outlook.summary(),
  }
}

fn Inputs.report(self) -> Report {
  claim result.is_right(self)

  outlook = @outlook()
  Report { overview: format.Flat(@overview(outlook)), nights: outlook.nights() }
}

fn show_pace(manager: Manager, request: http.Request, query: PaceQuery) -> Report {
  claim if succeeds {
    any read_inputs(_, _, _, asked, day) returned found {
      asked == query
        and result.is_right(found)
        and any hotels.today(hotel) returned today { hotel == found.hotel and today == day }
    }
  }

  // Part of a day is never set against whole ones, unless the caller asks for that.
  claim if succeeds and query.as_of is none {
    any hotels.today(hotel) returned today { result.overview.value.is_before(today, hotel) }
  }

  queries.take_only(request, queries.names<PaceQuery>)
  inputs = db.snapshot(tx => {
    hotel = hotels.find(manager.member, edit tx)
    read_inputs(manager, edit tx, hotel, query, hotels.today(hotel))
  })

  report = request.compute(() => inputs.report())
  prove report.is_right(inputs)
  report
}

// ## Comparing hotels

type HotelPaging = owned.Wanted<20>

fn Inputs.for_comparison(self, request: http.Request) -> Overview {
  claim if succeeds {
    result.is_right(self) and result.hotel == @hotel and result.as_of.day_number() == @as_of
  }

  request.compute(() => @overview(@outlook()))
}

// Returns a page of the user's hotels, and the latest date that all of their hotels have reached,
// which is none if they own none. That's the comparison's today, on every page.
fn list_owned(user: SignedIn<Text>, paging: HotelPaging) -> (Page<Hotel>, Day?) {
  (page, time_zones) = db.snapshot(tx => {
    mine = access.owned_hotels(user)
    (
      tx.page<Hotel>(mine, "name, id", paging.page()),
      tx.all<Text>("select distinct time_zone from {mine}"),
    )
  })

  (page, time_zones.map(name => hotels.today_in(name)).min())
}

// Since a hotel was listed, the user may have lost it, or its time zone may have moved it back to
// an earlier date.
type Reading = ready(Inputs) | lost | moved_back_to(Day)

fn read_listed(
  user: SignedIn<Text>,
  edit tx: Tx,
  listed: Hotel,
  query: PaceQuery,
  shared_today: Day,
) -> Reading {
  if tx.find<Hotel>(access.owned_hotels(user), listed.id) is none { return :lost }

  manager = access.manager_at(user, listed.id, edit tx)
  hotel = hotels.find(manager.member, edit tx)
  today = hotels.today(hotel)
  if query.as_of is none and today < shared_today { return :moved_back_to(today) }

  :ready(read_inputs(manager, edit tx, hotel, query, shared_today))
}

// Whether each is right for what was read of its hotel.
spec fn are_right(items: [Overview], query: PaceQuery) -> Bool {
  every item in items {
    any read_inputs(_, _, _, asked, _) returned found { asked == query and item.is_right(found) }
  }
}

spec fn share_a_day(items: [Overview]) -> Bool {
  every item in items {
    every other in items { item.as_of.day_number() == other.as_of.day_number() }
  }
}

// Whether each is as of a day that had ended at its hotel.
spec fn have_whole_days(items: [Overview]) -> Bool {
  every item in items {
    any hotels.today(hotel) returned today { item.is_before(today, hotel) }
  }
}

// One hotel is loaded at a time, so a page needs no more memory than its largest.
fn summarize(
  user: SignedIn<Text>,
  request: http.Request,
  page: [Hotel],
  query: PaceQuery,
  shared_today: Day,
) -> List<Overview> {
  claim if succeeds { are_right(result, query) and share_a_day(result) }
  claim if succeeds and query.as_of is none { have_whole_days(result) }

  spec as_of = query.as_of?.day_number() else (shared_today - 1)
  var items = List<Overview>()
  for listed in page {
    invariant every item in items { item.as_of.day_number() == as_of }

    match db.snapshot(tx => read_listed(user, edit tx, listed, query, shared_today)) {
      :ready(inputs) => {
        // Without these, the claims need a long search.
        prove any read_inputs(_, _, _, asked, _) returned found {
          asked == query and identical(found, inputs)
        }

        prove inputs.as_of == as_of
        items.push(inputs.for_comparison(request))
      }
      :lost => {}
      // Yesterday hasn't ended there, so start the page again.
      // allow(may-not-terminate): each start has an earlier date, and time zones span only three.
      :moved_back_to(today) => return summarize(user, request, page, query, today)
    }
  }

  items
}

// Summarizes each hotel that the caller owns, over the same nights.
fn compare(
  user: SignedIn<Text>,
  request: http.Request,
  query: PaceQuery,
  paging: HotelPaging,
) -> Page<Overview> {
  claim if succeeds { are_right(result.items, query) and share_a_day(result.items) }
  claim if succeeds and query.as_of is none { have_whole_days(result.items) }

  queries.take_only(request, queries.names<PaceQuery> + queries.names<HotelPaging>)
  (page, some(shared_today)) = list_owned(user, paging) else return Page { items: [], next: none }
  Page { items: summarize(user, request, page.items, query, shared_today), next: page.next }
}
