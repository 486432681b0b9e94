// The routes for reports. Each reads its rows at one moment, and lets go of the database before it
// works out its answer.
import format
import json { Json }
import time
import server/db { Page, Tx }
import server/http { SignedIn }
import server/owned
import server/verbs { Verbs }
import ./access { Manager }
import ./books { Books, Records, Span }
import ./calendar { Date, Day, date_of }
import ./curve { Curve }
import ./history { CustomerType }
import ./hotels { Hotel }
import ./nights { Customers }
import ./outages
import ./outlook { NightView, Outlook, Summary }
import ./pace { WeeksBack }
import ./stay_rows

pub fn add_routes(edit router: http.Router<Text>) {
  // These are enough for the largest hotel, full on every night (slow/largest_hotel.sh).
  router.with(http.Options { cpu: 10s, memory: 1 << 30, time_limit: 2m }, reports => {
    reports.read("GET /hotels/:hotel/nights/:night", show_night)
    reports.read("GET /hotels/:hotel/pace", show_pace)
    reports.read("GET /comparison", compare)
  })
}

fn load(manager: Manager, edit tx: Tx, spans: [Span]) -> List<Records> {
  var records = List<Records>()
  for span in spans {
    records.push(Records {
      span,
      versions: stay_rows.versions_during(manager.member, edit tx, span),
      outages: outages.during(manager.member, edit tx, span),
    })
  }

  records
}

fn open_books(hotel: Hotel, as_of: Day, records: [Records]) -> Books {
  details = hotel.details.value
  Books(as_of, details.records_from.day_number(), details.rooms, records)
}

// ## One night

type LeadDays = Int where 0 <= it <= 730

data NightQuery is http.Query {
  weeks_back: WeeksBack = 52,
  max_lead_days: LeadDays = 90,
  customer_type: CustomerType? = none,
}

fn show_night(manager: Manager, request: http.Request, night: Date, query: NightQuery) -> Curve {
  this_year = night.day_number()
  last_year = pace.last_year(this_year, query.weeks_back)
  spans = [Span { first: this_year, last: this_year }, Span { first: last_year, last: last_year }]
  (hotel, records) =
    db.snapshot(tx => (hotels.find(manager.member, edit tx), load(manager, edit tx, spans)))

  today = hotels.today(hotel)
  customers: Customers = if query.customer_type is some(only) { :only(only) } else { :everyone }
  request.compute(() => {
    curve.of(
      open_books(hotel, today, records),
      this_year,
      last_year,
      query.max_lead_days,
      customers,
    )
  })
}

// ## The coming nights

// For later nights, ask again with a later `from`.
type NightCount = Int where 1 <= it <= 100

data PaceQuery is http.Query {
  as_of: Date? = none,
  from: Date? = none,
  nights: NightCount = 90,
  weeks_back: WeeksBack = 52,
}

// What a pace report is worked out from.
data Source { hotel: Hotel, as_of: Day, ahead: Span, records: List<Records> }

fn read_source(manager: Manager, edit tx: Tx, query: PaceQuery) -> Source {
  hotel = hotels.find(manager.member, edit tx)
  today = hotels.today(hotel)
  as_of = query.as_of?.day_number() else today
  if as_of > today { fail calendar.bad_date("as_of", "can't be in the future") }

  first = query.from?.day_number() else as_of
  if first < as_of {
    fail calendar.bad_date("from", "can't be before as_of, which is today unless it's given")
  }

  ahead = Span { first, last: first + query.nights - 1 }
  records = load(manager, edit tx, pace.spans_needed(ahead, as_of, query.weeks_back))
  Source { hotel, as_of, ahead, records }
}

data Overview is Json {
  hotel: Hotel,
  as_of: time.Date,
  from: time.Date,
  to: time.Date,
  summary: Summary,
}

data Report is Json { overview: format.Flat<Overview>, nights: List<NightView> }

fn Source.overview(self, outlook: Outlook) -> Overview {
  Overview {
    hotel: @hotel,
    as_of: date_of(@as_of),
    from: date_of(@ahead.first),
    to: date_of(@ahead.last),
    summary: outlook.summary(),
  }
}

fn show_pace(manager: Manager, request: http.Request, query: PaceQuery) -> Report {
  source = db.snapshot(tx => read_source(manager, edit tx, query))
  request.compute(() => {
    books = open_books(source.hotel, source.as_of, source.records)
    outlook = Outlook(books, source.ahead, query.weeks_back)
    Report { overview: format.Flat(source.overview(outlook)), nights: outlook.nights() }
  })
}

// ## Comparing hotels

// Summarizes each hotel that the caller owns, over the same nights. One is loaded at a time, so a
// page needs no more memory than its largest hotel.
fn compare(
  user: SignedIn<Text>,
  request: http.Request,
  query: PaceQuery,
  paging: owned.Wanted<20>,
) -> Page<Overview> {
  (page, time_zones) = db.snapshot(tx => {
    mine = access.owned_hotels(user)
    (
      tx.page<Hotel>(mine, "name, id", paging.page()),
      tx.all<Text>("select distinct time_zone from {mine}"),
    )
  })

  // Hotels may be on different dates, so go by the latest one that they've all reached.
  reached = time_zones.map(name => hotels.today_in(name)).min()
  shared = PaceQuery { ..query, as_of: query.as_of else reached.map(day => date_of(day)) }

  var items = List<Overview>()
  for hotel in page.items {
    source =
      db.snapshot(tx => read_source(access.manager_at(user, hotel.id, edit tx), edit tx, shared))
    items.push(request.compute(() => {
      books = open_books(source.hotel, source.as_of, source.records)
      source.overview(Outlook(books, source.ahead, query.weeks_back))
    }))
  }

  Page { items, next: page.next }
}
