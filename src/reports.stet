// The routes for reports. Each reads its rows at one moment, and lets go of the database before it
// works out its answer.
import server/db { Tx }
import server/http
import server/verbs { Verbs }
import ./access { Manager }
import ./books { Books, Records, Span }
import ./calendar { Date, Day }
import ./curve { Curve }
import ./history { CustomerType }
import ./hotels { Hotel }
import ./nights { Customers }
import ./outages
import ./pace { WeeksBack }
import ./stay_rows

pub fn add_routes(edit router: http.Router<Text>) {
  router.read("GET /hotels/:hotel/nights/:night", show_night)
}

fn load(manager: Manager, edit tx: Tx, spans: [Span]) -> List<Records> {
  var records = List<Records>()
  for span in spans {
    records.push(Records {
      span,
      versions: stay_rows.versions_during(manager.member, edit tx, span),
      outages: outages.during(manager.member, edit tx, span),
    })
  }

  records
}

fn open_books(hotel: Hotel, as_of: Day, records: [Records]) -> Books {
  details = hotel.details.value
  Books(as_of, details.records_from.day_number(), details.rooms, records)
}

type LeadDays = Int where 0 <= it <= 730

data NightQuery is http.Query {
  weeks_back: WeeksBack = 52,
  max_lead_days: LeadDays = 90,
  customer_type: CustomerType? = none,
}

fn show_night(manager: Manager, request: http.Request, night: Date, query: NightQuery) -> Curve {
  this_year = night.day_number()
  last_year = pace.last_year(this_year, query.weeks_back)
  spans = [Span { first: this_year, last: this_year }, Span { first: last_year, last: last_year }]
  (hotel, records) =
    db.snapshot(tx => (hotels.find(manager.member, edit tx), load(manager, edit tx, spans)))

  today = hotels.today(hotel)
  customers: Customers = if query.customer_type is some(only) { :only(only) } else { :everyone }
  request.compute(() => {
    curve.of(
      open_books(hotel, today, records),
      this_year,
      last_year,
      query.max_lead_days,
      customers,
    )
  })
}
