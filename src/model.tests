// A slow model of a hotel, which replays what its clerks sent, and writes out each report in full.
// It's written from SPEC.md, README.md and NOTES.md, and calls none of the server's code.
import time

// The model counts days from the scene's first, which is day 0.
pub fn date(day: Int) -> Text {
  "{time.Date.of(2027, 3, 1)?.plus_days(day) else panic("a date")}"
}

pub const kinds: List<Text> = ["leisure", "business", "group", "other"]

pub data Booking { check_in: Int, check_out: Int, kind: Text, cents: Int }

// What a stay became on a day. A canceled one is none.
pub data Event { day: Int, booking: Booking? }
pub data Repair { first_night: Int, back_on: Int, rooms: Int }

// `name` is how it was typed, and `meant` is the same for all of one holiday's years.
pub data Feast { name: Text, meant: Text, nights: List<Int> }

pub data Model {
  rooms: Int,
  records_from: Int,
  stays: List<List<Event>> = [],
  repairs: List<Repair> = [],
  feasts: List<Feast> = [],
}

pub data Query { as_of: Int, from: Int, nights: Size, weeks_back: Int }

// ## The figures

// An empty `kind` is every kind.
fn Model.rates(self, night: Int, day: Int, kind: Str) -> List<Int> {
  @stays.filter_map(events => {
    booking = try (try events.last_where(event => event.day <= day)).booking
    is_there = booking.check_in <= night < booking.check_out
    if is_there and (kind.is_empty() or kind == booking.kind) { booking.cents } else { none }
  })
}

fn Model.sold(self, night: Int, day: Int, kind: Str = "") -> Int { @rates(night, day, kind).size }

fn Model.in_service(self, night: Int) -> Int {
  out = @repairs.filter(repair => repair.first_night <= night < repair.back_on)
  @rooms - out.sum(repair => repair.rooms)
}

fn Model.feast(self, night: Int) -> Feast? { @feasts.first_where(feast => feast.nights.has(night)) }

// Oldest first.
fn Model.matches(self, night: Int) -> List<Int> {
  own = @feast(night) else return []
  position = own.nights.count(other => other < night)
  before = @feasts.filter(feast => feast.meant == own.meant and feast.nights[0] < own.nights[0])
  before.filter_map(feast => feast.nights.get(position)).sorted()
}

fn Model.last_year(self, night: Int, weeks_back: Int) -> Int {
  matches = @matches(night)
  for off in 0..=42 {
    for past in [night - 364 - off, night - 364 + off] {
      if matches.has(past) { return past }
    }
  }

  for weeks in [0, -1, 1, -2, 2, -3, 3] {
    past = night - 7 * weeks_back + 7 * weeks
    if @feast(past) is none { return past }
  }

  night - 7 * weeks_back
}

fn Model.is_usable(self, past: Int, night: Int, query: Query) -> Bool {
  if @in_service(past) == 0 or @in_service(past) < (@in_service(night) + 1) / 2 { return false }
  past < query.as_of and past - (night - query.as_of) >= @records_from
}

fn Model.earlier(self, night: Int, query: Query) -> List<Int> {
  copy @matches(night).filter(past => @is_usable(past, night, query)).last_items(8)
}

fn Model.similar(self, night: Int, query: Query) -> List<Int> {
  if @feast(night) is none { return @similar_if_ordinary(night, query) }
  @earlier(night, query).filter(past => (night - past) % 7 == 0)
}

fn Model.similar_if_ordinary(self, night: Int, query: Query) -> List<Int> {
  usable = List.filled_by(500, i => query.as_of - 500 + i).filter(past => {
    (night - past) % 7 == 0 and @is_usable(past, night, query) and @feast(past) is none
  })

  season = usable.filter(past => (past - (night - 7 * query.weeks_back)).abs() <= 21)
  if season.size >= 4 { season } else { usable.filter(past => query.as_of - past <= 56) }
}

fn middle(unsorted: [Int]) -> Int {
  var values = unsorted.sorted()
  while values.size > 2 { values = copy values[1..values.size - 1] }
  values.sum().floor_div(values.size)
}

fn Model.usually_sold(self, night: Int, query: Query, kind: Str) -> Int? {
  similar = @similar(night, query)
  if similar.size < 4 { return none }
  middle(similar.map(past => @sold(past, past - night + query.as_of, kind)))
}

fn Model.usual_gain(self, night: Int, query: Query) -> Int? {
  var nights = @earlier(night, query)
  if nights.is_empty() {
    nights = @similar_if_ordinary(night, query)
    if nights.size < 4 { return none }
  }

  middle(nights.map(past => @sold(past, query.as_of) - @sold(past, past - night + query.as_of)))
}

fn Model.pace(self, night: Int, query: Query, kind: Str) -> Str {
  usual = @usually_sold(night, query, kind) else return "unknown"
  has = @sold(night, query.as_of, kind)
  for past in @similar(night, query) {
    if @sold(past, past - night + query.as_of, kind) <= has { return "on_pace" }
  }

  could_have = min(usual, has + @in_service(night) - @sold(night, query.as_of))
  if could_have - has >= 2 and 10 * has < 8 * could_have { "lagging" } else { "on_pace" }
}

// ## Writing JSON

fn quoted(text: Str) -> Text { "\"{text}\"" }
fn member(name: Str, value: Str) -> Text { "{quoted(name)}:{value}" }
fn object(members: [Text]) -> Text { "\{{members.join(",")}}" }
fn list(items: [Text]) -> Text { "[{items.join(",")}]" }
fn dates(days: [Int]) -> Text { list(days.map(day => quoted(date(day)))) }

fn money(cents: Int) -> Text { "{cents / 100}.{(cents % 100).zero_pad(2)}" }

// Halves go up.
fn rounded(amount: Int, parts: Int) -> Int { (2 * amount + parts) / (2 * parts) }

fn percent(part: Int, whole: Int) -> Text {
  if whole == 0 { return "null" }
  tenths = rounded(1000 * part, whole)
  "{tenths / 10}.{tenths % 10}"
}

// ## The reports

// A night, as it stood at the end of a day.
data Look { night: Int, day: Int }

fn Model.is_known(self, looks: [Look]) -> Bool {
  looks.all(look => @records_from <= look.day <= 0 and look.night >= @records_from)
}

fn Model.sales(self, looks: [Look], kind: Str) -> List<Text> {
  if not @is_known(looks) {
    return ["rooms_sold", "occupancy", "revenue", "average_rate"].map(name => member(name, "null"))
  }

  rates = looks.flat_map(look => @rates(look.night, look.day, kind))
  average = if rates.is_empty() { Text("null") } else { money(rounded(rates.sum(), rates.size)) }
  [
    member("rooms_sold", "{rates.size}"),
    member("occupancy", percent(rates.size, looks.sum(look => @in_service(look.night)))),
    member("revenue", money(rates.sum())),
    member("average_rate", average),
  ]
}

fn Model.sales_or_null(self, looks: [Look], kind: Str) -> Text {
  if @is_known(looks) { object(@sales(looks, kind)) } else { "null" }
}

fn Model.look_back(self, night: Int, query: Query) -> Look {
  past = @last_year(night, query.weeks_back)
  Look { night: past, day: past - (night - query.as_of) }
}

fn Model.both_years(self, nights: [Int], query: Query, kind: Str) -> List<Text> {
  last_year = @sales_or_null(nights.map(night => @look_back(night, query)), kind)
  @sales(nights.map(night => Look { night, day: query.as_of }), kind)
    + [member("last_year", last_year)]
}

fn Model.rooms_forecast(self, night: Int, query: Query) -> Int? {
  max(0, min(@sold(night, query.as_of) + try @usual_gain(night, query), @in_service(night)))
}

fn Model.forecast(self, nights: [Int], query: Query) -> Text {
  var gained = 0, rooms = 0
  for night in nights {
    gained += @usual_gain(night, query) else return "null"
    rooms += @rooms_forecast(night, query) else return "null"
  }

  object([
    member("usual_gain", "{gained}"),
    member("rooms", "{rooms}"),
    member("occupancy", percent(rooms, nights.sum(night => @in_service(night)))),
  ])
}

fn Model.figures(self, night: Int, query: Query, kind: Str) -> List<Text> {
  usual = @usually_sold(night, query, kind).map(rooms => "{rooms}") else "null"
  pace = quoted(@pace(night, query, kind))
  @both_years([night], query, kind) + [member("usual_rooms_sold", usual), member("pace", pace)]
}

fn by_kind(members: fn(Str) -> List<Text>) -> Text {
  member("by_customer_type", object(kinds.map(kind => member(kind, object(members(kind))))))
}

fn Model.holiday(self, night: Int, query: Query) -> Text {
  feast = @feast(night) else return "null"
  earlier = @earlier(night, query).map(past => object([
    member("night", quoted(date(past))),
    member("rooms_sold", "{@sold(past, past - night + query.as_of)}"),
    member("final_rooms_sold", "{@sold(past, query.as_of)}"),
  ]))

  object([member("name", quoted(feast.name)), member("earlier", list(earlier))])
}

// An item of a pace report's `nights`.
pub fn Model.night(self, night: Int, query: Query) -> Text {
  object([
    member("night", quoted(date(night))),
    member("lead_days", "{night - query.as_of}"),
    member("rooms_in_service", "{@in_service(night)}"),
    @figures(night, query, "").join(","),
    member("forecast", @forecast([night], query)),
    member("last_year_night", quoted(date(@last_year(night, query.weeks_back)))),
    member("similar_nights", dates(@similar(night, query))),
    member("holiday", @holiday(night, query)),
    by_kind(kind => @figures(night, query, kind)),
  ])
}

fn Model.totals(self, nights: [Int], query: Query, kind: Str) -> List<Text> {
  lagging = nights.filter(night => @pace(night, query, kind) == "lagging")
  @both_years(nights, query, kind) + [member("lagging_nights", dates(lagging))]
}

fn sum_or_null(parts: [Int?]) -> Text {
  if parts.any(part => part is none) { "null" } else { "{parts.sum(part => part else 0)}" }
}

fn Model.sold_if_known(self, look: Look) -> Int? {
  if @is_known([look]) { @sold(look.night, look.day) } else { none }
}

fn Model.holidays(self, nights: [Int], query: Query) -> Text {
  list(@feasts.sorted_by(feast => feast.nights[0]).filter_map(feast => {
    own = nights.filter(night => feast.nights.has(night))
    if own.is_empty() { return none }

    now = own.map(night => @sold_if_known(Look { night, day: query.as_of }))
    last_year = own.map(night => @sold_if_known(@look_back(night, query)))
    some(object([
      member("name", quoted(feast.name)),
      member("rooms_sold", sum_or_null(now)),
      member("last_year_rooms_sold", sum_or_null(last_year)),
      member("forecast_rooms", sum_or_null(own.map(night => @rooms_forecast(night, query)))),
    ]))
  }))
}

// An item of a comparison, which is also how a pace report begins.
pub fn Model.overview(self, hotel: Str, query: Query) -> Text {
  nights = List.filled_by(query.nights, i => query.from + i)
  summary = object([
    member("rooms_in_service", "{nights.sum(night => @in_service(night))}"),
    @totals(nights, query, "").join(","),
    member("nights_not_judged", "{nights.count(night => @similar(night, query).size < 4)}"),
    member("forecast", @forecast(nights, query)),
    member("holidays", @holidays(nights, query)),
    by_kind(kind => @totals(nights, query, kind)),
  ])

  object([
    member("hotel", hotel),
    member("as_of", quoted(date(query.as_of))),
    member("from", quoted(date(query.from))),
    member("to", quoted(date(query.from + query.nights - 1))),
    member("summary", summary),
  ])
}

// One night at each lead time, as of day 0.
pub fn Model.curve(self, night: Int, weeks_back: Int, max_lead: Size, kind: Str) -> Text {
  last_year = @last_year(night, weeks_back)
  leads = List.filled_by(max_lead + 1, lead => object([
    member("lead_days", "{lead}"),
    member("this_year", @sales_or_null([Look { night, day: night - lead }], kind)),
    member("last_year", @sales_or_null([Look { night: last_year, day: last_year - lead }], kind)),
  ]))

  object([
    member("night", quoted(date(night))),
    member("last_year_night", quoted(date(last_year))),
    member("as_of", quoted(date(0))),
    member("latest", @sales_or_null([Look { night, day: 0 }], kind)),
    member("leads", list(leads)),
  ])
}
