// Compares the real server with a slow model, which replays what the clerks sent. The model is
// written from SPEC.md and README.md, and calls none of the server's code.
import json
import keys
import random
import time
import server/scenarios { Reply }
import ./scenes { Inn, open_hotel, take_out, with_server }

with scenarios, Keys, keys.KeyChecks = scenes.server_keys()

// The model counts days from the scene's first, which is day 0.
fn date(day: Int) -> Text {
  "{time.Date.of(2027, 3, 1)?.plus_days(day) else panic("a date")}"
}

const hotel_rooms = 12
const kinds: List<Text> = ["leisure", "business", "group", "other"]

type Booking { check_in: Int, check_out: Int, kind: Text, rate: Int }

// What a stay became on a day. A canceled one is none.
type Event { day: Int, booking: Booking? }
type Repair { first_night: Int, back_on: Int, rooms: Int }
type Model { records_from: Int, stays: List<List<Event>> = [], repairs: List<Repair> = [] }

// An empty `kind` is every kind.
fn Model.rates(self, night: Int, day: Int, kind: Str) -> List<Int> {
  @stays.filter_map(events => {
    booking = try (try events.last_where(event => event.day <= day)).booking
    is_there = booking.check_in <= night < booking.check_out
    if is_there and (kind.is_empty() or kind == booking.kind) { booking.rate } else { none }
  })
}

fn Model.sold(self, night: Int, day: Int, kind: Str = "") -> Int { @rates(night, day, kind).size }

fn Model.in_service(self, night: Int) -> Int {
  out = @repairs.filter(repair => repair.first_night <= night < repair.back_on)
  hotel_rooms - out.sum(repair => repair.rooms)
}

fn Model.similar(self, night: Int, as_of: Int) -> List<Int> {
  usable = List.filled_by(500, i => as_of - 500 + i).filter(past => {
    (night - past) % 7 == 0 and past - (night - as_of) >= @records_from and @in_service(past) > 0
  })

  season = usable.filter(past => (past - (night - 364)).abs() <= 21)
  if season.size >= 4 { season } else { usable.filter(past => as_of - past <= 56) }
}

fn median(take values: List<Int>) -> Int {
  values.sort()
  while values.size > 2 { values = copy values[1..values.size - 1] }
  values.sum().floor_div(values.size)
}

fn Model.pace(self, night: Int, as_of: Int, kind: Str) -> Str {
  similar = @similar(night, as_of)
  if similar.size < 4 { return "unknown" }

  has = @sold(night, as_of, kind)
  usual = median(similar.map(past => @sold(past, past - night + as_of, kind)))
  could_have = min(usual, has + @in_service(night) - @sold(night, as_of))
  if could_have - has >= 2 and 10 * has < 8 * could_have { "lagging" } else { "on_pace" }
}

fn Model.check_figures(self, report: Reply, at: Str, night: Int, as_of: Int, kind: Str) {
  expect report.int_at("{at}.rooms_sold") == @sold(night, as_of, kind)
  expect report.json_at("{at}.revenue") == "{@rates(night, as_of, kind).sum()}.00"
  expect report.text_at("{at}.pace") == @pace(night, as_of, kind)

  if as_of - 364 < @records_from {
    expect report.json_at("{at}.last_year") == "null"
  } else {
    expect report.int_at("{at}.last_year.rooms_sold") == @sold(night - 364, as_of - 364, kind)
  }
}

fn Model.check_night(self, report: Reply, at: Str, night: Int, as_of: Int) {
  similar = @similar(night, as_of)
  expect report.int_at("{at}.rooms_in_service") == @in_service(night)
  expect report.json_at("{at}.similar_nights") == json.encode(similar.map(date))
  @check_figures(report, at, night, as_of, "")
  for kind in kinds {
    @check_figures(report, "{at}.by_customer_type.{kind}", night, as_of, kind)
  }

  if similar.size < 4 {
    expect report.json_at("{at}.forecast") == "null"
  } else {
    gain = median(similar.map(past => @sold(past, as_of) - @sold(past, past - night + as_of)))
    expect report.int_at("{at}.forecast.rooms")
      == max(0, min(@sold(night, as_of) + gain, @in_service(night)))
  }
}

// Stays crowd around the nights that the reports read, and run over both ends of each span.
fn random_booking(edit rng: random.Rng) -> Booking {
  check_in = if rng.below(2) == 0 { rng.below(85) - 400 } else { rng.below(95) - 70 }
  Booking {
    check_in,
    check_out: check_in + 1 + rng.below(14),
    kind: kinds[rng.below(2) * rng.below(4)],
    rate: rng.below(300),
  }
}

fn Model.add_stay(edit self, inn: Inn, edit rng: random.Rng) {
  var booking = random_booking(edit rng)
  var day = min(booking.check_in - rng.below(30), 0)
  (check_in, check_out) = (date(booking.check_in), date(booking.check_out))
  path =
    scenes.book(inn, "{@stays.size}", check_in, check_out, date(day), booking.kind, booking.rate)
  var events: List<Event> = [Event { day, booking }]

  while rng.below(3) == 0 {
    day = min(day + rng.below(20), 0)
    is_canceled = events[events.size - 1].booking is none
    if is_canceled {
      body = json.object().put("reinstated_on", date(day))
      expect inn.owner.post("{path}/reinstatement", body.finish()).status() == 200
      events.push(Event { day, booking })
    } else if rng.below(2) == 0 {
      body = json.object().put("canceled_on", date(day))
      expect inn.owner.post("{path}/cancellation", body.finish()).status() == 200
      events.push(Event { day, booking: none })
    } else {
      booking = random_booking(edit rng)
      body = json.object()
        .put("check_in", date(booking.check_in))
        .put("check_out", date(booking.check_out))
        .put("customer_type", booking.kind)
        .put("rate", booking.rate)
        .put("changed_on", date(day))
      expect inn.owner.post("{path}/changes", body.finish()).status() == 200
      events.push(Event { day, booking })
    }
  }

  @stays.push(events)
}

test "reports agree with a replay of what the clerks sent" {
  set_time_limit(120s)

  // The records cover all of last year's season, part of it, and none of it.
  records_from = each(-500, -366, -45)
  with_server(() => {
    var rng = random.new(u64(-records_from)), model = Model { records_from }
    inn = open_hotel("ann", rooms: hotel_rooms, records_from: date(records_from))
    for _ in 0..200 { model.add_stay(inn, edit rng) }

    for (first_night, back_on, rooms) in [(-360, -357, 12), (-10, -8, 12), (-1, 4, 3), (3, 30, 2)] {
      expect take_out(inn, rooms, date(first_night), date(back_on)).status() == 201
      model.repairs.push(Repair { first_night, back_on, rooms })
    }

    var seen = ""
    for (as_of, from) in [(0, 0), (0, 12), (-5, -2), (-9, 360)] {
      report = inn.owner.get("{inn.path}/pace?as_of={date(as_of)}&from={date(from)}&nights=12")
      for i in 0..12 { model.check_night(report, "nights.{i}", from + i, as_of) }
      seen += report.body
    }

    // The comparison would show little if every night got the same verdict.
    expect seen.contains(`"lagging"`) and seen.contains(`"on_pace"`)

    curve = inn.owner.get("{inn.path}/nights/{date(-3)}?max_lead_days=40")
    for lead in 0..=40 {
      expect curve.int_at("leads.{lead}.this_year.rooms_sold") == model.sold(-3, -3 - lead)
    }
  })
}
