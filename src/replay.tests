// Replays random requests on the real server and on the model in model.tests, and compares their
// reports byte for byte.
import json
import keys
import random
import server/scenarios
import ./model { Booking, Event, Feast, Model, Query, Repair, date, kinds }
import ./scenes { Account, Inn, take_out, with_server }

with scenarios, Keys, keys.KeyChecks = scenes.server_keys()

// A hotel on the server, and the model of it.
type Twin { inn: Inn, model: Model }

fn open_twin(owner: Account, name: Str, rooms: Int, records_from: Int) -> Twin {
  Twin {
    inn: scenes.add_hotel(owner, name, rooms, date(records_from)),
    model: Model { rooms, records_from },
  }
}

// Stays crowd around the nights that the reports read, and run over both ends of each span.
fn random_booking(edit rng: random.Rng) -> Booking {
  check_in = if rng.below(3) > 0 { rng.below(170) - 440 } else { rng.below(95) - 70 }
  Booking {
    check_in,
    check_out: check_in + 1 + rng.below(14),
    kind: kinds[rng.below(2) * rng.below(4)],
    cents: rng.below(30_000),
  }
}

fn terms_of(booking: Booking) -> json.Writer {
  json.object()
    .put("check_in", date(booking.check_in))
    .put("check_out", date(booking.check_out))
    .put("customer_type", booking.kind)
    .put("rate", Rate.units(booking.cents))
}

type Rate = Decimal(2)

// Returns the stay's path, and what happened to it.
fn Twin.enter_stay(self, edit rng: random.Rng) -> (Text, List<Event>) {
  var booking = random_booking(edit rng)
  var day = min(booking.check_in - rng.below(30), 0)
  new = terms_of(booking).put("reference", "{@model.stays.size}").put("booked_on", date(day))
  stays = "{@inn.path}/stays"
  path = "{stays}/{@inn.owner.post(stays, new.finish()).int_at("id")}"
  var events: List<Event> = [Event { day, booking }]

  while rng.below(3) == 0 {
    day = min(day + rng.below(20), 0)
    is_canceled = events[events.size - 1].booking is none
    if is_canceled {
      body = json.object().put("reinstated_on", date(day))
      expect @inn.owner.post("{path}/reinstatement", body.finish()).status() == 200
      events.push(Event { day, booking })
    } else if rng.below(2) == 0 {
      body = json.object().put("canceled_on", date(day))
      expect @inn.owner.post("{path}/cancellation", body.finish()).status() == 200
      events.push(Event { day, booking: none })
    } else {
      wanted = random_booking(edit rng)
      body = terms_of(wanted).put("changed_on", date(day))
      reply = @inn.owner.post("{path}/changes", body.finish())
      if wanted.check_out < events[0].day {
        expect reply.status() == 409 and reply.text_at("code") == "ends_before_booking"
      } else {
        expect reply.status() == 200
        booking = wanted
        events.push(Event { day, booking })
      }
    }
  }

  (path, events)
}

// The model is never told of a stay that was entered by mistake, and the next takes its reference.
fn Twin.add_stay(edit self, edit rng: random.Rng, edit mistakes: random.Rng) {
  while mistakes.below(6) == 0 {
    (path, _) = @enter_stay(edit mistakes)
    expect @inn.owner.post("{path}/void", `{}`).status() == 200
  }

  (_, events) = @enter_stay(edit rng)
  @model.stays.push(events)
}

fn Twin.repair(edit self, first_night: Int, back_on: Int, rooms: Int) {
  expect take_out(@inn, rooms, date(first_night), date(back_on)).status() == 201
  @model.repairs.push(Repair { first_night, back_on, rooms })
}

// The name is typed in one way after another. The model decides whether it overlaps another.
fn Twin.celebrate(edit self, meant: Str, first_night: Int, count: Size) {
  spellings: List<Text> = [
    meant,
    "{meant} ",
    " {meant.upper_ascii().replace("\u{ea}", "\u{ca}")}",
    meant.replace("\u{ea}", "e\u{302}"),
  ]
  name = spellings[@model.feasts.size % spellings.size]
  nights = List.filled_by(count, i => first_night + i)
  is_taken = @model.feasts.any(feast => feast.nights.any(night => nights.has(night)))
  reply = scenes.record_holiday(@inn, name, date(first_night), date(first_night + count - 1))
  expect reply.status() == if is_taken { 409 } else { 201 }
  if not is_taken { @model.feasts.push(Feast { name, meant, nights }) }
}

// One holiday moves through the week, one keeps its weekday, and the rest fall anywhere.
fn Twin.add_holidays(edit self, edit rng: random.Rng) {
  for (first_night, count) in [(-405, 3), (-361, 2), (3, 4), (362, 3)] {
    @celebrate("Easter", first_night, count)
  }

  for weeks in [-62, -60, -59, -56, -50, -47, -45, -43, -41, -9, -6, -2, -1, 0, 1, 2, 52] {
    @celebrate("Market", 7 * weeks - 2, 2 + rng.below(2))
  }

  for _ in 0..15 {
    @celebrate(
      ["F\u{ea}te", "Fete"][rng.below(2)],
      random_booking(edit rng).check_in,
      1 + rng.below(8),
    )
  }
}

fn Twin.overview(self, query: Query) -> Text {
  @model.overview(@inn.owner.get(@inn.path).body, query)
}

// The default is left for the server to fill in.
fn weeks(weeks_back: Int) -> Text {
  if weeks_back == 52 { "" } else { "&weeks_back={weeks_back}" }
}

// So are yesterday as `as_of`, and then today as `from`.
fn written(query: Query) -> Text {
  var text = "nights={query.nights}{weeks(query.weeks_back)}"
  if query.as_of != -1 { text += "&as_of={date(query.as_of)}" }
  if query.as_of != -1 or query.from != 0 { text += "&from={date(query.from)}" }
  text
}

// Returns the report.
fn Twin.check_pace(self, query: Query) -> Text {
  report = @inn.owner.get("{@inn.path}/pace?{written(query)}")
  nights = List.filled_by(query.nights, i => @model.night(query.from + i, query))
  for i, night in nights { expect report.json_at("nights.{i}") == night }

  overview = @overview(query)
  expect report.body == "{overview[..overview.size - 1]},\"nights\":[{nights.join(",")}]}"
  report.body
}

fn Twin.check_curve(self, night: Int, weeks_back: Int, kind: Str) {
  query = "max_lead_days=40&customer_type={kind}{weeks(weeks_back)}"
  expect @inn.owner.get("{@inn.path}/nights/{date(night)}?{query}").body
    == @model.curve(night, weeks_back, 40, kind)
}

test "reports agree with a replay of what the clerks sent" {
  set_time_limit(5m)

  // The records cover all of last year's season, part of it, and none of it.
  records_from = each(-500, -366, -45)

  // Holidays leave fewer nights to be judged, so that hotel is larger, and has more room to lag.
  (has_holidays, size) = each((false, 12), (true, 24))
  with_server(() => {
    ann = scenes.new_account("ann")
    var rng = random.new(u64(-records_from)), mistakes = random.new(u64(1 - records_from))
    var inn = open_twin(ann, "inn", size, records_from), lodge = open_twin(ann, "lodge", 3, -400)
    for _ in 0..300 { inn.add_stay(edit rng, edit mistakes) }
    for _ in 0..50 { lodge.add_stay(edit rng, edit mistakes) }

    for (first_night, back_on, rooms) in [
      (-360, -357, size),
      (-10, -8, size),
      (-1, 4, 3),
      (3, 30, 2),
    ] {
      inn.repair(first_night, back_on, rooms)
    }

    // Works leave half of the rooms and just under, both on past nights and on coming ones.
    for (first_night, back_on, left) in [
      (-380, -374, size / 2),
      (-352, -343, size / 2 - 1),
      (-44, -40, size / 2 - 1),
      (-17, -13, 2),
      (362, 364, 4),
    ] {
      inn.repair(first_night, back_on, size - left)
    }

    inn.repair(5, 7, size - 6)
    lodge.repair(-366, -352, 2)
    lodge.repair(1, 3, 3)
    lodge.repair(3, 6, 1)
    if has_holidays {
      inn.add_holidays(edit rng)
      lodge.add_holidays(edit rng)
    }

    var seen = ""
    for (as_of, from, weeks_back) in [
      (-1, 0, 52),
      (-1, -1, 52),
      (-1, 9, 51),
      (0, 0, 52),
      (0, 12, 52),
      (-5, -2, 52),
      (-9, 360, 52),
      (0, 0, 46),
      (-2, 3, 53),
      (-5, -5, 58),
      (records_from - 1, records_from - 1, 52),
      (records_from, records_from, 52),
    ] {
      query = Query { as_of, from, nights: 12, weeks_back }
      seen += inn.check_pace(query)

      comparison = ann.client.get("/comparison?{written(query)}")
      expect comparison.json_at("items") == "[{inn.overview(query)},{lodge.overview(query)}]"
    }

    // This would show little if every night got the same verdict.
    expect seen.contains(`"lagging"`) and seen.contains(`"on_pace"`)

    for (night, weeks_back) in [
      (-3, 52),
      (5, 52),
      (-9, 46),
      (2, 58),
      (records_from - 1, 52),
      (records_from, 52),
    ] {
      for kind in ["", "leisure", "business"] { inn.check_curve(night, weeks_back, kind) }
    }
  })
}
