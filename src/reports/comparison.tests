// The comparison of an owner's hotels.
import keys
import tasks
import server/scenarios { move_clock }
import ../model { date }
import ../scenes {
  Account, Inn, accept, add_hotel, book, give, hire, new_account, open_hotel, with_server,
}
import ./setups { with_half_full_saturday }

with scenarios, Keys, keys.KeyChecks = scenes.server_keys()

test "an owner compares their own hotels, over the same nights" {
  with_server(() => {
    inn = with_half_full_saturday("ann")
    ann = Account { id: inn.owner_id, client: inn.owner }
    lodge = add_hotel(ann, "beach lodge", rooms: 4)
    _ = book(lodge, "A", "2027-04-10", "2027-04-11", "2027-02-01")

    // She only manages this one.
    other = open_hotel("bo")
    expect give(other.owner, other, ann.id, "manager").status() == 200
    expect hire(inn, "cy", "clerk").client.get("/comparison").int_at("items.size") == 0

    saturday = "from=2027-04-10&nights=1"
    both = ann.client.get("/comparison?{saturday}")
    expect both.int_at("items.size") == 2 and both.json_at("items.1.summary.occupancy") == "25.0"
    expect both.json_at("items.0.summary")
      == ann.client.get("{inn.path}/pace?{saturday}").json_at("summary")

    // It's still February in Hawaii, and that goes for every page.
    _ = ann.client.patch(lodge.path, `{"time_zone":"Pacific/Honolulu"}`)
    first = ann.client.get("/comparison?limit=1")
    second = ann.client.get("/comparison?limit=1&after={first.text_at("next")}")
    expect second.text_at("items.0.hotel.name") == "beach lodge"
    for page in [first, second] { expect page.text_at("items.0.from") == "2027-02-28" }
  })
}

test "a comparison has up to 20 hotels on a page" {
  with_server(() => {
    ann = new_account("ann")
    for i in 0..=20 { _ = add_hotel(ann, "Inn {i.zero_pad(2)}", 10, "2022-01-01") }

    first = ann.client.get("/comparison?nights=1")
    second = ann.client.get("/comparison?nights=1&after={first.text_at("next")}")
    expect first.int_at("items.size") == 20 and second.int_at("items.size") == 1
    expect second.text_at("items.0.hotel.name") == "Inn 20"
    expect ann.client.get("/comparison?limit=21").status() == 400
  })
}

test "a comparison is as of the last day that has ended at all of its hotels" {
  with_server(() => {
    ann = new_account("ann")
    (east, west) = (add_hotel(ann, "east", 10), add_hotel(ann, "west", 10))
    _ = ann.client.patch(east.path, `{"time_zone":"UTC"}`)
    _ = ann.client.patch(west.path, `{"time_zone":"Pacific/Pago_Pago"}`)
    move_clock(9 * 24h - 4h)  // To 05:00 UTC on 10 March.

    for (query, as_of) in [("", "2027-03-08"), ("&as_of=2027-03-09", "2027-03-09")] {
      both = ann.client.get("/comparison?nights=1{query}")
      for item in ["items.0", "items.1"] {
        expect both.text_at("{item}.as_of") == as_of and both.text_at("{item}.from") == "2027-03-09"
      }
    }

    own = ann.client.get("{east.path}/pace?nights=1")
    expect own.text_at("as_of") == "2027-03-09" and own.text_at("from") == "2027-03-10"
  })
}

test "an owner gets her comparison, whatever happens to one of her hotels while it's being made" {
  (method, path, body) = each(
    ("DELETE", "/members/2", ""),
    ("PUT", "/members/2", `{"role":"clerk"}`),
    ("PUT", "/members/2", `{"role":"manager"}`),
    ("PATCH", "", `{"time_zone":"Pacific/Honolulu"}`),
    ("PATCH", "", `{"name":"a new name","rooms":1,"records_from":"2027-03-02"}`),
    ("POST", "/outages", `{"rooms":10,"first_night":"2027-01-01","back_on":"2027-04-01"}`),
  )

  with_server(() => {
    (inn, shared) = (open_hotel("ann"), open_hotel("bo"))
    expect inn.owner_id == 2
    expect give(shared.owner, shared, 2, "owner").status() == 202
    expect accept(inn.owner, shared).status() == 200

    replies = simulate(only: [], () => tasks.map_index(2, i => {
      if i == 0 { return inn.owner.get("/comparison?nights=1") }
      shared.owner.call(method, "{shared.path}{path}", body)
    }))

    expect replies[0].status() == 200 and replies[1].status() < 300

    // It has the hotel that didn't change, and all of its hotels are as of the same day.
    items = List.filled_by(replies[0].int_at("items.size"), i => "items.{i}")
    expect items.count(item => replies[0].text_at("{item}.hotel.name") == "ann's inn") == 1
    expect Set.of(items.map(item => replies[0].text_at("{item}.as_of"))).size == 1

    // That day has ended at each of them. It's still February in Hawaii.
    for item in items {
      is_in_hawaii = replies[0].text_at("{item}.hotel.time_zone") == "Pacific/Honolulu"
      expect replies[0].text_at("{item}.as_of") < if is_in_hawaii { date(-1) } else { date(0) }
    }
  })
}
