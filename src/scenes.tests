// What the scenes share. A scene runs the real server beside an empty database, on a simulated
// network, and on a clock that starts on Monday 2027-03-01 just after 09:00 UTC.
import json
import keys { FakeKeys }
import sql
import time
import server/db { Schema }
import server/scenarios { Reply, TestClient, as_user }
import server/test_db
import ./database
import ./main

const admin_token: Str = "the admin's token for tests"

// The test database accepts any client, so its password is empty.
pub fn server_keys() -> FakeKeys {
  FakeKeys.with_keys([("DATABASE_URL", "".bytes), ("ADMIN_TOKEN", admin_token.bytes)])
}

pub fn with_server(scene: fn()) { test_db.run(main.main, database.Migrations.steps, scene) }

fn with_token(name: Str, token: Str) -> TestClient {
  as_user(name).with_header("authorization", "Bearer {token}")
}

pub fn admin() -> TestClient { with_token("admin", admin_token) }

pub data Account { id: Int, client: TestClient }

// Has the admin issue the account a token.
pub fn sign_in(name: Str, id: Int) -> Account {
  token = admin().post("/accounts/{id}/token", "").text_at("token")
  Account { id, client: with_token(name, token) }
}

pub fn new_account(name: Str) -> Account {
  sign_in(name, admin().post("/accounts", json.object().put("name", name).finish()).int_at("id"))
}

// A hotel, with the path that its routes are under.
pub data Inn { path: Text, owner: TestClient, owner_id: Int }

pub fn Inn.id(self) -> Str { @path.trim_prefix("/hotels/") }

pub fn add_hotel(owner: Account, name: Str, rooms: Int, records_from: Str = "2025-01-01") -> Inn {
  body = json.object()
    .put("name", name)
    .put("rooms", rooms)
    .put("currency", "EUR")
    .put("time_zone", "Europe/Paris")
    .put("records_from", records_from)
  id = owner.client.post("/hotels", body.finish()).text_at("id")
  Inn { path: "/hotels/{id}", owner: owner.client, owner_id: owner.id }
}

pub fn open_hotel(owner: Str, rooms: Int = 10, records_from: Str = "2025-01-01") -> Inn {
  add_hotel(new_account(owner), "{owner}'s inn", rooms, records_from)
}

pub fn give(by: TestClient, inn: Inn, account: Int, role: Str) -> Reply {
  by.put("{inn.path}/members/{account}", json.object().put("role", role).finish())
}

pub fn accept(client: TestClient, inn: Inn) -> Reply {
  client.post("/offers/{inn.id()}/acceptance", "")
}

pub fn hire(inn: Inn, name: Str, role: Str) -> Account {
  account = new_account(name)
  expect give(inn.owner, inn, account.id, role).status() == if role == "owner" { 202 } else { 200 }
  if role == "owner" { expect accept(account.client, inn).status() == 200 }
  account
}

pub fn ask_copy(by: TestClient, from: Str, to: Inn) -> Reply {
  by.post("{to.path}/copy", json.object().put("from", from).finish())
}

pub fn stay_body(
  reference: Str,
  check_in: Str,
  check_out: Str,
  booked_on: Str,
  customer_type: Str = "leisure",
  rate: Int = 100,
) -> Text {
  json.object()
    .put("reference", reference)
    .put("check_in", check_in)
    .put("check_out", check_out)
    .put("booked_on", booked_on)
    .put("customer_type", customer_type)
    .put("rate", rate)
    .finish()
}

// Returns the new stay's path.
pub fn book(
  inn: Inn,
  reference: Str,
  check_in: Str,
  check_out: Str,
  booked_on: Str,
  customer_type: Str = "leisure",
  rate: Int = 100,
) -> Text {
  body = stay_body(reference, check_in, check_out, booked_on, customer_type, rate)
  "{inn.path}/stays/{inn.owner.post("{inn.path}/stays", body).int_at("id")}"
}

pub fn days_after(date: Str, days: Int) -> Text {
  "{time.Date.parse(date)?.plus_days(days) else panic("a date")}"
}

// Books `early` stays of one night 60 days before it, and `late` more on the night itself. Returns
// their paths.
pub fn fill(inn: Inn, night: Str, early: Size, late: Size = 0) -> List<Text> {
  List.filled_by(early + late, i => {
    booked_on = days_after(night, if i < early { -60 } else { 0 })
    book(inn, "{night}-{i}", night, days_after(night, 1), booked_on)
  })
}

pub fn take_out(inn: Inn, rooms: Int, first_night: Str, back_on: Str) -> Reply {
  body = json.object().put("rooms", rooms).put("first_night", first_night).put("back_on", back_on)
  inn.owner.post("{inn.path}/outages", body.finish())
}

pub fn record_holiday(inn: Inn, name: Str, first_night: Str, last_night: Str) -> Reply {
  body =
    json.object().put("name", name).put("first_night", first_night).put("last_night", last_night)
  inn.owner.post("{inn.path}/holidays", body.finish())
}

// Reads all of a list, and returns the fields of each item with spaces between them.
pub fn listed(client: TestClient, path: Str, fields: [Str], page_size: Int = 100) -> List<Text> {
  var items = List<Text>(), page = client.get("{path}?limit={page_size}")
  loop {
    for i in 0..page.int_at("items.size") {
      items.push(fields.map(field => page.text_at("items.{i}.{field}")).join(" "))
    }

    if not page.body.contains(`"next"`) { return items }
    page = client.get("{path}?limit={page_size}&after={page.text_at("next")}")
  }
}

pub fn pace_from(inn: Inn, night: Str, as_of: Str, rest: Str = "nights=1") -> Reply {
  inn.owner.get("{inn.path}/pace?as_of={as_of}&from={night}&{rest}")
}

// Each field is a path inside `under`, and the JSON that it should have.
pub fn expect_fields(reply: Reply, under: Str, fields: [(Str, Str)]) {
  for (field, expected) in fields { expect reply.json_at("{under}.{field}") == expected }
}

// Sends a statement straight to the database, as another program might.
pub fn is_refused(statement: Sql) -> Bool {
  with db.Pool = db.new_pool(), db.Db = test_db.of_scene() {
    db.transaction(tx => tx.execute(db.unchecked(statement))) catch _ { return true }
  }

  false
}
