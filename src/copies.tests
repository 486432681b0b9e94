import json
import keys
import server/scenarios { Reply, TestClient }
import ./scenes { Account, Inn, add_hotel, hire, new_account, record_holiday, with_server }

with scenarios, Keys, keys.KeyChecks = scenes.server_keys()

// The hotels that each of the ticket's cases starts with.
data Chain { ann: Account, bo: Account, cy: Account, harbor: Inn, lodge: Inn }

fn open_chain() -> Chain {
  ann = new_account("ann")
  harbor = add_hotel(ann, "Harbor", 40, "2022-01-01")
  _ = record_holiday(harbor, "Easter", "2025-04-18", "2025-04-20")
  _ = record_holiday(harbor, "Easter", "2026-04-03", "2026-04-05")
  _ = record_holiday(harbor, "Fair", "2026-07-01", "2026-07-03")
  _ = scenes.book(harbor, "A", "2025-04-19", "2025-04-20", "2025-02-01")
  expect scenes.take_out(harbor, 1, "2026-04-01", "2026-04-09").status() == 201
  (bo, cy) = (hire(harbor, "bo", "manager"), hire(harbor, "cy", "clerk"))
  Chain { lodge: add_hotel(ann, "Lodge", 40, "2022-01-01"), ann, bo, cy, harbor }
}

fn ask_copy(by: TestClient, from: Str, to: Inn) -> Reply {
  by.post("{to.path}/copy", json.object().put("from", from).finish())
}

fn counts(reply: Reply) -> List<Int> {
  expect reply.status() == 200
  ["holidays_added", "holidays_skipped"].map(name => reply.int_at(name))
}

fn Chain.copy_to_lodge(self) -> List<Int> { counts(ask_copy(@ann.client, @harbor.id(), @lodge)) }

// Each item of one of the hotel's lists, as those fields with spaces between them.
fn items(inn: Inn, list: Str, fields: [Str]) -> List<Text> {
  page = inn.owner.get("{inn.path}/{list}")
  List.filled_by(Size(page.int_at("items.size")), i => {
    fields.map(field => page.text_at("items.{i}.{field}")).join(" ")
  })
}

fn holidays_of(inn: Inn) -> List<Text> {
  items(inn, "holidays", ["name", "first_night", "last_night"])
}

// All that an owner can list of a hotel.
fn contents(inn: Inn) -> List<Text> {
  ["", "/holidays", "/members", "/offers", "/stays", "/outages"].map(list => {
    reply = inn.owner.get("{inn.path}{list}")
    expect reply.status() == 200
    reply.body
  })
}

fn night_at(inn: Inn, night: Str) -> Reply {
  inn.owner.get("{inn.path}/pace?as_of=2026-02-23&from={night}&nights=1")
}

test "a copy adds what it should, and leaves its source alone" {
  with_server(() => {
    chain = open_chain()
    (harbor, lodge) = (chain.harbor, chain.lodge)
    before = contents(harbor)
    expect chain.copy_to_lodge() == [3, 0]
    expect holidays_of(lodge) == [
      "Fair 2026-07-01 2026-07-03",
      "Easter 2026-04-03 2026-04-05",
      "Easter 2025-04-18 2025-04-20",
    ]
    harbor_ids = items(harbor, "holidays", ["id"])
    expect not items(lodge, "holidays", ["id"]).any(id => harbor_ids.has(id))
    for list in ["stays", "outages"] { expect items(lodge, list, ["id"]).is_empty() }
    expect contents(harbor) == before
  })
}

test "a copied holiday is compared with its earlier years, by the hotel's own stays" {
  with_server(() => {
    chain = open_chain()
    _ = scenes.book(chain.lodge, "A", "2025-04-19", "2025-04-20", "2025-02-01")
    before = night_at(chain.lodge, "2026-04-04")
    expect before.text_at("nights.0.last_year_night") == "2025-04-05"
    expect before.int_at("nights.0.last_year.rooms_sold") == 0

    _ = chain.copy_to_lodge()
    after = night_at(chain.lodge, "2026-04-04")
    expect after.text_at("nights.0.holiday.name") == "Easter"
    expect after.text_at("nights.0.last_year_night") == "2025-04-19"
    expect after.int_at("nights.0.last_year.rooms_sold") == 1
  })
}

test "a second copy adds nothing, and the hotels aren't linked" {
  with_server(() => {
    chain = open_chain()
    harbor = chain.harbor
    _ = chain.copy_to_lodge()
    copied = contents(chain.lodge)
    expect chain.copy_to_lodge() == [0, 3]

    fair = items(harbor, "holidays", ["id"])[0]
    expect harbor.owner.delete("{harbor.path}/holidays/{fair}").status() == 204
    expect contents(chain.lodge) == copied
  })
}

test "what the hotel already has is left as it is" {
  (first_night, added) = each(("2026-07-03", 2), ("2026-07-04", 3))
  with_server(() => {
    chain = open_chain()
    lodge = chain.lodge
    regatta = record_holiday(lodge, "Regatta", first_night, "2026-07-05")
    expect chain.copy_to_lodge() == [added, 3 - added]
    expect lodge.owner.get("{lodge.path}/holidays").json_at("items.0") == regatta.body
    expect (night_at(lodge, "2026-07-01").json_at("nights.0.holiday") == "null") == (added == 2)
  })
}

test "a holiday is skipped just if it shares a night, even with the far end of the longest" {
  with_server(() => {
    ann = new_account("ann")
    source = add_hotel(ann, "source", 10)
    _ = record_holiday(source, "July", "2026-07-01", "2026-07-31")
    for (first_night, last_night, is_shared) in [
      ("2026-05-31", "2026-06-30", false),
      ("2026-06-01", "2026-07-01", true),
      ("2026-07-10", "2026-07-10", true),
      ("2026-07-31", "2026-08-30", true),
      ("2026-08-01", "2026-08-31", false),
    ] {
      target = add_hotel(ann, "target", 10)
      expect record_holiday(target, "July", first_night, last_night).status() == 201
      expect counts(ask_copy(ann.client, source.id(), target))[..2]
        == if is_shared { [0, 1] } else { [1, 0] }
    }
  })
}

test "only an owner of both hotels may copy, and a refusal changes nothing" {
  with_server(() => {
    Chain { ann, bo, cy, harbor, lodge } = open_chain()
    villa = add_hotel(bo, "Villa", 40)
    _ = record_holiday(villa, "Feast", "2026-09-01", "2026-09-01")
    hut = add_hotel(cy, "Hut", 40)
    before = [harbor, lodge, villa, hut].map(inn => contents(inn))

    for inn in [villa, hut] {
      expect ask_copy(inn.owner, harbor.id(), inn).status() == 403
      expect ask_copy(inn.owner, inn.id(), harbor).status() == 403
    }

    hidden = ask_copy(ann.client, villa.id(), lodge)
    expect hidden.status() == 404
    for unknown in ["tenant:none", "", "zzz"] {
      refusal = ask_copy(ann.client, unknown, lodge)
      expect refusal.status() == 404 and refusal.body == hidden.body
    }

    expect ask_copy(ann.client, lodge.id(), lodge).status() == 400
    for body in [`{}`, `{"from":null}`, `{"from":1}`] {
      expect ann.client.post("{lodge.path}/copy", body).status() == 400
    }

    // The path's hotel is checked first, whichever id is lower. Bo has no role at Lodge.
    expect ask_copy(bo.client, harbor.id(), lodge).status() == 404
    expect ask_copy(bo.client, lodge.id(), harbor).status() == 403
    for (inn, status) in [(harbor, 403), (lodge, 404)] {
      expect ask_copy(bo.client, inn.id(), inn).status() == status
      expect bo.client.post("{inn.path}/copy", `{}`).status() == status
    }

    expect [harbor, lodge, villa, hut].map(inn => contents(inn)) == before
  })
}
