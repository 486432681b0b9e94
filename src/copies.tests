import keys
import tasks
import server/scenarios { Reply }
import ./scenes {
  Account, Inn, add_hotel, ask_copy, give, hire, listed, new_account, pace_from, record_holiday,
  with_server,
}

with scenarios, Keys, keys.KeyChecks = scenes.server_keys()

// Ann owns Harbor and an empty Lodge. Harbor has three holidays, a stay, an outage, the manager Bo
// and the clerk Cy.
data Chain { ann: Account, bo: Account, cy: Account, harbor: Inn, lodge: Inn }

fn open_chain() -> Chain {
  ann = new_account("ann")
  harbor = add_hotel(ann, "Harbor", 40, "2022-01-01")
  _ = record_holiday(harbor, "Easter", "2025-04-18", "2025-04-20")
  _ = record_holiday(harbor, "Easter", "2026-04-03", "2026-04-05")
  _ = record_holiday(harbor, "Fair", "2026-07-01", "2026-07-03")
  _ = scenes.book(harbor, "A", "2025-04-19", "2025-04-20", "2025-02-01")
  expect scenes.take_out(harbor, 1, "2026-04-01", "2026-04-09").status() == 201
  (bo, cy) = (hire(harbor, "bo", "manager"), hire(harbor, "cy", "clerk"))
  Chain { lodge: add_hotel(ann, "Lodge", 40, "2022-01-01"), ann, bo, cy, harbor }
}

fn counts(reply: Reply) -> List<Int> {
  expect reply.status() == 200
  ["holidays_added", "holidays_skipped", "members_added"].map(name => reply.int_at(name))
}

fn Chain.copy_to_lodge(self) -> List<Int> { counts(ask_copy(@ann.client, @harbor.id(), @lodge)) }

fn holidays_of(inn: Inn) -> List<Text> {
  listed(inn.owner, "{inn.path}/holidays", ["name", "first_night", "last_night"])
}

fn holiday_ids(inn: Inn) -> List<Text> { listed(inn.owner, "{inn.path}/holidays", ["id"]) }

fn members_of(inn: Inn) -> List<Text> {
  listed(inn.owner, "{inn.path}/members", ["account", "role"])
}

fn offers_of(inn: Inn) -> List<Text> { listed(inn.owner, "{inn.path}/offers", ["account"]) }

// All that an owner can list of a hotel.
fn contents(inn: Inn) -> List<Text> {
  ["", "/holidays", "/members", "/offers", "/stays", "/outages"].map(list => {
    reply = inn.owner.get("{inn.path}{list}")
    expect reply.status() == 200
    reply.body
  })
}

test "a copy adds what it should, and leaves its source alone" {
  with_server(() => {
    chain = open_chain()
    (harbor, lodge) = (chain.harbor, chain.lodge)
    before = contents(harbor)
    expect chain.copy_to_lodge() == [3, 0, 2]
    expect holidays_of(lodge) == [
      "Fair 2026-07-01 2026-07-03",
      "Easter 2026-04-03 2026-04-05",
      "Easter 2025-04-18 2025-04-20",
    ]
    harbor_ids = holiday_ids(harbor)
    expect not holiday_ids(lodge).any(id => harbor_ids.has(id))
    for list in ["stays", "outages"] {
      expect listed(lodge.owner, "{lodge.path}/{list}", ["id"]).is_empty()
    }

    expect members_of(lodge) == members_of(harbor)
    expect chain.bo.client.get("{lodge.path}/pace").status() == 200
    stay = scenes.stay_body("B", "2027-04-01", "2027-04-02", "2027-03-01")
    expect chain.cy.client.post("{lodge.path}/stays", stay).status() == 201
    expect chain.cy.client.get("{lodge.path}/pace").status() == 403
    expect contents(harbor) == before
  })
}

test "a copied holiday is compared with its earlier years, by the hotel's own stays" {
  with_server(() => {
    chain = open_chain()
    _ = scenes.book(chain.lodge, "A", "2025-04-19", "2025-04-20", "2025-02-01")
    before = pace_from(chain.lodge, "2026-04-04", as_of: "2026-02-23")
    expect before.text_at("nights.0.last_year_night") == "2025-04-05"
    expect before.int_at("nights.0.last_year.rooms_sold") == 0

    _ = chain.copy_to_lodge()
    after = pace_from(chain.lodge, "2026-04-04", as_of: "2026-02-23")
    expect after.text_at("nights.0.holiday.name") == "Easter"
    expect after.text_at("nights.0.last_year_night") == "2025-04-19"
    expect after.int_at("nights.0.last_year.rooms_sold") == 1
  })
}

test "a second copy adds nothing, and the hotels aren't linked" {
  with_server(() => {
    chain = open_chain()
    harbor = chain.harbor
    _ = chain.copy_to_lodge()
    copied = contents(chain.lodge)
    expect chain.copy_to_lodge() == [0, 3, 0]

    fair = holiday_ids(harbor)[0]
    expect harbor.owner.delete("{harbor.path}/holidays/{fair}").status() == 204
    expect harbor.owner.delete("{harbor.path}/members/{chain.cy.id}").status() == 204
    expect contents(chain.lodge) == copied
  })
}

test "what the hotel already has is left as it is" {
  (first_night, added) = each(("2026-07-03", 2), ("2026-07-04", 3))
  with_server(() => {
    chain = open_chain()
    lodge = chain.lodge
    expect give(lodge.owner, lodge, chain.bo.id, "clerk").status() == 200
    regatta = record_holiday(lodge, "Regatta", first_night, "2026-07-05")
    expect chain.copy_to_lodge() == [added, 3 - added, 1]
    expect lodge.owner.get("{lodge.path}/holidays").json_at("items.0") == regatta.body
    report = pace_from(lodge, "2026-07-01", as_of: "2026-02-23")
    expect (report.json_at("nights.0.holiday") == "null") == (added == 2)
    expect members_of(lodge)[1..] == ["{chain.bo.id} clerk", "{chain.cy.id} clerk"]
  })
}

test "a holiday is skipped just if it shares a night, even with the far end of the longest" {
  with_server(() => {
    ann = new_account("ann")
    source = add_hotel(ann, "source", 10)
    _ = record_holiday(source, "July", "2026-07-01", "2026-07-31")
    for (first_night, last_night, is_shared) in [
      ("2026-05-31", "2026-06-30", false),
      ("2026-06-01", "2026-07-01", true),
      ("2026-07-10", "2026-07-10", true),
      ("2026-07-31", "2026-08-30", true),
      ("2026-08-01", "2026-08-31", false),
    ] {
      target = add_hotel(ann, "target", 10)
      expect record_holiday(target, "July", first_night, last_night).status() == 201
      expect counts(ask_copy(ann.client, source.id(), target))
        == if is_shared { [0, 1, 0] } else { [1, 0, 0] }
    }
  })
}

test "only an owner of both hotels may copy, and a refusal changes nothing" {
  with_server(() => {
    Chain { ann, bo, cy, harbor, lodge } = open_chain()
    villa = add_hotel(bo, "Villa", 40)
    _ = record_holiday(villa, "Feast", "2026-09-01", "2026-09-01")
    hut = add_hotel(cy, "Hut", 40)
    before = [harbor, lodge, villa, hut].map(inn => contents(inn))

    for inn in [villa, hut] {
      expect ask_copy(inn.owner, harbor.id(), inn).status() == 403
      expect ask_copy(inn.owner, inn.id(), harbor).status() == 403
    }

    hidden = ask_copy(ann.client, villa.id(), lodge)
    expect hidden.status() == 404
    for unknown in ["tenant:none", "", "zzz"] {
      refusal = ask_copy(ann.client, unknown, lodge)
      expect refusal.status() == 404 and refusal.body == hidden.body
    }

    expect ask_copy(ann.client, lodge.id(), lodge).status() == 400
    for body in [`{}`, `{"from":null}`, `{"from":1}`] {
      expect ann.client.post("{lodge.path}/copy", body).status() == 400
    }

    // The path's hotel is checked first, whichever id is lower. Bo has no role at Lodge.
    expect ask_copy(bo.client, harbor.id(), lodge).status() == 404
    expect ask_copy(bo.client, lodge.id(), harbor).status() == 403
    for (inn, status) in [(harbor, 403), (lodge, 404)] {
      expect ask_copy(bo.client, inn.id(), inn).status() == status
      expect bo.client.post("{inn.path}/copy", `{}`).status() == status
    }

    expect [harbor, lodge, villa, hut].map(inn => contents(inn)) == before
  })
}

// ## Owners and offers

test "another owner of the source is only offered the hotel, by whoever made the copy" {
  is_accepted = each(true, false)
  with_server(() => {
    chain = open_chain()
    (di, lodge) = (hire(chain.harbor, "di", "owner"), chain.lodge)
    expect chain.copy_to_lodge() == [3, 0, 2]
    expect di.client.get(lodge.path).status() == 404
    expect offers_of(lodge) == ["{di.id}"]

    copied = contents(lodge)
    expect chain.copy_to_lodge() == [0, 3, 0] and contents(lodge) == copied

    if is_accepted {
      expect scenes.accept(di.client, lodge).status() == 200
      expect members_of(lodge) == members_of(chain.harbor)
    } else {
      _ = hire(lodge, "ed", "owner")
      expect chain.ann.client.delete("{lodge.path}/membership").status() == 204
      expect scenes.accept(di.client, lodge).status() == 404
    }
  })
}

test "a copy only gives a role to someone who works at the source, and has nothing at the hotel" {
  // An offer is of ownership, and leaves the account with the role that it had.
  standings: List<(Text?, Bool)> = [
    (none, false),
    (none, true),
    ("clerk", false),
    ("clerk", true),
    ("manager", false),
    ("owner", false),
  ]
  with_server(() => {
    ann = new_account("ann")
    (source, target) = (add_hotel(ann, "source", 10), add_hotel(ann, "target", 10))

    // Bo makes the offers, so that it shows if Ann's copy replaces one.
    bo = hire(target, "bo", "owner")
    var members = members_of(target), offers = List<Text>(), new_offers = List<Text>()
    for there in standings {
      for here in standings {
        account = new_account("staff")
        for (inn, by, (role, has_offer)) in [
          (source, ann.client, there),
          (target, bo.client, here),
        ] {
          if role is some(name) { expect give(by, inn, account.id, name).status() < 300 }
          if role == "owner" { expect scenes.accept(account.client, inn).status() == 200 }
          if has_offer { expect give(by, inn, account.id, "owner").status() == 202 }
        }

        is_new = here.0 is none and not here.1
        if here.0 is some(role) { members.push("{account.id} {role}") }
        if here.1 { offers.push("{account.id}") }
        if is_new and there.0 is some(role) {
          if role == "owner" {
            new_offers.push("{account.id}")
          } else {
            members.push("{account.id} {role}")
          }
        }
      }
    }

    before = contents(source)
    expect counts(ask_copy(ann.client, source.id(), target)) == [0, 0, 3]
    expect members_of(target) == members and contents(source) == before
    expect offers_of(target).sorted() == (offers + new_offers).sorted()

    expect bo.client.delete("{target.path}/membership").status() == 204
    expect offers_of(target) == new_offers
  })
}

// ## Those who have gone

test "a second copy brings back nobody who has left or been removed, though an owner still can" {
  with_server(() => {
    chain = open_chain()
    (ann, bo, cy, lodge) = (chain.ann, chain.bo, chain.cy, chain.lodge)
    di = hire(chain.harbor, "di", "owner")
    expect chain.copy_to_lodge()[2] == 2 and offers_of(lodge) == ["{di.id}"]

    for gone in [bo, di] {
      expect ann.client.delete("{lodge.path}/members/{gone.id}").status() == 204
    }

    expect cy.client.delete("{lodge.path}/membership").status() == 204
    for _ in 0..2 {
      expect chain.copy_to_lodge()[2] == 0 and offers_of(lodge).is_empty()
      for gone in [bo, cy] { expect gone.client.get(lodge.path).status() == 404 }
      scenarios.kill()
      scenarios.start([])
    }

    expect give(ann.client, lodge, bo.id, "manager").status() == 200
    expect bo.client.get("{lodge.path}/pace").status() == 200

    // They haven't left this hotel, and declining an offer isn't leaving.
    villa = add_hotel(ann, "Villa", 40)
    for added in [2, 0] {
      expect counts(ask_copy(ann.client, chain.harbor.id(), villa))[2] == added
      expect offers_of(villa) == ["{di.id}"]
      expect di.client.delete("/offers/{villa.id()}").status() == 204
    }
  })
}

test "a refused removal isn't remembered, but a real one outlasts an offer that's declined" {
  with_server(() => {
    ann = new_account("ann")
    (harbor, lodge) = (add_hotel(ann, "Harbor", 10), add_hotel(ann, "Lodge", 10))
    _ = record_holiday(harbor, "Fair", "2026-07-01", "2026-07-01")
    bo = hire(harbor, "bo", "manager")
    seat = "{lodge.path}/members/{bo.id}"
    expect ann.client.delete(seat).status() == 404
    expect counts(ask_copy(ann.client, harbor.id(), lodge)) == [1, 0, 1]

    fair = holiday_ids(lodge)[0]
    expect ann.client.delete("{lodge.path}/holidays/{fair}").status() == 204
    expect ann.client.delete(seat).status() == 204
    expect give(ann.client, lodge, bo.id, "owner").status() == 202
    expect bo.client.delete("/offers/{lodge.id()}").status() == 204

    expect counts(ask_copy(ann.client, harbor.id(), lodge)) == [1, 0, 0]
    expect bo.client.get(lodge.path).status() == 404
  })
}

// ## Races and failures

test "eight copies at once add everything once" {
  with_server(() => {
    chain = open_chain()
    all = simulate(only: [], () => tasks.map_index(8, _ => chain.copy_to_lodge()))
    expect all.sum(one => one[0]) == 3 and all.sum(one => one[2]) == 2
    expect holidays_of(chain.lodge) == holidays_of(chain.harbor)
    expect members_of(chain.lodge) == members_of(chain.harbor)
  })
}

test "copies in opposite directions take turns" {
  with_server(() => {
    chain = open_chain()
    inns = [chain.harbor, chain.lodge]
    _ = record_holiday(chain.lodge, "Regatta", "2026-08-01", "2026-08-02")
    both = simulate(only: [], () => tasks.map_index(2, i => {
      counts(ask_copy(chain.ann.client, inns[i].id(), inns[1 - i]))
    }))

    // Whichever comes second skips what the first one added.
    expect both == [[3, 0, 2], [1, 3, 0]] or both == [[3, 1, 2], [1, 0, 0]]
    expect holidays_of(chain.lodge) == holidays_of(chain.harbor)
  })
}

test "a copy takes turns with the loss of either hotel" {
  loses_source = each(true, false)
  with_server(() => {
    chain = open_chain()
    (ann, harbor, lodge) = (chain.ann, chain.harbor, chain.lodge)
    lost = if loses_source { harbor } else { lodge }
    di = hire(lost, "di", "owner")
    statuses = simulate(only: [], () => tasks.map_index(2, i => {
      if i == 0 { return ask_copy(ann.client, harbor.id(), lodge).status() }
      give(di.client, lost, ann.id, "manager").status()
    }))

    expect statuses == [200, 200] or statuses == [403, 200]
    expect holidays_of(lodge).size == if statuses[0] == 200 { 3 } else { 0 }
  })
}

test "a copy takes turns with a new holiday and a new offer at the hotel" {
  with_server(() => {
    chain = open_chain()
    lodge = chain.lodge
    replies = simulate(only: [], () => tasks.map_index(3, i => match i {
      0 => ask_copy(lodge.owner, chain.harbor.id(), lodge)
      1 => record_holiday(lodge, "Regatta", "2026-07-03", "2026-07-05")
      else => give(lodge.owner, lodge, chain.bo.id, "owner")
    }))

    added = counts(replies[0])
    expect (added[0], replies[1].status()) is (3, 409) | (2, 201)
    expect holidays_of(lodge).size == 3 and members_of(lodge).size == 1 + added[2]
    expect offers_of(lodge) == ["{chain.bo.id}"]
  })
}

test "someone who goes while a copy is being made stays gone" {
  is_removed = each(true, false)
  with_server(() => {
    chain = open_chain()
    (bo, lodge) = (chain.bo, chain.lodge)
    expect give(lodge.owner, lodge, bo.id, "clerk").status() == 200
    replies = simulate(only: [], () => tasks.map_index(2, i => match i {
      0 => ask_copy(lodge.owner, chain.harbor.id(), lodge)
      _ if is_removed => lodge.owner.delete("{lodge.path}/members/{bo.id}")
      else => bo.client.delete("{lodge.path}/membership")
    }))

    expect counts(replies[0]) == [3, 0, 1] and replies[1].status() == 204
    expect bo.client.get(lodge.path).status() == 404
  })
}

test "whatever fails, a copy happens whole or not at all" {
  set_time_limit(5m)
  with_server(() => {
    chain = open_chain()
    (harbor, lodge) = (chain.harbor, chain.lodge)
    _ = hire(harbor, "di", "owner")
    before = contents(harbor)
    reply = simulate(() => ask_copy(lodge.owner, harbor.id(), lodge))

    // A copy whose client was cut off goes on, for up to its time limit.
    scenarios.wait(2m)
    sizes = ["holidays", "members", "offers"].map(
      list => listed(lodge.owner, "{lodge.path}/{list}", []).size
    )
    is_done = sizes == [3, 3, 1]
    expect is_done or (sizes == [0, 1, 0] and reply.end is not :status(200))
    expect chain.copy_to_lodge() == if is_done { [0, 3, 0] } else { [3, 0, 2] }
    expect contents(harbor) == before
  })
}
