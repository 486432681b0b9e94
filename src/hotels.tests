import json
import keys
import random
import tasks
import server/scenarios { TestClient }
import ./scenes { Inn, accept, ask_copy, give, hire, listed, new_account, open_hotel, with_server }

with scenarios, Keys, keys.KeyChecks = scenes.server_keys()

test "an owner adds a hotel and corrects it" {
  with_server(() => {
    inn = open_hotel("ann", rooms: 10)
    expect inn.owner.patch(inn.path, `{"rooms":12}`).int_at("rooms") == 12
    expect inn.owner.get(inn.path).text_at("currency") == "EUR"
    expect inn.owner.get("/hotels").int_at("items.0.rooms") == 12

    for bad in [
      `{"rooms":0}`,
      `{"currency":"eur"}`,
      `{"time_zone":"Mars/Olympus"}`,
      `{"records_from":"0000-01-01"}`,
    ] {
      expect inn.owner.patch(inn.path, bad).status() == 400
    }
  })
}

test "only a member sees a hotel, and only an owner changes it" {
  with_server(() => {
    (inn, bo) = (open_hotel("ann"), new_account("bo"))
    expect bo.client.get(inn.path).status() == 404
    expect bo.client.delete("{inn.path}/membership").status() == 404
    expect bo.client.get("/hotels").int_at("items.size") == 0

    expect give(inn.owner, inn, bo.id, "manager").status() == 200
    expect inn.owner.get("{inn.path}/members").text_at("items.1.role") == "manager"
    expect bo.client.get(inn.path).status() == 200
    expect bo.client.patch(inn.path, `{"rooms":1}`).status() == 403
    expect give(bo.client, inn, bo.id, "owner").status() == 403

    expect inn.owner.delete("{inn.path}/members/{bo.id}").status() == 204
    expect bo.client.get(inn.path).status() == 404
  })
}

test "an account that doesn't exist yet can't be given a role" {
  with_server(() => {
    inn = open_hotel("ann")
    expect give(inn.owner, inn, 3, "owner").status() == 404
  })
}

test "a hotel keeps an owner, even if two remove each other at once" {
  with_server(() => {
    inn = open_hotel("ann")
    expect inn.owner.delete("{inn.path}/membership").status() == 409
    expect give(inn.owner, inn, inn.owner_id, "clerk").status() == 409

    bo = hire(inn, "bo", "owner")
    (clients, others) = ([inn.owner, bo.client], [bo.id, inn.owner_id])
    statuses = tasks.map_index(2, i => clients[i].delete("{inn.path}/members/{others[i]}").status())
    expect statuses.sorted() == [204, 404]
  })
}

test "anyone may leave a hotel, and an owner may step down" {
  with_server(() => {
    inn = open_hotel("ann")
    bo = hire(inn, "bo", "owner")
    expect give(inn.owner, inn, inn.owner_id, "clerk").status() == 200
    expect inn.owner.delete("{inn.path}/membership").status() == 204
    expect inn.owner.get(inn.path).status() == 404
    expect bo.client.get("{inn.path}/members").int_at("items.size") == 1
  })
}

// ## Offers of ownership

test "a hotel can't be forced on a stranger" {
  with_server(() => {
    (inn, ann) = (open_hotel("bo"), new_account("ann"))
    expect give(inn.owner, inn, ann.id, "owner").status() == 202
    offered = json.object().put("id", inn.id()).put("name", "bo's inn").finish()
    expect ann.client.get("/offers").json_at("items") == "[{offered}]"
    expect inn.owner.get("{inn.path}/offers").json_at("items") == "[\{\"account\":{ann.id}}]"

    for path in ["/hotels", "/comparison"] { expect ann.client.get(path).json_at("items") == "[]" }
    expect inn.owner.get("{inn.path}/members").int_at("items.size") == 1
    expect ann.client.get(inn.path).status() == 404
    expect inn.owner.delete("{inn.path}/membership").status() == 409

    expect accept(ann.client, inn).status() == 200
    expect ann.client.get("/offers").json_at("items") == "[]"
    expect inn.owner.get("{inn.path}/offers").json_at("items") == "[]"
    expect ann.client.get("/comparison?nights=1").text_at("items.0.hotel.id") == inn.id()
    expect accept(ann.client, inn).status() == 404
    expect inn.owner.delete("{inn.path}/membership").status() == 204
  })
}

test "an offer ends when it's declined, its maker is demoted or its account is removed" {
  with_server(() => {
    inn = open_hotel("ann")
    (bo, cy, ed) = (hire(inn, "bo", "owner"), hire(inn, "cy", "clerk"), new_account("ed"))
    expect give(bo.client, inn, cy.id, "owner").status() == 202
    expect cy.client.get("{inn.path}/pace").status() == 403
    expect cy.client.delete("/offers/{inn.id()}").status() == 204
    expect inn.owner.get("{inn.path}/members").text_at("items.2.role") == "clerk"

    expect give(bo.client, inn, cy.id, "owner").status() == 202
    expect give(inn.owner, inn, bo.id, "manager").status() == 200
    expect accept(cy.client, inn).status() == 404
    expect give(inn.owner, inn, bo.id, "owner").status() == 202
    expect accept(bo.client, inn).status() == 200
    expect accept(cy.client, inn).status() == 404

    expect give(inn.owner, inn, ed.id, "owner").status() == 202
    expect inn.owner.delete("{inn.path}/members/{ed.id}").status() == 204
    expect accept(ed.client, inn).status() == 404
  })
}

test "an acceptance and whatever ends its offer take turns" {
  rival = each("declines", "accepts", "is made a clerk", "is removed", "loses its maker")
  with_server(() => {
    inn = open_hotel("ann")
    (bo, cy) = (hire(inn, "bo", "owner"), new_account("cy"))
    expect give(bo.client, inn, cy.id, "owner").status() == 202

    statuses = simulate(only: [], () => tasks.map_index(2, i => {
      if i == 0 or rival == "accepts" { return accept(cy.client, inn).status() }
      match rival {
        "declines" => cy.client.delete("/offers/{inn.id()}").status()
        "is made a clerk" => give(inn.owner, inn, cy.id, "clerk").status()
        "is removed" => inn.owner.delete("{inn.path}/members/{cy.id}").status()
        else => bo.client.delete("{inn.path}/membership").status()
      }
    }))

    // The statuses and Cy's role if the acceptance came first, and if it came second.
    orders: List<(List<Int>, Text)> = match rival {
      "declines" => [([200, 404], "owner"), ([404, 204], "")]
      "accepts" => [([200, 404], "owner"), ([404, 200], "owner")]
      "is made a clerk" => [([200, 200], "clerk"), ([404, 200], "clerk")]
      "is removed" => [([200, 204], ""), ([404, 204], "")]
      else => [([200, 204], "owner"), ([404, 204], "")]
    }

    seats = listed(inn.owner, "{inn.path}/members", ["account", "role"], page_size: 2)
    role = seats.filter_map(seat => seat.strip_prefix("{cy.id} ").map(name => Text(name))).join("")
    expect orders.has((statuses, role))
    expect cy.client.get("/offers").json_at("items") == "[]"
  })
}

test "an offer or an acceptance that's sent again gets its first reply, and does nothing more" {
  with_server(() => {
    (inn, bo) = (open_hotel("ann"), new_account("bo"))
    ann_again = inn.owner.with_header("idempotency-key", "k")
    bo_again = bo.client.with_header("idempotency-key", "k")
    for _ in 0..2 {
      expect give(ann_again, inn, bo.id, "owner").status() == 202
      expect accept(bo_again, inn).text_at("name") == "ann's inn"
      expect give(inn.owner, inn, bo.id, "clerk").status() == 200
    }
  })
}

test "the database refuses to let an offer outlast its maker's ownership" {
  with_server(() => {
    inn = open_hotel("ann")
    (bo, cy) = (hire(inn, "bo", "owner"), new_account("cy"))
    expect give(bo.client, inn, cy.id, "owner").status() == 202
    expect scenes.is_refused("update st_seat set role = 'manager' where who = '3'")
    expect not scenes.is_refused("update st_seat set role = 'manager' where who = '2'")
  })
}

// Who works at a hotel, by NOTES.md and README.md. Only `answer` makes anyone an owner.
type Staffing {
  roles: Map<Int, Text>,
  makers: Map<Int, Int> = Map(),  // Who made each account's offer.
  gone: Set<Int> = Set(),         // Who has ever left or been removed.
}

fn Staffing.owners(self) -> List<Int> { @roles.keys().filter(who => @roles[who] == "owner") }

// Each step returns the status that it should get.
fn Staffing.step_down(edit self, who: Int, role: Str?) -> Int {
  if @owners() == [who] { return 409 }
  @makers.retain((_, maker) => maker != who)
  if role is some(name) {
    @roles[who] = name
    return 200
  }

  _ = @roles.swap_remove(who)
  @gone.add(who)
  204
}

// No role is a removal.
fn Staffing.give(edit self, by: Int, who: Int, role: Str?) -> Int {
  if not @roles.has(by) { return 404 }
  if not @owners().has(by) { return 403 }
  if role == "owner" {
    if @owners().has(who) { return 200 }
    @makers[who] = by
    return 202
  }

  had_offer = @makers.swap_remove(who) is not none
  if role is none and not had_offer and not @roles.has(who) { return 404 }
  @step_down(who, role)
}

fn Staffing.leave(edit self, who: Int) -> Int {
  if @roles.has(who) { @step_down(who, none) } else { 404 }
}

fn Staffing.answer(edit self, who: Int, accepts: Bool) -> Int {
  if @makers.swap_remove(who) is none { return 404 }
  if not accepts { return 204 }
  @roles[who] = "owner"
  200
}

// `staff` are those of another hotel that `by` owns.
fn Staffing.copy_in(edit self, by: Int, staff: Map<Int, Text>) -> Int {
  if not @roles.has(by) { return 404 }
  if not @owners().has(by) { return 403 }
  for who, role in staff {
    if not (@roles.has(who) or @makers.has(who) or @gone.has(who)) { _ = @give(by, who, role) }
  }

  200
}

// Has `by` or `who` do something at the hotel, and in the model.
fn Staffing.take_a_step(
  edit self,
  inn: Inn,
  clients: Map<Int, TestClient>,
  by: Int,
  who: Int,
  edit rng: random.Rng,
) {
  match rng.below(10) {
    0 => expect clients[by].delete("{inn.path}/members/{who}").status() == @give(by, who, none)
    1 => expect clients[by].delete("{inn.path}/membership").status() == @leave(by)
    2 => expect clients[who].delete("/offers/{inn.id()}").status() == @answer(who, false)
    3 | 4 => expect accept(clients[who], inn).status() == @answer(who, true)
    else => {
      role = ["clerk", "manager", "owner", "owner", "owner"][rng.below(5)]
      expect give(clients[by], inn, who, role).status() == @give(by, who, role)
    }
  }
}

fn Staffing.expect_lists(self, inn: Inn, clients: Map<Int, TestClient>) {
  owner = clients[@owners()[0]]
  expect listed(owner, "{inn.path}/members", ["account", "role"], page_size: 2)
    == @roles.map((account, role) => "{account} {role}").sorted()
  expect listed(owner, "{inn.path}/offers", ["account"], page_size: 2)
    == @makers.map((account, _) => "{account}").sorted()
}

test "whatever anyone does, an account only becomes an owner by accepting an offer that stands" {
  set_time_limit(5m)
  var rng = random.new(u64(each(1..=3)))
  with_server(() => {
    people = ["ann", "bo", "cy", "di"].map(name => new_account(name))
    clients = Map.of(people, person => (person.id, person.client))
    inns = List.filled_by(3, i => scenes.add_hotel(people[i / 2], "inn {i}", rooms: 10))
    var models = inns.map(inn => Staffing { roles: Map.of_pairs([(inn.owner_id, Text("owner"))]) })

    for _ in 0..200 {
      (at, who) = (max(rng.below(6) - 3, 0), people[rng.below(4)].id)
      (inn, owners) = (inns[at], models[at].owners())
      by = if rng.below(5) == 0 { people[rng.below(4)].id } else { owners[rng.below(owners.size)] }
      edit model = models[at]
      model.take_a_step(inn, clients, by, who, edit rng)
      model.expect_lists(inn, clients)
      expect listed(clients[who], "/offers", ["name"], page_size: 2)
        == [0, 1, 2].filter(i => models[i].makers.has(who)).map(i => "inn {i}")
    }
  })
}

test "whatever anyone does, a copy adds just those who have nothing at the hotel and never left it" {
  set_time_limit(5m)
  var rng = random.new(u64(each(1..=3)))
  with_server(() => {
    ann = new_account("ann")
    source = scenes.add_hotel(ann, "source", rooms: 10)
    var clients = Map.of_pairs([(ann.id, ann.client)])
    var staff = Map.of_pairs([(ann.id, Text("owner"))])
    for role in ["owner", "manager", "clerk"] {
      account = hire(source, role, role)
      clients[account.id] = account.client
      staff[account.id] = role
    }

    // Everyone has left a hotel before long, so this keeps founding another.
    ids = staff.keys()
    for _ in 0..15 {
      inn = scenes.add_hotel(ann, "inn", rooms: 10)
      var model = Staffing { roles: Map.of_pairs([(ann.id, Text("owner"))]) }
      for _ in 0..5 {
        for _ in 0..rng.below(10) {
          by = if rng.below(3) == 0 { ids[rng.below(4)] } else { model.owners()[0] }
          model.take_a_step(inn, clients, by, ids[rng.below(4)], edit rng)
        }

        by = ids[rng.below(2)]
        reply = ask_copy(clients[by], source.id(), inn)
        expect reply.status() == model.copy_in(by, staff)
        model.expect_lists(inn, clients)
      }
    }
  })
}
