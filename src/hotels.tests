import json
import keys
import tasks
import server/scenarios { TestClient }
import ./scenes { Inn, accept, hire, new_account, open_hotel, with_server }

with scenarios, Keys, keys.KeyChecks = scenes.server_keys()

test "an owner adds a hotel and corrects it" {
  with_server(() => {
    inn = open_hotel("ann", rooms: 10)
    expect inn.owner.patch(inn.path, `{"rooms":12}`).int_at("rooms") == 12
    expect inn.owner.get(inn.path).text_at("currency") == "EUR"
    expect inn.owner.get("/hotels").int_at("items.0.rooms") == 12

    for bad in [
      `{"rooms":0}`,
      `{"currency":"eur"}`,
      `{"time_zone":"Mars/Olympus"}`,
      `{"records_from":"0000-01-01"}`,
    ] {
      expect inn.owner.patch(inn.path, bad).status() == 400
    }
  })
}

test "only a member sees a hotel, and only an owner changes it" {
  with_server(() => {
    (inn, bo) = (open_hotel("ann"), new_account("bo"))
    seat = "{inn.path}/members/{bo.id}"
    expect bo.client.get(inn.path).status() == 404
    expect bo.client.delete("{inn.path}/membership").status() == 404
    expect bo.client.get("/hotels").int_at("items.size") == 0

    expect inn.owner.put(seat, `{"role":"manager"}`).status() == 200
    expect inn.owner.get("{inn.path}/members").text_at("items.1.role") == "manager"
    expect bo.client.get(inn.path).status() == 200
    expect bo.client.patch(inn.path, `{"rooms":1}`).status() == 403
    expect bo.client.put(seat, `{"role":"owner"}`).status() == 403

    expect inn.owner.delete(seat).status() == 204
    expect bo.client.get(inn.path).status() == 404
  })
}

test "an account that doesn't exist yet can't be given a role" {
  with_server(() => {
    inn = open_hotel("ann")
    expect inn.owner.put("{inn.path}/members/3", `{"role":"owner"}`).status() == 404
  })
}

test "a hotel keeps an owner, even if two remove each other at once" {
  with_server(() => {
    inn = open_hotel("ann")
    expect inn.owner.delete("{inn.path}/membership").status() == 409
    expect inn.owner.put("{inn.path}/members/{inn.owner_id}", `{"role":"clerk"}`).status() == 409

    bo = hire(inn, "bo", "owner")
    (clients, others) = ([inn.owner, bo.client], [bo.id, inn.owner_id])
    statuses = tasks.map_index(2, i => clients[i].delete("{inn.path}/members/{others[i]}").status())
    expect statuses.sorted() == [204, 404]
  })
}

test "anyone may leave a hotel, and an owner may step down" {
  with_server(() => {
    inn = open_hotel("ann")
    bo = hire(inn, "bo", "owner")
    expect inn.owner.put("{inn.path}/members/{inn.owner_id}", `{"role":"clerk"}`).status() == 200
    expect inn.owner.delete("{inn.path}/membership").status() == 204
    expect inn.owner.get(inn.path).status() == 404
    expect bo.client.get("{inn.path}/members").int_at("items.size") == 1
  })
}

// ## Offers of ownership

fn give(by: TestClient, inn: Inn, account: Int, role: Str) -> Int {
  by.put("{inn.path}/members/{account}", json.object().put("role", role).finish()).status()
}

test "a hotel can't be forced on a stranger" {
  with_server(() => {
    (inn, ann) = (open_hotel("bo"), new_account("ann"))
    expect give(inn.owner, inn, ann.id, "owner") == 202
    offered = json.object().put("id", inn.id()).put("name", "bo's inn").finish()
    expect ann.client.get("/offers").json_at("items") == "[{offered}]"
    expect inn.owner.get("{inn.path}/offers").json_at("items") == "[\{\"account\":{ann.id}}]"

    for path in ["/hotels", "/comparison"] { expect ann.client.get(path).json_at("items") == "[]" }
    expect inn.owner.get("{inn.path}/members").int_at("items.size") == 1
    expect ann.client.get(inn.path).status() == 404
    expect inn.owner.delete("{inn.path}/membership").status() == 409

    expect accept(ann.client, inn).status() == 200
    expect ann.client.get("/offers").json_at("items") == "[]"
    expect inn.owner.get("{inn.path}/offers").json_at("items") == "[]"
    expect ann.client.get("/comparison?nights=1").text_at("items.0.hotel.id") == inn.id()
    expect accept(ann.client, inn).status() == 404
    expect inn.owner.delete("{inn.path}/membership").status() == 204
  })
}

test "an offer ends when it's declined, its maker is demoted or its account is removed" {
  with_server(() => {
    inn = open_hotel("ann")
    (bo, cy, ed) = (hire(inn, "bo", "owner"), hire(inn, "cy", "clerk"), new_account("ed"))
    expect give(bo.client, inn, cy.id, "owner") == 202
    expect cy.client.get("{inn.path}/pace").status() == 403
    expect cy.client.delete("/offers/{inn.id()}").status() == 204
    expect inn.owner.get("{inn.path}/members").text_at("items.2.role") == "clerk"

    expect give(bo.client, inn, cy.id, "owner") == 202
    expect give(inn.owner, inn, bo.id, "manager") == 200
    expect accept(cy.client, inn).status() == 404
    expect give(inn.owner, inn, bo.id, "owner") == 202 and accept(bo.client, inn).status() == 200
    expect accept(cy.client, inn).status() == 404

    expect give(inn.owner, inn, ed.id, "owner") == 202
    expect inn.owner.delete("{inn.path}/members/{ed.id}").status() == 204
    expect accept(ed.client, inn).status() == 404
  })
}
