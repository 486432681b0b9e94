import keys
import server/scenarios { Reply, anonymous }
import ./scenes { hire, new_account, open_hotel, with_server }

with scenarios, Keys, keys.KeyChecks = scenes.server_keys()

fn expect_unknown(reply: Reply, name: Str) {
  expect reply.status() == 400
  expect reply.text_at("code") == "unknown_name" and reply.text_at("field") == name
}

test "a query name that isn't taken is refused as in a body, once the caller has been checked" {
  with_server(() => {
    inn = open_hotel("ann")
    for (path, name) in [
      ("{inn.path}/pace?customer_type=group", "customer_type"),
      ("{inn.path}/pace?limit=1", "limit"),
      ("{inn.path}/nights/2027-01-27?as_of=2027-01-01", "as_of"),
      ("/comparison?customer_type=group", "customer_type"),
      ("{inn.path}/stays?ref=R1", "ref"),
      ("/hotels?x=1", "x"),
    ] {
      expect_unknown(inn.owner.get(path), name)
    }

    expect inn.owner.get("/hotels?x=1").body == inn.owner.patch(inn.path, `{"x":1}`).body

    by_type = "{inn.path}/pace?customer_type=group"
    expect hire(inn, "cy", "clerk").client.get(by_type).status() == 403
    expect new_account("bo").client.get(by_type).status() == 404
    expect anonymous().get(by_type).status() == 401

    for path in ["{inn.path}/stays?reference=R1&limit=1", "/comparison?nights=3&limit=1"] {
      expect inn.owner.get(path).status() == 200
    }
  })
}

test "each report and each list takes just the names that README.md gives it" {
  set_time_limit(2m)
  with_server(() => {
    inn = open_hotel("ann")

    // Each name as it's written in a query, and as it's read. No route takes the last few.
    params: List<(Str, Str)> = [
      ("after=", "after"),
      ("limit=1", "limit"),
      ("%6Cimit=1", "limit"),
      ("reference=R1", "reference"),
      ("as_of=2027-02-28", "as_of"),
      ("from=2027-03-01", "from"),
      ("nights=1", "nights"),
      ("weeks_back=52", "weeks_back"),
      ("max_lead_days=1", "max_lead_days"),
      ("customer_type=group", "customer_type"),
      ("customer_type=", "customer_type"),
      ("customer_type", "customer_type"),
      ("hotel=1", "hotel"),
      ("night=2027-03-01", "night"),
      ("LIMIT=1", "LIMIT"),
      ("limit+=1", "limit "),
      ("limit%5B%5D=1", "limit[]"),
      ("x?limit=1", "x?limit"),
      ("%C3%A9=1", "é"),
    ]

    (paging, pace) = ("after limit", "as_of from nights weeks_back")
    routes: List<(Text, Text)> = [
      ("/hotels", paging),
      ("/offers", paging),
      ("{inn.path}/members", paging),
      ("{inn.path}/offers", paging),
      ("{inn.path}/outages", paging),
      ("{inn.path}/holidays", paging),
      ("{inn.path}/stays", "reference {paging}"),
      ("{inn.path}/nights/2027-03-01", "customer_type max_lead_days weeks_back"),
      ("{inn.path}/pace", pace),
      ("/comparison", "{pace} {paging}"),
    ]

    for (path, taken) in routes {
      for empty in ["?", "?&"] { expect inn.owner.get("{path}{empty}").status() == 200 }

      (good, _) = params.first_where(((_, name)) => taken.words().has(name)) else panic("a name")
      for (written, name) in params {
        if taken.words().has(name) {
          expect inn.owner.get("{path}?{written}").status() == 200
        } else {
          for query in ["{written}", "{good}&{written}", "{written}&{good}"] {
            expect_unknown(inn.owner.get("{path}?{query}"), name)
          }
        }
      }

      for unreadable in ["=1", "%zz=1", "%ff=1", "%00=1"] {
        expect inn.owner.get("{path}?{unreadable}").text_at("code") == "unknown_name"
      }
    }

    // Having no hotel to report on doesn't let it through.
    expect_unknown(new_account("bo").client.get("/comparison?x=1"), "x")
  })
}

test "a route that's neither a report nor a list ignores its query" {
  with_server(() => {
    inn = open_hotel("ann")
    for path in [inn.path, scenes.book(inn, "A", "2027-04-10", "2027-04-11", "2027-02-01")] {
      reply = inn.owner.get("{path}?x=1")
      expect reply.status() == 200 and reply.body == inn.owner.get(path).body
    }
  })
}
