import keys
import tasks
import server/scenarios { wait }
import ./scenes { Inn, hire, open_hotel, stay_body, with_server }

with scenarios, Keys, keys.KeyChecks = scenes.server_keys()

// Returns the path of a stay that was booked on 2027-02-01.
fn add_stay(inn: Inn) -> Text {
  scenes.book(inn, "A1", "2027-04-10", "2027-04-12", "2027-02-01")
}

test "a stay is booked, changed, canceled and reinstated" {
  with_server(() => {
    inn = open_hotel("ann")
    (clerk, stay) = (hire(inn, "cy", "clerk").client, add_stay(inn))
    _ = clerk.post("{stay}/changes", `{"check_out":"2027-04-13","changed_on":"2027-02-10"}`)
    canceled = clerk.post("{stay}/cancellation", `{"canceled_on":"2027-02-20"}`)
    expect canceled.text_at("canceled_on") == "2027-02-20"
    expect clerk.post("{stay}/changes", `{"rate":1}`).text_at("code") == "canceled"
    expect clerk.post("{stay}/reinstatement", `{}`).status() == 200
    expect clerk.post("{stay}/reinstatement", `{}`).text_at("code") == "not_canceled"

    shown = clerk.get(stay)
    expect shown.text_at("check_out") == "2027-04-13" and shown.json_at("rate") == "100.00"
    expect shown.text_at("booked_on") == "2027-02-01" and shown.json_at("canceled_on") == "null"
    expect shown.text_at("history.0.check_out") == "2027-04-12"
    expect shown.text_at("history.0.until") == "2027-02-10"
    expect shown.text_at("history.1.until") == "2027-02-20"
    expect shown.text_at("history.2.since") == "2027-03-01"

    _ = scenes.book(inn, "B2", "2027-04-10", "2027-04-11", "2027-02-01")
    expect clerk.get("{inn.path}/stays").json_at("items.0") == shown.body
    expect clerk.get("{inn.path}/stays?reference=b2").text_at("items.0.reference") == "B2"
  })
}

test "dates that can't be right are refused" {
  with_server(() => {
    inn = open_hotel("ann")
    for (check_in, check_out, booked_on, field) in [
      ("2027-04-10", "2027-04-10", "2027-02-01", "check_out"),
      ("2027-04-10", "2027-04-12", "2027-03-02", "booked_on"),
      ("2027-01-10", "2027-01-12", "2027-01-13", "booked_on"),
      ("0027-04-10", "2027-04-12", "2027-02-01", "check_in"),
    ] {
      reply = inn.owner.post("{inn.path}/stays", stay_body("X", check_in, check_out, booked_on))
      expect reply.status() == 400 and reply.text_at("field") == field
    }

    stay = add_stay(inn)
    expect inn.owner.post("{stay}/changes", `{"check_in":"2027-04-12"}`).status() == 400
    expect inn.owner.post("{stay}/changes", `{"rate":-1}`).status() == 400
    expect inn.owner.post("{stay}/cancellation", `{"canceled_on":"2027-03-02"}`).status() == 400
    expect inn.owner.post("{stay}/cancellation", `{"canceled_on":"2027-01-31"}`).status() == 409
    expect inn.owner.get(stay).int_at("history.size") == 1
  })
}

test "a change can't have a stay check out before it was booked" {
  with_server(() => {
    // It's last year's stay, but the year was mistyped, so it was taken as booked this February.
    inn = open_hotel("ann")
    stay = add_stay(inn)
    moved = inn.owner.post("{stay}/changes", `{"check_in":"2026-04-10","check_out":"2026-04-12"}`)
    expect moved.status() == 409 and moved.text_at("code") == "ends_before_booking"
    expect inn.owner.get(stay).int_at("history.size") == 1

    // As with a new stay, a guest may leave on the day of the booking.
    walk_in = `{"check_in":"2027-01-31","check_out":"2027-02-01"}`
    expect inn.owner.post("{stay}/changes", walk_in).status() == 200
  })
}

test "a day ends at the hotel's midnight" {
  with_server(() => {
    inn = open_hotel("ann")
    stay = add_stay(inn)
    expect inn.owner.patch(inn.path, `{"time_zone":"Pacific/Honolulu"}`).status() == 200
    expect inn.owner.post("{stay}/changes", `{"rate":1}`).text_at("history.1.since") == "2027-02-28"
    wait(1h)
    expect inn.owner.post("{stay}/changes", `{"rate":2}`).text_at("history.2.since") == "2027-03-01"
  })
}

test "two clerks can't enter a stay twice, or lose each other's changes" {
  with_server(() => {
    inn = open_hotel("ann")
    clerks = [hire(inn, "cy", "clerk").client, hire(inn, "di", "clerk").client]
    entries = tasks.map_index(2, i => {
      body = stay_body(["a1", "A1"][i], "2027-04-10", "2027-04-12", "2027-02-01")
      clerks[i].post("{inn.path}/stays", body).status()
    })

    expect entries.sorted() == [201, 409]

    stay = "{inn.path}/stays/{inn.owner.get("{inn.path}/stays").int_at("items.0.id")}"
    changes = [`{"rate":120}`, `{"customer_type":"group"}`]
    statuses = tasks.map_index(2, i => clerks[i].post("{stay}/changes", changes[i]).status())
    expect statuses == [200, 200]
    shown = inn.owner.get(stay)
    expect shown.json_at("rate") == "120.00" and shown.text_at("customer_type") == "group"
  })
}

test "a change that's sent again after a lost reply is recorded once" {
  with_server(() => {
    inn = open_hotel("ann")
    (client, stay) = (inn.owner.with_header("idempotency-key", "k"), add_stay(inn))
    _ = simulate(only: [:lost_reply], () => client.post("{stay}/changes", `{"rate":120}`))
    expect client.post("{stay}/changes", `{"rate":120}`).status() == 200
    expect inn.owner.get(stay).int_at("history.size") == 2
  })
}

test "the database refuses to rewrite a history, or to let versions overlap" {
  with_server(() => {
    inn = open_hotel("ann")
    stay = add_stay(inn)
    before = inn.owner.post("{stay}/changes", `{"rate":120}`).body
    expect scenes.is_refused("update stay_version set rate = 1 where number = 1")
    expect scenes.is_refused("update stay_version set until = null where number = 0")
    expect scenes.is_refused("delete from stay_version")
    expect scenes.is_refused("""
      insert into stay_version
      select hotel_id, stay_id, 2, since, until, check_in, check_out, customer_type, rate
      from stay_version where number = 1
      """)
    expect inn.owner.get(stay).body == before
    expect not scenes.is_refused("update stay_version set until = since where number = 1")
  })
}
