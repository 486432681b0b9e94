import json
import keys
import tasks
import server/scenarios { wait }
import ./model { date }
import ./scenes { Inn, hire, open_hotel, stay_body, with_server }

with scenarios, Keys, keys.KeyChecks = scenes.server_keys()

// Returns the path of a stay that was booked on 2027-02-01.
fn add_stay(inn: Inn) -> Text {
  scenes.book(inn, "A1", "2027-04-10", "2027-04-12", "2027-02-01")
}

// At every other lead time, none has to be sold.
fn leads_with_a_room_sold(inn: Inn, night: Str) -> List<Int> {
  curve = inn.owner.get("{inn.path}/nights/{night}")
  sold = List.filled_by(91, lead => curve.int_at("leads.{lead}.this_year.rooms_sold"))
  expect sold.all(rooms => 0 <= rooms <= 1)
  List.filled_by(91, lead => lead).filter(lead => sold[lead] == 1)
}

test "a stay is booked, changed, canceled and reinstated" {
  with_server(() => {
    inn = open_hotel("ann")
    (clerk, stay) = (hire(inn, "cy", "clerk").client, add_stay(inn))
    _ = clerk.post("{stay}/changes", `{"check_out":"2027-04-13","changed_on":"2027-02-10"}`)
    canceled = clerk.post("{stay}/cancellation", `{"canceled_on":"2027-02-20"}`)
    expect canceled.text_at("canceled_on") == "2027-02-20"
    expect clerk.post("{stay}/changes", `{"rate":1}`).text_at("code") == "canceled"
    expect clerk.post("{stay}/reinstatement", `{}`).status() == 200
    expect clerk.post("{stay}/reinstatement", `{}`).text_at("code") == "not_canceled"

    shown = clerk.get(stay)
    expect shown.text_at("check_out") == "2027-04-13" and shown.json_at("rate") == "100.00"
    expect shown.text_at("booked_on") == "2027-02-01" and shown.json_at("canceled_on") == "null"
    expect shown.text_at("history.0.check_out") == "2027-04-12"
    expect shown.text_at("history.0.until") == "2027-02-10"
    expect shown.text_at("history.1.until") == "2027-02-20"
    expect shown.text_at("history.2.since") == "2027-03-01"

    _ = scenes.book(inn, "B2", "2027-04-10", "2027-04-11", "2027-02-01")
    expect clerk.get("{inn.path}/stays").json_at("items.0") == shown.body
    expect clerk.get("{inn.path}/stays?reference=b2").text_at("items.0.reference") == "B2"
  })
}

test "dates that can't be right are refused" {
  with_server(() => {
    inn = open_hotel("ann")
    for (check_in, check_out, booked_on, field) in [
      ("2027-04-10", "2027-04-10", "2027-02-01", "check_out"),
      ("2027-04-10", "2027-04-12", "2027-03-02", "booked_on"),
      ("2027-01-10", "2027-01-12", "2027-01-13", "booked_on"),
      ("0027-04-10", "2027-04-12", "2027-02-01", "check_in"),
    ] {
      reply = inn.owner.post("{inn.path}/stays", stay_body("X", check_in, check_out, booked_on))
      expect reply.status() == 400 and reply.text_at("field") == field
    }

    stay = add_stay(inn)
    expect inn.owner.post("{stay}/changes", `{"check_in":"2027-04-12"}`).status() == 400
    expect inn.owner.post("{stay}/changes", `{"rate":-1}`).status() == 400
    expect inn.owner.post("{stay}/cancellation", `{"canceled_on":"2027-03-02"}`).status() == 400
    expect inn.owner.post("{stay}/cancellation", `{"canceled_on":"2027-01-31"}`).status() == 409
    expect inn.owner.get(stay).int_at("history.size") == 1
  })
}

test "a reference has up to 64 characters and no space, and a rate is whole cents up to a billion" {
  with_server(() => {
    inn = open_hotel("ann")
    stays = "{inn.path}/stays"
    body = stay_body("R".repeat(64), "2027-04-10", "2027-04-11", "2027-02-01", rate: 1_000_000_000)
    expect inn.owner.post(stays, body).status() == 201

    for (wrong, field) in [
      (body.replace("R".repeat(64), "R".repeat(65)), "reference"),
      (body.replace("R".repeat(64), "A B"), "reference"),
      (body.replace("1000000000", "1000000000.01"), "rate"),
      (body.replace("1000000000", "1.005"), "rate"),
    ] {
      refusal = inn.owner.post(stays, wrong)
      expect refusal.status() == 400 and refusal.text_at("field") == field
    }
  })
}

test "a change can't have a stay check out before it was booked" {
  with_server(() => {
    // It's last year's stay, but the year was mistyped, so it was taken as booked this February.
    inn = open_hotel("ann")
    stay = add_stay(inn)
    moved = inn.owner.post("{stay}/changes", `{"check_in":"2026-04-10","check_out":"2026-04-12"}`)
    expect moved.status() == 409 and moved.text_at("code") == "ends_before_booking"
    expect inn.owner.get(stay).int_at("history.size") == 1

    // As with a new stay, a guest may leave on the day of the booking.
    walk_in = `{"check_in":"2027-01-31","check_out":"2027-02-01"}`
    expect inn.owner.post("{stay}/changes", walk_in).status() == 200
  })
}

test "a stay that was canceled on the wrong date is voided, and entered again" {
  with_server(() => {
    inn = open_hotel("ann", records_from: date(-800))
    (clerk, manager) = (hire(inn, "cy", "clerk").client, hire(inn, "mo", "manager").client)
    (stays, entry) = ("{inn.path}/stays", stay_body("R1", date(-300), date(-299), date(-340)))
    first = "{stays}/{clerk.post(stays, entry).int_at("id")}"
    canceled = clerk.post("{first}/cancellation", `{}`)
    expect leads_with_a_room_sold(inn, date(-300)) == List.filled_by(41, lead => lead)

    expect clerk.post("{first}/void", `{}`).status() == 403
    voided = manager.post("{first}/void", `{}`)
    expect voided.status() == 200 and voided.text_at("voided_on") == date(0)
    expect voided.json_at("history") == canceled.json_at("history")
    expect leads_with_a_room_sold(inn, date(-300)).is_empty()

    again = clerk.post(stays, entry)
    expect again.status() == 201 and again.json_at("voided_on") == "null"
    on_the_day = json.object().put("canceled_on", date(-330)).finish()
    expect clerk.post("{stays}/{again.int_at("id")}/cancellation", on_the_day).status() == 200
    expect leads_with_a_room_sold(inn, date(-300)) == List.filled_by(10, i => 31 + i)

    found = clerk.get("{stays}?reference=R1")
    expect found.int_at("items.size") == 2 and found.json_at("items.0") == voided.body
    third = clerk.post(stays, entry)
    expect third.status() == 409 and third.text_at("code") == "reference_taken"

    wait(24h)
    for event in ["changes", "cancellation", "reinstatement", "void"] {
      refused = manager.post("{first}/{event}", `{}`)
      expect refused.status() == 409 and refused.text_at("code") == "voided"
    }

    expect clerk.get(first).body == voided.body
  })
}

test "nothing happens to a stay once it's voided, even at the same moment" {
  (event, body) = each(("changes", `{"rate":120}`), ("cancellation", `{}`), ("void", `{}`))
  with_server(() => {
    inn = open_hotel("ann")
    (manager, stay) = (hire(inn, "mo", "manager").client, add_stay(inn))
    replies = simulate(only: [], () => tasks.map_index(2, i => {
      if i == 0 {
        inn.owner.post("{stay}/void", `{}`)
      } else {
        manager.post("{stay}/{event}", body)
      }
    }))

    // Just one reply has voided it, and shows it as it stays. The other came first, or was refused.
    shown = inn.owner.get(stay)
    expect shown.text_at("voided_on") == date(0)
    expect replies.count(reply => reply.body == shown.body) == 1
    for reply in replies {
      expect reply.status() == 200 or reply.text_at("code") == "voided"
    }
  })
}

test "a change that alters nothing isn't recorded" {
  with_server(() => {
    inn = open_hotel("ann")
    stay = scenes.book(inn, "A1", date(5), date(6), date(-3), rate: 100)
    changes = "{stay}/changes"
    for _ in 0..200 {
      expect inn.owner.post(changes, `{"rate":100}`).status() == 200
    }

    expect inn.owner.get(stay).int_at("history.size") == 1

    yesterday = json.object().put("rate", 120).put("changed_on", date(-1)).finish()
    expect inn.owner.post(changes, yesterday).int_at("history.size") == 2

    // It still has to pass the checks.
    for (changed_on, status) in [(-2, 409), (1, 400)] {
      body = json.object().put("changed_on", date(changed_on)).finish()
      expect inn.owner.post(changes, body).status() == status
    }

    _ = inn.owner.post("{stay}/cancellation", `{}`)
    refused = inn.owner.post(changes, `{"rate":120}`)
    expect refused.status() == 409 and refused.text_at("code") == "canceled"
  })
}

test "a day ends at the hotel's midnight" {
  with_server(() => {
    inn = open_hotel("ann")
    stay = add_stay(inn)
    expect inn.owner.patch(inn.path, `{"time_zone":"Pacific/Honolulu"}`).status() == 200
    expect inn.owner.post("{stay}/changes", `{"rate":1}`).text_at("history.1.since") == "2027-02-28"
    mistake = scenes.book(inn, "B2", "2027-04-10", "2027-04-11", "2027-02-01")
    expect inn.owner.post("{mistake}/void", `{}`).text_at("voided_on") == "2027-02-28"
    wait(1h)
    expect inn.owner.post("{stay}/changes", `{"rate":2}`).text_at("history.2.since") == "2027-03-01"
  })
}

test "two clerks can't enter a stay twice, or lose each other's changes" {
  with_server(() => {
    inn = open_hotel("ann")
    clerks = [hire(inn, "cy", "clerk").client, hire(inn, "di", "clerk").client]
    entries = tasks.map_index(2, i => {
      body = stay_body(["a1", "A1"][i], "2027-04-10", "2027-04-12", "2027-02-01")
      clerks[i].post("{inn.path}/stays", body).status()
    })

    expect entries.sorted() == [201, 409]

    stay = "{inn.path}/stays/{inn.owner.get("{inn.path}/stays").int_at("items.0.id")}"
    changes = [`{"rate":120}`, `{"customer_type":"group"}`]
    statuses = tasks.map_index(2, i => clerks[i].post("{stay}/changes", changes[i]).status())
    expect statuses == [200, 200]
    shown = inn.owner.get(stay)
    expect shown.json_at("rate") == "120.00" and shown.text_at("customer_type") == "group"
  })
}

test "a change that's sent again after a lost reply is recorded once" {
  with_server(() => {
    inn = open_hotel("ann")
    (client, stay) = (inn.owner.with_header("idempotency-key", "k"), add_stay(inn))
    _ = simulate(only: [:lost_reply], () => client.post("{stay}/changes", `{"rate":120}`))
    expect client.post("{stay}/changes", `{"rate":120}`).status() == 200
    expect inn.owner.get(stay).int_at("history.size") == 2

    // Nor does it undo a later one.
    _ = inn.owner.post("{stay}/changes", `{"rate":130}`)
    expect client.post("{stay}/changes", `{"rate":120}`).status() == 200
    expect inn.owner.get(stay).json_at("rate") == "130.00"
  })
}

test "the database refuses to rewrite a history, or to let versions overlap" {
  with_server(() => {
    inn = open_hotel("ann")
    stay = add_stay(inn)
    before = inn.owner.post("{stay}/changes", `{"rate":120}`).body
    expect scenes.is_refused("update stay_version set rate = 1 where number = 1")
    expect scenes.is_refused("update stay_version set until = null where number = 0")
    expect scenes.is_refused("delete from stay_version")
    expect scenes.is_refused("""
      insert into stay_version
      select hotel_id, stay_id, 2, since, until, check_in, check_out, customer_type, rate
      from stay_version where number = 1
      """)
    expect inn.owner.get(stay).body == before
    expect not scenes.is_refused("update stay_version set until = since where number = 1")
  })
}
