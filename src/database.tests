import keys
import sql
import server/scenarios
import server/test_db
import ./main
import ./scenes { Inn }

with scenarios, Keys, keys.KeyChecks = scenes.server_keys()

const rows_with_counted_ids: Sql = """
  insert into account (name) values ('ann');
  insert into st_seat (tenant, who, role) values ('tenant:old', '2', 'owner');
  insert into hotel values ('tenant:old', 'Old Inn', 10, 'EUR', 'UTC', '2025-01-01');
  insert into stay (hotel_id, reference) values ('tenant:old', 'Z'), ('tenant:old', 'Y');
  insert into stay_version
    select hotel_id, id, 0, '2027-02-01', null, '2027-04-10', '2027-04-12', 'group', 90 from stay;
  insert into outage (hotel_id, first_night, back_on, rooms, reason)
    values ('tenant:old', '2027-04-01', '2027-04-02', 1, '')
  """

// Starts today's server on the first release's tables, with those rows.
fn with_upgraded_hotel(scene: fn(Inn)) {
  test_db.run(main.main, Migrations.steps[..13], inserts: [rows_with_counted_ids], () => {
    ann = scenes.sign_in("ann", 2)
    scene(Inn { path: "/hotels/tenant:old", owner: ann.client, owner_id: ann.id })
  })
}

test "rows from before ids were random keep theirs, and stays are listed in the order of entry" {
  with_upgraded_hotel(inn => {
    owner = inn.owner
    expect owner.post("{inn.path}/stays/2/changes", `{"rate":1}`).text_at("reference") == "Y"
    expect owner.delete("{inn.path}/outages/1").status() == 204

    references = ["Z", "Y", "X", "W", "V", "U", "T", "S"]
    for reference in references[2..] {
      _ = scenes.book(inn, reference, "2027-04-10", "2027-04-12", "2027-02-01")
    }

    var page = owner.get("{inn.path}/stays?limit=1")
    for i, reference in references {
      if i > 0 {
        page = owner.get("{inn.path}/stays?limit=1&after={page.text_at("next")}")
      }

      expect page.text_at("items.0.reference") == reference
    }
  })
}

test "a stay from before voiding counts, and keeps its reference, until it's voided" {
  with_upgraded_hotel(inn => {
    (owner, stays, night) = (inn.owner, "{inn.path}/stays", "{inn.path}/nights/2027-04-10")
    entry = scenes.stay_body("Z", "2027-05-10", "2027-05-12", "2027-02-01")
    expect owner.get(night).int_at("latest.rooms_sold") == 2
    expect owner.post(stays, entry).text_at("code") == "reference_taken"

    expect owner.post("{stays}/1/void", `{}`).text_at("reference") == "Z"
    expect owner.get(night).int_at("latest.rooms_sold") == 1
    expect owner.post(stays, entry).status() == 201
  })
}
