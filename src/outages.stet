// The routes for rooms that are out of service. The database refuses a change that would leave a
// night with more of them than the hotel has.
import error
import format
import json { Json }
import sql { Row }
import server/db { Page, Tx }
import server/http { Created }
import server/row
import server/row_ids { Id }
import server/verbs { Verbs }
import ./access { Manager, Member, Outages }
import ./books { Span }
import ./calendar { Date, date_of }
import ./fields { bad_field }
import ./hotels { Paging, RoomCount }
import ./nights { Outage }
import ./queries

pub fn add_routes(edit router: http.Router<Text>) {
  router.change("POST /hotels/:hotel/outages", add_outage)
  router.query("GET /hotels/:hotel/outages", list_outages)
  router.change("PATCH /hotels/:hotel/outages/:id", correct_outage)
  router.change("DELETE /hotels/:hotel/outages/:id", remove_outage)
}

type Reason = Text where it.char_count() <= 500

// Like a checkout day, `back_on` isn't one of its nights.
data Details is Json, Row {
  first_night: Date,
  back_on: Date,
  rooms: RoomCount,
  reason: Reason = "",
}

data OutageRow is Json, Row { id: Id<Outages>, details: format.Flat<Details> }

fn Details.check_dates(self) {
  if @back_on <= @first_night { fail bad_field("back_on", "must be after first_night") }
}

fn add_outage(member: Member, edit tx: Tx, new: Details) -> Created<OutageRow> {
  new.check_dates()
  Created(row.required(tx.execute_one<OutageRow>("""
    insert into {member.outages()} (first_night, back_on, rooms, reason)
    values ({new.first_night}, {new.back_on}, {new.rooms}, {new.reason})
    returning *
    """)))
}

fn list_outages(
  member: Member,
  edit tx: Tx,
  request: http.Request,
  paging: Paging,
) -> Page<OutageRow> {
  queries.take_only(request, queries.names<Paging>)
  tx.page<OutageRow>(member.outages(), "back_on desc, id desc", paging.page())
}

fn correct_outage(member: Member, edit tx: Tx, id: Int, patch: http.Patch<Details>) -> OutageRow {
  before = error.found(tx.find<OutageRow>(member.outages(), id))
  details = patch.applied_to(before.details.value)
  details.check_dates()

  after = OutageRow { id: before.id, details: format.Flat(details) }
  tx.save(member.outages(), before, after)
  after
}

fn remove_outage(member: Member, edit tx: Tx, id: Int) {
  tx.must_change("delete from {member.outages()} where id = {id}")
}

// Returns the outages that have a night in the span.
pub fn during(member: Member, edit tx: Tx, span: Span) -> List<Outage> {
  rows = tx.all<Details>("""
    select * from {member.outages()}
    where back_on > {date_of(span.first)} and first_night <= {date_of(span.last)}
    """)

  rows.map(row => row.in_days())
}

// Returns the outages that have a night in one of the hotel's holidays.
pub fn on_holidays(manager: Manager, edit tx: Tx) -> List<Outage> {
  rows = tx.all<Details>("""
    select * from {manager.member.outages()}
    where exists (
      select 1 from {manager.holidays()}
      where outage.back_on > holiday.first_night and outage.first_night <= holiday.last_night)
    """)

  rows.map(row => row.in_days())
}

fn Details.in_days(self) -> Outage {
  Outage { first_night: @first_night.day_number(), back_on: @back_on.day_number(), rooms: @rooms }
}
