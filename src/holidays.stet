// The routes for a hotel's holidays.
import error
import format
import json { Json }
import sql { Row }
import server/db { Page, Tx }
import server/http { Created }
import server/row
import server/row_ids { Id }
import server/verbs { Verbs }
import ./access { Holidays, Manager, Owner }
import ./almanac { Almanac, Holiday }
import ./calendar { Date }
import ./fields { Name, bad_field }
import ./hotels { Paging }
import ./outages
import ./plans { row_by_row }
import ./queries

pub fn add_routes(edit router: http.Router<Text>) {
  router.change("POST /hotels/:hotel/holidays", add_holiday)
  router.query("GET /hotels/:hotel/holidays", list_holidays)
  router.change("PATCH /hotels/:hotel/holidays/:id", correct_holiday)
  router.change("DELETE /hotels/:hotel/holidays/:id", remove_holiday)
}

// From a holiday's first night to its last, so it has up to 31 nights. The database has this limit
// too, so it takes a migration to raise it.
const max_days_after = 30

data Details is Json, Row { name: Name, first_night: Date, last_night: Date }
data HolidayRow is Json, Row { id: Id<Holidays>, details: format.Flat<Details> }

// `own_id` is that of the holiday that's being corrected. The database would refuse an overlap too,
// but not with this code.
fn Details.check_nights(self, manager: Manager, edit tx: Tx, own_id: Int?) {
  days_after = @last_night.day_number() - @first_night.day_number()
  if not 0 <= days_after <= max_days_after {
    fail bad_field("last_night", "must be first_night, or up to {max_days_after} days after it")
  }

  overlapping = tx.all<Int>("""
    select id from {manager.holidays()}
    where first_night <= {@last_night} and last_night >= {@first_night}
    """)
  if overlapping.any(id => id != own_id) {
    fail error.conflict("one of those nights is in another holiday", code: "holiday_overlap")
  }
}

fn add_holiday(manager: Manager, edit tx: Tx, new: Details) -> Created<HolidayRow> {
  new.check_nights(manager, edit tx, none)
  Created(row.required(tx.execute_one<HolidayRow>("""
    insert into {manager.holidays()} (name, first_night, last_night)
    values ({new.name}, {new.first_night}, {new.last_night})
    returning *
    """)))
}

fn list_holidays(
  manager: Manager,
  edit tx: Tx,
  request: http.Request,
  paging: Paging,
) -> Page<HolidayRow> {
  queries.take_only(request, queries.names<Paging>)
  tx.page<HolidayRow>(manager.holidays(), "first_night desc", paging.page())
}

fn correct_holiday(
  manager: Manager,
  edit tx: Tx,
  id: Int,
  patch: http.Patch<Details>,
) -> HolidayRow {
  before = error.found(tx.find<HolidayRow>(manager.holidays(), id))
  details = patch.applied_to(before.details.value)
  details.check_nights(manager, edit tx, id)

  after = HolidayRow { id: before.id, details: format.Flat(details) }
  tx.save(manager.holidays(), before, after)
  after
}

fn remove_holiday(manager: Manager, edit tx: Tx, id: Int) {
  tx.must_change("delete from {manager.holidays()} where id = {id}")
}

// Adds the source's holidays to the target, but for those that share a night with one of its own.
// Returns how many were added, and how many skipped.
pub fn add_from(source: Owner, target: Owner, edit tx: Tx) -> (Int, Int) {
  // The limit on a holiday's length lets the index find the few to check.
  added = tx.execute_and_count("""
    insert into {target.holidays()} (name, first_night, last_night)
    select new.name, new.first_night, new.last_night from {source.holidays()} new
    where not exists (
      select 1 from {target.holidays()} own
      where own.first_night between new.first_night - {max_days_after}::int and new.last_night
        and own.last_night >= new.first_night
      {row_by_row})
    """)
  (added, row.required(tx.one<Int>("select count(*) from {source.holidays()}")) - added)
}

pub fn load(manager: Manager, edit tx: Tx) -> Almanac {
  rows = tx.all<Details>("select * from {manager.holidays()} order by first_night")

  // allow(slow-guard): the order is checked once for each report.
  Almanac {
    holidays: rows.map(row => {
      Holiday(row.name, row.first_night.day_number(), row.last_night.day_number())
    }),
    outages: outages.on_holidays(manager, edit tx),
  }
}
