// Loads and saves stays' histories, which have a row for each version.
import sql { Row }
import time { Date }
import server/db { Tx }
import ./access { Manager, Member }
import ./books { Span }
import ./calendar { date_of }
import ./history { CustomerType, History, Rate, Terms, Version }
import ./plans { row_by_row }

data VersionRow is Row {
  stay_id: Int,
  number: Int,  // Its position in the history.
  since: Date,
  until: Date?,
  check_in: Date,
  check_out: Date,
  customer_type: CustomerType,
  rate: Rate,
}

fn VersionRow.of(stay_id: Int, number: Int, version: Version) -> VersionRow {
  VersionRow {
    stay_id,
    number,
    since: date_of(version.since),
    until: version.until.map(date_of),
    check_in: date_of(version.terms.check_in),
    check_out: date_of(version.terms.check_out),
    customer_type: version.terms.customer_type,
    rate: version.terms.rate,
  }
}

fn VersionRow.version(self) -> Version {
  terms = Terms {
    check_in: @check_in.day_number(),
    check_out: @check_out.day_number(),
    customer_type: @customer_type,
    rate: @rate,
  }

  Version { terms, since: @since.day_number(), until: @until.map(date => date.day_number()) }
}

// Returns a history for each id, in the same order. Each has to be that of one of the hotel's
// stays.
pub fn load(member: Member, edit tx: Tx, ids: [Int]) -> List<History> {
  rows = tx.all<VersionRow>("""
    select version.* from unnest({ids}::bigint[]) wanted (id),
      lateral (select * from {member.versions()} where stay_id = wanted.id {row_by_row}) version
    order by number
    """)

  ids.map(id => {
    History.restore(rows.filter(row => row.stay_id == id).map(row => row.version()))
      else panic("the database keeps each stay's versions in order")
  })
}

// Returns every version, standing or not, that has a night in the span. Reports are made from
// these, so it takes a manager. Those of voided stays are left in the database, and take no memory.
pub fn versions_during(manager: Manager, edit tx: Tx, span: Span) -> List<Version> {
  // The upper limit on check_out leaves no row out. Without it, each of a report's many spans would
  // search all the later rows. It makes Postgres expect too few, so with `not exists` it might
  // compare each with every voided stay. With `is false` it looks them up.
  rows = tx.all<VersionRow>("""
    select * from {manager.member.versions()}
    where check_out > {date_of(span.first)} and check_in <= {date_of(span.last)}
      and check_out <= {date_of(span.last)}::date + (
        select max(check_out - check_in) from {manager.member.versions()})
      and exists (
        select 1 from {manager.member.stays()}
        where stay.id = stay_version.stay_id and stay.voided_on is not null) is false
    """)
  rows.map(row => row.version())
}

// Writes the difference from `saved`, which are the versions that the stay had when it was loaded.
pub fn save(member: Member, edit tx: Tx, id: Int, saved: [Version], history: History) {
  for number, version in history.versions {
    row = VersionRow.of(id, number, version)
    if number >= saved.size {
      tx.insert(member.versions(), row)
    } else if version != saved[number] {
      tx.must_change("""
        update {member.versions()} set until = {row.until}
        where stay_id = {id} and number = {number}
        """)
    }
  }
}
