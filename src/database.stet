// The tables. The tests check every statement in the program against them.
import server/db
import server/db_rules
import server/idempotency_sql
import server/owned

pub type Migrations {}

// No holiday begins over 30 days before its last night, so the index finds the few to check.
const holiday_is_apart: Literal = """
  not exists (
    select 1 from holiday other
    where other.hotel_id = new.hotel_id and other.id <> new.id
      and other.first_night between new.first_night - 30 and new.last_night
      and other.last_night >= new.first_night)
  """

// At startup the server runs any of these that it hasn't run before. To change a table, add a step
// at the end, and never edit one that has run.
pub Migrations is db.Schema {
  steps = [
    // Another app has another id, so neither starts on the other's database.
    db.app_id("134d6d5cbb95a8a5"),
    idempotency_sql.create_table,
    db.step(
      "create_account",
      """
        create table account (
          id bigserial primary key,
          name text not null,
          token_hash bytea unique);
        insert into account (name) values ('admin')
        """,
    ),
    owned.create_memberships_table,
    db.step(
      "create_hotel",
      """
        create table hotel (
          id text primary key,
          name text not null,
          rooms integer not null check (rooms > 0),
          currency text not null,
          time_zone text not null,
          records_from date not null)
        """,
    ),
    db_rules.always(
      "hotel_has_owner",
      "hotel",
      "exists (select 1 from st_seat where tenant = hotel.id and role = 'owner')",
      message: "a hotel has to keep an owner",
    ),
    db.step(
      "create_stay",
      """
        create table stay (
          hotel_id text not null references hotel,
          id bigserial unique,
          reference text not null,
          primary key (hotel_id, id),
          constraint stay_entered_once unique (hotel_id, reference));
        create table stay_version (
          hotel_id text not null,
          stay_id bigint not null,
          number integer not null,
          since date not null,
          until date check (until >= since),
          check_in date not null,
          check_out date not null check (check_out > check_in),
          customer_type text not null,
          rate numeric(12, 2) not null check (rate >= 0),
          primary key (hotel_id, stay_id, number),
          foreign key (hotel_id, stay_id) references stay)
        """,
    ),

    // Together these keep a stay's versions from overlapping, and its past as it was.
    db_rules.on_insert(
      "version_follows_the_last",
      "stay_version",
      """
        new.number = 0 or exists (
          select 1 from stay_version last
          where last.hotel_id = new.hotel_id and last.stay_id = new.stay_id
            and last.number = new.number - 1 and last.until <= new.since)
        """,
    ),
    db_rules.on_update(
      "version_is_only_ended",
      "stay_version",
      """
        old.until is null
        and (new.stay_id, new.number, new.since) = (old.stay_id, old.number, old.since)
        and (new.check_in, new.check_out) = (old.check_in, old.check_out)
        and (new.customer_type, new.rate) = (old.customer_type, old.rate)
        """,
    ),
    db_rules.on_delete("version_is_kept", "stay_version", "false"),
    db.step(
      "create_outage",
      """
        create table outage (
          id bigserial primary key,
          hotel_id text not null references hotel,
          first_night date not null,
          back_on date not null check (back_on > first_night),
          rooms integer not null check (rooms > 0),
          reason text not null);
        create index outage_by_end on outage (hotel_id, back_on, id)
        """,
    ),

    // The running total of the rooms that go out and come back is how many are out each night.
    db_rules.always(
      "outages_fit_the_hotel",
      "hotel",
      """
        rooms >= all (
          select sum(step.rooms) over (order by step.day)
          from (
            select first_night as day, rooms from outage where hotel_id = hotel.id
            union all
            select back_on, -rooms from outage where hotel_id = hotel.id) step)
        """,
      message: "a night would have more rooms out of service than the hotel has",
    ),
    db.step(
      "index_versions_by_nights",
      "create index version_by_nights on stay_version (hotel_id, check_out, check_in)",
    ),

    // All hotels shared each counter, so the gaps in one's ids counted the others' rows. An id is
    // now 48 random bits, which any JSON reader holds exactly. Old rows keep theirs, and since old
    // stays all have the same `entered_at`, they keep their order too.
    db.step(
      "random_stay_ids",
      """
        alter table stay
          alter id set default ('x' || right(gen_random_uuid()::text, 12))::bit(48)::bigint,
          add entered_at timestamptz not null default '2000-01-01 00:00Z';
        alter table stay alter entered_at set default clock_timestamp();
        drop sequence stay_id_seq
        """,
    ).ignorable(),
    db.step(
      "random_outage_ids",
      """
        alter table outage
          alter id set default ('x' || right(gen_random_uuid()::text, 12))::bit(48)::bigint;
        drop sequence outage_id_seq
        """,
    ).ignorable(),
    db.step(
      "index_stays_by_entry",
      "create index concurrently if not exists stay_by_entry on stay (hotel_id, entered_at, id)",
    ),

    // `who` has been offered ownership by `maker`. The id is never shown.
    db.step(
      "create_offer",
      """
        create table offer (
          id bigserial primary key,
          hotel_id text not null references hotel,
          who text not null,
          maker text not null,
          unique (hotel_id, who));
        create index offer_by_maker on offer (hotel_id, maker);
        create index offer_by_account on offer (who)
        """,
    ).block_rollback(),
    db_rules.always(
      "offer_is_from_an_owner",
      "offer",
      """
        exists (
          select 1 from st_seat
          where st_seat.tenant = offer.hotel_id and st_seat.who = offer.maker and role = 'owner')
        """,
    ),

    // A voided stay gives up its reference. An older build would count it in reports.
    db.step("add_stay_voided_on", "alter table stay add voided_on date").block_rollback(),
    db.step(
      "index_voided_stays",
      "create index concurrently if not exists stay_voided on stay (hotel_id, id) where voided_on is not null",
    ),
    db.step(
      "index_stays_by_reference",
      "create index concurrently if not exists stay_by_reference on stay (hotel_id, reference)",
    ),
    db.step(
      "index_references_in_use",
      """
        create unique index concurrently if not exists reference_in_use
        on stay (hotel_id, reference) where voided_on is null
        """,
    ),
    db.step("free_voided_references", "alter table stay drop constraint stay_entered_once"),
    db.step(
      "create_holiday",
      """
        create table holiday (
          id bigint primary key default ('x' || right(gen_random_uuid()::text, 12))::bit(48)::bigint,
          hotel_id text not null references hotel,
          name text not null,
          first_night date not null,
          last_night date not null check (last_night - first_night between 0 and 30),
          unique (hotel_id, first_night))
        """,
    ),

    // An exclusion constraint would say this too, but it needs an extension.
    db_rules.on_insert("new_holiday_is_apart", "holiday", holiday_is_apart),
    db_rules.on_update("changed_holiday_is_apart", "holiday", holiday_is_apart),
    db.step(
      "index_versions_by_length",
      """
        create index concurrently if not exists version_by_length
        on stay_version (hotel_id, (check_out - check_in))
        """,
    ),

    // `who` has left the hotel or been removed, at some time. An older build would copy them back.
    db.step(
      "create_departure",
      """
        create table departure (
          hotel_id text not null references hotel,
          who text not null,
          primary key (hotel_id, who))
        """,
    ).block_rollback(),
  ]
}
