// The tables. The tests check every statement in the program against them.
import server/db
import server/db_rules
import server/idempotency_sql
import server/owned

pub type Migrations {}

// At startup the server runs any of these that it hasn't run before. To change a table, add a step
// at the end, and never edit one that has run.
pub Migrations is db.Schema {
  steps = [
    // Another app has another id, so neither starts on the other's database.
    db.app_id("134d6d5cbb95a8a5"),
    idempotency_sql.create_table,
    db.step(
      "create_account",
      """
        create table account (
          id bigserial primary key,
          name text not null,
          token_hash bytea unique);
        insert into account (name) values ('admin')
        """,
    ),
    owned.create_memberships_table,
    db.step(
      "create_hotel",
      """
        create table hotel (
          id text primary key,
          name text not null,
          rooms integer not null check (rooms > 0),
          currency text not null,
          time_zone text not null,
          records_from date not null)
        """,
    ),
    db_rules.always(
      "hotel_has_owner",
      "hotel",
      "exists (select 1 from st_seat where tenant = hotel.id and role = 'owner')",
      message: "a hotel has to keep an owner",
    ),
  ]
}
