// Keeps Postgres to the right index when its statistics are stale. It expects no rows at a hotel
// that's newer than they are, and few at one that has grown since. Reading all of the hotel's rows
// then seems as cheap as looking one up, so it may do that for each row that it wants.
import sql
import server/db { Tx }

// Ends a subquery that has to be run by itself for each outer row, which it then does by its index.
// Postgres can't merge a subquery that has an offset into the statement around it. If it could, it
// might make a join of the two that compares every pair of rows.
pub const row_by_row: Sql = "offset 0"

// Has Postgres plan for an average hotel until the transaction ends, for foreign keys too.
// Otherwise any index that begins with the hotel may seem as good as the one for a single stay.
pub fn for_any_hotel(edit tx: Tx) {
  _ = tx.one<Text>("select set_config('plan_cache_mode', 'force_generic_plan', true)")
}
