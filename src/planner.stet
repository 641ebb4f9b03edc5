// Tells Postgres how to search. An import outgrows its statistics within seconds, and it then takes
// many rows for one or two. So it may scan a whole table again for each row of another.
//
// There are two ways to steer it:
// - `steer_write` and `steer_report` apply to the rest of a transaction. `Search` says which kind a
//   statement needs. One that only reads a page, or the rows of a single key, needs none.
// - `offset 0` ends a subquery that has to be run as it's written. Postgres can't merge that into
//   a join, or move the outer conditions or order into it. So a `lateral` one that finds rows by a
//   key stays one lookup by index for each outer row.
import sql { Row }
import server/db { Tx }

pub table Search | may_scan: Bool | plan_cache_mode: Str {
  // For a write to the records, which `record_writes.begin` sets. It finds rows by their
  // keys in many short statements, so their plans are worth keeping from call to call.
  cached_lookups | false          | "auto"

  // For a statement that finds rows by a long list of keys, or step by step with `offset 0`. It's
  // planned afresh, since Postgres only hashes a list if it plans with that in hand.
  lookups        | false          | "force_custom_plan"

  // For a statement that joins whole histories, where a scan may well be fastest. It's planned
  // afresh too, since a plan from an earlier call is for the tables' sizes as they were.
  joins          | true           | "force_custom_plan"
}

// This is sent along with the write's next statement, so it costs no trip to the database.
pub fn steer_write(edit tx: Tx, search: Search) { tx.execute(statement_for(search)) }

data Settings is Row { scans: Text, plans: Text, jit: Text }

// A report's snapshot may only read, so this asks for the new settings, though it has no use for
// them.
pub fn steer_report(edit tx: Tx, search: Search) { _ = tx.one<Settings>(statement_for(search)) }

// With `jit`, Postgres would take longer to compile these statements than to run them.
fn statement_for<R: Row>(search: Search) -> sql.Statement<R> {
  """
    select set_config('enable_seqscan', {search.may_scan}::text, true) as scans,
      set_config('plan_cache_mode', {search.plan_cache_mode}, true) as plans,
      set_config('jit', 'off', true) as jit
    """
}
