// The stored entries of a branch's history, and their limit. applied.stet changes them by hand,
// log_order.stet does for an import, and paging.stet lists them.
import error
import sql { Row }
import server/db { Tx }
import server/row
import ./access { Applied }
import ./spots { Spot }

// `moves` counts the times that an import has put it somewhere else.
pub data Entry is Row { id: Int, patch: Text, spot: Spot, moves: Int }

// Its spot comes from `spots.open`.
pub data NewEntry { spot: Spot, patch: Text }

// Returns their ids, in the same order.
pub fn insert(edit tx: Tx, history: sql.Writable<Applied>, new: [NewEntry]) -> List<Int> {
  if new.is_empty() { return [] }
  tx.execute_all<Int>("""
    insert into {history} (position, part, place, patch)
    select * from unnest({new.map(entry => entry.spot.position)}::bigint[],
      {new.map(entry => entry.spot.part)}::bytea[], {new.map(entry => entry.spot.place)}::bigint[],
      {new.map(entry => entry.patch)}::text[])
    returning id
    """)
}

// Repeats count too.
const max_entries = 2_000_000

// Fails with 409 unless the branch's history can take `new_count` more entries.
pub fn check_limit(edit tx: Tx, branch: Int, new_count: Int) {
  // Most histories needn't be counted.
  if new_count == 0 or length_bound(edit tx, [branch]) + new_count <= max_entries { return }

  length = row.required(tx.one<Int>("select count(*) from {access.history(branch)}"))
  if length + new_count > max_entries {
    fail error.conflict("A history holds at most {max_entries} entries.", code: "history_full")
  }
}

// These branches' histories have no more entries than this between them. `spots.open` moves
// `next_position` on for every spot that it frees, and removing an entry doesn't move it back.
pub fn length_bound(edit tx: Tx, branch_ids: [Int]) -> Int {
  tx.all<Int>("select next_position from {access.branches()} where id = any({branch_ids})").sum()
}
