// Keepers record what they have applied, in order. The order matters, since a patch may be undone
// and then applied again.
import error
import json { Json }
import sql { Row }
import server/db { Page, Tx }
import server/http { Created, MaybeStaff, SignedIn }
import server/owned
import server/row
import server/verbs { Verbs }
import ./access
import ./branches
import ./names { BranchName, PatchId }
import ./patches
import ./spots { Spot }

pub fn add_routes(edit router: http.Router<Text>) {
  router.change("POST /branches/:name/applied", add_entries)
  router.query("GET /branches/:name/applied", list_entries)
  router.change("DELETE /branches/:name/applied/:entry", delete_entry)
}

// Repeats count too.
const max_entries = 2_000_000

type Batch = List<PatchId> where 1 <= it.size <= 1000

// The patches are oldest first. They go at the end of the history, or just before the given entry.
data NewEntries is Json { patches: Batch, before: Int? = none }
data Added is Json { entries: List<Int> }

fn add_entries(
  user: MaybeStaff<Text>,
  edit tx: Tx,
  name: BranchName,
  new: NewEntries,
) -> Created<Added> {
  branch = branches.find_kept(edit tx, user, name)
  ids = new.patches.map(id => "{id}")
  known = Set.of(tx.all<Text>("select id from {access.patches()} where id = any({ids})"))
  if ids.find_where(id => not known.has(id)) is some(at) {
    fail patches.unknown_patch("patches[{at}]")
  }

  free = insert(edit tx, user, branch.id.value, ids, new.before)
  history = access.kept_history(user, branch.id.value)

  // They're all in one part of one position, or else each has a position of its own.
  (first, last) = (free[0], free[ids.size - 1])
  entries = tx.all<Int>("""
    select id from {history}
    where position = any({free.map(spot => spot.position)}) and part = {first.part}
      and place between {first.place} and {last.place}
    order by position, place
    """)

  Created(Added { entries })
}

// Adds each of these patches that the history doesn't list yet, at its end. Returns how many.
pub fn add_new(edit tx: Tx, user: MaybeStaff<Text>, branch: Int, ids: [Text]) -> Int {
  // Postgres may search the whole history, and only hashes the ids if it plans with them in hand.
  tx.execute("select set_config('plan_cache_mode', 'force_custom_plan', true)")
  listed = Set.of(
    tx.all<Text>("select distinct patch from {access.history(branch)} where patch = any({ids})")
  )

  tx.execute("select set_config('plan_cache_mode', 'auto', true)")
  new = ids.filter(id => not listed.has(id))
  if new.is_empty() { return 0 }
  insert(edit tx, user, branch, new, before: none).size
}

data Slot is Row { spot: Spot, patch: Text }

// Returns the spots that the patches were given.
fn insert(
  edit tx: Tx,
  user: MaybeStaff<Text>,
  branch: Int,
  ids: [Text],
  before: Int?,
) -> List<Spot> {
  free = make_room(edit tx, user, branch, ids.size, before)
  slots = List.filled_by(ids.size, at => Slot { spot: free[at], patch: ids[at] })
  _ = tx.insert_all(access.kept_history(user, branch), slots)
  free
}

// Returns `count` free spots in a row. Each call updates the branch's row, so two that come at once
// take turns.
fn make_room(
  edit tx: Tx,
  user: MaybeStaff<Text>,
  branch: Int,
  count: Size,
  before: Int?,
) -> List<Spot> {
  end = row.required(tx.execute_one<Int>("""
    update {access.kept_branches(user)} set next_position = next_position + {count}
    where id = {branch} returning next_position
    """))

  history = access.kept_history(user, branch)
  next = before.map(entry => {
    tx.one<Spot>("select position, part, place from {history} where id = {entry}")
      else fail error.with_field(
        error.new(422, "The branch has no such entry.", code: "unknown_entry"),
        "before",
      )
  })

  // Every entry that was ever added has moved `end` on, so most histories needn't be counted.
  if end > max_entries
      and row.required(tx.one<Int>("select count(*) from {history}")) + count > max_entries {
    fail error.conflict("A history holds at most {max_entries} entries.", code: "history_full")
  }

  if next is some(spot) { return spots.before(edit tx, history, spot, count) }
  List.filled_by(count, at => Spot { position: end - count + at })
}

data Entry is Row { id: Int, patch: Text, spot: Spot = Spot { position: 0 } }
Entry is Json { skip spot }

fn list_entries(
  _: SignedIn<Text>,
  edit tx: Tx,
  name: BranchName,
  paging: owned.Wanted<1000>,
) -> Page<Entry> {
  branch = branches.find(edit tx, name)
  tx.page<Entry>(access.history(branch.id.value), "position, part, place", paging.page())
}

// This corrects a mistake in the record. To undo a patch, apply its reversal.
fn delete_entry(user: MaybeStaff<Text>, edit tx: Tx, name: BranchName, entry: Int) {
  branch = branches.find_kept(edit tx, user, name)
  tx.must_change("delete from {access.kept_history(user, branch.id.value)} where id = {entry}")
}
