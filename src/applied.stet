// Keepers record by hand what they have applied. The order matters, since a patch may be undone
// and then applied again.
import error
import json { Json }
import server/db { Tx }
import server/http { Created, MaybeStaff }
import server/verbs { Verbs }
import ./access
import ./branches
import ./histories { NewEntry }
import ./names { BranchName, PatchId }
import ./patches
import ./spots { Gap }

pub fn add_routes(edit router: http.Router<Text>) {
  router.change("POST /branches/:name/applied", add_entries)
  router.change("DELETE /branches/:name/applied/:entry", delete_entry)
}

type Batch = List<PatchId> where 1 <= it.size <= 1000

// The patches are oldest first. They go at the end of the history, or just before the given entry.
data Addition is Json { patches: Batch, before: Int? = none }
data Added is Json { entries: List<Int> }

fn add_entries(
  user: MaybeStaff<Text>,
  edit tx: Tx,
  name: BranchName,
  new: Addition,
) -> Created<Added> {
  branch = branches.find_kept(edit tx, user, name).id.value
  ids = new.patches.map(id => "{id}")
  known = Set.of(tx.all<Text>("select id from {access.patches()} where id = any({ids})"))
  if ids.find_where(id => not known.has(id)) is some(at) {
    fail patches.unknown_patch("patches[{at}]")
  }

  history = access.kept_history(user, branch)
  if new.before is some(entry)
      and tx.one<Int>("select id from {history} where id = {entry}") is none {
    fail error.with_field(
      error.new(422, "The branch has no such entry.", code: "unknown_entry"),
      "before",
    )
  }

  histories.check_limit(edit tx, branch, ids.size)
  free = spots.open(edit tx, user, branch, [Gap { before: new.before, size: ids.size }])
  entries = List.filled_by(ids.size, at => NewEntry { spot: free[at], patch: ids[at] })
  Created(Added { entries: histories.insert(edit tx, history, entries) })
}

// This corrects a mistake in the record. To undo a patch, apply its reversal.
fn delete_entry(user: MaybeStaff<Text>, edit tx: Tx, name: BranchName, entry: Int) {
  branch = branches.find_kept(edit tx, user, name).id.value
  tx.must_change("delete from {access.kept_history(user, branch)} where id = {entry}")
}
