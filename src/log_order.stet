// An import puts its commits in a branch's history, in the order of its log.
import server/db { Tx }
import server/http { MaybeStaff }
import ./access
import ./histories { Entry, NewEntry }
import ./planner
import ./spots { Gap, Spot }

// Takes a log's patches, once each and oldest first. Adds those that the history doesn't list, and
// moves those that it has out of order. Returns how many it added.
pub fn follow_log(edit tx: Tx, user: MaybeStaff<Text>, branch: Int, ids: [Text]) -> Int {
  listed = first_entries(edit tx, branch, ids)
  (placed, gaps) = plan(ids, listed)
  if placed.is_empty() { return 0 }

  histories.check_limit(edit tx, branch, ids.size - listed.size)
  free = spots.open(edit tx, user, branch, gaps)
  history = access.kept_history(user, branch)
  var new = List<NewEntry>()
  for at, patch in placed {
    spot = free[at]
    match listed.get(patch) {
      none => new.push(NewEntry { spot, patch })
      some(entry) => tx.execute("""
        update {history} set position = {spot.position}, part = {spot.part}, place = {spot.place},
          moves = moves + 1
        where id = {entry.id}
        """)
    }
  }

  histories.insert(edit tx, history, new).size
}

// Finds the first entry of each of these patches that the history lists.
fn first_entries(edit tx: Tx, branch: Int, ids: [Text]) -> Map<Text, Entry> {
  // Postgres may go through the whole history, so it has to hash the ids.
  planner.steer_write(edit tx, :lookups)
  found = tx.all<Entry>("""
    select distinct on (patch) * from {access.history(branch)} where patch = any({ids})
    order by patch, position, part, place
    """)

  planner.steer_write(edit tx, :cached_lookups)  // for the rest of the import
  Map.of(found, entry => (entry.patch, entry))
}

// Going down the log, an entry stays unless it's above the last one that stayed. Every other patch
// goes just above the next one that stays, or at the end. Returns those, and the gaps that they
// fill.
fn plan(ids: [Text], listed: Map<Text, Entry>) -> (List<Text>, List<Gap>) {
  var placed = List<Text>(), gaps = List<Gap>(), size = 0
  var last_stayed: Spot? = none
  for id in ids {
    if listed.get(id) is some(entry) and not (last_stayed is some(last) and entry.spot < last) {
      if size > 0 { gaps.push(Gap { before: entry.id, size }) }
      size = 0
      last_stayed = entry.spot
    } else {
      placed.push(id)
      size += 1
    }
  }

  if size > 0 { gaps.push(Gap { before: none, size }) }
  (placed, gaps)
}
