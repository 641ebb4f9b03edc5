// The records of which patch fixes, copies or undoes which. Every write to them goes through here,
// so that they never contradict each other, and the change that's stored with a patch is never
// stale.
import error
import json { Json }
import sql { Row }
import server/db { Tx }
import server/http { MaybeStaff }
import ./access { Links }
import ./changes { Change, Derivation, StoredEnds }
import ./contradictions { Contradiction, Nearby }

pub type Kind = fixes | copies | undoes
pub Kind is Json
pub Kind is Row

// It reads as a sentence: `patch` fixes, copies or undoes `target`.
pub data Link is Row { patch: Text, kind: Kind, target: Text }

// Both patches have to be recorded. A link that's already there is left as it is. Returns the
// patches whose change is now a different one.
pub fn add(edit tx: Tx, user: MaybeStaff<Text>, link: Link) -> List<Text> {
  owned = OwnedLink { link, recorded_by: access.account_id(user.caller) }
  outcome = add_each(edit tx, access.writable_links(user), [owned])
  if outcome.refusals[0] is some(contradiction) { fail refusal(contradiction) }
  outcome.moved
}

fn refusal(contradiction: Contradiction) -> error.Error {
  match contradiction {
    :circular => error.conflict("A patch can't come after itself.", code: "circular")
    :two_changes =>
      error.conflict("That would have one patch make two different changes.", code: "two_changes")
    :fixes_itself =>
      error.conflict("A patch can't be both a copy of a change and its fix.", code: "fixes_itself")
  }
}

pub data OwnedLink is Row { link: Link, recorded_by: Int }

pub data Outcome {
  refusals: List<Contradiction?>,  // For each link, why it was left out, if it was.
  moved: List<Text>,               // The patches whose change is now a different one.
}

// Adds tags' links, as `add_each` does.
pub fn add_for_senders(edit tx: Tx, new: [OwnedLink]) -> Outcome {
  add_each(edit tx, access.links_for_senders(), new)
}

// Adds these in order, apart from any that would contradict the records.
fn add_each(edit tx: Tx, rows: sql.Writable<Links, sql.Everyone>, new: [OwnedLink]) -> Outcome {
  links = new.map(owned => owned.link)
  refusals = contradictions.find(links, load_nearby(edit tx, links))
  var accepted = List<OwnedLink>(), derived = List<Link>()
  for at, owned in new {
    if refusals[at] is not none { continue }
    accepted.push(owned)
    if owned.link.kind != :fixes { derived.push(owned.link) }
  }

  _ = tx.insert_all(rows, accepted, on_conflict: "do nothing")
  Outcome { refusals, moved: if derived.is_empty() { [] } else { store_changes(edit tx, derived) } }
}

pub fn retract(edit tx: Tx, user: MaybeStaff<Text>, link: Link) {
  is_it: sql.Fragment<Link> =
    "patch = {link.patch} and kind = {link.kind} and target = {link.target}"
  _ = error.found(tx.one<Link>("select * from {access.links()} where {is_it}"))
  if tx.execute_and_count("delete from {access.writable_links(user)} where {is_it}") == 0 {
    fail error.forbidden("Only whoever recorded a link, or staff, can retract it.")
  }

  if link.kind != :fixes { _ = store_changes(edit tx, [link]) }
}

fn ends_of(links: [Link]) -> List<Text> { links.flat_map(link => [link.patch, link.target]) }

data StoredChange is Row { id: Text, change: Change }

// In these statements, `offset 0` makes each step a lookup by index, as planner.stet explains.
fn load_nearby(edit tx: Tx, new: [Link]) -> Nearby {
  patches = access.patches()
  stored = tx.all<StoredChange>("""
    select id, base, is_reversal from {patches} where id = any({ends_of(new)})
    union all
    select id, base, is_reversal from {patches}
    where base = any({new.filter(link => link.kind != :fixes).map(link => link.patch)})
      and is_reversal
    """)

  fixes = tx.all<StoredEnds>("""
    select distinct fixer.base, fixer.is_reversal,
      fixed.base as cause, fixed.is_reversal as cause_is_reversal
    from {patches} fixer,
      lateral (select * from {access.links()} where patch = fixer.id offset 0) fix,
      lateral (select * from {patches} where id = fix.target offset 0) fixed
    where fixer.base = any({stored.map(patch => patch.change.base)}) and fix.kind = 'fixes'
    """)

  Nearby {
    changes: Map.of(stored, patch => (patch.id, patch.change)),
    fixes: fixes.map(ends => ends.repair_and_cause()),
    paths: load_paths(edit tx, new),
  }
}

// Every way from a new link's target to another's patch is both among the links that lead to those
// patches, and among those that lead from those targets. Either lot may be a whole history, as a
// log is sent from one end or from the other, so this looks for the smaller.
fn load_paths(edit tx: Tx, new: [Link]) -> List<Link> {
  links = access.links()
  var most = 1000
  loop {
    later = tx.all<Link>("""
      with recursive reached (id) as (
        select unnest({new.map(link => link.patch)}::text[]) collate "C"
        union
        select next.patch from reached,
          lateral (select patch from {links} where target = reached.id offset 0) next)
      select next.* from reached,
        lateral (select * from {links} where target = reached.id offset 0) next
      limit {most}
      """)

    if later.size < most { return later }
    earlier = tx.all<Link>("""
      with recursive reached (id) as (
        select unnest({new.map(link => link.target)}::text[]) collate "C"
        union
        select next.target from reached,
          lateral (select target from {links} where patch = reached.id offset 0) next)
      select next.* from reached,
        lateral (select * from {links} where patch = reached.id offset 0) next
      limit {most}
      """)

    if earlier.size < most { return earlier }
    most *= 4
  }
}

// Works out the changes afresh, for each patch that shares a base with an end of one of `links`. No
// copy or reversal leads out of that group, so adding or retracting them can't affect any other.
// Returns the patches whose change is now a different one.
fn store_changes(edit tx: Tx, links: [Link]) -> List<Text> {
  patches = access.patches()
  group = tx.all<StoredChange>("""
    select id, base, is_reversal from {patches}
    where base = any(array(select base from {patches} where id = any({ends_of(links)})))
    order by number
    """)

  ids = group.map(stored => stored.id)
  derivations = tx.all<Derivation>("""
    select patch, target as source, kind = 'undoes' as undoes from {access.links()}
    where patch = any({ids}) and kind <> 'fixes'
    """)

  resolved = changes.resolve(ids, derivations) catch _ { fail refusal(:two_changes) }
  var moved = Map<Change, List<Text>>()
  for stored in group {
    change = resolved.get(stored.id) else panic("each patch is a base, or is derived from one")
    if change != stored.change { moved.get_or_insert(change, []).push(stored.id) }
  }

  for change, makers in moved {
    tx.execute("""
      update {access.writable_patches()} set base = {change.base}, is_reversal = {change.is_reversal}
      where id = any({makers})
      """)
  }

  moved.values().flat_map(makers => makers)
}
