// The records of which patch fixes, copies or undoes which. Every write to them goes through here,
// so that they never contradict each other, and the change that's stored with a patch is never
// stale.
import error
import json { Json }
import sql { Row }
import server/db { Tx }
import server/http { MaybeStaff }
import server/row
import ./access
import ./changes { Change, Derivation }

pub type Kind = fixes | copies | undoes
pub Kind is Json
pub Kind is Row

// It reads as a sentence: `patch` fixes, copies or undoes `target`.
pub data Link is Row { patch: Text, kind: Kind, target: Text }

// Both patches have to be recorded. A link that's already there is left as it is.
pub fn add(edit tx: Tx, user: MaybeStaff<Text>, link: Link) {
  if leads_to(edit tx, link.target, link.patch) {
    fail error.conflict("A patch can't come after itself.", code: "circular")
  }

  tx.execute("""
    insert into {access.writable_links(user)} (patch, kind, target, recorded_by)
    values ({link.patch}, {link.kind}, {link.target}, {access.account_id(user.caller)})
    on conflict do nothing
    """)

  var touched: List<Text> = [link.patch]
  if link.kind != :fixes { touched.append(store_changes(edit tx, link)) }

  // Every branch with the bug would seem to have its repair, and would never be told.
  if has_own_repair(edit tx, touched) {
    fail error.conflict(
      "A patch can't be both a copy of a change and its fix.",
      code: "fixes_itself",
    )
  }
}

pub fn retract(edit tx: Tx, user: MaybeStaff<Text>, link: Link) {
  is_it: sql.Fragment<Link> =
    "patch = {link.patch} and kind = {link.kind} and target = {link.target}"
  _ = error.found(tx.one<Link>("select * from {access.links()} where {is_it}"))
  if tx.execute_and_count("delete from {access.writable_links(user)} where {is_it}") == 0 {
    fail error.forbidden("Only whoever recorded a link, or staff, can retract it.")
  }

  if link.kind != :fixes { _ = store_changes(edit tx, link) }
}

// Whether links of any kind lead from `start` to `goal`, or they're the same patch.
// `offset 0` makes each step a lookup by index. As a join, each step may scan the whole table.
fn leads_to(edit tx: Tx, start: Str, goal: Str) -> Bool {
  row.required(tx.one<Bool>("""
    with recursive earlier (id) as (
      select id from {access.patches()} where id = {start}
      union
      select next.target from earlier,
        lateral (select target from {access.links()} where patch = earlier.id offset 0) next)
    select exists (select from earlier where id = {goal})
    """))
}

// Whether a change that any of these patches makes is recorded as fixing itself.
fn has_own_repair(edit tx: Tx, ids: [Text]) -> Bool {
  patches = access.patches()
  row.required(tx.one<Bool>("""
    select exists (
      select from (select distinct base, is_reversal from {patches} where id = any({ids})) given
      join {patches} fixer using (base, is_reversal)
      join {access.links()} on link.patch = fixer.id and link.kind = 'fixes'
      join {patches} fixed on fixed.id = link.target
      where fixed.base = given.base and fixed.is_reversal = given.is_reversal)
    """))
}

data StoredChange is Row { id: Text, change: Change }

// Works out the changes afresh, for each patch that shares a base with an end of `link`. No copy or
// reversal leads out of that group, so adding or retracting the link can't affect any other.
// Returns the patches whose change is now a different one.
fn store_changes(edit tx: Tx, link: Link) -> List<Text> {
  patches = access.patches()
  group = tx.all<StoredChange>("""
    select id, base, is_reversal from {patches}
    where base in (select base from {patches} where id in ({link.patch}, {link.target}))
    order by number
    """)

  ids = group.map(stored => stored.id)
  derivations = tx.all<Derivation>("""
    select patch, target as source, kind = 'undoes' as undoes from {access.links()}
    where patch = any({ids}) and kind <> 'fixes'
    """)

  resolved = changes.resolve(ids, derivations) catch _ {
    fail error.conflict(
      "That would have one patch make two different changes.",
      code: "two_changes",
    )
  }

  var moved = List<Text>()
  for stored in group {
    change = resolved.get(stored.id) else panic("each patch is a base, or is derived from one")
    if change != stored.change {
      tx.save(access.writable_patches(), stored, StoredChange { id: stored.id, change })
      moved.push(stored.id)
    }
  }

  moved
}
