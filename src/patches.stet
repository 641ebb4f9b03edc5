// Contributors record patches, link them to the patches that they fix, copy or undo, and mark those
// that are urgent.
import error
import json { Json }
import sql { Row }
import server/db { Tx }
import server/http { Created, MaybeStaff, SignedIn }
import server/row_ids { Id }
import server/verbs { Verbs }
import ./access { Patches }
import ./changes { Change }
import ./links { Kind, Link }
import ./names { PatchId }
import ./record_writes
import ./tags

pub fn add_routes(edit router: http.Router<Text>) {
  router.with(record_writes.limits, group => {
    group.change("POST /patches", add_patch)
    group.change("PUT /patches/:id/:kind/:target", add_link)
    group.change("DELETE /patches/:id/:kind/:target", retract_link)
  })

  router.query("GET /patches/:id", show_patch)
  router.change("PUT /patches/:id/urgent", set_mark)
  router.change("DELETE /patches/:id/urgent", remove_mark)
}

pub data Patch is Row { id: Text, subject: Text, change: Change }

// Fails with 404 if there's no such patch.
pub fn find(edit tx: Tx, id: Str) -> Patch { error.found(tx.find<Patch>(access.patches(), id)) }

// The refusal for a field of a request's body that names a patch which nobody has recorded.
pub fn unknown_patch(field: Str) -> error.Error {
  error.with_field(error.new(422, "That patch isn't recorded.", code: "unknown_patch"), field)
}

type Subject = Text where 1 <= it.char_count() <= 1000
type Targets = List<PatchId> where it.size <= 100

data NewPatch is Json {
  id: PatchId,
  subject: Subject,
  fixes: Targets = [],
  copies: PatchId? = none,
  undoes: PatchId? = none,
}

data Added is Json, Row { id: Id<Patches> }

fn add_patch(user: MaybeStaff<Text>, edit tx: Tx, new: NewPatch) -> Created<Added> {
  record_writes.begin(edit tx)
  added = tx.execute_one<Added>("""
    insert into {access.writable_patches()} (id, subject, base, is_reversal, recorded_by)
    values ({new.id}, {new.subject}, {new.id}, false, {access.account_id(user.caller)})
    on conflict (id) do nothing returning id
    """)
    else fail error.conflict("That patch is already recorded.", code: "patch_exists")

  for (field, link) in new.links() {
    if tx.find<Patch>(access.patches(), link.target) is none { fail unknown_patch(field) }
    _ = links.add(edit tx, user, link)
  }

  // These come last, so that no tag can get one of the caller's own links refused.
  tags.try_waiting(edit tx, [new.id])
  Created(added)
}

// Takes ids with their subjects, and records those that are new, in order. Returns their ids.
pub fn add_new(edit tx: Tx, user: MaybeStaff<Text>, subjects: Map<Text, Text>) -> List<Text> {
  tx.execute_all<Text>("""
    insert into {access.writable_patches()} (id, subject, base, is_reversal, recorded_by)
    select id, subject, id, false, {access.account_id(user.caller)}
    from unnest({subjects.keys()}::text[], {subjects.values()}::text[])
      with ordinality as given (id, subject, place)
    order by place
    on conflict (id) do nothing returning id
    """)
}

// Each comes with the field that gave it.
fn NewPatch.links(self) -> List<(Text, Link)> {
  var found = List<(Text, Link)>()
  if @copies is some(target) {
    found.push(("copies", Link { patch: @id, kind: :copies, target }))
  }

  if @undoes is some(target) {
    found.push(("undoes", Link { patch: @id, kind: :undoes, target }))
  }

  for at, target in @fixes {
    found.push(("fixes[{at}]", Link { patch: @id, kind: :fixes, target }))
  }

  found
}

data PatchView is Json {
  id: Text,
  subject: Text,
  base: Text,
  is_reversal: Bool,
  fixes: List<Text>,
  copies: List<Text>,
  undoes: List<Text>,
  fixed_by: List<Text>,
  copied_by: List<Text>,
  undone_by: List<Text>,
  urgent: Bool,  // whether this very patch is marked
}

fn show_patch(_: SignedIn<Text>, edit tx: Tx, id: PatchId) -> PatchView {
  patch = find(edit tx, id)
  own = tx.all<Link>("select * from {access.links()} where patch = {id} order by target")
  later = tx.all<Link>("select * from {access.links()} where target = {id} order by patch")
  PatchView {
    id,
    subject: patch.subject,
    base: patch.change.base,
    is_reversal: patch.change.is_reversal,
    fixes: targets_of(own, :fixes),
    copies: targets_of(own, :copies),
    undoes: targets_of(own, :undoes),
    fixed_by: patches_of(later, :fixes),
    copied_by: patches_of(later, :copies),
    undone_by: patches_of(later, :undoes),
    urgent: is_marked(edit tx, id),
  }
}

fn targets_of(found: [Link], kind: Kind) -> List<Text> {
  found.filter(link => link.kind == kind).map(link => link.target)
}

fn patches_of(found: [Link], kind: Kind) -> List<Text> {
  found.filter(link => link.kind == kind).map(link => link.patch)
}

fn add_link(user: MaybeStaff<Text>, edit tx: Tx, id: PatchId, kind: Kind, target: PatchId) {
  record_writes.begin(edit tx)
  link = Link { patch: find(edit tx, id).id, kind, target: find(edit tx, target).id }
  moved = links.add(edit tx, user, link)
  tags.follow_link(edit tx, link, moved)
}

fn retract_link(user: MaybeStaff<Text>, edit tx: Tx, id: PatchId, kind: Kind, target: PatchId) {
  record_writes.begin(edit tx)
  links.retract(edit tx, user, Link { patch: id, kind, target })
}

fn is_marked(edit tx: Tx, id: Str) -> Bool {
  tx.one<Text>("select patch from {access.marks()} where patch = {id}") is not none
}

// A mark that's already there stays with whoever first set it.
fn set_mark(user: MaybeStaff<Text>, edit tx: Tx, id: PatchId) {
  patch = find(edit tx, id)
  tx.execute("""
    insert into {access.writable_marks(user)} (patch, set_by)
    values ({patch.id}, {access.account_id(user.caller)}) on conflict (patch) do nothing
    """)
}

fn remove_mark(user: MaybeStaff<Text>, edit tx: Tx, id: PatchId) {
  if tx.execute_and_count("delete from {access.writable_marks(user)} where patch = {id}") == 0 {
    if not is_marked(edit tx, id) { fail error.not_found() }
    fail error.forbidden("Only whoever set a mark, or staff, can take it off.")
  }
}
