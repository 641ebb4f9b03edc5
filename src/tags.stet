// Turns the tags in commits' messages into links, and lists those that can't be linked yet. A tag
// is kept even once it's linked, so that sending it again can't bring back a retracted link.
//
// In these statements, `offset 0` keeps a subquery as a lookup by its own key, however few tags
// Postgres thinks there are (see planner.stet).
import json { Json }
import sql { Row }
import server/db { Page, Tx }
import server/http { MaybeStaff, SignedIn }
import server/owned
import server/verbs { Verbs }
import ./access
import ./contradictions { Contradiction }
import ./links { Kind, Link, OwnedLink }
import ./messages { Tag }
import ./names

pub fn add_routes(edit router: http.Router<Text>) { router.query("GET /unlinked", list_unlinked) }

pub type Why = waiting | ambiguous | circular | two_changes | fixes_itself
pub Why is Json
pub Why is Row

table why_refused(contradiction: Contradiction) -> Why {
  :circular     => :circular
  :two_changes  => :two_changes
  :fixes_itself => :fixes_itself
}

// Tags are numbered in the order that they were first read.
pub data Unlinked is Row { number: Int = 0, patch: Text, kind: Kind, hash: Text, why: Why }
pub Unlinked is Json { skip number }

fn list_unlinked(_: SignedIn<Text>, edit tx: Tx, paging: owned.Wanted<1000>) -> Page<Unlinked> {
  tx.page<Unlinked>(access.unlinked(), "number", paging.page())
}

// Without the subquery, Postgres may go through every unlinked tag in order of number.
pub fn unlinked_of(edit tx: Tx, ids: [Text]) -> List<Unlinked> {
  tx.all<Unlinked>("""
    select * from (select * from {access.unlinked()} where patch = any({ids}) offset 0) own
    order by number
    """)
}

pub data Sent is Row { patch: Text, tag: Tag }

data NewTag is Row { sent: Sent, sent_by: Int, why: Why = :waiting }

// Keeps those of `sent` that are new, and tries every unlinked tag of the commits `ids`, in order.
pub fn add(edit tx: Tx, user: MaybeStaff<Text>, ids: [Text], sent: [Sent]) {
  added = Set.of(tx.execute_all<Sent>("""
    insert into {access.writable_tags()} (patch, kind, hash)
    select * from unnest({sent.map(one => one.patch)}::text[],
      {sent.map(one => "{one.tag.kind.name}")}::text[], {sent.map(one => one.tag.hash)}::text[])
    on conflict do nothing returning *
    """))

  sent_by = access.account_id(user.caller)
  new = sent.filter(one => added.has(one)).map(one => NewTag { sent: one, sent_by })
  _ = tx.insert_all(access.writable_unlinked(), new)
  due = tx.all<Int>("""
    select own.number from unnest({ids}::text[]) with ordinality as given (id, place),
      lateral (select number from {access.unlinked()} where patch = given.id offset 0) own
    order by place, own.number
    """)

  try_each(edit tx, due)
}

// Takes patches that have just been recorded.
pub fn try_waiting(edit tx: Tx, ids: [Text]) { try_each(edit tx, naming(edit tx, ids).sorted()) }

// Takes a link that was made by hand, and the patches whose change it altered.
pub fn follow_link(edit tx: Tx, link: Link, moved: [Text]) {
  drop_linked(edit tx, [link.patch])
  try_each(edit tx, contradicting(edit tx, moved))
}

// Finds the tags that were refused a link from or to one of these patches, oldest first. New links
// can only make such a tag agree by altering the change that one of its ends makes.
fn contradicting(edit tx: Tx, moved: [Text]) -> List<Int> {
  var found = Set<Int>()
  for ids in moved.chunks(batch_size) {
    found.extend(naming(edit tx, ids))
    found.extend(tx.all<Int>("""
      select number from {access.unlinked()}
      where patch = any({ids}) and why not in ('waiting', 'ambiguous')
      """))
  }

  found.into_list().sorted()
}

// Finds the unlinked tags whose hash fits one of these patches, apart from the ambiguous ones,
// which will stay so. It only looks up hashes of the few sizes that are in use.
fn naming(edit tx: Tx, ids: [Text]) -> List<Int> {
  (commits, unlinked) = (ids.filter(id => names.is_commit_id(id)), access.unlinked())
  if commits.is_empty() { return [] }
  tx.all<Int>("""
    select found.number from generate_series(7, 40) as sizes (size),
      lateral (select from {unlinked} where length(hash) = sizes.size order by hash limit 1) in_use,
      lateral (
        select distinct left(id, sizes.size) collate "C" as hash from unnest({commits}::text[]) id) prefix,
      lateral (
        select number from {unlinked}
        where length(hash) = sizes.size and hash = prefix.hash and why <> 'ambiguous' offset 0) found
    """)
}

// Nothing limits how many tags are due for a try, so only this many are in memory at once.
const batch_size = 5000

// Takes the numbers of tags, and tries them in that order. Their links may make others agree.
fn try_each(edit tx: Tx, numbers: [Int]) {
  var due = copy numbers
  while not due.is_empty() {
    var moved = Set<Text>()
    for batch in due.chunks(batch_size) { moved.extend(try_batch(edit tx, batch)) }
    due = contradicting(edit tx, moved.into_list())
  }
}

data Pending is Row { number: Int, patch: Text, kind: Kind, hash: Text, sent_by: Int, why: Why }

// Returns the patches whose change is now a different one.
fn try_batch(edit tx: Tx, numbers: [Int]) -> List<Text> {
  pending = tx.all<Pending>("""
    select found.* from unnest({numbers}::bigint[]) with ordinality as given (number, place),
      lateral (select * from {access.unlinked()} where number = given.number offset 0) found
    order by place
    """)

  fitting = load_fitting(edit tx, Set.of(pending.map(tag => tag.hash)).into_list())
  var reasons = Map<Why, List<Int>>(), new = List<OwnedLink>(), tried = List<Pending>()
  for tag in pending {
    match fitting[tag.hash] {
      [] => tag.give(:waiting, edit reasons)
      [target] => {
        link = Link { patch: tag.patch, kind: tag.kind, target }
        new.push(OwnedLink { link, recorded_by: tag.sent_by })
        tried.push(tag)
      }
      else => tag.give(:ambiguous, edit reasons)
    }
  }

  outcome = links.add_for_senders(edit tx, new)
  for at, found in outcome.refusals {
    if found is some(contradiction) { tried[at].give(why_refused(contradiction), edit reasons) }
  }

  for why, given in reasons {
    tx.execute("update {access.writable_unlinked()} set why = {why} where number = any({given})")
  }

  drop_linked(edit tx, pending.map(tag => tag.patch))
  outcome.moved
}

fn Pending.give(self, why: Why, edit reasons: Map<Why, List<Int>>) {
  if why != @why { reasons.get_or_insert(why, []).push(@number) }
}

// The patches whose id is 40 hex digits, and begins with `tag.hash`. All of those digits sort
// before g, so an index on the id finds them.
type Fits {}

fn fits() -> sql.Fragment<Fits> {
  "id >= tag.hash and id < tag.hash || 'g' and length(id) = 40 and id !~ '[^0-9a-f]'"
}

data Fitting is Row { hash: Text, ids: List<Text> }

// Finds up to two patches that each hash fits.
fn load_fitting(edit tx: Tx, hashes: [Text]) -> Map<Text, List<Text>> {
  found = tx.all<Fitting>("""
    select hash, array(select id from {access.patches()} where {fits()} order by id limit 2) as ids
    from unnest({hashes}::text[]) as tag (hash)
    """)

  Map.of(found, one => (one.hash, one.ids))
}

// Takes each tag of these patches off the list if it has its link. Nothing else takes one off, so
// none is lost. Comparing whole keys keeps Postgres from going through all that name one target.
fn drop_linked(edit tx: Tx, ids: [Text]) {
  tx.execute("""
    delete from {access.writable_unlinked()} where number = any(array(
      select number from {access.unlinked()} tag where patch = any({ids}) and exists (
        select from (
          select target as id from {access.links()}
          where (link.patch, link.kind, link.target) >= (tag.patch, tag.kind, tag.hash)
            and (link.patch, link.kind, link.target) < (tag.patch, tag.kind, tag.hash || 'g')
          offset 0) linked
        where {fits()} offset 0)))
    """)
}
