// Loads the part of the records that a report needs. Each statement says how to search, as
// planner.stet explains.
import sql { Row }
import server/db { Tx }
import server/http { Request }
import ./access { Applied }
import ./advice { Candidate }
import ./changes { Change, Derivation, Fix, StoredEnds }
import ./histories
import ./planner
import ./standing { Standing, Step }
import ./withdrawals { Withdrawals }

// Looking up a history's patch takes about as long as passing over this many.
const lookup_cost = 20

// Postgres takes a new branch's history for empty, and would look up its patches however many there
// are. So it isn't shown the ids of long histories, and takes each for an average one.
fn histories_of(edit tx: Tx, branch_ids: [Int]) -> sql.Rows<Applied> {
  most_entries = histories.length_bound(edit tx, branch_ids)
  patch_count =
    tx.one<Int>("select number from {access.patches()} order by number desc limit 1") else 0
  access.histories().where(
    if most_entries > patch_count / lookup_cost {
      "branch in (select * from unnest({branch_ids}::bigint[]))"
    } else {
      "branch = any({branch_ids})"
    }
  )
}

data LastStep is Row { branch: Int, step: Step }

// All that a report needs of `entries`, however many there are: each branch's last step on each
// base that `fixes` name. No two of a branch's steps share a base, so their order doesn't matter.
fn last_steps(entries: sql.Rows<Applied>, fixes: [Fix]) -> sql.Rows<LastStep> {
  bases = Set.of(fixes.flat_map(fix => [fix.repair.base, fix.cause.base])).into_list()
  """
    select distinct on (applied.branch, patch.base)
      applied.branch, applied.patch, patch.base, patch.is_reversal
    from {entries} join {access.patches()} on patch.id = applied.patch
    where patch.base = any({bases})
    order by applied.branch, patch.base, position desc, part desc, place desc
    """
}

pub data SharedStep is Row { step: Step, branches: List<Int> }

// Loads these branches' last steps. One that several of them took is loaded once.
pub fn load_steps(edit tx: Tx, branch_ids: [Int], fixes: [Fix]) -> List<SharedStep> {
  planner.steer_report(edit tx, :joins)
  steps = last_steps(histories_of(edit tx, branch_ids), fixes)
  tx.all<SharedStep>("""
    select patch, base, is_reversal, array_agg(branch) as branches
    from {steps} last group by patch, base, is_reversal
    """)
}

pub fn standing_of(branch: Int, steps: [SharedStep]) -> Standing {
  var taken = List<Step>()
  for shared in steps {
    if shared.branches.has(branch) { taken.push(shared.step) }
  }

  Standing.after(taken)
}

pub data BranchStep is Row { branch: Text, step: Step }

// Loads every branch's last steps.
pub fn load_steps_near(edit tx: Tx, fixes: [Fix]) -> List<BranchStep> {
  planner.steer_report(edit tx, :joins)
  steps = last_steps(access.histories(), fixes)
  tx.all<BranchStep>("""
    select branch.name as branch, last.patch, last.base, last.is_reversal
    from {steps} last join {access.branches()} on branch.id = last.branch
    order by branch.name
    """)
}

// Loads each change that one of these branches has made, and that some patch fixes.
pub fn load_causes(edit tx: Tx, branch_ids: [Int]) -> List<Change> {
  planner.steer_report(edit tx, :joins)
  (recorded, entries) = (access.patches(), histories_of(edit tx, branch_ids))
  tx.all<Change>("""
    select distinct fixed.base, fixed.is_reversal
    from {recorded} fixed join {access.links()} on link.target = fixed.id and link.kind = 'fixes'
    where (fixed.base, fixed.is_reversal) in (
      select made.base, made.is_reversal
      from {entries} join {recorded} made on made.id = applied.patch)
    """)
}

data StoredFix is Row { patch: Text, target: Text, ends: StoredEnds }

// Loads the fixes of `causes`, the fixes of those fixes, and so on, oldest patch first. Copies
// often repeat a fix between the same two changes, and only the first of those is loaded.
// Beside the fixes, `found` has a row with no patch for each change that's reached. Only those rows
// are searched from, so a change is searched once, however many bugs it fixes.
pub fn load_fixes(edit tx: Tx, causes: [Change]) -> List<Fix> {
  planner.steer_report(edit tx, :lookups)
  (recorded, links) = (access.patches(), access.links())
  (bases, reversals) = (causes.map(cause => cause.base), causes.map(cause => cause.is_reversal))
  rows = tx.all<StoredFix>("""
    with recursive found as (
      select base collate "C", is_reversal, '' collate "C" as patch, '' collate "C" as target,
        '' collate "C" as cause, false as cause_is_reversal, 0::bigint as first, 0::bigint as second
      from unnest({bases}::text[], {reversals}::boolean[]) as given (base, is_reversal)
      union
      select fix.base, fix.is_reversal, next.*
      from found, lateral (
        select distinct on (fixer.base, fixer.is_reversal) fixer.base, fixer.is_reversal,
          link.patch, link.target, fixer.number as first, fixed.number as second
        from (select * from {recorded} where base = found.base offset 0) fixed,
          lateral (select * from {links} where target = fixed.id and kind = 'fixes' offset 0) link,
          lateral (select * from {recorded} where id = link.patch offset 0) fixer
        where fixed.is_reversal = found.is_reversal
        order by fixer.base, fixer.is_reversal, fixer.number, fixed.number) fix,
      lateral (values
        (fix.patch, fix.target, found.base, found.is_reversal, fix.first, fix.second),
        ('', '', '', false, 0, 0)) next
      where found.patch = '')
    select patch, target, base, is_reversal, cause, cause_is_reversal
    from found where patch <> '' order by first, second
    """)

  rows.map(row => {
    (repair, cause) = row.ends.repair_and_cause()
    Fix { patch: row.patch, target: row.target, repair, cause }
  })
}

// Finds which of the repairs in `fixes` are withdrawn. The fix that disputes a base needn't be
// among them, so it's looked for in all of the records, and every report gets the same answer.
pub fn load_withdrawals(edit tx: Tx, request: Request, fixes: [Fix]) -> Withdrawals {
  planner.steer_report(edit tx, :lookups)
  (recorded, links) = (access.patches(), access.links())
  derivations = tx.all<Derivation>("""
    select link.patch, link.target as source, link.kind = 'undoes' as undoes
    from (
      select distinct base from {recorded} fixer
      where is_reversal and base = any({fixes.map(fix => fix.repair.base)})
        and exists (select from {links} where patch = fixer.id and kind = 'fixes' offset 0)) disputed,
      lateral (select id from {recorded} where base = disputed.base offset 0) derived,
      lateral (select * from {links} where patch = derived.id and kind <> 'fixes' offset 0) link
    """)

  request.compute(() => Withdrawals.of(derivations))
}

pub fn load_candidates(edit tx: Tx, changes: [Change]) -> List<Candidate> {
  planner.steer_report(edit tx, :lookups)
  links = access.links()
  tx.all<Candidate>("""
    select id, number, subject, base, is_reversal,
      exists (select from {links} where link.patch = patch.id and link.kind = 'copies') as copies,
      exists (select from {links} where link.patch = patch.id and link.kind = 'undoes') as undoes,
      exists (select from {access.marks()} where mark.patch = patch.id) as is_marked
    from {access.patches()} where base = any({changes.map(change => change.base)})
    order by number
    """)
}
