// Tells maintainers what their branches lack. Each reply is worked out afresh from one snapshot.
import json { Json }
import sql { Row }
import server/db { Page, Tx }
import server/http { SignedIn }
import server/owned
import server/verbs { Verbs }
import ./access
import ./advice { Candidate, Repair }
import ./branches { Branch }
import ./changes { Change }
import ./names { BranchName, PatchId }
import ./patches
import ./repairs { Fix }
import ./standing { Standing, Step }

pub fn add_routes(edit router: http.Router<Text>) {
  router.query("GET /branches/:name/missing", show_missing)
  router.query("GET /branches", list_branches)
  router.query("GET /patches/:id/affected", show_affected)
}

data Report is Json { branch: Text, missing: List<Repair> }

fn show_missing(_: SignedIn<Text>, edit tx: Tx, name: BranchName) -> Report {
  (standing, fixes) = load_branch(edit tx, branches.find(edit tx, name))
  missing = repairs.missing(standing, fixes)
  candidates = load_candidates(edit tx, missing)
  Report { branch: name, missing: advice.explain(missing, standing, fixes, candidates) }
}

data Summary is Json { name: Text, keeper: Int, missing_count: Int }

// A page is short, since each branch on it takes about as much work as its own report.
fn list_branches(_: SignedIn<Text>, edit tx: Tx, paging: owned.Wanted<10>) -> Page<Summary> {
  page = tx.page<Branch>(access.branches(), "name", paging.page())
  var items = List<Summary>()
  for branch in page.items {
    (standing, fixes) = load_branch(edit tx, branch)
    missing_count = repairs.missing(standing, fixes).size
    items.push(Summary { name: branch.name, keeper: branch.keeper, missing_count })
  }

  Page { items, next: page.next }
}

data Affected is Json { branches: List<Report> }

// Reports on every branch, as if the only bugs were those of this patch and of its chain of
// repairs.
fn show_affected(_: SignedIn<Text>, edit tx: Tx, id: PatchId) -> Affected {
  fixes = load_fixes(edit tx, [patches.find(edit tx, id).change])
  candidates = load_candidates(edit tx, fixes.map(fix => fix.repair))
  var reports = List<Report>()
  for branch, steps in load_steps_near(edit tx, fixes).group_by(found => found.branch) {
    standing = Standing.after(steps.map(found => found.step))
    missing = advice.explain(repairs.missing(standing, fixes), standing, fixes, candidates)
    if not missing.is_empty() { reports.push(Report { branch, missing }) }
  }

  Affected { branches: reports }
}

// Returns what's in effect on the branch, and all of the fixes that could matter to it.
fn load_branch(edit tx: Tx, branch: Branch) -> (Standing, List<Fix>) {
  steps = load_steps(edit tx, branch.id.value)
  (Standing.after(steps), load_fixes(edit tx, steps.map(step => step.change)))
}

fn load_steps(edit tx: Tx, branch: Int) -> List<Step> {
  tx.all<Step>("""
    select applied.patch, patch.base, patch.is_reversal
    from {access.history(branch)} join {access.patches()} on patch.id = applied.patch
    order by applied.position
    """)
}

data BranchStep is Row { branch: Text, step: Step }

// Loads every branch's steps that make or undo a change which `fixes` name.
fn load_steps_near(edit tx: Tx, fixes: [Fix]) -> List<BranchStep> {
  bases = fixes.flat_map(fix => [fix.repair.base, fix.cause.base])
  tx.all<BranchStep>("""
    select branch.name as branch, applied.patch, patch.base, patch.is_reversal
    from {access.patches()}
    join {access.histories()} on applied.patch = patch.id
    join {access.branches()} on branch.id = applied.branch
    where patch.base = any({bases})
    order by branch.name, applied.position
    """)
}

data FixRow is Row {
  patch: Text,
  target: Text,
  repair: Change,
  cause: Text,
  cause_is_reversal: Bool,
}

// Loads the fixes of `causes`, the fixes of those fixes, and so on, oldest patch first. Copies
// often repeat a fix between the same two changes, and only the first of those is loaded.
fn load_fixes(edit tx: Tx, causes: [Change]) -> List<Fix> {
  (recorded, links) = (access.patches(), access.links())
  (bases, reversals) = (causes.map(cause => cause.base), causes.map(cause => cause.is_reversal))
  rows = tx.all<FixRow>("""
    with recursive reached (base, is_reversal) as (
      select base collate "C", is_reversal
      from unnest({bases}::text[], {reversals}::boolean[]) as given (base, is_reversal)
      union
      select fixer.base, fixer.is_reversal from reached
      join {recorded} fixed using (base, is_reversal)
      join {links} on link.target = fixed.id and link.kind = 'fixes'
      join {recorded} fixer on fixer.id = link.patch)
    select patch, target, base, is_reversal, cause, cause_is_reversal from (
      select distinct on (fixer.base, fixer.is_reversal, fixed.base, fixed.is_reversal)
        link.patch, link.target, fixer.base, fixer.is_reversal, fixed.base as cause,
        fixed.is_reversal as cause_is_reversal, fixer.number as first, fixed.number as second
      from reached
      join {recorded} fixed using (base, is_reversal)
      join {links} on link.target = fixed.id and link.kind = 'fixes'
      join {recorded} fixer on fixer.id = link.patch
      order by fixer.base, fixer.is_reversal, fixed.base, fixed.is_reversal, first, second) found
    order by first, second
    """)

  rows.map(row => {
    cause = Change { base: row.cause, is_reversal: row.cause_is_reversal }
    Fix { patch: row.patch, target: row.target, repair: row.repair, cause }
  })
}

fn load_candidates(edit tx: Tx, changes: [Change]) -> List<Candidate> {
  links = access.links()
  tx.all<Candidate>("""
    select id, subject, base, is_reversal,
      exists (select from {links} where link.patch = patch.id and link.kind = 'copies') as copies,
      exists (select from {links} where link.patch = patch.id and link.kind = 'undoes') as undoes
    from {access.patches()} where base = any({changes.map(change => change.base)})
    order by number
    """)
}
