// Tells keepers what their branches lack. Each reply is worked out afresh from one snapshot.
import json { Json }
import sql { Row }
import server/db { Tx }
import server/http { SignedIn }
import server/verbs { Verbs }
import ./access
import ./advice { Candidate, Repair }
import ./branches
import ./changes { Change }
import ./names { BranchName }
import ./repairs { Fix }
import ./standing { Standing, Step }

pub fn add_routes(edit router: http.Router<Text>) {
  router.query("GET /branches/:name/missing", show_missing)
}

data Report is Json { branch: Text, missing: List<Repair> }

fn show_missing(_: SignedIn<Text>, edit tx: Tx, name: BranchName) -> Report {
  steps = load_steps(edit tx, branches.find(edit tx, name).id.value)
  fixes = load_fixes(edit tx, steps.map(step => step.change))
  standing = Standing.after(steps)
  missing = repairs.missing(standing, fixes)
  candidates = load_candidates(edit tx, missing)
  Report { branch: name, missing: advice.explain(missing, standing, fixes, candidates) }
}

fn load_steps(edit tx: Tx, branch: Int) -> List<Step> {
  tx.all<Step>("""
    select applied.patch, patch.base, patch.is_reversal
    from {access.history(branch)} join {access.patches()} on patch.id = applied.patch
    order by applied.position
    """)
}

data FixRow is Row {
  patch: Text,
  target: Text,
  repair: Change,
  cause: Text,
  cause_is_reversal: Bool,
}

// Loads the fixes of `causes`, the fixes of those fixes, and so on, oldest patch first. Copies
// often repeat a fix between the same two changes, and only the first of those is loaded.
fn load_fixes(edit tx: Tx, causes: [Change]) -> List<Fix> {
  (patches, links) = (access.patches(), access.links())
  (bases, reversals) = (causes.map(cause => cause.base), causes.map(cause => cause.is_reversal))
  rows = tx.all<FixRow>("""
    with recursive reached (base, is_reversal) as (
      select base collate "C", is_reversal
      from unnest({bases}::text[], {reversals}::boolean[]) as given (base, is_reversal)
      union
      select fixer.base, fixer.is_reversal from reached
      join {patches} fixed using (base, is_reversal)
      join {links} on link.target = fixed.id and link.kind = 'fixes'
      join {patches} fixer on fixer.id = link.patch)
    select patch, target, base, is_reversal, cause, cause_is_reversal from (
      select distinct on (fixer.base, fixer.is_reversal, fixed.base, fixed.is_reversal)
        link.patch, link.target, fixer.base, fixer.is_reversal, fixed.base as cause,
        fixed.is_reversal as cause_is_reversal, fixer.number as first, fixed.number as second
      from reached
      join {patches} fixed using (base, is_reversal)
      join {links} on link.target = fixed.id and link.kind = 'fixes'
      join {patches} fixer on fixer.id = link.patch
      order by fixer.base, fixer.is_reversal, fixed.base, fixed.is_reversal, first, second) found
    order by first, second
    """)

  rows.map(row => {
    cause = Change { base: row.cause, is_reversal: row.cause_is_reversal }
    Fix { patch: row.patch, target: row.target, repair: row.repair, cause }
  })
}

fn load_candidates(edit tx: Tx, missing: [Change]) -> List<Candidate> {
  links = access.links()
  tx.all<Candidate>("""
    select id, subject, base, is_reversal,
      exists (select from {links} where link.patch = patch.id and link.kind = 'copies') as copies,
      exists (select from {links} where link.patch = patch.id and link.kind = 'undoes') as undoes
    from {access.patches()} where base = any({missing.map(change => change.base)})
    order by number
    """)
}
