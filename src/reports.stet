// Tells maintainers what their branches lack. Each reply is worked out afresh from one snapshot.
import error
import json { Json }
import server/db { Page, Tx }
import server/http { Request, SignedIn }
import server/owned
import server/slots
import server/verbs { Verbs }
import ./access
import ./advice { Candidate, Report }
import ./branches { Branch }
import ./changes { Fix }
import ./loading {
  BranchStep, load_candidates, load_causes, load_fixes, load_steps, load_steps_near,
  load_withdrawals, standing_of,
}
import ./names { BranchName, PatchId }
import ./patches
import ./repairs
import ./standing { Standing }
import ./withdrawals { Withdrawals }

const time_limit = 2m

// The usual 16 connections allow four reports at once, so this leaves one for other accounts.
const reports_per_account = 3

// A report covers a branch's whole history, so it may need far more than a usual request. Its work
// goes in `request.compute`, so that other requests get their turns meanwhile.
pub fn add_routes(edit router: http.Router<Text>) {
  router.with(http.Options { cpu: 20s, memory: 1 << 30, time_limit }, group => {
    group.read("GET /branches/:name/missing", show_missing)
    group.read("GET /branches", list_branches)
    group.read("GET /patches/:id/affected", show_affected)
  })
}

// Unlike a `query` route's, this snapshot may sit idle while a report computes. All such snapshots
// together get a quarter of the connections, so they can't hold up other requests.
fn in_snapshot<R, E>(user: SignedIn<Text>, report: fn(edit Tx) -> R fails E) -> R {
  slots.run_when_free("reports for {user.id}", () => reports_per_account, time_limit, () => {
    var no_output = ()
    db.long_snapshot(edit no_output, (tx, _) => report(edit tx))
  }) else fail error.new(504, "The report ran out of time before its turn came.")
}

fn show_missing(user: SignedIn<Text>, request: Request, name: BranchName) -> Report {
  in_snapshot(user, tx => {
    branch = branches.find(edit tx, name).id.value
    fixes = load_fixes(edit tx, load_causes(edit tx, [branch]))
    withdrawals = load_withdrawals(edit tx, request, fixes)
    steps = load_steps(edit tx, [branch], fixes)
    standing = request.compute(() => standing_of(branch, steps))
    var missing = request.compute(() => repairs.missing(standing, fixes, withdrawals))
    withdrawn = request.compute(() => repairs.withdrawn(standing, fixes, withdrawals, missing))
    candidates = load_candidates(edit tx, missing + withdrawn.keys())

    // A report needs most memory as it's explained, so nothing from this step is kept but the list.
    missing = request.compute(() => {
      repairs.urgent_first(missing, advice.urgent_changes(candidates), standing, fixes)
    })

    request.compute(() => advice.explain(name, missing, withdrawn, standing, fixes, candidates))
  })
}

data Summary is Json { name: Text, keeper: Int, missing_count: Int }

// A page is short, since it searches the whole history of each branch on it.
fn list_branches(
  user: SignedIn<Text>,
  request: Request,
  paging: owned.Wanted<10>,
) -> Page<Summary> {
  in_snapshot(user, tx => {
    page = tx.page<Branch>(access.branches(), "name", paging.page())

    // Branches adopt mostly the same changes, so one search serves them all.
    ids = page.items.map(branch => branch.id.value)
    fixes = load_fixes(edit tx, load_causes(edit tx, ids))
    withdrawals = load_withdrawals(edit tx, request, fixes)
    steps = load_steps(edit tx, ids, fixes)
    var items = List<Summary>()
    for branch in page.items {
      missing_count = request.compute(() => {
        // A long history has most of its repairs already. Those only bear on the order of a list.
        standing = standing_of(branch.id.value, steps)
        repairs.missing(standing, fixes.filter(fix => standing.lacks(fix.repair)), withdrawals).size
      })

      items.push(Summary { name: branch.name, keeper: branch.keeper, missing_count })
    }

    Page { items, next: page.next }
  })
}

data Affected is Json { branches: List<Report> }

// Reports on every branch, as if the only bugs were those of this patch and of its chain of
// repairs.
fn show_affected(user: SignedIn<Text>, request: Request, id: PatchId) -> Affected {
  in_snapshot(user, tx => {
    fixes = load_fixes(edit tx, [patches.find(edit tx, id).change])
    withdrawals = load_withdrawals(edit tx, request, fixes)
    candidates = load_candidates(edit tx, fixes.map(fix => fix.repair))
    steps = load_steps_near(edit tx, fixes)
    Affected {
      branches: request.compute(() => report_on_flagged(steps, fixes, withdrawals, candidates)),
    }
  })
}

fn report_on_flagged(
  steps: [BranchStep],
  fixes: [Fix],
  withdrawals: Withdrawals,
  candidates: [Candidate],
) -> List<Report> {
  urgent = advice.urgent_changes(candidates)
  steps.group_by(found => found.branch).filter_map((branch, history) => {
    standing = Standing.after(history.map(found => found.step))
    missing = repairs.missing(standing, fixes, withdrawals)
    if missing.is_empty() { return none }
    withdrawn = repairs.withdrawn(standing, fixes, withdrawals, missing)
    ordered = repairs.urgent_first(missing, urgent, standing, fixes)
    advice.explain(branch, ordered, withdrawn, standing, fixes, candidates)
  })
}
