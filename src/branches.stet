// Maintenance branches, and who keeps each.
import error
import json { Json }
import sql { Row }
import server/db { Tx }
import server/http { Created, MaybeStaff, SignedIn }
import server/row_ids { Id }
import server/verbs { Verbs }
import ./access { Branches }
import ./names { BranchName }

pub fn add_routes(edit router: http.Router<Text>) {
  router.change("POST /branches", add_branch)
  router.query("GET /branches/:name", show_branch)
  router.change("PUT /branches/:name/keeper", hand_over)
  router.change("DELETE /branches/:name", delete_branch)
}

pub data Branch is Json, Row { id: Id<Branches>, name: Text, keeper: Int }

// Fails with 404 if there's no such branch.
pub fn find(edit tx: Tx, name: Str) -> Branch {
  error.found(tx.one<Branch>("select * from {access.branches()} where name = {name}"))
}

// The same, but it fails with 403 unless the user may change the branch. It locks the branch, so
// writes to one branch or its history take turns.
pub fn find_kept(edit tx: Tx, user: MaybeStaff<Text>, name: Str) -> Branch {
  tx.find_for_update<Branch>(access.kept_branches(user), find(edit tx, name).id) else {
    _ = find(edit tx, name)  // It may have been deleted during the wait.
    fail error.forbidden("Only a branch's keeper, or staff, can change it.")
  }
}

data NewBranch is Json { name: BranchName }

fn add_branch(user: MaybeStaff<Text>, edit tx: Tx, new: NewBranch) -> Created<Branch> {
  added = tx.execute_one<Branch>("""
    insert into {access.kept_branches(user)} (name, keeper)
    values ({new.name}, {access.account_id(user.caller)})
    on conflict (name) do nothing returning *
    """)
    else fail error.conflict("That name is taken.", code: "branch_exists")

  Created(added)
}

fn show_branch(_: SignedIn<Text>, edit tx: Tx, name: BranchName) -> Branch { find(edit tx, name) }

data NewKeeper is Json { account: Int }

// If there's no such account, the foreign key refuses it with 409.
fn hand_over(user: MaybeStaff<Text>, edit tx: Tx, name: BranchName, new: NewKeeper) {
  id = find_kept(edit tx, user, name).id
  tx.must_change("update {access.kept_branches(user)} set keeper = {new.account} where id = {id}")
}

fn delete_branch(user: MaybeStaff<Text>, edit tx: Tx, name: BranchName) {
  tx.delete(access.kept_branches(user), find_kept(edit tx, user, name))
}
