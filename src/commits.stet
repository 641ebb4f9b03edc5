// Contributors send their git logs, and each commit becomes a patch with the links that it names.
import error
import json { Json }
import server/db { Tx }
import server/http { MaybeStaff }
import server/verbs { Verbs }
import ./applied
import ./branches
import ./database
import ./messages
import ./names { BranchName, CommitId }
import ./patches
import ./tags { Sent, Unlinked }

pub fn add_routes(edit router: http.Router<Text>) {
  router.with(http.Options { ..tags.limits, max_body: 8 << 20 }, group => {
    group.change("POST /commits", add_commits)
  })
}

const max_tags = 5000

data Commit is Json { id: CommitId, message: Text }
type Commits = List<Commit> where 1 <= it.size <= 1000

// The commits are oldest first.
data Log is Json { commits: Commits, branch: BranchName? = none }
data Imported is Json { recorded: Int, applied: Int, unlinked: List<Unlinked> }

fn add_commits(user: MaybeStaff<Text>, edit tx: Tx, log: Log) -> Imported {
  var subjects = Map<Text, Text>(), sent = Set<Sent>()
  for commit in log.commits {
    _ = subjects.get_or_insert(commit.id, messages.subject_of(commit.message) else commit.id)
    for tag in messages.tags_in(commit.message) { sent.add(Sent { patch: commit.id, tag }) }
    if sent.size > max_tags {
      fail error.with_field(error.bad_request("A call has at most {max_tags} tags."), "commits")
    }
  }

  ids = subjects.keys()
  database.prefer_indexes(edit tx)
  branch = log.branch.map(name => find_branch(edit tx, user, name))
  recorded = patches.add_new(edit tx, user, subjects)
  entries = if branch is some(id) { applied.add_new(edit tx, user, id, ids) } else { 0 }
  tags.try_waiting(edit tx, recorded)
  tags.add(edit tx, user, ids, sent.into_list())
  Imported { recorded: recorded.size, applied: entries, unlinked: tags.unlinked_of(edit tx, ids) }
}

// The name comes from the body, so an unknown one isn't a 404.
fn find_branch(edit tx: Tx, user: MaybeStaff<Text>, name: Str) -> Int {
  branch = branches.find_kept(edit tx, user, name) catch error.Error { status: 404, .. } {
    fail error.with_field(
      error.new(422, "There's no such branch.", code: "unknown_branch"),
      "branch",
    )
  }

  branch.id.value
}
