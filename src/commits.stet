// Contributors send their git logs, and each commit becomes a patch with the links that it names.
import error
import json { Json }
import server/db { Tx }
import server/http { MaybeStaff, Request }
import server/repeats
import server/slots
import server/verbs { Verbs }
import ./branches
import ./log_order
import ./messages
import ./names { BranchName, CommitId }
import ./patches
import ./record_writes
import ./tags { Sent, Unlinked }

pub fn add_routes(edit router: http.Router<Text>) {
  router.with(http.Options { ..record_writes.limits, max_body: 8 << 20 }, group => {
    group.write("POST /commits", add_commits)
  })
}

const max_tags = 5000

data Commit is Json { id: CommitId, message: Text }
type Commits = List<Commit> where 1 <= it.size <= 1000

// The commits are oldest first.
data Log is Json { commits: Commits, branch: BranchName? = none }
data Imported is Json { recorded: Int, applied: Int, unlinked: List<Unlinked> }

// Imports queue before they begin their transactions, which a `change` route can't do. So only one
// on each server holds a connection, or is ahead of another write.
fn add_commits(user: MaybeStaff<Text>, request: Request, log: Log) -> Imported {
  contents = log.contents()
  key = request.header("idempotency-key").map(text => {
    repeats.key(request, whose: user.caller.id, text, compared: log)
  })

  outcome = slots.run_when_free("imports", () => 1, record_writes.time_limit, () => {
    db.transaction(tx => tx.once(key, same => save(edit same, user, contents, log.branch)))
  }) else fail error.new(504, "The import ran out of time before its turn came.")

  match take outcome {
    :first(imported) | :repeat(imported) => imported
    :different => fail error.conflict("That key was for another request.", code: "key_reused")
    :running => fail repeats.still_running()
  }
}

// Each commit and each tag is in here once, in the order that it first came.
data Contents { subjects: Map<Text, Text>, tags: List<Sent> }

fn Log.contents(self) -> Contents {
  var subjects = Map<Text, Text>(), sent = Set<Sent>()
  for commit in @commits {
    _ = subjects.get_or_insert(commit.id, messages.subject_of(commit.message) else commit.id)
    for tag in messages.tags_in(commit.message) {
      sent.add(Sent { patch: commit.id, tag })
      if sent.size > max_tags {
        fail error.with_field(error.bad_request("A call has at most {max_tags} tags."), "commits")
      }
    }
  }

  Contents { subjects, tags: sent.into_list() }
}

fn save(
  edit tx: Tx,
  user: MaybeStaff<Text>,
  contents: Contents,
  branch_name: BranchName?,
) -> Imported {
  record_writes.begin(edit tx)
  ids = contents.subjects.keys()
  branch = branch_name.map(name => find_branch(edit tx, user, name))
  recorded = patches.add_new(edit tx, user, contents.subjects)
  entries = if branch is some(id) { log_order.follow_log(edit tx, user, id, ids) } else { 0 }
  tags.try_waiting(edit tx, recorded)
  tags.add(edit tx, user, ids, contents.tags)
  Imported { recorded: recorded.size, applied: entries, unlinked: tags.unlinked_of(edit tx, ids) }
}

// The name comes from the body, so an unknown one isn't a 404.
fn find_branch(edit tx: Tx, user: MaybeStaff<Text>, name: Str) -> Int {
  branch = branches.find_kept(edit tx, user, name) catch error.Error { status: 404, .. } {
    fail error.with_field(
      error.new(422, "There's no such branch.", code: "unknown_branch"),
      "branch",
    )
  }

  branch.id.value
}
