// Contributors send their git logs, and each commit becomes a patch.
import json { Json }
import server/db { Tx }
import server/http { MaybeStaff }
import server/verbs { Verbs }
import ./messages
import ./names { CommitId }
import ./patches

pub fn add_routes(edit router: http.Router<Text>) {
  router.with(http.Options { max_body: 8 << 20 }, group => {
    group.change("POST /commits", add_commits)
  })
}

data Commit is Json { id: CommitId, message: Text }
type Commits = List<Commit> where 1 <= it.size <= 1000

// The commits are oldest first.
data Log is Json { commits: Commits }
data Imported is Json { recorded: Int }

fn add_commits(user: MaybeStaff<Text>, edit tx: Tx, log: Log) -> Imported {
  var subjects = Map<Text, Text>()
  for commit in log.commits {
    _ = subjects.get_or_insert(commit.id, messages.subject_of(commit.message) else commit.id)
  }

  recorded = patches.add_new(edit tx, user, subjects)
  Imported { recorded: recorded.size }
}
