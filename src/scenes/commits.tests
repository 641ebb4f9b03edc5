// What an import records, and which calls it refuses.
import tasks
import server/scenarios { anonymous, kill, start }
import ../helpers {
  Commit, add_member, admin, apply, commit, counts, history_of, patch_of, post_commits, record,
  refusal, spelled, texts_of, with_branches,
}
import ../main { with_server }

with main

test "each new commit becomes a patch, in order, and a recorded one keeps its subject" {
  with_server(() => {
    ann = add_member("ann")
    record(ann, spelled("b*40"))
    (b, c) = (commit("b"), commit("c"))
    log = [c, b, Commit { ..commit("5"), message: "" }, Commit { ..c, message: "Again" }]
    expect post_commits(ann, log).int_at("recorded") == 2
    expect post_commits(ann, log).int_at("recorded") == 0
    expect texts_of("select subject from patch order by number")
      == [spelled("About b*40"), "About c", spelled("5*40")]
  })
}

test "a call with a bad id, or with too few or too many commits, records nothing" {
  with_server(() => {
    for id in ["7*12", "A*40", "7*41"] {
      log = [commit("6"), Commit { id: spelled(id), message: "S" }]
      expect post_commits(admin(), log).status() == 400
    }

    for size in [0, 1001] {
      expect post_commits(admin(), List.filled(size, commit("6"))).status() == 400
    }

    expect post_commits(anonymous(), [commit("6")]).status() == 401
    expect patch_of("6").status() == 404
    expect post_commits(admin(), List.filled(1000, commit("6"))).int_at("recorded") == 1
  })
}

test "a branch gets the commits that its history doesn't list, once each and in order" {
  with_branches(spelled("a*40, b*40"), ann => {
    _ = apply(ann, "old", spelled("b*40"))
    log = ["c", "b", "a", "c"].map(digit => commit(digit))
    expect counts(post_commits(ann, log, "old")) == "1 recorded, 2 applied"
    expect counts(post_commits(ann, log, "old")) == "0 recorded, 0 applied"
    expect history_of("old") == spelled("c*40 b*40 a*40") and history_of("new") == ""
    expect counts(post_commits(admin(), log, "new")) == "0 recorded, 3 applied"
  })
}

test "commits for an unknown branch, or for someone else's, aren't recorded" {
  with_branches("a", ann => {
    expect post_commits(add_member("bo"), [commit("8")], "old").status() == 403
    reply = post_commits(ann, [commit("8")], "typo")
    expect refusal(reply) == "422 unknown_branch" and reply.text_at("field") == "branch"
    expect patch_of("8").status() == 404 and history_of("old") == ""
  })
}

test "a log that's sent twice at once is recorded and applied once" {
  with_branches("a", ann => {
    (clients, log) = ([ann, admin()], [commit("1"), commit("2")])
    answers = simulate(only: [], () => {
      tasks.map_index(2, i => counts(post_commits(clients[i], log, "old")))
    })

    expect answers.sorted() == ["0 recorded, 0 applied", "2 recorded, 2 applied"]
    expect history_of("old") == spelled("1*40 2*40")
  })
}

test "a log that's sent again under its key gets the reply that was lost" {
  with_branches("a", ann => {
    (retrying, log) = (ann.with_header("idempotency-key", "k"), [commit("b", ["Fixes: a*12"])])
    _ = simulate(only: [:lost_reply], () => post_commits(retrying, log, "old"))
    kill()
    start([])
    reply = post_commits(retrying, log, "old")
    expect counts(reply) == "1 recorded, 1 applied" and reply.int_at("unlinked.size") == 1
    expect refusal(post_commits(retrying, log, "new")) == "409 key_reused"
    expect counts(post_commits(admin().with_header("idempotency-key", "k"), log, "new"))
      == "0 recorded, 1 applied"
  })
}
