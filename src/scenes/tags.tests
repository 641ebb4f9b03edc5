// How the tags in commits become links, or wait to.
import tasks
import ../helpers {
  Commit, add_member, admin, all_links, apply, commit, counts, history_of, link_path, mainline_log,
  missing_from, patch_of, post_commits, post_patch, record, report, spelled, tags_at, unlinked,
  with_branches,
}
import ../main { with_server }

with main

// ## Tags

fn log_with_follow_up() -> List<Commit> { mainline_log() + [commit("c", ["Fixes: b*12"])] }
fn backport() -> Commit { commit("1", ["[ Upstream commit a*40 ]"]) }

test "a log's tags become links, and tell a branch what it lacks" {
  with_branches("x", ann => {
    expect post_commits(ann, log_with_follow_up()).body
      == `{"recorded":3,"applied":0,"unlinked":[]}`
    expect counts(post_commits(ann, [backport()], "old")) == "1 recorded, 1 applied"
    expect missing_from("old") == spelled("b*40 c*40")
    expect counts(post_commits(ann, [backport()], "old")) == "0 recorded, 0 applied"
    expect history_of("old") == spelled("1*40") and unlinked() == ""
  })
}

test "a tag that contradicts the records is listed with its reason, and refuses nothing" {
  with_server(() => {
    lines = ["Fixes: a*12", "Fixes: 3*12", "commit a*40 upstream.", "commit b*40 upstream."]
    expected = spelled(
      "3*40 copies b*40 two_changes, 3*40 fixes a*12 fixes_itself, 3*40 fixes 3*12 circular"
    )

    for _ in 0..2 {
      reply = post_commits(admin(), [commit("a"), commit("b"), commit("3", lines)])
      expect reply.status() == 200 and tags_at(reply, "unlinked") == expected
      expect all_links() == "3 copies a" and unlinked() == expected
    }

    expect post_commits(admin(), [commit("e", ["Fixes: F*7"])]).json_at("unlinked")
      == spelled(`[{"patch":"e*40","kind":"fixes","hash":"f*7","why":"waiting"}]`)
    next = admin().get("/unlinked?limit=3").text_at("next")
    expect tags_at(admin().get("/unlinked?after={next}"), "items")
      == spelled("e*40 fixes f*7 waiting")
  })
}

test "only a line that begins with a tag is read, and a recorded patch's tags are read too" {
  with_server(() => {
    if each(false, true) { record(admin(), spelled("4*40")) }
    message = spelled(
      "Fixes: a*12\n\n  Fixes: b*12\nFixes: c*6\nFixes: c*12z\nsee commit c*40 upstream\nFIXES:  D*7"
    )

    log = ["a", "b", "c", "d"].map(digit => commit(digit)) + [Commit { ..commit("4"), message }]
    expect post_commits(admin(), log).status() == 200
    expect all_links() == "4 fixes d" and unlinked() == ""
  })
}

test "a hash only fits an id of 40 lower-case hex digits" {
  with_server(() => {
    record(admin(), spelled("a*12, a*41, a*38.1, a*39z, A*40"))
    record(admin(), spelled("b*40 fixes a*12, b*40 fixes a*39z"))
    reply = post_commits(admin(), [commit("b", ["Fixes: a*12"])])
    expect tags_at(reply, "unlinked") == spelled("b*40 fixes a*12 waiting")
  })
}

test "sending a commit again retries its unlinked tags, but brings back no retracted link" {
  with_server(() => {
    log = log_with_follow_up() + [commit("3", ["commit a*40 upstream.", "commit b*40 upstream."])]
    _ = post_commits(admin(), log)
    for sentence in ["c*40 fixes b*40", "3*40 copies a*40"] {
      expect admin().delete(link_path(spelled(sentence))).status() == 204
    }

    expect unlinked() == spelled("3*40 copies b*40 two_changes")
    expect tags_at(post_commits(admin(), log[2..]), "unlinked") == ""
    expect all_links() == "3 copies b, b fixes a" and unlinked() == ""
  })
}

test "a hash of another length makes a retracted link again, in the name of its own sender" {
  with_server(() => {
    (ann, bo) = (add_member("ann"), add_member("bo"))
    (b, link) = (commit("b", ["Fixes: a*12"]), link_path(spelled("b*40 fixes a*40")))
    _ = post_commits(ann, [commit("a"), b])
    expect ann.delete(link).status() == 204
    expect post_commits(ann, [b]).status() == 200 and all_links() == ""

    _ = post_commits(bo, [commit("b", ["Fixes: a*13"])])
    expect all_links() == "b fixes a"
    expect ann.delete(link).status() == 403 and bo.delete(link).status() == 204
  })
}

test "a call has at most 5,000 tags, and one that a commit repeats counts once" {
  set_time_limit(2m)
  with_server(() => {
    lines = List.filled_by(2500, at => "Fixes: {at.zero_pad(12)}")
    log = ["a", "b", "b"].map(digit => commit(digit, [lines.join("\n")]))
    expect post_commits(admin(), log + [commit("c", ["Fixes: a*12"])]).status() == 400
    expect patch_of("a").status() == 404
    expect post_commits(admin(), log).int_at("unlinked.size") == 5000
  })
}

// ## Tags that wait

test "a tag is linked once its patch is recorded, in the name of whoever first sent it" {
  with_branches("x", ann => {
    (bo, log) = (add_member("bo"), log_with_follow_up())
    _ = post_commits(ann, [backport()], "old")
    for client in [ann, bo] {
      for at in [2, 1] { expect post_commits(client, [log[at]]).status() == 200 }
    }

    expect unlinked() == spelled("1*40 copies a*40 waiting, b*40 fixes a*12 waiting")
    expect missing_from("old") == ""
    record(bo, spelled("a*40"))
    expect unlinked() == "" and missing_from("old") == spelled("b*40 c*40")
    expect bo.delete(link_path(spelled("b*40 fixes a*40"))).status() == 403
    expect ann.delete(link_path(spelled("b*40 fixes a*40"))).status() == 204
  })
}

test "a waiting tag gives way to a new patch's own links, and comes before its tags" {
  with_server(() => {
    _ = post_commits(admin(), [commit("b", ["Fixes: a*12"]), commit("d", ["Fixes: c*12"])])
    body = spelled(`{"id":"a*40","subject":"S","fixes":["b*40"]}`)
    expect admin().post("/patches", body).status() == 201
    reply = post_commits(admin(), [commit("c", ["Fixes: d*12"])])
    expect tags_at(reply, "unlinked") == spelled("c*40 fixes d*12 circular")
    expect unlinked() == spelled("b*40 fixes a*12 circular, c*40 fixes d*12 circular")
    expect all_links() == "a fixes b, d fixes c"
  })
}

test "a hash that two patches fit is ambiguous, unless it was linked before the second came" {
  (e, d) = (commit("e", ["Fixes: d*12"]), commit("d"))
  twin = Commit { ..d, id: spelled("d*39") + "0" }
  (split, expected) = each((3, ""), (1, ""), (2, "e fixes d"))
  with_server(() => {
    log = [e, d, twin]
    _ = post_commits(admin(), log[..split])
    _ = post_commits(admin(), log)
    expect all_links() == expected
    expect unlinked() == if expected == "" { spelled("e*40 fixes d*12 ambiguous") } else { "" }
  })
}

test "a tag and its patch that are sent at once are linked" {
  by_hand = each(false, true)
  with_server(() => {
    (ann, bo) = (add_member("ann"), add_member("bo"))
    statuses = simulate(only: [], () => tasks.map_index(2, i => {
      if i == 0 {
        return post_commits(ann, [commit("b", ["Fixes: a*12"])]).status()
      }

      if by_hand {
        post_patch(bo, spelled("a*40")).status()
      } else {
        post_commits(bo, [commit("a")]).status()
      }
    }))

    expect statuses == [200, if by_hand { 201 } else { 200 }]
    expect all_links() == "b fixes a" and unlinked() == ""
  })
}

test "a tag leaves the list for good once its link is made by hand" {
  with_server(() => {
    log = [
      commit("e", ["Fixes: d*12"]),
      commit("d"),
      Commit { id: spelled("d*39") + "0", message: "" },
    ]
    _ = post_commits(admin(), log)
    record(admin(), spelled("x, e*40 fixes x, e*40 undoes d*40"))
    expect unlinked() == spelled("e*40 fixes d*12 ambiguous")
    record(admin(), spelled("e*40 fixes d*40"))
    expect unlinked() == ""

    expect admin().delete(link_path(spelled("e*40 fixes d*40"))).status() == 204
    expect tags_at(post_commits(admin(), log), "unlinked") == "" and unlinked() == ""
  })
}

// Of these, "2 undoes 1" disagrees with "2 copies b" until both 1 and b lead to a.
fn reverted_commits() -> List<Commit> {
  [
    commit("a"),
    commit("1", ["commit a*40 upstream."]),
    commit("b", ["This reverts commit a*40.", "Fixes: a*12"]),
    commit("2", ["commit b*40 upstream.", "This reverts commit 1*40."]),
  ]
}

test "a revert and its backport get all of their links, in whatever order they're sent" {
  set_time_limit(5m)
  order = [each(0..4), each(0..3), each(0..2), 0]
  with_branches("x", ann => {
    var left = reverted_commits()
    for at in order { expect post_commits(ann, [left.remove(at)]).status() == 200 }
    expect all_links() == "1 copies a, 2 copies b, 2 undoes 1, b fixes a, b undoes a"
    expect unlinked() == ""

    _ = apply(ann, "old", spelled("1*40"))
    expect missing_from("old") == spelled("b*40")
    expect report("old").json_at("missing.0.copies") == spelled(`["2*40"]`)
    _ = apply(ann, "old", spelled("2*40"))
    expect missing_from("old") == ""
  })
}

test "a link that's made by hand can make a tag agree" {
  with_server(() => {
    var log = reverted_commits()
    log[1] = commit("1")
    _ = post_commits(admin(), log)
    expect unlinked() == spelled("2*40 undoes 1*40 two_changes")
    record(admin(), spelled("1*40 copies a*40"))
    expect unlinked() == "" and all_links().contains("2 undoes 1")
  })
}
