// Importing a stable branch's reverts, and its backports of mainline's.
import ../helpers {
  Commit, admin, all_links, commit, counts, link_path, mainline_log, missing_from, post_commits,
  report, spelled, unlinked, with_branches,
}
import ../main { with_server }

with main

// Its backport 1 of a, and the revert 2 of that.
fn stable_log() -> List<Commit> {
  [
    commit("1", ["commit a*40 upstream."]),
    commit("2", ["This reverts commit 1*40 which is", "commit a*40 upstream."]),
  ]
}

test "a branch that reverted its backport isn't flagged for it" {
  with_branches("x", ann => {
    _ = post_commits(ann, mainline_log())
    reply = post_commits(ann, stable_log(), "old")
    expect missing_from("old") == ""
    expect reply.body == `{"recorded":2,"applied":2,"unlinked":[]}`
    expect all_links() == "1 copies a, 2 undoes 1, b fixes a"
  })
}

test "a branch that reverted a repair lacks it, and the revert isn't offered as a copy" {
  with_branches("x", ann => {
    _ = post_commits(ann, mainline_log())
    log = [
      commit("1", ["commit a*40 upstream."]),
      commit("3", ["[ Upstream commit b*40 ]"]),
      commit("4", ["This reverts commit 3*40 which is", "commit b*40 upstream."]),
    ]

    _ = post_commits(ann, log, "old")
    expect missing_from("old") == spelled("b*40") and unlinked() == ""
    reply = report("old")
    expect reply.json_at("missing.0.copies") == spelled(`["3*40"]`)
    expect reply.json_at("missing.0.undone_by") == spelled(`["4*40"]`)
    expect reply.text_at("missing.0.undone_here_by") == spelled("4*40")
  })
}

test "a stable revert only undoes its backport, in whatever order they're sent" {
  set_time_limit(5m)
  order = [each(0..4), each(0..3), each(0..2), 0]
  with_server(() => {
    var left = mainline_log() + stable_log()
    for at in order {
      expect post_commits(admin(), [left.remove(at)]).status() == 200
    }

    expect all_links() == "1 copies a, 2 undoes 1, b fixes a" and unlinked() == ""
  })
}

test "a stable revert may name the original further down, and may be a fix" {
  lines = [
    `This reverts commit 1*12 ("net: fix`,
    `a leak"), which was`,
    "COMMIT  a*12 upstream.",
    "Fixes: b*12",
  ]

  with_server(() => {
    revert = commit("2", [lines.join("\r\n") + "\r\n"])
    _ = post_commits(admin(), mainline_log() + [stable_log()[0], revert])
    expect all_links() == "1 copies a, 2 fixes b, 2 undoes 1, b fixes a" and unlinked() == ""
  })
}

test "a backport of a mainline revert is a copy of that revert" {
  reverts: Str = "This reverts commit a*40."
  with_server(() => {
    log = [
      commit("a"),
      commit("c", [reverts]),
      commit("5", ["commit c*40 upstream.", reverts]),
      commit("6", [reverts, "  ", "commit c*40 upstream."]),
      commit("7", [reverts, "(cherry picked from commit c*40)"]),
    ]

    _ = post_commits(admin(), log)
    expect unlinked() == ""
    expect all_links()
      == "5 copies c, 5 undoes a, 6 copies c, 6 undoes a, 7 copies c, 7 undoes a, c undoes a"
  })
}

test "a stable revert waits for its backport, and isn't linked to the original meanwhile" {
  with_server(() => {
    log = stable_log()
    _ = post_commits(admin(), [commit("a"), log[1]])
    expect all_links() == "" and unlinked() == spelled("2*40 undoes 1*40 waiting")
    _ = post_commits(admin(), [log[0]])
    expect all_links() == "1 copies a, 2 undoes 1" and unlinked() == ""
  })
}

// With this blank line, the revert stores the two tags that earlier builds read without one.
fn misread_log() -> List<Commit> {
  [stable_log()[0], commit("2", ["This reverts commit 1*40 which is", "", "commit a*40 upstream."])]
}

test "a revert that was imported as a copy is mended by retracting that, and sending it again" {
  with_branches("x", ann => {
    _ = post_commits(ann, mainline_log())
    for log in [misread_log(), stable_log()] {
      _ = post_commits(ann, log, "old")
      expect all_links() == "1 copies a, 2 copies a, b fixes a"
      expect unlinked() == spelled("2*40 undoes 1*40 two_changes")
    }

    expect ann.delete(link_path(spelled("2*40 copies a*40"))).status() == 204
    expect counts(post_commits(ann, stable_log()[1..], "old")) == "0 recorded, 0 applied"
    expect all_links() == "1 copies a, 2 undoes 1, b fixes a" and unlinked() == ""
    expect missing_from("old") == ""
  })
}

test "a revert's stored `copies` tag stays listed, though its line is no longer a tag" {
  with_branches("x", ann => {
    for log in [misread_log(), stable_log()] { _ = post_commits(ann, log, "old") }
    expect unlinked() == spelled("1*40 copies a*40 waiting, 2*40 copies a*40 waiting")
    _ = post_commits(ann, mainline_log())
    _ = post_commits(ann, stable_log(), "old")
    expect unlinked() == spelled("2*40 copies a*40 two_changes")
    expect all_links() == "1 copies a, 2 undoes 1, b fixes a" and missing_from("old") == ""
  })
}
