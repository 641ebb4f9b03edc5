// These tests run the real server beside an empty database, on a simulated network and clock.
import json
import random
import tasks
import server/scenarios { Reply, TestClient, anonymous, kill, start }
import ./drawn { patch_count }
import ./helpers {
  Affected, Commit, add_member, admin, all_links, apply, commit, counts, history_of, link_path,
  mark, missing_count, missing_from, patch_of, post_commits, post_patch, record, refusal, report,
  spelled, tags_at, texts_of, unlinked, unmark, with_branches,
}
import ./main
import ./model { Model, Write }
import ./tag_model { Importer }
import ./trees

with main

// ## Commits

test "each new commit becomes a patch, in order, and a recorded one keeps its subject" {
  with_server(() => {
    ann = add_member("ann")
    record(ann, spelled("b*40"))
    (b, c) = (commit("b"), commit("c"))
    log = [c, b, Commit { ..commit("5"), message: "" }, Commit { ..c, message: "Again" }]
    expect post_commits(ann, log).int_at("recorded") == 2
    expect post_commits(ann, log).int_at("recorded") == 0
    expect texts_of("select subject from patch order by number")
      == [spelled("About b*40"), "About c", spelled("5*40")]
  })
}

test "a call with a bad id, or with too few or too many commits, records nothing" {
  with_server(() => {
    for id in ["7*12", "A*40", "7*41"] {
      log = [commit("6"), Commit { id: spelled(id), message: "S" }]
      expect post_commits(admin(), log).status() == 400
    }

    for size in [0, 1001] {
      expect post_commits(admin(), List.filled(size, commit("6"))).status() == 400
    }

    expect post_commits(anonymous(), [commit("6")]).status() == 401
    expect patch_of("6").status() == 404
    expect post_commits(admin(), List.filled(1000, commit("6"))).int_at("recorded") == 1
  })
}

test "a branch gets the commits that its history doesn't list, once each and in order" {
  with_branches(spelled("a*40, b*40"), ann => {
    _ = apply(ann, "old", spelled("b*40"))
    log = ["c", "b", "a", "c"].map(digit => commit(digit))
    expect counts(post_commits(ann, log, "old")) == "1 recorded, 2 applied"
    expect counts(post_commits(ann, log, "old")) == "0 recorded, 0 applied"
    expect history_of("old") == spelled("c*40 b*40 a*40") and history_of("new") == ""
    expect counts(post_commits(admin(), log, "new")) == "0 recorded, 3 applied"
  })
}

test "commits for an unknown branch, or for someone else's, aren't recorded" {
  with_branches("a", ann => {
    expect post_commits(add_member("bo"), [commit("8")], "old").status() == 403
    reply = post_commits(ann, [commit("8")], "typo")
    expect refusal(reply) == "422 unknown_branch" and reply.text_at("field") == "branch"
    expect patch_of("8").status() == 404 and history_of("old") == ""
  })
}

test "a log that's sent twice at once is recorded and applied once" {
  with_branches("a", ann => {
    (clients, log) = ([ann, admin()], [commit("1"), commit("2")])
    answers = simulate(only: [], () => {
      tasks.map_index(2, i => counts(post_commits(clients[i], log, "old")))
    })

    expect answers.sorted() == ["0 recorded, 0 applied", "2 recorded, 2 applied"]
    expect history_of("old") == spelled("1*40 2*40")
  })
}

test "a log that's sent again under its key gets the reply that was lost" {
  with_branches("a", ann => {
    (retrying, log) = (ann.with_header("idempotency-key", "k"), [commit("b", ["Fixes: a*12"])])
    _ = simulate(only: [:lost_reply], () => post_commits(retrying, log, "old"))
    kill()
    start([])
    reply = post_commits(retrying, log, "old")
    expect counts(reply) == "1 recorded, 1 applied" and reply.int_at("unlinked.size") == 1
    expect refusal(post_commits(retrying, log, "new")) == "409 key_reused"
    expect counts(post_commits(admin().with_header("idempotency-key", "k"), log, "new"))
      == "0 recorded, 1 applied"
  })
}

// ## Tags

fn leak_commits() -> List<Commit> {
  [commit("a"), commit("b", [`Fixes: a*12 ("net: fix a leak")`]), commit("c", ["Fixes: b*12"])]
}

fn backport() -> Commit { commit("1", ["[ Upstream commit a*40 ]"]) }

test "a log's tags become links, and tell a branch what it lacks" {
  with_branches("x", ann => {
    expect post_commits(ann, leak_commits()).body == `{"recorded":3,"applied":0,"unlinked":[]}`
    expect counts(post_commits(ann, [backport()], "old")) == "1 recorded, 1 applied"
    expect missing_from("old") == spelled("b*40 c*40")
    expect counts(post_commits(ann, [backport()], "old")) == "0 recorded, 0 applied"
    expect history_of("old") == spelled("1*40") and unlinked() == ""
  })
}

test "a tag that contradicts the records is listed with its reason, and refuses nothing" {
  with_server(() => {
    lines = ["Fixes: a*12", "Fixes: 3*12", "commit a*40 upstream.", "commit b*40 upstream."]
    expected = spelled(
      "3*40 copies b*40 two_changes, 3*40 fixes a*12 fixes_itself, 3*40 fixes 3*12 circular"
    )

    for _ in 0..2 {
      reply = post_commits(admin(), [commit("a"), commit("b"), commit("3", lines)])
      expect reply.status() == 200 and tags_at(reply, "unlinked") == expected
      expect all_links() == "3 copies a" and unlinked() == expected
    }

    expect post_commits(admin(), [commit("e", ["Fixes: F*7"])]).json_at("unlinked")
      == spelled(`[{"patch":"e*40","kind":"fixes","hash":"f*7","why":"waiting"}]`)
    next = admin().get("/unlinked?limit=3").text_at("next")
    expect tags_at(admin().get("/unlinked?after={next}"), "items")
      == spelled("e*40 fixes f*7 waiting")
  })
}

test "only a line that begins with a tag is read, and a recorded patch's tags are read too" {
  with_server(() => {
    if each(false, true) { record(admin(), spelled("4*40")) }
    message = spelled(
      "Fixes: a*12\n\n  Fixes: b*12\nFixes: c*6\nFixes: c*12z\nsee commit c*40 upstream\nFIXES:  D*7"
    )

    log = ["a", "b", "c", "d"].map(digit => commit(digit)) + [Commit { ..commit("4"), message }]
    expect post_commits(admin(), log).status() == 200
    expect all_links() == "4 fixes d" and unlinked() == ""
  })
}

test "a hash only fits an id of 40 lower-case hex digits" {
  with_server(() => {
    record(admin(), spelled("a*12, a*41, a*38.1, a*39z, A*40"))
    record(admin(), spelled("b*40 fixes a*12, b*40 fixes a*39z"))
    reply = post_commits(admin(), [commit("b", ["Fixes: a*12"])])
    expect tags_at(reply, "unlinked") == spelled("b*40 fixes a*12 waiting")
  })
}

test "sending a commit again retries its unlinked tags, but brings back no retracted link" {
  with_server(() => {
    log = leak_commits() + [commit("3", ["commit a*40 upstream.", "commit b*40 upstream."])]
    _ = post_commits(admin(), log)
    for sentence in ["c*40 fixes b*40", "3*40 copies a*40"] {
      expect admin().delete(link_path(spelled(sentence))).status() == 204
    }

    expect unlinked() == spelled("3*40 copies b*40 two_changes")
    expect tags_at(post_commits(admin(), log[2..]), "unlinked") == ""
    expect all_links() == "3 copies b, b fixes a" and unlinked() == ""
  })
}

test "a call has at most 5,000 tags, and one that a commit repeats counts once" {
  set_time_limit(2m)
  with_server(() => {
    lines = List.filled_by(2500, at => "Fixes: {at.zero_pad(12)}")
    log = ["a", "b", "b"].map(digit => commit(digit, [lines.join("\n")]))
    expect post_commits(admin(), log + [commit("c", ["Fixes: a*12"])]).status() == 400
    expect patch_of("a").status() == 404
    expect post_commits(admin(), log).int_at("unlinked.size") == 5000
  })
}

// ## Tags that wait

test "a tag is linked once its patch is recorded, in the name of whoever first sent it" {
  with_branches("x", ann => {
    (bo, log) = (add_member("bo"), leak_commits())
    _ = post_commits(ann, [backport()], "old")
    for client in [ann, bo] {
      for at in [2, 1] { expect post_commits(client, [log[at]]).status() == 200 }
    }

    expect unlinked() == spelled("1*40 copies a*40 waiting, b*40 fixes a*12 waiting")
    expect missing_from("old") == ""
    record(bo, spelled("a*40"))
    expect unlinked() == "" and missing_from("old") == spelled("b*40 c*40")
    expect bo.delete(link_path(spelled("b*40 fixes a*40"))).status() == 403
    expect ann.delete(link_path(spelled("b*40 fixes a*40"))).status() == 204
  })
}

test "a waiting tag gives way to a new patch's own links, and comes before its tags" {
  with_server(() => {
    _ = post_commits(admin(), [commit("b", ["Fixes: a*12"]), commit("d", ["Fixes: c*12"])])
    body = spelled(`{"id":"a*40","subject":"S","fixes":["b*40"]}`)
    expect admin().post("/patches", body).status() == 201
    reply = post_commits(admin(), [commit("c", ["Fixes: d*12"])])
    expect tags_at(reply, "unlinked") == spelled("c*40 fixes d*12 circular")
    expect unlinked() == spelled("b*40 fixes a*12 circular, c*40 fixes d*12 circular")
    expect all_links() == "a fixes b, d fixes c"
  })
}

test "a hash that two patches fit is ambiguous, unless it was linked before the second came" {
  (e, d) = (commit("e", ["Fixes: d*12"]), commit("d"))
  twin = Commit { ..d, id: spelled("d*39") + "0" }
  (split, expected) = each((3, ""), (1, ""), (2, "e fixes d"))
  with_server(() => {
    log = [e, d, twin]
    _ = post_commits(admin(), log[..split])
    _ = post_commits(admin(), log)
    expect all_links() == expected
    expect unlinked() == if expected == "" { spelled("e*40 fixes d*12 ambiguous") } else { "" }
  })
}

test "a tag and its patch that are sent at once are linked" {
  by_hand = each(false, true)
  with_server(() => {
    (ann, bo) = (add_member("ann"), add_member("bo"))
    statuses = simulate(only: [], () => tasks.map_index(2, i => {
      if i == 0 {
        return post_commits(ann, [commit("b", ["Fixes: a*12"])]).status()
      }

      if by_hand {
        post_patch(bo, spelled("a*40")).status()
      } else {
        post_commits(bo, [commit("a")]).status()
      }
    }))

    expect statuses == [200, if by_hand { 201 } else { 200 }]
    expect all_links() == "b fixes a" and unlinked() == ""
  })
}

test "a tag leaves the list for good once its link is made by hand" {
  with_server(() => {
    log = [
      commit("e", ["Fixes: d*12"]),
      commit("d"),
      Commit { id: spelled("d*39") + "0", message: "" },
    ]
    _ = post_commits(admin(), log)
    record(admin(), spelled("x, e*40 fixes x, e*40 undoes d*40"))
    expect unlinked() == spelled("e*40 fixes d*12 ambiguous")
    record(admin(), spelled("e*40 fixes d*40"))
    expect unlinked() == ""

    expect admin().delete(link_path(spelled("e*40 fixes d*40"))).status() == 204
    expect tags_at(post_commits(admin(), log), "unlinked") == "" and unlinked() == ""
  })
}

// Of these, "2 undoes 1" disagrees with "2 copies b" until both 1 and b lead to a.
fn reverted_commits() -> List<Commit> {
  [
    commit("a"),
    commit("1", ["commit a*40 upstream."]),
    commit("b", ["This reverts commit a*40.", "Fixes: a*12"]),
    commit("2", ["commit b*40 upstream.", "This reverts commit 1*40."]),
  ]
}

test "a revert and its backport get all of their links, in whatever order they're sent" {
  set_time_limit(5m)
  order = [each(0..4), each(0..3), each(0..2), 0]
  with_branches("x", ann => {
    var left = reverted_commits()
    for at in order { expect post_commits(ann, [left.remove(at)]).status() == 200 }
    expect all_links() == "1 copies a, 2 copies b, 2 undoes 1, b fixes a, b undoes a"
    expect unlinked() == ""

    _ = apply(ann, "old", spelled("1*40"))
    expect missing_from("old") == spelled("b*40")
    expect report("old").json_at("missing.0.copies") == spelled(`["2*40"]`)
    _ = apply(ann, "old", spelled("2*40"))
    expect missing_from("old") == ""
  })
}

test "a link that's made by hand can make a tag agree" {
  with_server(() => {
    var log = reverted_commits()
    log[1] = commit("1")
    _ = post_commits(admin(), log)
    expect unlinked() == spelled("2*40 undoes 1*40 two_changes")
    record(admin(), spelled("1*40 copies a*40"))
    expect unlinked() == "" and all_links().contains("2 undoes 1")
  })
}

// ## A stable branch's reverts

// Its backport 1 of a, and the revert 2 of that.
fn stable_log() -> List<Commit> {
  [
    commit("1", ["commit a*40 upstream."]),
    commit("2", ["This reverts commit 1*40 which is", "commit a*40 upstream."]),
  ]
}

fn mainline_log() -> List<Commit> { [commit("a"), commit("b", ["Fixes: a*12"])] }

test "a branch that reverted its backport isn't flagged for it" {
  with_branches("x", ann => {
    _ = post_commits(ann, mainline_log())
    reply = post_commits(ann, stable_log(), "old")
    expect missing_from("old") == ""
    expect reply.body == `{"recorded":2,"applied":2,"unlinked":[]}`
    expect all_links() == "1 copies a, 2 undoes 1, b fixes a"
  })
}

test "a branch that reverted a repair lacks it, and the revert isn't offered as a copy" {
  with_branches("x", ann => {
    _ = post_commits(ann, mainline_log())
    log = [
      commit("1", ["commit a*40 upstream."]),
      commit("3", ["[ Upstream commit b*40 ]"]),
      commit("4", ["This reverts commit 3*40 which is", "commit b*40 upstream."]),
    ]

    _ = post_commits(ann, log, "old")
    expect missing_from("old") == spelled("b*40") and unlinked() == ""
    reply = report("old")
    expect reply.json_at("missing.0.copies") == spelled(`["3*40"]`)
    expect reply.json_at("missing.0.undone_by") == spelled(`["4*40"]`)
    expect reply.text_at("missing.0.undone_here_by") == spelled("4*40")
  })
}

test "a stable revert only undoes its backport, in whatever order they're sent" {
  set_time_limit(5m)
  order = [each(0..4), each(0..3), each(0..2), 0]
  with_server(() => {
    var left = mainline_log() + stable_log()
    for at in order {
      expect post_commits(admin(), [left.remove(at)]).status() == 200
    }

    expect all_links() == "1 copies a, 2 undoes 1, b fixes a" and unlinked() == ""
  })
}

test "a stable revert may name the original further down, and may be a fix" {
  lines = [
    `This reverts commit 1*12 ("net: fix`,
    `a leak"), which was`,
    "COMMIT  a*12 upstream.",
    "Fixes: b*12",
  ]

  with_server(() => {
    revert = commit("2", [lines.join("\r\n") + "\r\n"])
    _ = post_commits(admin(), mainline_log() + [stable_log()[0], revert])
    expect all_links() == "1 copies a, 2 fixes b, 2 undoes 1, b fixes a" and unlinked() == ""
  })
}

test "a backport of a mainline revert is a copy of that revert" {
  reverts: Str = "This reverts commit a*40."
  with_server(() => {
    log = [
      commit("a"),
      commit("c", [reverts]),
      commit("5", ["commit c*40 upstream.", reverts]),
      commit("6", [reverts, "  ", "commit c*40 upstream."]),
      commit("7", [reverts, "(cherry picked from commit c*40)"]),
    ]

    _ = post_commits(admin(), log)
    expect unlinked() == ""
    expect all_links()
      == "5 copies c, 5 undoes a, 6 copies c, 6 undoes a, 7 copies c, 7 undoes a, c undoes a"
  })
}

test "a stable revert waits for its backport, and isn't linked to the original meanwhile" {
  with_server(() => {
    log = stable_log()
    _ = post_commits(admin(), [commit("a"), log[1]])
    expect all_links() == "" and unlinked() == spelled("2*40 undoes 1*40 waiting")
    _ = post_commits(admin(), [log[0]])
    expect all_links() == "1 copies a, 2 undoes 1" and unlinked() == ""
  })
}

// With this blank line, the revert stores the two tags that earlier builds read without one.
fn misread_log() -> List<Commit> {
  [stable_log()[0], commit("2", ["This reverts commit 1*40 which is", "", "commit a*40 upstream."])]
}

test "a revert that was imported as a copy is mended by retracting that, and sending it again" {
  with_branches("x", ann => {
    _ = post_commits(ann, mainline_log())
    for log in [misread_log(), stable_log()] {
      _ = post_commits(ann, log, "old")
      expect all_links() == "1 copies a, 2 copies a, b fixes a"
      expect unlinked() == spelled("2*40 undoes 1*40 two_changes")
    }

    expect ann.delete(link_path(spelled("2*40 copies a*40"))).status() == 204
    expect counts(post_commits(ann, stable_log()[1..], "old")) == "0 recorded, 0 applied"
    expect all_links() == "1 copies a, 2 undoes 1, b fixes a" and unlinked() == ""
    expect missing_from("old") == ""
  })
}

test "a revert's stored `copies` tag stays listed, though its line is no longer a tag" {
  with_branches("x", ann => {
    for log in [misread_log(), stable_log()] { _ = post_commits(ann, log, "old") }
    expect unlinked() == spelled("1*40 copies a*40 waiting, 2*40 copies a*40 waiting")
    _ = post_commits(ann, mainline_log())
    _ = post_commits(ann, stable_log(), "old")
    expect unlinked() == spelled("2*40 copies a*40 two_changes")
    expect all_links() == "1 copies a, 2 undoes 1, b fixes a" and missing_from("old") == ""
  })
}

// ## The whole server

// Records the numbered patches, and then their links.
fn with_records(records: Model, scene: fn(TestClient)) {
  with_branches(records.patches().map(model.id).join(", "), ann => {
    for link in records.links { expect send(ann, :add(link)) == "204" }
    scene(ann)
  })
}

// Returns the status, with any code of a conflict.
fn send(client: TestClient, write: Write) -> Text {
  reply = match write {
    :add(link) => client.put(link_path(link.sentence()), "")
    :retract(link) => client.delete(link_path(link.sentence()))
    :add_patch(id, links) => {
      var body = json.object().text("id", "{id}").text("subject", "About {id}")
      for link in links {
        if link.kind != :fixes { body = body.text(link.kind.name, "{link.target}") }
      }

      fixes = links.filter(link => link.kind == :fixes).map(link => "{link.target}")
      client.post("/patches", body.put("fixes", fixes).finish())
    }
  }

  answer_of(reply)
}

fn answer_of(reply: Reply) -> Text {
  if reply.status() == 409 { refusal(reply) } else { "{reply.status()}" }
}

// The database has just the model's links, and has the change of each patch right.
fn expect_stored(records: Model) {
  expect texts_of("select concat_ws(' ', patch, kind, target) from link").sorted()
    == records.links.map(link => link.sentence()).sorted()
  expect texts_of("select base || ' ' || (not is_reversal) from patch order by number")
    == records.patches()
      .map(patch => records.effect(patch))
      .map(made => "{made.original} {made.puts_in}")
}

test "a write is refused just when it would spoil the records, and no stored change goes stale" {
  set_time_limit(5m)
  var rng = random.new(each(0..24)), records = copy drawn.first_records
  with_records(drawn.first_records, ann => {
    for write in drawn.careless_writes(edit rng, records, 50) {
      expect send(ann, write) == records.write(write)
      expect_stored(records)
    }
  })
}

// Takes a link as a sentence about numbered patches, such as "1 fixes 0".
fn link_of(sentence: Str) -> model.Link {
  [patch, kind, target] = sentence.words().list() else panic("a link has three words")
  model.Link {
    patch: model.number(patch),
    kind: model.Kind.from_name(kind) else panic("it's a kind of link"),
    target: model.number(target),
  }
}

test "two writes that are sent at once end as if one had come first" {
  set_time_limit(5m)
  (sentences, first, second) = each(
    ("3 copies 1", Write.add(link_of("1 copies 0")), "3 fixes 0"),
    ("2 undoes 0, 3 undoes 1", Write.add(link_of("1 copies 0")), "3 fixes 2"),
    ("3 undoes 2", Write.add(link_of("2 copies 0")), "2 copies 1"),
    ("1 copies 0, 2 copies 0", Write.retract(link_of("1 copies 0")), "2 copies 1"),
    ("1 undoes 0, 3 copies 2", Write.retract(link_of("1 undoes 0")), "2 undoes 1"),
  )

  before = Model { patch_count: 4, links: sentences.split(',').map(link_of) }
  writes = [first, Write.add(link_of(second))]
  with_records(before, ann => {
    clients = [ann, admin()]
    answers = simulate(only: [], () => tasks.map_index(2, i => send(clients[i], writes[i])))

    // Either would be accepted alone, so one that was refused came second.
    var records = copy before
    for i in if answers[0] == "204" { [0, 1] } else { [1, 0] } {
      expect answers[i] == records.write(writes[i])
    }

    expect_stored(records)
  })
}

// What each branch has applied, in order of name.
type Histories = Map<Text, List<Int>>

const no_histories: Histories = Map.of_pairs([("new", []), ("old", [])])

fn apply_to(edit histories: Histories, branch: Str, patches: [Int]) {
  expect apply(admin(), branch, patches.map(model.id).join(" ")).status() == 201
  histories[branch].extend(patches)
}

// Compares each branch's own report, and its count.
fn expect_branch_reports(records: Model, histories: Histories) {
  for branch, history in histories {
    expected = records.report(branch, history, records.fixes())
    records.expect_report(json.decode<model.Report>(report(branch).body), expected)
    expect missing_count(branch) == expected.missing.size
  }
}

fn expect_affected_branches(records: Model, histories: Histories) {
  for patch in records.patches() {
    chain = records.chain_of(patch)
    expected = histories
      .map((branch, history) => records.report(branch, history, chain))
      .filter(flagged => not flagged.missing.is_empty())
    found = json.decode<Affected>(admin().get("/patches/{patch}/affected").body).branches
    expect found.map(flagged => flagged.branch) == expected.map(flagged => flagged.branch)
    for at, flagged in found { records.expect_report(flagged, expected[at]) }
  }
}

fn apply_whole_list(edit histories: Histories, branch: Str) {
  listed = missing_from(branch).words().map(model.number)
  if not listed.is_empty() { apply_to(edit histories, branch, listed) }
  expect missing_from(branch) == ""
}

test "the server agrees with a plain model, in whatever order the links arrive" {
  set_time_limit(5m)
  var rng = random.new(each(0..24))
  var records = drawn.plain_records(edit rng), histories = copy no_histories
  rng.shuffle(edit records.links)
  picks = List.filled_by(10, _ => rng.below(patch_count))

  with_records(records, _ => {
    apply_to(edit histories, "new", picks[..3])
    for patch in picks {
      apply_to(edit histories, "old", [patch])
      expect_branch_reports(records, histories)
    }

    expect_affected_branches(records, histories)
  })
}

test "amid many reversals, the list follows the latest word, and applying it leaves nothing" {
  set_time_limit(5m)
  var rng = random.new(each(0..24))
  var records = drawn.disputed_records(edit rng), histories = copy no_histories
  rng.shuffle(edit records.links)
  picks = List.filled_by(6, _ => rng.below(patch_count))

  with_records(records, _ => {
    apply_to(edit histories, "new", picks)
    for patch in picks {
      apply_to(edit histories, "old", [patch])
      expect_branch_reports(records, histories)
      apply_whole_list(edit histories, "old")
    }

    expect_affected_branches(records, histories)
  })
}

test "all three reports keep up with careless writes" {
  set_time_limit(5m)
  var rng = random.new(each(24..48))
  var records = copy drawn.first_records, histories = copy no_histories
  with_records(drawn.first_records, ann => {
    for _ in 0..5 {
      for write in drawn.careless_writes(edit rng, records, 10) {
        expect send(ann, write) == records.write(write)
      }

      for fix in drawn.more_fixes(edit rng, records.patch_count) {
        expect send(ann, fix) == records.write(fix)
      }

      for branch in ["new", "old", "old"] {
        apply_to(edit histories, branch, [rng.below(records.patch_count)])
      }

      expect_branch_reports(records, histories)
      expect_affected_branches(records, histories)
    }

    for branch in ["new", "old"] { apply_whole_list(edit histories, branch) }
  })
}

test "lists keep what order they can, where copies make changes fix each other in circles" {
  set_time_limit(5m)
  var rng = random.new(each(0..24)), histories = copy no_histories
  records = drawn.circular_records(edit rng)
  with_records(records, _ => {
    for branch in ["new", "old", "old", "new", "old"] {
      apply_to(edit histories, branch, [rng.below(patch_count)])
      expect_branch_reports(records, histories)
    }

    expect_affected_branches(records, histories)
    apply_whole_list(edit histories, "old")
  })
}

// Each branch's own report, and then each patch's affected branches.
fn all_reports(records: Model) -> List<model.Report> {
  ["new", "old"].map(branch => json.decode<model.Report>(report(branch).body))
    + records.patches().flat_map(patch => {
      json.decode<Affected>(admin().get("/patches/{patch}/affected").body).branches
    })
}

test "marks change the reports as they do in a plain model, and change no count" {
  set_time_limit(5m)
  seed = each(0..24)
  var rng = random.new(seed), histories = copy no_histories
  var records = match seed % 3 {
    0 => drawn.plain_records(edit rng)
    1 => drawn.disputed_records(edit rng)
    else => drawn.circular_records(edit rng)
  }

  with_records(copy records, ann => {
    apply_to(edit histories, "new", [0])
    apply_to(edit histories, "old", List.filled_by(3, _ => rng.below(patch_count / 2)))
    expect_branch_reports(records, histories)
    (usual, page) = (all_reports(records), ann.get("/branches").body)

    for _ in 0..6 {
      patch = rng.below(patch_count)
      if records.marked.has(patch) {
        records.marked.retain(other => other != patch)
        expect unmark(ann, model.id(patch)) == 204
      } else {
        records.marked.push(patch)
        expect mark(ann, model.id(patch)) == 204
      }

      expect all_reports(records) == usual.map(found => records.with_marks(found))
      expect ann.get("/branches").body == page
    }

    apply_whole_list(edit histories, "old")
  })
}

fn commits_with(patches: [Int], lines: [tag_model.Line]) -> List<Commit> {
  patches.map(patch => {
    own = lines.filter(line => line.tag.patch == patch).map(line => line.written())
    Commit { id: tag_model.id(patch), message: "About {patch}\n\n{own.join("\n")}" }
  })
}

fn sentence_in_full(link: model.Link) -> Text {
  "{tag_model.id(link.patch)} {link.kind.name} {tag_model.id(link.target)}"
}

// The same as `expect_stored`, for patches that have commits' ids.
fn expect_imported(records: Model, recorded: [Int]) {
  expect texts_of("select concat_ws(' ', patch, kind, target) from link").sorted()
    == records.links.map(sentence_in_full).sorted()
  expect texts_of("select concat_ws(' ', id, base, not is_reversal) from patch").sorted()
    == recorded
      .map(patch => {
        made = records.effect(patch)
        "{tag_model.id(patch)} {tag_model.id(made.original)} {if made.puts_in { "t" } else { "f" }}"
      })
      .sorted()
}

test "tags that agree give the same links, however they're ordered, split, repeated or raced" {
  set_time_limit(5m)
  var rng = random.new(each(0..24)), records = copy drawn.first_records
  for write in drawn.careless_writes(edit rng, records, 80) {
    if write is not :retract(_) { _ = records.write(write) }
  }

  var lines = records.links.map(link => {
    tag = tag_model.Tag { patch: link.patch, kind: link.kind, hash: tag_model.id(link.target) }
    tag_model.Line { tag, follows_blank: link.kind == :copies }  // So each of them is a tag.
  })

  var order = records.patches() + List.filled_by(4, _ => rng.below(records.patch_count))
  rng.shuffle(edit lines)
  rng.shuffle(edit order)
  calls = order.chunks(1 + rng.below(6)).map(patches => commits_with(patches, lines))
  with_server(() => {
    clients = [add_member("ann"), add_member("bo"), admin()]
    for raced in calls.chunks(1 + rng.below(3)) {
      statuses = tasks.map_index(raced.size, i => post_commits(clients[i], raced[i]).status())
      expect statuses.all(status => status == 200)
    }

    expect_imported(records, records.patches())
    expect unlinked() == ""
  })
}

test "a stable branch's log is imported as what the branch did, whichever log comes first" {
  set_time_limit(5m)
  var rng = random.new(each(0..12))
  expected = trees.draw(edit rng, 12)
  var mainline = copy expected.mainline
  rng.shuffle(edit mainline)
  sent_first = each(mainline.size, 0, mainline.size / 2)
  with_branches("x", ann => {
    if sent_first > 0 { _ = post_commits(ann, mainline[..sent_first]) }
    for log in expected.stable.chunks(1 + rng.below(12)) { _ = post_commits(ann, log, "old") }
    _ = post_commits(ann, mainline)

    expect missing_from("old") == expected.missing().join(" ")
    expect texts_of("select concat_ws(' ', patch, kind, target) from link").sorted()
      == expected.links.sorted()
    expect unlinked() == ""
  })
}

test "careless tags, and links made or retracted by hand, end as they do in a plain model" {
  set_time_limit(5m)
  var rng = random.new(each(0..24)), expected = Importer { records: Model { patch_count } }
  lines = List.filled_by(36, _ => tag_model.any_line(edit rng, patch_count))
  with_server(() => {
    clients = [admin(), add_member("ann"), add_member("bo")]
    for _ in 0..24 {
      (sender, link) = (rng.below(3), drawn.any_link(edit rng, patch_count))
      is_known = expected.recorded.has(link.patch) and expected.recorded.has(link.target)
      match rng.below(6) {
        0 if not expected.recorded.has(link.patch) => {
          expect post_patch(clients[sender], tag_model.id(link.patch)).status() == 201
          expected.record([link.patch])
        }
        1 | 2 if is_known => {
          reply = clients[sender].put(link_path(sentence_in_full(link)), "")
          expect answer_of(reply) == expected.link_by_hand(sender + 1, link)
        }
        3 => {
          made = rng.choice(expected.records.links) else link
          reply = admin().delete(link_path(sentence_in_full(made)))
          expect answer_of(reply) == expected.retract(made)
        }
        else => {
          patches = List.filled_by(1 + rng.below(3), _ => rng.below(patch_count))
          reply = post_commits(clients[sender], commits_with(patches, lines))
          expected.send(sender + 1, patches, lines)
          own = expected.unlinked()
            .filter(tag => { patches.any(patch => tag.starts_with(tag_model.id(patch))) })

          expect tags_at(reply, "unlinked") == own.join(", ")
        }
      }

      expect unlinked() == expected.unlinked().join(", ")
      expect_imported(expected.records, expected.recorded)
    }

    expect texts_of("select concat_ws(' ', patch, kind, target, recorded_by) from link").sorted()
      == expected.owners.map((link, owner) => "{sentence_in_full(link)} {owner}").sorted()
  })
}
