// These tests run the real server beside an empty database, on a simulated network and clock.
import json
import random
import tasks
import server/scenarios { Reply, TestClient }
import ./drawn { patch_count }
import ./helpers {
  Affected, Commit, add_member, admin, apply, link_path, mark, missing_count, missing_from,
  post_commits, post_patch, refusal, report, tags_at, texts_of, unlinked, unmark, with_branches,
}
import ./main
import ./model { Model, Write }
import ./tag_model { Importer }
import ./trees

with main

// ## The whole server

// Records the numbered patches, and then their links.
fn with_records(records: Model, scene: fn(TestClient)) {
  with_branches(records.patches().map(model.id).join(", "), ann => {
    for link in records.links { expect send(ann, :add(link)) == "204" }
    scene(ann)
  })
}

// Returns the status, with any code of a conflict.
fn send(client: TestClient, write: Write) -> Text {
  reply = match write {
    :add(link) => client.put(link_path(link.sentence()), "")
    :retract(link) => client.delete(link_path(link.sentence()))
    :add_patch(id, links) => {
      var body = json.object().text("id", "{id}").text("subject", "About {id}")
      for link in links {
        if link.kind != :fixes { body = body.text(link.kind.name, "{link.target}") }
      }

      fixes = links.filter(link => link.kind == :fixes).map(link => "{link.target}")
      client.post("/patches", body.put("fixes", fixes).finish())
    }
  }

  answer_of(reply)
}

fn answer_of(reply: Reply) -> Text {
  if reply.status() == 409 { refusal(reply) } else { "{reply.status()}" }
}

// The database has just the model's links, and has the change of each patch right.
fn expect_stored(records: Model) {
  expect texts_of("select concat_ws(' ', patch, kind, target) from link").sorted()
    == records.links.map(link => link.sentence()).sorted()
  expect texts_of("select base || ' ' || (not is_reversal) from patch order by number")
    == records.patches()
      .map(patch => records.effect(patch))
      .map(made => "{made.original} {made.puts_in}")
}

test "a write is refused just when it would spoil the records, and no stored change goes stale" {
  set_time_limit(5m)
  var rng = random.new(each(0..24)), records = copy drawn.first_records
  with_records(drawn.first_records, ann => {
    for write in drawn.careless_writes(edit rng, records, 50) {
      expect send(ann, write) == records.write(write)
      expect_stored(records)
    }
  })
}

// Takes a link as a sentence about numbered patches, such as "1 fixes 0".
fn link_of(sentence: Str) -> model.Link {
  [patch, kind, target] = sentence.words().list() else panic("a link has three words")
  model.Link {
    patch: model.number(patch),
    kind: model.Kind.from_name(kind) else panic("it's a kind of link"),
    target: model.number(target),
  }
}

test "two writes that are sent at once end as if one had come first" {
  set_time_limit(5m)
  (sentences, first, second) = each(
    ("3 copies 1", Write.add(link_of("1 copies 0")), "3 fixes 0"),
    ("2 undoes 0, 3 undoes 1", Write.add(link_of("1 copies 0")), "3 fixes 2"),
    ("3 undoes 2", Write.add(link_of("2 copies 0")), "2 copies 1"),
    ("1 copies 0, 2 copies 0", Write.retract(link_of("1 copies 0")), "2 copies 1"),
    ("1 undoes 0, 3 copies 2", Write.retract(link_of("1 undoes 0")), "2 undoes 1"),
  )

  before = Model { patch_count: 4, links: sentences.split(',').map(link_of) }
  writes = [first, Write.add(link_of(second))]
  with_records(before, ann => {
    clients = [ann, admin()]
    answers = simulate(only: [], () => tasks.map_index(2, i => send(clients[i], writes[i])))

    // Either would be accepted alone, so one that was refused came second.
    var records = copy before
    for i in if answers[0] == "204" { [0, 1] } else { [1, 0] } {
      expect answers[i] == records.write(writes[i])
    }

    expect_stored(records)
  })
}

// What each branch has applied, in order of name.
type Histories = Map<Text, List<Int>>

const no_histories: Histories = Map.of_pairs([("new", []), ("old", [])])

fn apply_to(edit histories: Histories, branch: Str, patches: [Int]) {
  expect apply(admin(), branch, patches.map(model.id).join(" ")).status() == 201
  histories[branch].extend(patches)
}

// Compares each branch's own report, and its count.
fn expect_branch_reports(records: Model, histories: Histories) {
  for branch, history in histories {
    expected = records.report(branch, history, records.fixes())
    records.expect_report(json.decode<model.Report>(report(branch).body), expected)
    expect missing_count(branch) == expected.missing.size
  }
}

fn expect_affected_branches(records: Model, histories: Histories) {
  for patch in records.patches() {
    chain = records.chain_of(patch)
    expected = histories
      .map((branch, history) => records.report(branch, history, chain))
      .filter(flagged => not flagged.missing.is_empty())
    found = json.decode<Affected>(admin().get("/patches/{patch}/affected").body).branches
    expect found.map(flagged => flagged.branch) == expected.map(flagged => flagged.branch)
    for at, flagged in found { records.expect_report(flagged, expected[at]) }
  }
}

fn apply_whole_list(edit histories: Histories, branch: Str) {
  listed = missing_from(branch).words().map(model.number)
  if not listed.is_empty() { apply_to(edit histories, branch, listed) }
  expect missing_from(branch) == ""
}

test "the server agrees with a plain model, in whatever order the links arrive" {
  set_time_limit(5m)
  var rng = random.new(each(0..24))
  var records = drawn.plain_records(edit rng), histories = copy no_histories
  rng.shuffle(edit records.links)
  picks = List.filled_by(10, _ => rng.below(patch_count))

  with_records(records, _ => {
    apply_to(edit histories, "new", picks[..3])
    for patch in picks {
      apply_to(edit histories, "old", [patch])
      expect_branch_reports(records, histories)
    }

    expect_affected_branches(records, histories)
  })
}

test "amid many reversals, the list follows the latest word, and applying it leaves nothing" {
  set_time_limit(5m)
  var rng = random.new(each(0..24))
  var records = drawn.disputed_records(edit rng), histories = copy no_histories
  rng.shuffle(edit records.links)
  picks = List.filled_by(6, _ => rng.below(patch_count))

  with_records(records, _ => {
    apply_to(edit histories, "new", picks)
    for patch in picks {
      apply_to(edit histories, "old", [patch])
      expect_branch_reports(records, histories)
      apply_whole_list(edit histories, "old")
    }

    expect_affected_branches(records, histories)
  })
}

test "all three reports keep up with careless writes" {
  set_time_limit(5m)
  var rng = random.new(each(24..48))
  var records = copy drawn.first_records, histories = copy no_histories
  with_records(drawn.first_records, ann => {
    for _ in 0..5 {
      for write in drawn.careless_writes(edit rng, records, 10) {
        expect send(ann, write) == records.write(write)
      }

      for fix in drawn.more_fixes(edit rng, records.patch_count) {
        expect send(ann, fix) == records.write(fix)
      }

      for branch in ["new", "old", "old"] {
        apply_to(edit histories, branch, [rng.below(records.patch_count)])
      }

      expect_branch_reports(records, histories)
      expect_affected_branches(records, histories)
    }

    for branch in ["new", "old"] { apply_whole_list(edit histories, branch) }
  })
}

test "lists keep what order they can, where copies make changes fix each other in circles" {
  set_time_limit(5m)
  var rng = random.new(each(0..24)), histories = copy no_histories
  records = drawn.circular_records(edit rng)
  with_records(records, _ => {
    for branch in ["new", "old", "old", "new", "old"] {
      apply_to(edit histories, branch, [rng.below(patch_count)])
      expect_branch_reports(records, histories)
    }

    expect_affected_branches(records, histories)
    apply_whole_list(edit histories, "old")
  })
}

// Each branch's own report, and then each patch's affected branches.
fn all_reports(records: Model) -> List<model.Report> {
  ["new", "old"].map(branch => json.decode<model.Report>(report(branch).body))
    + records.patches().flat_map(patch => {
      json.decode<Affected>(admin().get("/patches/{patch}/affected").body).branches
    })
}

test "marks change the reports as they do in a plain model, and change no count" {
  set_time_limit(5m)
  seed = each(0..24)
  var rng = random.new(seed), histories = copy no_histories
  var records = match seed % 3 {
    0 => drawn.plain_records(edit rng)
    1 => drawn.disputed_records(edit rng)
    else => drawn.circular_records(edit rng)
  }

  with_records(copy records, ann => {
    apply_to(edit histories, "new", [0])
    apply_to(edit histories, "old", List.filled_by(3, _ => rng.below(patch_count / 2)))
    expect_branch_reports(records, histories)
    (usual, page) = (all_reports(records), ann.get("/branches").body)

    for _ in 0..6 {
      patch = rng.below(patch_count)
      if records.marked.has(patch) {
        records.marked.retain(other => other != patch)
        expect unmark(ann, model.id(patch)) == 204
      } else {
        records.marked.push(patch)
        expect mark(ann, model.id(patch)) == 204
      }

      expect all_reports(records) == usual.map(found => records.with_marks(found))
      expect ann.get("/branches").body == page
    }

    apply_whole_list(edit histories, "old")
  })
}

fn commits_with(patches: [Int], lines: [tag_model.Line]) -> List<Commit> {
  patches.map(patch => {
    own = lines.filter(line => line.tag.patch == patch).map(line => line.written())
    Commit { id: tag_model.id(patch), message: "About {patch}\n\n{own.join("\n")}" }
  })
}

fn sentence_in_full(link: model.Link) -> Text {
  "{tag_model.id(link.patch)} {link.kind.name} {tag_model.id(link.target)}"
}

// The same as `expect_stored`, for patches that have commits' ids.
fn expect_imported(records: Model, recorded: [Int]) {
  expect texts_of("select concat_ws(' ', patch, kind, target) from link").sorted()
    == records.links.map(sentence_in_full).sorted()
  expect texts_of("select concat_ws(' ', id, base, not is_reversal) from patch").sorted()
    == recorded
      .map(patch => {
        made = records.effect(patch)
        "{tag_model.id(patch)} {tag_model.id(made.original)} {if made.puts_in { "t" } else { "f" }}"
      })
      .sorted()
}

test "tags that agree give the same links, however they're ordered, split, repeated or raced" {
  set_time_limit(5m)
  var rng = random.new(each(0..24)), records = copy drawn.first_records
  for write in drawn.careless_writes(edit rng, records, 80) {
    if write is not :retract(_) { _ = records.write(write) }
  }

  var lines = records.links.map(link => {
    tag = tag_model.Tag { patch: link.patch, kind: link.kind, hash: tag_model.id(link.target) }
    tag_model.Line { tag, follows_blank: link.kind == :copies }  // So each of them is a tag.
  })

  var order = records.patches() + List.filled_by(4, _ => rng.below(records.patch_count))
  rng.shuffle(edit lines)
  rng.shuffle(edit order)
  calls = order.chunks(1 + rng.below(6)).map(patches => commits_with(patches, lines))
  with_server(() => {
    clients = [add_member("ann"), add_member("bo"), admin()]
    for raced in calls.chunks(1 + rng.below(3)) {
      statuses = tasks.map_index(raced.size, i => post_commits(clients[i], raced[i]).status())
      expect statuses.all(status => status == 200)
    }

    expect_imported(records, records.patches())
    expect unlinked() == ""
  })
}

test "a stable branch's log is imported as what the branch did, whichever log comes first" {
  set_time_limit(5m)
  var rng = random.new(each(0..12))
  expected = trees.draw(edit rng, 12)
  var mainline = copy expected.mainline
  rng.shuffle(edit mainline)
  sent_first = each(mainline.size, 0, mainline.size / 2)
  with_branches("x", ann => {
    if sent_first > 0 { _ = post_commits(ann, mainline[..sent_first]) }
    for log in expected.stable.chunks(1 + rng.below(12)) { _ = post_commits(ann, log, "old") }
    _ = post_commits(ann, mainline)

    expect missing_from("old") == expected.missing().join(" ")
    expect texts_of("select concat_ws(' ', patch, kind, target) from link").sorted()
      == expected.links.sorted()
    expect unlinked() == ""
  })
}

test "careless tags, and links made or retracted by hand, end as they do in a plain model" {
  set_time_limit(5m)
  var rng = random.new(each(0..24)), expected = Importer { records: Model { patch_count } }
  lines = List.filled_by(36, _ => tag_model.any_line(edit rng, patch_count))
  with_server(() => {
    clients = [admin(), add_member("ann"), add_member("bo")]
    for _ in 0..24 {
      (sender, link) = (rng.below(3), drawn.any_link(edit rng, patch_count))
      is_known = expected.recorded.has(link.patch) and expected.recorded.has(link.target)
      match rng.below(6) {
        0 if not expected.recorded.has(link.patch) => {
          expect post_patch(clients[sender], tag_model.id(link.patch)).status() == 201
          expected.record([link.patch])
        }
        1 | 2 if is_known => {
          reply = clients[sender].put(link_path(sentence_in_full(link)), "")
          expect answer_of(reply) == expected.link_by_hand(sender + 1, link)
        }
        3 => {
          made = rng.choice(expected.records.links) else link
          reply = admin().delete(link_path(sentence_in_full(made)))
          expect answer_of(reply) == expected.retract(made)
        }
        else => {
          patches = List.filled_by(1 + rng.below(3), _ => rng.below(patch_count))
          reply = post_commits(clients[sender], commits_with(patches, lines))
          expected.send(sender + 1, patches, lines)
          own = expected.unlinked()
            .filter(tag => { patches.any(patch => tag.starts_with(tag_model.id(patch))) })

          expect tags_at(reply, "unlinked") == own.join(", ")
        }
      }

      expect unlinked() == expected.unlinked().join(", ")
      expect_imported(expected.records, expected.recorded)
    }

    expect texts_of("select concat_ws(' ', patch, kind, target, recorded_by) from link").sorted()
      == expected.owners.map((link, owner) => "{sentence_in_full(link)} {owner}").sorted()
  })
}
