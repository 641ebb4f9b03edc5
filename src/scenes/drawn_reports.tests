// Compares all three reports with the plain model in model.tests, on drawn records.
import json
import random
import ../drawn { patch_count }
import ../helpers { Affected, admin, apply, mark, missing_count, missing_from, report, unmark }
import ../main
import ../model { Model }
import ./model_helpers { send, with_records }

with main

// What each branch has applied, in order of name.
type Histories = Map<Text, List<Int>>

const no_histories: Histories = Map.of_pairs([("new", []), ("old", [])])

fn apply_to(edit histories: Histories, branch: Str, patches: [Int]) {
  expect apply(admin(), branch, patches.map(model.id).join(" ")).status() == 201
  histories[branch].extend(patches)
}

// Compares each branch's own report, and its count.
fn expect_branch_reports(records: Model, histories: Histories) {
  for branch, history in histories {
    expected = records.report(branch, history, records.fixes())
    records.expect_report(json.decode<model.Report>(report(branch).body), expected)
    expect missing_count(branch) == expected.missing.size
  }
}

fn expect_affected_branches(records: Model, histories: Histories) {
  for patch in records.patches() {
    chain = records.chain_of(patch)
    expected = histories
      .map((branch, history) => records.report(branch, history, chain))
      .filter(flagged => not flagged.missing.is_empty())
    found = json.decode<Affected>(admin().get("/patches/{patch}/affected").body).branches
    expect found.map(flagged => flagged.branch) == expected.map(flagged => flagged.branch)
    for at, flagged in found { records.expect_report(flagged, expected[at]) }
  }
}

fn apply_whole_list(edit histories: Histories, branch: Str) {
  listed = missing_from(branch).words().map(model.number)
  if not listed.is_empty() { apply_to(edit histories, branch, listed) }
  expect missing_from(branch) == ""
}

test "the server agrees with a plain model, in whatever order the links arrive" {
  set_time_limit(5m)
  var rng = random.new(each(0..24))
  var records = drawn.plain_records(edit rng), histories = copy no_histories
  rng.shuffle(edit records.links)
  picks = List.filled_by(10, _ => rng.below(patch_count))

  with_records(records, _ => {
    apply_to(edit histories, "new", picks[..3])
    for patch in picks {
      apply_to(edit histories, "old", [patch])
      expect_branch_reports(records, histories)
    }

    expect_affected_branches(records, histories)
  })
}

test "amid many reversals, the list follows the latest word, and applying it leaves nothing" {
  set_time_limit(5m)
  var rng = random.new(each(0..24))
  var records = drawn.disputed_records(edit rng), histories = copy no_histories
  rng.shuffle(edit records.links)
  picks = List.filled_by(6, _ => rng.below(patch_count))

  with_records(records, _ => {
    apply_to(edit histories, "new", picks)
    for patch in picks {
      apply_to(edit histories, "old", [patch])
      expect_branch_reports(records, histories)
      apply_whole_list(edit histories, "old")
    }

    expect_affected_branches(records, histories)
  })
}

test "all three reports keep up with careless writes" {
  set_time_limit(5m)
  var rng = random.new(each(24..48))
  var records = copy drawn.first_records, histories = copy no_histories
  with_records(drawn.first_records, ann => {
    for _ in 0..5 {
      for write in drawn.careless_writes(edit rng, records, 10) {
        expect send(ann, write) == records.write(write)
      }

      for fix in drawn.more_fixes(edit rng, records.patch_count) {
        expect send(ann, fix) == records.write(fix)
      }

      for branch in ["new", "old", "old"] {
        apply_to(edit histories, branch, [rng.below(records.patch_count)])
      }

      expect_branch_reports(records, histories)
      expect_affected_branches(records, histories)
    }

    for branch in ["new", "old"] { apply_whole_list(edit histories, branch) }
  })
}

test "lists keep what order they can, where copies make changes fix each other in circles" {
  set_time_limit(5m)
  var rng = random.new(each(0..24)), histories = copy no_histories
  records = drawn.circular_records(edit rng)
  with_records(records, _ => {
    for branch in ["new", "old", "old", "new", "old"] {
      apply_to(edit histories, branch, [rng.below(patch_count)])
      expect_branch_reports(records, histories)
    }

    expect_affected_branches(records, histories)
    apply_whole_list(edit histories, "old")
  })
}

// Each branch's own report, and then each patch's affected branches.
fn all_reports(records: Model) -> List<model.Report> {
  ["new", "old"].map(branch => json.decode<model.Report>(report(branch).body))
    + records.patches().flat_map(patch => {
      json.decode<Affected>(admin().get("/patches/{patch}/affected").body).branches
    })
}

test "marks change the reports as they do in a plain model, and change no count" {
  set_time_limit(5m)
  seed = each(0..24)
  var rng = random.new(seed), histories = copy no_histories
  var records = match seed % 3 {
    0 => drawn.plain_records(edit rng)
    1 => drawn.disputed_records(edit rng)
    else => drawn.circular_records(edit rng)
  }

  with_records(copy records, ann => {
    apply_to(edit histories, "new", [0])
    apply_to(edit histories, "old", List.filled_by(3, _ => rng.below(patch_count / 2)))
    expect_branch_reports(records, histories)
    (usual, page) = (all_reports(records), ann.get("/branches").body)

    for _ in 0..6 {
      patch = rng.below(patch_count)
      if records.marked.has(patch) {
        records.marked.retain(other => other != patch)
        expect unmark(ann, model.id(patch)) == 204
      } else {
        records.marked.push(patch)
        expect mark(ann, model.id(patch)) == 204
      }

      expect all_reports(records) == usual.map(found => records.with_marks(found))
      expect ann.get("/branches").body == page
    }

    apply_whole_list(edit histories, "old")
  })
}
