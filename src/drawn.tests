// Draws records at random, on which to compare the server with the model.
import random { Rng }
import ./model { Kind, Link, Model, Write }

pub const patch_count = 12

// Each patch has at most one source, and only links to earlier ones. No link is refused.
pub fn plain_records(edit rng: Rng) -> Model {
  var records = Model { patch_count }
  for patch in 1..patch_count {
    match rng.below(4) {
      0 => records.links.push(Link { patch, kind: :copies, target: rng.below(patch) })
      1 => records.links.push(Link { patch, kind: :undoes, target: rng.below(patch) })
      else => {}
    }

    for _ in 0..rng.below(3) { add_fix(edit records, patch, rng.below(patch)) }
  }

  records
}

// The same, but most of these patches undo a recent one, and most fix an earlier one.
pub fn disputed_records(edit rng: Rng) -> Model {
  var records = Model { patch_count }
  for patch in 1..patch_count {
    recent = patch - 1 - rng.below(min(patch, 3))
    match rng.below(6) {
      0 => records.links.push(Link { patch, kind: :copies, target: recent })
      1 | 2 => {}
      else => records.links.push(Link { patch, kind: :undoes, target: recent })
    }

    for target in [recent, rng.below(patch)] {
      if rng.below(2) == 0 { add_fix(edit records, patch, target) }
    }
  }

  records
}

// The later half of these patches copy the earlier half, so a change may fix one that fixes it.
pub fn circular_records(edit rng: Rng) -> Model {
  var records = Model { patch_count }
  half = patch_count / 2
  for patch in 1..patch_count {
    if patch >= half {
      records.links.push(Link { patch, kind: :copies, target: patch - half })
    }

    add_fix(edit records, patch, rng.below(patch))
  }

  records
}

fn add_fix(edit records: Model, patch: Int, target: Int) {
  if records.effect(patch) == records.effect(target) { return }
  records.links.push(Link { patch, kind: :fixes, target })
}

// This leaves room for careless writes to add some patches.
pub const first_records = Model { patch_count: 8 }

// These link any patch to any other, and retract links, so many of them have to be refused. Each is
// chosen by its outcome, from several that are drawn, so that the rare outcomes get their turn.
pub fn careless_writes(edit rng: Rng, start: Model, count: Int) -> List<Write> {
  var records = copy start, writes = List<Write>()
  for _ in 0..count {
    choices = Map.of(
      List.filled_by(20, _ => any_write(edit rng, records)),
      write => (outcome(write, records), write),
    )
    write = choices.values()[rng.below(choices.size)]
    _ = records.write(write)
    writes.push(write)
  }

  writes
}

// Careless writes leave few fixes, and a report needs more to have much in it.
pub fn more_fixes(edit rng: Rng, count: Int) -> List<Write> {
  List.filled_by(4, _ => Write.add(Link {
    patch: rng.below(count),
    kind: :fixes,
    target: rng.below(count),
  }))
}

pub fn any_link(edit rng: Rng, count: Int) -> Link {
  Link { patch: rng.below(count), kind: Kind.all[rng.below(3)], target: rng.below(count) }
}

fn any_write(edit rng: Rng, records: Model) -> Write {
  count = records.patch_count
  link = any_link(edit rng, count)
  match rng.below(10) {
    0 | 1 => :retract(rng.choice(records.links) else link)
    2 if count < patch_count => {
      kinds = [Kind.copies, :undoes, :fixes, :fixes].filter(_ => rng.below(2) == 0)
      ends = [link.patch, link.target]
      :add_patch(count, kinds.map(kind => Link { patch: count, kind, target: ends[rng.below(2)] }))
    }
    else => :add(link)
  }
}

fn outcome(write: Write, records: Model) -> Text {
  var after = copy records
  answer = after.write(write)
  match write {
    :add(link) if after.sources(link.patch).size > max(records.sources(link.patch).size, 1) =>
      "another source"
    :add(link) => "{link.kind.name} {answer}"
    :retract(_) => "retract {answer}"
    :add_patch(_, _) => "patch {answer}"
  }
}

test "careless writes meet every kind of refusal, and give patches several sources" {
  set_time_limit(2m)
  var seen = List<Text>()
  for seed in 0..24 {
    var rng = random.new(seed), records = copy first_records
    for write in careless_writes(edit rng, first_records, 50) {
      seen.push(outcome(write, records))
      _ = records.write(write)
    }
  }

  var wanted: List<Text> = [
    "another source",
    "fixes 204",
    "fixes 409 circular",
    "fixes 409 fixes_itself",
    "patch 201",
    "patch 409 fixes_itself",
    "patch 409 two_changes",
    "retract 204",
    "retract 404",
    "retract 409 two_changes",
  ]

  for answer in ["204", "409 circular", "409 fixes_itself", "409 two_changes"] {
    wanted.append(["copies {answer}", "undoes {answer}"])
  }

  expect wanted.filter(kind => seen.count(other => other == kind) < 5) == []
}
