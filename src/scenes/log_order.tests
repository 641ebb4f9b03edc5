// Where an import puts its commits in a branch's history.
import random
import tasks
import ../helpers {
  admin, apply, counts, entries_last_written, entries_of, history_of, ids_of, log_of, missing_from,
  numbered_ids, post_commits, post_ids, spelled, with_branches,
}
import ../history_model { Entry }
import ../main

with main

test "older commits go above a newer one that was sent before them" {
  with_branches("x", ann => {
    _ = post_commits(ann, log_of("e"), "old")
    revert = entries_of("old")[0]
    expect counts(post_commits(ann, log_of("a b e"), "old")) == "2 recorded, 2 applied"
    expect history_of("old") == ids_of("a b e") and entries_of("old")[2] == revert
    expect missing_from("old") == ids_of("b")
  })
}

test "calls that share no commit stay as they came, until the whole log puts them in order" {
  with_branches("x", ann => {
    for digits in ["e", "a b"] { _ = post_commits(ann, log_of(digits), "old") }
    expect history_of("old") == ids_of("e a b")
    sent = entries_of("old")
    for digits in ["a b e", "a b"] {
      expect counts(post_commits(ann, log_of(digits), "old")) == "0 recorded, 0 applied"
      expect entries_of("old") == [sent[1], sent[2], sent[0]]
      expect missing_from("old") == ids_of("b")
    }
  })
}

test "a log fits around entries that were added by hand, and a repeat goes by its first entry" {
  with_branches(spelled("a*40, c*40, f*40"), ann => {
    _ = apply(ann, "old", ids_of("a f c"))
    expect post_commits(ann, log_of("a b c d"), "old").int_at("applied") == 2
    expect history_of("old") == ids_of("a f b c d")

    _ = post_commits(ann, log_of("e"))
    _ = apply(ann, "new", ids_of("a b e b"))
    by_hand = entries_of("new")
    expect post_commits(ann, log_of("a b e"), "new").int_at("applied") == 0
    expect entries_of("new") == by_hand and missing_from("new") == ""
  })
}

test "only a repeated patch's first entry moves, so it may take two calls to put it in order" {
  with_branches("x", ann => {
    _ = post_commits(ann, log_of("a b c"))
    _ = apply(ann, "old", ids_of("c a c b"))
    by_hand = entries_of("old")
    for expected in ["a c b c", "a b c c", "a b c c"] {
      expect post_commits(ann, log_of("a b c"), "old").int_at("applied") == 0
      expect history_of("old") == ids_of(expected)
      expect entries_of("old").sorted_by(entry => entry.id) == by_hand
    }
  })
}

test "a log that's sent again brings a removed entry back to its place, with a new id" {
  with_branches("x", ann => {
    _ = post_commits(ann, log_of("a b c"), "old")
    before = entries_of("old")
    expect ann.delete("/branches/old/applied/{before[1].id}").status() == 204
    expect counts(post_commits(ann, log_of("a b c"), "old")) == "0 recorded, 1 applied"
    expect history_of("old") == ids_of("a b c")
    after = entries_of("old")
    expect after[0] == before[0] and after[2] == before[2]
    expect before.all(entry => entry.id != after[1].id)
  })
}

// Draws a stretch of `log`, which isn't empty.
fn any_stretch(edit rng: random.Rng, log: [Text]) -> List<Text> {
  from = rng.below(log.size)
  copy log[from..from + 1 + rng.below(log.size - from)]
}

// Draws up to `most` of `ids`, in any order and with repeats.
fn any_of(edit rng: random.Rng, ids: [Text], most: Size) -> List<Text> {
  List.filled_by(1 + rng.below(most), _ => ids[rng.below(ids.size)])
}

test "whatever was imported before, a whole log ends in its order, and then nothing of it moves" {
  set_time_limit(5m)
  var rng = random.new(each(0..12))
  ids = numbered_ids(24)
  log = ids[..20]  // The others were rebased away.
  with_branches("x", ann => {
    for _ in 0..1 + rng.below(5) {
      call = if rng.below(2) == 0 { any_stretch(edit rng, log) } else { any_of(edit rng, ids, 12) }
      expect post_ids(ann, call, "old").status() == 200
    }

    // Each call begins with the last commit of the one before.
    size = 1 + rng.below(log.size)
    for at, _ in log.chunks(size).list() {
      _ = post_ids(ann, log[max(at * size - 1, 0)..min((at + 1) * size, log.size)], "old")
    }

    whole = entries_of("old")
    expect whole.map(entry => entry.patch).filter(patch => log.has(patch)) == log
    for _ in 0..4 {
      expect post_ids(ann, any_stretch(edit rng, log), "old").int_at("applied") == 0
      expect entries_of("old") == whole
    }
  })
}

test "imports order a history as a plain model does, amid entries that are added and removed by hand" {
  set_time_limit(5m)
  var rng = random.new(each(0..8))
  ids = numbered_ids(8 + rng.below(24))
  with_branches("x", ann => {
    _ = post_ids(ann, ids, "new")
    for _ in 0..24 {
      before = entries_of("old")
      match rng.below(5) {
        0 => _ = apply(ann, "old", any_of(edit rng, ids, 3).join(" "), rng.choice(before)?.id)
        1 => if rng.choice(before) is some(entry) {
          _ = ann.delete("/branches/old/applied/{entry.id}")
        }
        else => {
          call = any_of(edit rng, ids, 12)
          expected = history_model.after_import(before, call)
          expect post_ids(ann, call, "old").int_at("applied") == expected.size - before.size
          found = entries_of("old").map(entry => {
            if before.has(entry) { entry } else { Entry { ..entry, id: history_model.new_id } }
          })

          expect found == expected
        }
      }
    }

    expect history_of("new") == ids.join(" ")
  })
}

test "an import that adds to hundreds of crowded places touches few other entries" {
  set_time_limit(5m)
  ids = numbered_ids(9000)
  var rng = random.new(1)
  with_branches("x", ann => {
    // Batch after batch goes before the same entry, where there's less room each time.
    for batch in ids[..6000].chunks(999) { _ = post_ids(ann, batch + [ids[8999]], "old") }
    for round in 0..6 {
      before = entries_of("old")
      from = 2000 + round * 400
      var call = List<Text>()
      for at, entry in before[from..from + 50] {
        call.extend(ids[6000 + round * 400 + at * 8..][..1 + rng.below(8)])
        call.push(before[rng.below(from)].patch)
        call.push(entry.patch)
      }

      call.insert(0, before[from - 1].patch)
      _ = post_ids(ann, call, "old")
      expect entries_last_written("old") <= call.size + 5000
      expect entries_of("old").map(entry => entry.patch)
        == history_model.after_import(before, call).map(entry => entry.patch)
    }
  })
}

test "a log and a change by hand that are sent at once end as if one had come first" {
  change = each("add", "remove", "delete", "hand over")
  with_branches("x", ann => {
    _ = post_commits(ann, log_of("2 1"), "old")
    first = entries_of("old")[0].id
    statuses = simulate(only: [], () => {
      tasks.map_index(2, i => match (i, change) {
        (0, _) => post_commits(ann, log_of("1 2 3"), "old").status()
        (_, "add") => apply(admin(), "old", "x", before: first).status()
        (_, "remove") => admin().delete("/branches/old/applied/{first}").status()
        (_, "delete") => admin().delete("/branches/old").status()
        else => admin().put("/branches/old/keeper", `{"account":1}`).status()
      })
    })

    if change == "delete" {
      expect statuses is [200 | 422, 204]
      return
    }

    outcome =
      "{statuses[0]} {statuses[1]}: {entries_of("old").map(entry => entry.patch[..1]).join(" ")}"
    match change {
      "add" => expect outcome is "200 201: x 1 2 3" | "200 201: 1 x 2 3"
      "remove" => expect outcome is "200 204: 1 2 3" | "200 204: 1 3"
      else => expect outcome is "200 204: 1 2 3" | "403 204: 2 1"
    }
  })
}
