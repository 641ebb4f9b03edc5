// Changing a branch's history by hand.
import json
import random
import tasks
import server/scenarios { kill, start }
import ../helpers {
  Added, add_member, admin, affected_by, apply, column, entries_last_written, entries_of,
  history_of, missing_from, refusal, stored_history, with_branches,
}
import ../history_model { Entry }
import ../main { with_old_rows }

with main

test "a history keeps its order, and its keeper can correct it" {
  with_branches("a, b, c, d", ann => {
    expect apply(ann, "new", "d c b a").status() == 201
    first = apply(ann, "old", "b a").int_at("entries.0")
    last = apply(ann, "old", "b").int_at("entries.0")
    inserted = apply(ann, "old", "c d", before: last)
    expect history_of("old") == "b a c d b"

    expect ann.delete("/branches/old/applied/{first}").status() == 204
    expect ann.delete("/branches/old/applied/{inserted.int_at("entries.1")}").status() == 204
    expect apply(ann, "old", "a").status() == 201
    expect history_of("old") == "a c b a" and history_of("new") == "d c b a"

    next = ann.get("/branches/old/applied?limit=3").text_at("next")
    expect column(ann.get("/branches/old/applied?after={next}"), "items", "patch") == "a"
  })
}

type Habit = same_entry | newest_entry | middle_of_last_batch | anywhere

test "wherever entries are added, and however often, few others are touched, and all keep their order" {
  set_time_limit(5m)
  habit = each(Habit.all)
  var rng = random.new(Int(habit)), expected = List<Entry>(), target = 1
  with_branches("a, b", ann => {
    for round in 0..90 {
      // The first 7,000 go at the end, as do a few more. Long runs of small batches use up any gap.
      at = if round < 7 or round % 20 == 0 { expected.size } else { target }
      size = if round < 7 or (round > 45 and rng.below(3) == 0) { 1000 } else { 1 + rng.below(2) }
      patches = List.filled_by(size, _ => if rng.below(2) == 0 { "a" } else { "b" })
      reply = apply(ann, "old", patches.join(" "), before: expected.get(at)?.id)
      added = json.decode<Added>(reply.body).entries
      expect added.size == size and size <= entries_last_written("old") <= size + 5000

      rest = expected.split_off(at)
      for i, id in added { expected.push(Entry { id, patch: patches[i] }) }
      expected.append(rest)
      if at == target {
        target = match habit {
          :same_entry => at + size
          :newest_entry => at
          :middle_of_last_batch => at + size / 2
          :anywhere => rng.below(expected.size)
        }
      }

      if round % 10 == 9 {
        expect ann.delete("/branches/old/applied/{expected.remove(target).id}").status() == 204
        expect entries_of("old") == expected
      }
    }
  })
}

test "a report goes by the order of a history, wherever its entries were added" {
  set_time_limit(5m)
  var rng = random.new(each(0..4)), expected = List<Entry>()
  with_branches("k, kr undoes k, kf fixes k, other", ann => {
    // All of the entries are added before this one, so they pile up in one place.
    end = apply(ann, "old", "other").int_at("entries.0")
    for round in 0..24 {
      patch = if rng.below(2) == 0 { "k" } else { "kr" }
      at = max(expected.size - rng.below(3), 0)
      batch = patch + if round % 2 == 0 { " other".repeat(999) } else { "" }
      id = apply(ann, "old", batch, before: expected.get(at)?.id else end).int_at("entries.0")
      expected.insert(at, Entry { id, patch })

      is_in = expected[expected.size - 1].patch == "k"
      expect missing_from("old") == if is_in { "kf" } else { "" }
      expect affected_by("k") == if is_in { "old" } else { "" }
    }
  })
}

test "a history that was stored before entries could share a position keeps its order and ids" {
  with_old_rows(stored_history, migrations: 8, () => {
    expect entries_of("old").map(entry => entry.id) == [2, 3, 1] and history_of("old") == "a b c"
    expect apply(admin(), "old", "c a", before: 3).status() == 201
    expect apply(admin(), "old", "b").status() == 201
    expect history_of("old") == "a c a b c b"
  })
}

test "a batch with an unknown patch or entry records nothing" {
  with_branches("a", ann => {
    elsewhere = apply(ann, "new", "a").int_at("entries.0")
    reply = apply(ann, "old", "a typo")
    expect refusal(reply) == "422 unknown_patch" and reply.text_at("field") == "patches[1]"
    expect refusal(apply(ann, "old", "a", before: elsewhere)) == "422 unknown_entry"
    expect ann.delete("/branches/old/applied/{elsewhere}").status() == 404
    expect history_of("old") == "" and history_of("new") == "a"
  })
}

test "only a branch's keeper, or staff, can change its history" {
  with_branches("a, b", ann => {
    bo = add_member("bo")
    entry = apply(ann, "old", "a").int_at("entries.0")
    expect apply(bo, "old", "b").status() == 403
    expect bo.delete("/branches/old/applied/{entry}").status() == 403
    expect apply(admin(), "old", "b").status() == 201
    expect column(bo.get("/branches/old/applied"), "items", "patch") == "a b"
  })
}

test "batches that are sent at once are both recorded, each in one piece" {
  with_branches("a, b, c, d", ann => {
    (clients, batches) = ([ann, admin()], ["a b", "c d"])
    simulate(only: [], () => {
      expect tasks.map_index(2, i => apply(clients[i], "old", batches[i]).status()) == [201, 201]
    })

    expect history_of("old") is "a b c d" | "c d a b"
  })
}

test "a batch is recorded once if its reply is lost, and outlasts the server" {
  with_branches("a", ann => {
    retrying = ann.with_header("idempotency-key", "k")
    _ = simulate(only: [:lost_reply], () => apply(retrying, "old", "a"))
    kill()
    start([])
    expect apply(retrying, "old", "a").status() == 201
    expect history_of("old") == "a"
  })
}
