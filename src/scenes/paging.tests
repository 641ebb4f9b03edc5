// Paging through a history while it changes.
import json
import random
import server/scenarios { Reply }
import ../helpers {
  Added, EntryPage, admin, apply, column, entries_of, ids_of, log_of, numbered_ids, post_commits,
  post_ids, refusal, with_branches,
}
import ../history_model { Entry }
import ../main

with main

fn get_page(limit: Int, after: Text?) -> Reply {
  admin().get("/branches/old/applied?limit={limit}&after={after else ""}")
}

test "paging reads each entry once, though one is added before another meanwhile" {
  with_branches("a", ann => {
    last = apply(ann, "old", "a").int_at("entries.0")
    for _ in 0..4 { _ = apply(ann, "old", "a ".repeat(1000), before: last) }
    var read = List<Entry>(), after: Text? = none
    for number in 0..5 {
      if number == 3 { _ = apply(ann, "old", "a", before: last) }
      page = json.decode<EntryPage>(get_page(1000, after).body)
      read.extend(page.items)
      after = page.next
    }

    expect after is none and read.size == 4002
    expect read == entries_of("old")
  })
}

test "a page only loses its place if its last entry has gone, and others have shifted too" {
  (is_moved, has_shifted) = (each(false, true), each(false, true))
  with_branches("x", ann => {
    _ = post_commits(ann, log_of("1 2 3 4"), "old")
    (entries, next) = (entries_of("old"), get_page(2, none).text_at("next"))
    if is_moved {
      _ = post_commits(ann, log_of("3 2 4"), "old")
    } else {
      _ = ann.delete("/branches/old/applied/{entries[1].id}")
    }

    for _ in 0..if has_shifted { 3 } else { 1 } {
      _ = apply(ann, "old", "x ".repeat(1000), before: entries[0].id)
    }

    reply = get_page(1, next)
    if has_shifted {
      expect refusal(reply) == "409 place_lost"
    } else {
      expect column(reply, "items", "patch") == ids_of("3")
    }
  })
}

test "a page's `next` is refused if it's been mangled" {
  with_branches("a", ann => {
    _ = apply(ann, "old", "a a")
    next = get_page(1, none).text_at("next")
    for after in ["typo", "1.0.0.typo", "1.0.0.", "x{next}", "{next}.1"] {
      expect get_page(1, after).status() == 400
    }
  })
}

type Meanwhile = removals | additions | anything

test "whatever happens between pages, an entry that stays in its place is read once, and in order" {
  set_time_limit(5m)
  (meanwhile, seed) = (each(Meanwhile.all), each(0..3))
  var rng = random.new(seed)
  (ids, last) = (numbered_ids(3996), "f".repeat(40))
  with_branches("x", ann => {
    // These pile up before one entry, so it takes few more to shift them.
    for batch in ids.chunks(999) { _ = post_ids(ann, batch + [last], "old") }
    var history = entries_of("old"), steady = Set.of(history.map(entry => entry.id))
    var read = List<Int>(), after: Text? = none, changes_left = 60
    loop {
      reply = get_page(1 + rng.below(700), after)
      if reply.status() == 409 {
        expect meanwhile == :anything and not steady.has(read[read.size - 1])
        after = none
        read.clear()
        continue
      }

      page = json.decode<EntryPage>(reply.body)
      read.extend(page.items.map(entry => entry.id))
      after = page.next else break

      // Each change is at the end of the page, or close to it.
      end = history.find(page.items[page.items.size - 1]) else panic("it has just been read")
      for _ in 0..min(rng.below(8), changes_left) {
        changes_left -= 1
        at = if rng.below(2) == 0 { end } else { max(end + rng.below(9) - 4, 0) }
        entry = history.get(at) else continue
        match (meanwhile, rng.below(4)) {
          (:removals, _) | (:anything, 0) => {
            expect ann.delete("/branches/old/applied/{entry.id}").status() == 204
            _ = history.remove(at)
            _ = steady.swap_remove(entry.id)
          }
          (:anything, 1) => if entry.patch != "x"
              and history[at + 1..].any(below => below.patch == last) {
            _ = post_ids(ann, [last, entry.patch], "old")  // This moves it to the end.
            history = entries_of("old")
            _ = steady.swap_remove(entry.id)
          }
          else => {
            added = apply(ann, "old", "x ".repeat(1 + rng.below(200)), before: entry.id)
            entries = json.decode<Added>(added.body).entries.map(id => Entry { id, patch: "x" })
            history = history[..at] + entries + history[at..]
          }
        }
      }
    }

    expect read.filter(id => steady.has(id))
      == history.map(entry => entry.id).filter(id => steady.has(id))
  })
}
