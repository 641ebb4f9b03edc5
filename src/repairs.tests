import random { Rng }
import ./changes { Derivation }
import ./standing { Step }

// "a" puts a in, and "-a" takes it out.
fn change(word: Str) -> Change {
  Change { base: word.trim_prefix("-"), is_reversal: word.starts_with("-") }
}

fn fix(patch: Str, target: Str) -> Fix {
  Fix { patch, target, repair: change(patch), cause: change(target) }
}

fn standing_after(history: Str) -> Standing {
  Standing.after(history.words().map(word => Step { patch: word, change: change(word) }))
}

// Each reversal that's among `fixes` is the latest word on its base.
fn withdrawals_by(fixes: [Fix]) -> Withdrawals {
  reversals = fixes.filter(fix => fix.repair.is_reversal)
  Withdrawals.of(reversals.map(fix => Derivation {
    patch: fix.patch,
    source: fix.repair.base,
    undoes: true,
  }))
}

// Takes fixes such as "b>a", which says that b fixes a.
fn missing_after(history: Str, fixes: Str) -> Text {
  records = fixes.words().map(word => {
    (patch, target) = word.cut('>')
    fix(patch, target else panic("a fix has a >"))
  })

  found = missing(standing_after(history), records, withdrawals_by(records))
  found.map(repair => "{if repair.is_reversal { "-" } else { "" }}{repair.base}").join(" ")
}

test "repairs are followed to the latest, in whatever order they were recorded" {
  chain = each("b>a c>b d>c", "d>c c>b b>a", "c>b d>c b>a b>a")
  expect missing_after("a", chain) == "b c d"
  expect missing_after("a b", chain) == "c d"
  expect missing_after("a c", chain) == "b d"
  expect missing_after("a b c d", chain) == ""
  expect missing_after("b", chain) == "c d"
  expect missing_after(each("", "x"), chain) == ""
}

test "an undone cause needs no repair, and an undone repair is missing again" {
  expect missing_after("a -a", "b>a c>b") == ""
  expect missing_after("a -a a", "b>a c>b") == "b c"
  expect missing_after("a b -b", "b>a c>b") == "b c"
  expect missing_after("a b -a", "b>a c>b") == "c"
}

test "a reversal can be a repair, or the cause of a bug" {
  expect missing_after("a", "-a>a f>-a") == "-a f"
  expect missing_after("a -a", "-a>a f>-a") == "f"
  expect missing_after(each("", "a", "a -a a"), "f>-a") == ""
}

test "a withdrawn repair is never missing, and is a cause only where it's in effect" {
  fixes = "b>a -b>b f>b c>a"
  expect missing_after("a", "b>a -b>b") == ""
  expect missing_after(each("a", "a b -b"), fixes) == "c"
  expect missing_after("a b", fixes) == "f -b c"
}

test "a withdrawn repair has no say in the order of the others" {
  expect missing_after("a", "b>d -b>b c>a d>a") == "c d"
}

test "a repair of several bugs is listed once, after all of their causes" {
  expect missing_after("a", "d>a d>c b>a c>b") == "b c d"
  expect missing_after("a", "b>a c>a d>b d>c") == "b c d"
}

test "otherwise repairs keep the order of their records" {
  expect missing_after("a b", "y>b x>a z>y") == "y x z"
}

test "changes that fix each other are each listed after a reason for them" {
  expect missing_after("a", each("b>a c>b b>c", "c>b b>c b>a")) == "b c"
  expect missing_after("a", "d>a d>c b>a c>b b>c") == "b c d"
}

test "a circle doesn't upset the order if the branch has one of its repairs" {
  expect missing_after("a d", "b>a c>a c>b d>c b>d") == "b c"
  expect missing_after("a d", "y>a b>a c>a c>b d>c b>d x>a") == "y b c x"
}

test "a long chain is listed in order" {
  fixes = List.filled_by(50_000, at => fix("{50_000 - at}", "{49_999 - at}"))
  found = missing(standing_after("0"), fixes, withdrawals_by(fixes))
  expect found == List.filled_by(50_000, at => change("{at + 1}"))
}

type Age = Int where 0 <= it < 8

// The newer of each pair fixes the older, so there's no circle. The pairs are in any order.
test "a repair comes after each missing repair that it fixes" (
  pairs: List<(Age, Age)>,
  has: List<Age>,
) {
  fixes = pairs.filter(((a, b)) => a != b).map(((a, b)) => fix("{max(a, b)}", "{min(a, b)}"))
  found = missing(
    standing_after("0 {has.first_items(2).map(age => "{age}").join(" ")}"),
    fixes,
    withdrawals_by(fixes),
  )
  for record in fixes {
    if found.find(record.cause) is some(cause) and found.find(record.repair) is some(repair) {
      expect cause < repair
    }
  }
}

// Whether `start` fixes `goal`, or does so by way of other repairs among `listed`.
fn leads_back(start: Change, goal: Change, listed: [Change], fixes: [Fix]) -> Bool {
  var reached: List<Change> = [start]
  for _ in listed {
    for record in fixes {
      if reached.has(record.repair) and listed.has(record.cause) {
        reached.push_unique(record.cause)
      }
    }
  }

  reached.has(goal)
}

// It tries every way for four repairs to fix each other, and for two of them to fix the bug in a.
test "a repair only comes before one that it fixes if they're in a circle of missing repairs" {
  history = each("a", "a d", "a b", "a d e")
  var possible: List<Fix> = [fix("b", "a"), fix("c", "a")]
  for patch in ["b", "c", "d", "e"] {
    for target in ["b", "c", "d", "e"] {
      if patch != target { possible.push(fix(patch, target)) }
    }
  }

  for chosen in 0..(1 << possible.size) {
    var fixes = List<Fix>()
    for at, record in possible {
      if (chosen >> at) % 2 == 1 { fixes.push(record) }
    }

    found = missing(standing_after(history), fixes, withdrawals_by(fixes))
    for record in fixes {
      if found.find(record.cause) is some(cause) and found.find(record.repair) is some(repair) {
        expect cause < repair or leads_back(record.cause, record.repair, found, fixes)
      }
    }
  }
}

// ## Fixes for a patch that the list undoes

// The branch has a, b and h, and has undone c. Any of the others may be listed, and three of them
// would undo something that the branch has.
const mixed_history: Str = "a b c -c h"
const mixed_repairs: Str = "-a -b c e f g h"

// Draws an order for the patches to be recorded in, and some fixes between them.
fn mixed_records(edit rng: Rng) -> (List<Text>, List<Fix>) {
  var repairs = mixed_repairs.words().map(word => "{word}")
  rng.shuffle(edit repairs)
  in_effect: List<Text> = ["a", "b", "-c"]
  var fixes = List<Fix>()
  for patch in repairs {
    for target in in_effect {
      if rng.below(3) == 0 { fixes.push(fix(patch, target)) }
    }

    for target in repairs {
      if patch != target and rng.below(10) == 0 { fixes.push(fix(patch, target)) }
    }
  }

  (in_effect + repairs, fixes)
}

// For each listed fix of a cause in effect, a record that the repair which undoes that cause fixes
// it.
fn undoings(listed: [Change], standing: Standing, fixes: [Fix]) -> List<Fix> {
  fixes.filter_map(record => {
    undoer = if record.cause.is_reversal { record.cause.base } else { "-{record.cause.base}" }
    applies =
      standing.has(record.cause) and listed.has(record.repair) and listed.has(change(undoer))
    if applies and undoer != record.patch { fix(undoer, record.patch) } else { none }
  })
}

fn is_kept(record: Fix, listed: [Change]) -> Bool {
  not (listed.find(record.cause) is some(cause)
    and listed.find(record.repair) is some(repair)
    and repair < cause)
}

test "a fix only comes after the undoing of its cause on a circle, where the older rule wins" {
  var rng = random.new(1), on_circles = 0, beside_circles = 0
  standing = standing_after(mixed_history)
  for _ in 0..3000 {
    (_, fixes) = mixed_records(edit rng)
    found = missing(standing, fixes, withdrawals_by(fixes))
    for record in fixes {
      expect is_kept(record, found) or leads_back(record.cause, record.repair, found, fixes)
    }

    pairs = undoings(found, standing, fixes)
    free = pairs.filter(pair => not leads_back(pair.cause, pair.repair, found, fixes + pairs))
    expect free.all(pair => is_kept(pair, found))
    on_circles += pairs.size - free.size
    if free.size < pairs.size { beside_circles += free.size }
  }

  expect on_circles > 500 and beside_circles > 500
}

test "a fix moves ahead of the undoing of its cause as it would of a repair that fixes it" {
  var rng = random.new(2), compared = 0
  standing = standing_after(mixed_history)
  for _ in 0..3000 {
    (recorded, fixes) = mixed_records(edit rng)
    found = missing(standing, fixes, withdrawals_by(fixes))
    pairs = undoings(found, standing, fixes)
    as_if = (fixes + pairs).sorted_by(record => {
      (recorded.find(record.patch) else 0, recorded.find(record.target) else 0)
    })

    if as_if.any(record => leads_back(record.cause, record.repair, found, as_if)) { continue }
    expect missing(standing, as_if, withdrawals_by(fixes)) == found
    compared += pairs.size
  }

  expect compared > 500
}

// ## Urgent repairs

test "whatever is urgent, a list can still be applied from the top, and only needs hold one back" {
  var rng = random.new(3), moved = 0, held_back = 0
  standing = standing_after(mixed_history)
  for _ in 0..3000 {
    (recorded, fixes) = mixed_records(edit rng)
    urgent = Set.of(recorded.filter(_ => rng.below(4) == 0).map(change))
    usual = missing(standing, fixes, withdrawals_by(fixes))
    found = urgent_first(usual, urgent, standing, fixes)
    expect found.size == usual.size and Set.of(found) == Set.of(usual)
    expect found.filter(repair => urgent.has(repair)) == usual.filter(repair => urgent.has(repair))

    kept = (fixes + undoings(usual, standing, fixes)).filter(pair => is_kept(pair, usual))
    expect kept.all(pair => is_kept(pair, found))

    var rest = copy found
    for at, repair in found {
      expect fixes.any(record => {
        record.repair == repair and (standing.has(record.cause) or found[..at].has(record.cause))
      })

      next_urgent = found[at..].first_where(other => urgent.has(other)) else continue
      expect leads_back(next_urgent, repair, found, kept)
      _ = rest.remove(0)
      if next_urgent != repair { held_back += 1 }
    }

    expect rest == usual.filter(repair => rest.has(repair))
    if found != usual { moved += 1 }
  }

  expect moved > 500 and held_back > 500
}

test "an urgent repair takes a long chain along" {
  fixes = [fix("other", "0")] + List.filled_by(50_000, at => fix("{at + 1}", "{at}"))
  standing = standing_after("0")
  usual = missing(standing, fixes, withdrawals_by(fixes))
  found = urgent_first(usual, Set.of([change("50000")]), standing, fixes)
  expect found == List.filled_by(50_000, at => change("{at + 1}")) + [change("other")]
}
