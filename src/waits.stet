// A repair that undoes a patch waits for the others that fix that patch, while they still apply.
// A wait is written as a Fix that no patch records, since it orders two repairs just as one would.
part of repairs

fn wait_for(fix: Fix) -> Fix {
  Fix { patch: "", target: "", repair: fix.cause.opposite(), cause: fix.repair }
}

fn is_waited_for(fix: Fix, standing: Standing, listed: Set<Change>) -> Bool {
  undoer = fix.cause.opposite()
  listed.has(undoer) and fix.repair != undoer and listed.has(fix.repair) and standing.has(fix.cause)
}

// Returns the waits between repairs in `listed`, except for those that are on a circle.
fn waits_among(listed: [Change], standing: Standing, fixes: [Fix]) -> List<Fix> {
  proved require answers(listed, standing, fixes)

  claim has_levels(listed, fixes, result)
  claim every numbers: Map<Change, Int> {
    if climbs(listed, fixes, numbers) and climbs_to_undoing(listed, standing, fixes, numbers) {
      has_every_wait(listed, standing, fixes, result)
    }
  }

  is_listed = Set.of(listed)
  waits = fixes.filter(fix => is_waited_for(fix, standing, is_listed)).map(wait_for)
  prove has_every_wait(listed, standing, fixes, waits)
  if waits.is_empty() {
    prove never_falls(listed, fixes, Map<Change, Int>())
    return waits
  }

  both = fixes.filter(fix => is_listed.has(fix.repair)) + waits
  prove every fix in both {
    listed.has(fix.repair) and (fixes.has(fix) or waits.has(fix))
  }

  prove every fix in fixes {
    if listed.has(fix.repair) { both.has(fix) }
  }

  prove every repair in listed { repairs_in(both).has(repair) }
  prove every repair in repairs_in(both) { listed.has(repair) }
  prove every wait in waits { both.has(wait) and listed.has(wait.cause) }
  prove every numbers: Map<Change, Int> {
    if climbs(listed, fixes, numbers) and climbs_to_undoing(listed, standing, fixes, numbers) {
      climbs(listed, waits, numbers) and climbs(repairs_in(both), both, numbers)
    }
  }

  levels = level_repairs(both)
  kept = waits.filter(wait => levels.get(wait.cause) != levels.get(wait.repair))
  prove every wait in kept {
    number_of(wait.cause, levels) < number_of(wait.repair, levels)
  }

  prove never_falls(listed, fixes, levels) and climbs(listed, kept, levels)
  prove if climbs(repairs_in(both), both, levels) {
    every wait in waits { kept.has(wait) }
  }

  kept
}

// Gives each repair a level, which it shares with just those that are on a circle with it. This is
// the second search of Kosaraju's algorithm, and `rank_repairs` is the first.
fn level_repairs(fixes: [Fix]) -> Map<Change, Int> {
  claim every fix in fixes { result.has(fix.repair) }
  claim never_falls(repairs_in(fixes), fixes, result)
  claim every numbers: Map<Change, Int> {
    if climbs(repairs_in(fixes), fixes, numbers) { climbs(repairs_in(fixes), fixes, result) }
  }

  ranks = rank_repairs(fixes)
  spec has_no_circle = climbs(repairs_in(fixes), fixes, ranks)
  prove every numbers: Map<Change, Int> {
    if climbs(repairs_in(fixes), fixes, numbers) {
      ascends(repairs_in(fixes), fixes, Tiers { levels: numbers, numbers })
    }
  }

  by_cause = fixes.group_by(fix => fix.cause)
  var to_visit = ranks.map((repair, rank) => Ranked { rank, repair }).sorted_by(item => item.rank)
  var levels = Map<Change, Int>()
  while to_visit.pop() is some(next) {
    invariant rises(to_visit)
    invariant every item in to_visit { repairs_in(fixes).has(item.repair) }
    invariant every _, level in levels {
      every item in to_visit { item.rank <= level }
    }

    invariant every repair, rank in ranks {
      levels.has(repair) or to_visit.has(Ranked { rank, repair })
    }

    invariant every fix in fixes {
      if levels.get(fix.cause) is some(rank) {
        if levels.get(fix.repair) is some(level) {
          rank <= level
        } else {
          to_visit.has(Ranked { rank, repair: fix.repair })
        }
      }
    }

    // With no circle, each level is just the rank.
    invariant if has_no_circle {
      every item in to_visit { item.rank <= number_of(item.repair, ranks) }
    }

    invariant if has_no_circle {
      every repair, level in levels { level == number_of(repair, ranks) }
    }

    if levels.has(next.repair) { continue }
    levels[next.repair] = next.rank

    follow_ups = by_cause.get(next.repair) else continue
    prove every fix in follow_ups { fixes.has(fix) and fix.cause == next.repair }
    prove every fix in fixes {
      if fix.cause == next.repair { follow_ups.has(fix) }
    }

    spec below = to_visit
    for fix in follow_ups {
      to_visit.push(Ranked { rank: next.rank, repair: fix.repair })
    }

    prove below.is_prefix_of(to_visit)
    prove every item in below { to_visit.has(item) }
    prove every fix in follow_ups { to_visit.has(Ranked { rank: next.rank, repair: fix.repair }) }
  }

  levels
}

// Puts each wait among its repair's own fixes, so that all which go ahead of that repair do so in
// the order of their records.
fn with_waits(fixes: [Fix], waits: [Fix]) -> List<Fix> {
  claim every fix: Fix { result.has(fix) == (fixes.has(fix) or waits.has(fix)) }

  // Where each repair's first record is among `fixes`.
  var firsts = Map<Change, Int>()
  for at, fix in fixes { _ = firsts.get_or_insert(fix.repair, at) }

  undoers = Set.of(waits.map(wait => wait.repair))
  (fixes + waits).sorted_by(fix => {
    own = firsts.get(fix.repair) else panic("only a repair waits")
    (own, if undoers.has(fix.repair) and firsts.get(fix.cause) is some(ahead) { ahead } else { 0 })
  })
}
