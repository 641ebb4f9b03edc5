// The lemmas and invariants behind the claims about a list's order.
part of repairs

// A list that leaves out no called-for repair among `listed` has the first `count` of them.
proof fn none_is_lost(
  standing: Standing,
  fixes: [Fix],
  listed: [Change],
  other: [Change],
  count: Int,
) {
  require 0 <= count <= listed.size
  require every at, repair in listed {
    standing.lacks(repair) and is_called_for(repair, standing, listed[..at], fixes)
  }

  require every fix in fixes {
    if listed.has(fix.repair) and (standing.has(fix.cause) or other.has(fix.cause)) {
      other.has(fix.repair)
    }
  }

  claim every at in 0..count { other.has(listed[at]) }

  if count > 0 { none_is_lost(standing, fixes, listed, other, count - 1) }
}

// Repairs are compared by their levels, and within a level by their numbers.
spec data Tiers { levels: Map<Change, Int>, numbers: Map<Change, Int> }

spec fn Tiers.is_below(self, a: Change, b: Change) -> Bool {
  number_of(a, @levels) < number_of(b, @levels)
    or (number_of(a, @levels) == number_of(b, @levels)
      and number_of(a, @numbers) < number_of(b, @numbers))
}

// Like `climbs`, this shows that there's no circle. With two numbers, waits can climb by one of
// them and fixes by the other.
spec fn ascends(repairs: [Change], fixes: [Fix], tiers: Tiers) -> Bool {
  every fix in fixes {
    if repairs.has(fix.cause) and repairs.has(fix.repair) { tiers.is_below(fix.cause, fix.repair) }
  }
}

// ## The search in rank_repairs

spec fn Visit.change(self) -> Change {
  match self {
    :enter(change) | :leave(change) => change
  }
}

// Whatever is visited before a repair is left is below it, so it isn't that repair again.
spec fn descends(visits: [Visit], fixes: [Fix], tiers: Tiers) -> Bool {
  every above in 0..visits.size {
    every at in 0..above {
      if visits[at] is :leave(repair) and repairs_in(fixes).has(visits[above].change()) {
        tiers.is_below(visits[above].change(), repair)
      }
    }
  }
}

// Each repair that another fixes will have its rank by the time that the other is left.
spec fn awaits_causes(visits: [Visit], fixes: [Fix], ranks: Map<Change, Int>) -> Bool {
  every at in 0..visits.size { awaits_causes_at(visits, at, fixes, ranks) }
}

spec fn awaits_causes_at(visits: [Visit], at: Int, fixes: [Fix], ranks: Map<Change, Int>) -> Bool {
  every fix in fixes {
    if 0 <= at < visits.size
        and visits[at] == :leave(fix.repair)
        and repairs_in(fixes).has(fix.cause) {
      ranks.has(fix.cause)
        or any above in at + 1..visits.size { visits[above].change() == fix.cause }
    }
  }
}

// Entering a repair keeps that true, since its causes go on the stack above it.
proof fn causes_are_awaited(
  below: [Visit],
  visits: [Visit],
  repair: Change,
  fixes: [Fix],
  ranks: Map<Change, Int>,
) {
  require below.size > 0 and below[below.size - 1] == :leave(repair) and below.is_prefix_of(visits)
  require every fix in fixes {
    if fix.repair == repair { visits[below.size..].has(:enter(fix.cause)) }
  }

  claim if every at in 0..below.size - 1 { awaits_causes_at(below, at, fixes, ranks) }
      and every at in below.size..visits.size { visits[at] is :enter(_) } {
    awaits_causes(visits, fixes, ranks)
  }
}

spec fn ranks_causes_first(fixes: [Fix], ranks: Map<Change, Int>) -> Bool {
  every fix in fixes {
    if ranks.has(fix.repair) and repairs_in(fixes).has(fix.cause) {
      ranks.has(fix.cause) and number_of(fix.cause, ranks) < number_of(fix.repair, ranks)
    }
  }
}

// ## Waits

spec fn rises(items: [Ranked]) -> Bool {
  every above in 0..items.size {
    every at in 0..above { items[at].rank <= items[above].rank }
  }
}

// None of `repairs` has a lower number than one of them that it fixes.
spec fn never_falls(repairs: [Change], fixes: [Fix], numbers: Map<Change, Int>) -> Bool {
  every fix in fixes {
    if repairs.has(fix.cause) and repairs.has(fix.repair) {
      number_of(fix.cause, numbers) <= number_of(fix.repair, numbers)
    }
  }
}

// No fix goes down a level, and each wait goes up one. So the waits close no circle.
spec fn has_levels(listed: [Change], fixes: [Fix], waits: [Fix]) -> Bool {
  any levels: Map<Change, Int> {
    never_falls(listed, fixes, levels) and climbs(listed, waits, levels)
  }
}

// Each listed fix of a cause in effect is waited for by any other repair that undoes that cause.
spec fn has_every_wait(listed: [Change], standing: Standing, fixes: [Fix], waits: [Fix]) -> Bool {
  every fix in fixes {
    undoer = fix.cause.opposite()
    if standing.has(fix.cause) and listed.has(fix.repair) and listed.has(undoer) {
      fix.repair == undoer or waits.has(wait_for(fix))
    }
  }
}

// Ordering by the fixes and their waits together keeps both of the rules about order.
proof fn waits_are_kept(
  listed: [Change],
  reordered: [Change],
  standing: Standing,
  fixes: [Fix],
  waits: [Fix],
  ordering: [Fix],
) {
  require every repair: Change { reordered.has(repair) == listed.has(repair) }
  require every at, repair in reordered { not reordered[..at].has(repair) }
  require every fix: Fix { ordering.has(fix) == (fixes.has(fix) or waits.has(fix)) }
  require has_levels(listed, fixes, waits)
  require every numbers: Map<Change, Int> {
    if climbs(listed, fixes, numbers) and climbs_to_undoing(listed, standing, fixes, numbers) {
      has_every_wait(listed, standing, fixes, waits)
    }
  }

  require every tiers: Tiers {
    if ascends(reordered, ordering, tiers) { is_in_order(reordered, ordering) }
  }

  claim every numbers: Map<Change, Int> {
    if climbs(reordered, fixes, numbers) { is_in_order(reordered, fixes) }
  }

  claim every numbers: Map<Change, Int> {
    if climbs(reordered, fixes, numbers)
        and climbs_to_undoing(reordered, standing, fixes, numbers) {
      fixes_before_undoing(reordered, standing, fixes)
    }
  }

  prove every levels: Map<Change, Int> {
    every numbers: Map<Change, Int> {
      if never_falls(listed, fixes, levels)
          and climbs(listed, waits, levels)
          and climbs(reordered, fixes, numbers) {
        ascends(reordered, ordering, Tiers { levels, numbers })
      }
    }
  }

  prove every numbers: Map<Change, Int> {
    if climbs(reordered, fixes, numbers) { is_in_order(reordered, ordering) }
  }
}
