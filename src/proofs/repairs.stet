// The lemmas and invariants behind the claims about a list's order.
part of repairs

// A list that leaves out no called-for repair among `listed` has the first `count` of them.
proof fn none_is_lost(
  standing: Standing,
  fixes: [Fix],
  listed: [Change],
  other: [Change],
  count: Int,
) {
  require 0 <= count <= listed.size
  require every at, repair in listed {
    standing.lacks(repair) and is_called_for(repair, standing, listed[..at], fixes)
  }

  require every fix in fixes {
    if listed.has(fix.repair) and (standing.has(fix.cause) or other.has(fix.cause)) {
      other.has(fix.repair)
    }
  }

  claim every at in 0..count { other.has(listed[at]) }

  if count > 0 { none_is_lost(standing, fixes, listed, other, count - 1) }
}

// ## The search in rank_repairs

spec fn Visit.change(self) -> Change {
  match self {
    :enter(change) | :leave(change) => change
  }
}

// Whatever is visited before a repair is left has a lower number, so it isn't that repair again.
spec fn descends(visits: [Visit], fixes: [Fix], numbers: Map<Change, Int>) -> Bool {
  every above in 0..visits.size {
    every at in 0..above {
      if visits[at] is :leave(repair) and repairs_in(fixes).has(visits[above].change()) {
        number_of(visits[above].change(), numbers) < number_of(repair, numbers)
      }
    }
  }
}

// Each repair that another fixes will have its rank by the time that the other is left.
spec fn awaits_causes(visits: [Visit], fixes: [Fix], ranks: Map<Change, Int>) -> Bool {
  every at in 0..visits.size { awaits_causes_at(visits, at, fixes, ranks) }
}

spec fn awaits_causes_at(visits: [Visit], at: Int, fixes: [Fix], ranks: Map<Change, Int>) -> Bool {
  every fix in fixes {
    if 0 <= at < visits.size
        and visits[at] == :leave(fix.repair)
        and repairs_in(fixes).has(fix.cause) {
      ranks.has(fix.cause)
        or any above in at + 1..visits.size { visits[above].change() == fix.cause }
    }
  }
}

// Entering a repair keeps that true, since its causes go on the stack above it.
proof fn causes_are_awaited(
  below: [Visit],
  visits: [Visit],
  repair: Change,
  fixes: [Fix],
  ranks: Map<Change, Int>,
) {
  require below.size > 0 and below[below.size - 1] == :leave(repair) and below.is_prefix_of(visits)
  require every fix in fixes {
    if fix.repair == repair { visits[below.size..].has(:enter(fix.cause)) }
  }

  claim if every at in 0..below.size - 1 { awaits_causes_at(below, at, fixes, ranks) }
      and every at in below.size..visits.size { visits[at] is :enter(_) } {
    awaits_causes(visits, fixes, ranks)
  }
}

spec fn ranks_causes_first(fixes: [Fix], ranks: Map<Change, Int>) -> Bool {
  every fix in fixes {
    if ranks.has(fix.repair) and repairs_in(fixes).has(fix.cause) {
      ranks.has(fix.cause) and number_of(fix.cause, ranks) < number_of(fix.repair, ranks)
    }
  }
}
