// Follows repairs forward from the bugs that are in effect on a branch, and puts them in order.
part waits, urgency, proofs/repairs, proofs/urgency

import ./changes { Change, Derivation, Fix, is_base }
import ./standing { Standing, Step, is_in_effect }
import ./withdrawals { Withdrawals, defies_latest_word }

// Whether `repair` fixes a bug that the branch has, or would have once it had applied `earlier`.
spec fn is_called_for(repair: Change, standing: Standing, earlier: [Change], fixes: [Fix]) -> Bool {
  any fix in fixes {
    fix.repair == repair and (standing.has(fix.cause) or earlier.has(fix.cause))
  }
}

// No repair in `listed` comes before one that it fixes.
spec fn is_in_order(listed: [Change], fixes: [Fix]) -> Bool {
  every fix in fixes {
    every at, repair in listed {
      if repair == fix.cause { not listed[..at].has(fix.repair) }
    }
  }
}

spec fn number_of(change: Change, numbers: Map<Change, Int>) -> Int { numbers.get(change) else 0 }

// Each of `repairs` has a higher number than those of them that it fixes. There are such numbers
// unless some of them fix each other in a circle.
spec fn climbs(repairs: [Change], fixes: [Fix], numbers: Map<Change, Int>) -> Bool {
  every fix in fixes {
    if repairs.has(fix.cause) and repairs.has(fix.repair) {
      number_of(fix.cause, numbers) < number_of(fix.repair, numbers)
    }
  }
}

// Nothing in `listed` fixes a patch that's in effect, after something above it has undone that
// patch.
spec fn fixes_before_undoing(listed: [Change], standing: Standing, fixes: [Fix]) -> Bool {
  every fix in fixes {
    every at, repair in listed {
      if repair == fix.repair and standing.has(fix.cause) {
        not listed[..at].has(fix.cause.opposite())
      }
    }
  }
}

// Each of `repairs` that undoes a patch in effect has a higher number than the others that fix it.
spec fn climbs_to_undoing(
  repairs: [Change],
  standing: Standing,
  fixes: [Fix],
  numbers: Map<Change, Int>,
) -> Bool {
  every fix in fixes {
    undoer = fix.cause.opposite()
    if standing.has(fix.cause) and repairs.has(fix.repair) and repairs.has(undoer) {
      fix.repair == undoer or number_of(fix.repair, numbers) < number_of(undoer, numbers)
    }
  }
}

spec fn repairs_in(fixes: [Fix]) -> [Change] { fixes.map(fix => fix.repair) }

// Returns the repairs that the branch lacks, in the usual order to apply them, which ignores marks.
pub fn missing(standing: Standing, fixes: [Fix], withdrawals: Withdrawals) -> List<Change> {
  claim every fix in fixes {
    if withdrawals.has(fix) { not result.has(fix.repair) }
  }

  // Each is lacking, and is for a bug that's in effect, or that a repair above it brings in.
  claim every at, repair in result {
    standing.lacks(repair) and is_called_for(repair, standing, result[..at], fixes)
  }

  // None is left out unless it's withdrawn, and none is listed twice.
  claim every fix in fixes {
    if standing.lacks(fix.repair) and (standing.has(fix.cause) or result.has(fix.cause)) {
      result.has(fix.repair) or withdrawals.has(fix)
    }
  }

  claim every at, repair in result { not result[..at].has(repair) }

  // Each comes after all of the others that it fixes, unless the list has a circle.
  claim every numbers: Map<Change, Int> {
    if climbs(result, fixes, numbers) { is_in_order(result, fixes) }
  }

  // Nobody is told to undo a patch and then fix it, if some order avoids that and keeps the last
  // rule.
  claim every numbers: Map<Change, Int> {
    if climbs(result, fixes, numbers) and climbs_to_undoing(result, standing, fixes, numbers) {
      fixes_before_undoing(result, standing, fixes)
    }
  }

  // Nobody is alarmed over bugs that they don't have, or told to apply a patch and then undo it.
  claim if every fix in fixes { not standing.has(fix.cause) } { result.is_empty() }
  claim every repair in result {
    not standing.has(repair) and not result.has(repair.opposite())
  }

  wanted = fixes.filter(fix => not withdrawals.has(fix))
  listed = list_with_waits(standing, wanted)
  prove listed.is_empty() or is_called_for(listed[0], standing, [], wanted)
  prove every numbers: Map<Change, Int> {
    if climbs(listed, fixes, numbers) { climbs(listed, wanted, numbers) }
  }

  listed
}

// The list has just the repairs that `fixes` call for, and has each once, below a reason for it.
spec fn answers(listed: [Change], standing: Standing, fixes: [Fix]) -> Bool {
  (every at, repair in listed {
    standing.lacks(repair)
      and is_called_for(repair, standing, listed[..at], fixes)
      and not listed[..at].has(repair)
  })
    and every fix in fixes {
      if standing.lacks(fix.repair) and (standing.has(fix.cause) or listed.has(fix.cause)) {
        listed.has(fix.repair)
      }
    }
}

// Which repairs wait depends on which are listed, so a list with any waits is made twice.
fn list_with_waits(standing: Standing, fixes: [Fix]) -> List<Change> {
  claim answers(result, standing, fixes)
  claim every numbers: Map<Change, Int> {
    if climbs(result, fixes, numbers) { is_in_order(result, fixes) }
  }

  claim every numbers: Map<Change, Int> {
    if climbs(result, fixes, numbers) and climbs_to_undoing(result, standing, fixes, numbers) {
      fixes_before_undoing(result, standing, fixes)
    }
  }

  listed = list_in_order(standing, fixes, fixes)
  waits = waits_among(listed, standing, fixes)
  if waits.is_empty() {
    proof waits_are_kept(listed, listed, standing, fixes, waits, fixes)
    return listed
  }

  ordering = with_waits(fixes, waits)
  reordered = list_in_order(standing, fixes, ordering)
  proof none_is_lost(standing, fixes, listed, reordered, listed.size)
  proof none_is_lost(standing, fixes, reordered, listed, reordered.size)
  proof waits_are_kept(listed, reordered, standing, fixes, waits, ordering)
  reordered
}

// Only `fixes` bring a repair onto the list. `ordering` has them all, and decides its place.
fn list_in_order(standing: Standing, fixes: [Fix], ordering: [Fix]) -> List<Change> {
  proved require every fix in fixes { ordering.has(fix) }

  claim answers(result, standing, fixes)
  claim every tiers: Tiers {
    if ascends(result, ordering, tiers) { is_in_order(result, ordering) }
  }

  listed = follow(standing, fixes, ordering)
  places = places_in(listed)
  if not ordering.any(fix => is_out_of_order(fix, places)) {
    prove every at, repair in listed { places.get(repair) == at }
    return listed
  }

  // Only a circle upsets the order. It may pass through a repair that isn't missing, so the missing
  // ones are put in order again by themselves.
  own_fixes = fixes.filter(fix => places.has(fix.repair))
  own_ordering = ordering.filter(fix => places.has(fix.repair)).sorted_by(fix => places[fix.repair])
  prove every fix in own_fixes { fixes.has(fix) and listed.has(fix.repair) }
  prove every fix in own_ordering { ordering.has(fix) and listed.has(fix.repair) }

  reordered = follow(standing, own_fixes, own_ordering)
  proof none_is_lost(standing, fixes, listed, reordered, listed.size)
  prove every repair in reordered { listed.has(repair) }
  prove every repair in repairs_in(own_ordering) { reordered.has(repair) }
  prove every tiers: Tiers {
    if ascends(reordered, ordering, tiers) {
      ascends(repairs_in(own_ordering), own_ordering, tiers)
    }
  }

  reordered
}

fn places_in(listed: [Change]) -> Map<Change, Int> {
  claim every repair: Change { result.has(repair) == listed.has(repair) }
  claim every repair, at in result { listed.get(at) == repair }

  var places = Map<Change, Int>()
  for at, repair in listed { places[repair] = at }

  places
}

fn is_out_of_order(fix: Fix, places: Map<Change, Int>) -> Bool {
  places.get(fix.cause) is some(cause) and places.get(fix.repair) is some(repair) and repair < cause
}

// Lists each repair that the branch lacks, once a bug that's in effect or is listed calls for it.
fn follow(standing: Standing, fixes: [Fix], ordering: [Fix]) -> List<Change> {
  proved require every fix in fixes { ordering.has(fix) }

  claim answers(result, standing, fixes)
  claim every tiers: Tiers {
    if ascends(repairs_in(ordering), ordering, tiers) { is_in_order(result, ordering) }
  }

  // A repair only joins the queue once it has a reason, so only the order depends on the ranks.
  var queue = Queue { ranks: rank_repairs(ordering) }
  spec ranks = queue.ranks
  spec has_no_circle = climbs(repairs_in(ordering), ordering, ranks)
  queue.add(fixes.filter(fix => standing.has(fix.cause)))

  by_cause = fixes.group_by(fix => fix.cause)
  var listed = List<Change>(), is_listed = Set<Change>()
  while queue.pop() is some(repair) {
    invariant every change: Change { is_listed.has(change) == listed.has(change) }
    invariant every at, change in listed {
      standing.lacks(change) and is_called_for(change, standing, listed[..at], fixes)
    }

    invariant every change: Change {
      if queue.has(change) { is_called_for(change, standing, listed, fixes) }
    }

    invariant every fix in fixes {
      if standing.lacks(fix.repair) and (standing.has(fix.cause) or listed.has(fix.cause)) {
        listed.has(fix.repair) or queue.has(fix.repair)
      }
    }

    invariant every at, change in listed { not listed[..at].has(change) }

    // A follow-up ranks above its cause, so the ranks on the list only rise.
    invariant every waiting: Change {
      if has_no_circle and queue.has(waiting) {
        every done in listed { number_of(done, ranks) <= number_of(waiting, ranks) }
      }
    }

    invariant if has_no_circle {
      every at, change in listed {
        every done in listed[..at] { number_of(done, ranks) <= number_of(change, ranks) }
      }
    }

    if is_listed.has(repair) or not standing.lacks(repair) { continue }
    is_listed.add(repair)
    listed.push(repair)

    follow_ups = by_cause.get(repair) else continue
    prove every fix in follow_ups { fixes.has(fix) and fix.cause == repair }
    prove every fix in fixes {
      if fix.cause == repair { follow_ups.has(fix) }
    }

    prove repairs_in(ordering).has(repair)
    prove every fix in follow_ups { ordering.has(fix) and repairs_in(ordering).has(fix.repair) }
    prove if has_no_circle {
      every fix in follow_ups { number_of(repair, ranks) < number_of(fix.repair, ranks) }
    }

    queue.add(follow_ups)
  }

  prove every repair in listed { repairs_in(ordering).has(repair) }
  listed
}

// A repair that the branch needs is left off its list only for going against the latest word.
pub proof fn only_the_latest_word_drops_a_repair(
  standing: Standing,
  fixes: [Fix],
  derivations: [Derivation],
  fix: Fix,
) {
  require fixes.has(fix) and is_base(fix.repair.base, derivations) and standing.lacks(fix.repair)

  claim if missing(standing, fixes, Withdrawals.of(derivations)) returns listed {
    if standing.has(fix.cause) or listed.has(fix.cause) {
      listed.has(fix.repair) != defies_latest_word(fix, derivations)
    }
  }
}

// A keeper who applies the whole list, in whatever order marks put it, then has an empty one. The
// history grows from `history` to `later`, and `before` and `after` are as `Standing.after` claims.
pub proof fn applying_the_list_empties_it(
  history: [Step],
  before: Standing,
  later: [Step],
  after: Standing,
  fixes: [Fix],
  withdrawals: Withdrawals,
) {
  require every change: Change { before.has(change) == is_in_effect(history, change) }
  require every change: Change { after.has(change) == is_in_effect(later, change) }
  require history.size <= later.size and later[..history.size] == history
  require Set.of(later[history.size..].map(step => step.change))
    == Set.of(missing(before, fixes, withdrawals))

  claim missing(after, fixes, withdrawals).is_empty()

  spec listed = missing(before, fixes, withdrawals)

  // The list never undoes itself, so all of it is now in effect, and nothing else has changed.
  prove every repair in listed { after.has(repair) }
  prove every change: Change {
    if after.has(change) { before.has(change) or listed.has(change) }
  }

  prove every change: Change {
    if before.has(change) and not after.has(change) { listed.has(change.opposite()) }
  }

  // A change and its opposite are never both wanted, so the list made nothing newly lacking.
  prove every fix in fixes {
    if not withdrawals.has(fix) { not listed.has(fix.repair.opposite()) }
  }

  prove every fix in fixes {
    if after.lacks(fix.repair) and not withdrawals.has(fix) {
      before.lacks(fix.repair) and not listed.has(fix.repair)
    }
  }
}

// Returns the withdrawn repairs that would otherwise be on a branch's list, which is `listed`.
pub fn withdrawn(
  standing: Standing,
  fixes: [Fix],
  withdrawals: Withdrawals,
  listed: [Change],
) -> Set<Change> {
  claim every repair: Change {
    result.has(repair)
      == ((any fix in fixes { fix.repair == repair and withdrawals.has(fix) })
        and standing.lacks(repair)
        and is_called_for(repair, standing, listed, fixes))
  }

  is_listed = Set.of(listed)
  var found = Set<Change>()
  for fix in fixes {
    if withdrawals.has(fix)
        and standing.lacks(fix.repair)
        and (standing.has(fix.cause) or is_listed.has(fix.cause)) {
      found.add(fix.repair)
    }
  }

  found
}

// Repairs that are waiting to be listed. The one with the lowest rank comes out first.
type Queue { ranks: Map<Change, Int>, waiting: Heap<Ranked> = Heap() }
  claim is_heap(@waiting.items(), comes_first)
  claim every item in @waiting.items() { item.rank == number_of(item.repair, @ranks) }

data Ranked { rank: Int, repair: Change }

fn comes_first(a: Ranked, b: Ranked) -> Bool { a.rank < b.rank }

spec fn Queue.has(self, repair: Change) -> Bool {
  any item in @waiting.items() { item.repair == repair }
}

fn Queue.add(edit self, fixes: [Fix]) {
  claim identical(@ranks, old @ranks)
  claim every repair: Change {
    @has(repair) == ((old self).has(repair) or any fix in fixes { fix.repair == repair })
  }

  for fix in fixes {
    rank = @ranks.get(fix.repair) else panic("every repair has a rank")
    @waiting.push(Ranked { rank, repair: fix.repair }, comes_first)
  }
}

fn Queue.pop(edit self) -> Change? {
  claim identical(@ranks, old @ranks)
  claim every repair: Change { (old self).has(repair) == (@has(repair) or result == repair) }
  claim every repair: Change {
    if @has(repair) {
      result is some(first) and number_of(first, @ranks) <= number_of(repair, @ranks)
    }
  }

  (try @waiting.pop(comes_first)).repair
}

type Visit = enter(Change) | leave(Change)

// Numbers the repairs in the order of `fixes`, except that each is moved ahead of those that fix
// it. Changes can fix each other in a circle, by way of their copies, and no order suits all of
// those.
fn rank_repairs(fixes: [Fix]) -> Map<Change, Int> {
  claim every repair: Change { result.has(repair) == repairs_in(fixes).has(repair) }
  claim every tiers: Tiers {
    if ascends(repairs_in(fixes), fixes, tiers) { climbs(repairs_in(fixes), fixes, result) }
  }

  by_repair = fixes.group_by(fix => fix.repair)
  var ranks = Map<Change, Int>(), entered = Set<Change>()
  var visits = fixes.reversed().map(fix => Visit.enter(fix.repair))

  while visits.pop() is some(visit) {
    invariant every repair, rank in ranks { rank < ranks.size and entered.has(repair) }
    invariant every repair in entered { repairs_in(fixes).has(repair) }
    invariant every repair in entered { ranks.has(repair) or visits.has(:leave(repair)) }
    invariant every fix in fixes { entered.has(fix.repair) or visits.has(:enter(fix.repair)) }
    invariant every at, pending in visits {
      if pending is :leave(repair) {
        entered.has(repair) and not ranks.has(repair) and not visits[..at].has(pending)
      }
    }

    invariant every tiers: Tiers {
      if ascends(repairs_in(fixes), fixes, tiers) { descends(visits, fixes, tiers) }
    }

    invariant every tiers: Tiers {
      if ascends(repairs_in(fixes), fixes, tiers) { awaits_causes(visits, fixes, ranks) }
    }

    invariant every tiers: Tiers {
      if ascends(repairs_in(fixes), fixes, tiers) { ranks_causes_first(fixes, ranks) }
    }

    match visit {
      :leave(repair) => ranks[repair] = ranks.size
      :enter(repair) => if not entered.has(repair) and by_repair.get(repair) is some(own_fixes) {
        entered.add(repair)
        visits.push(:leave(repair))
        spec below = visits
        prove every tiers: Tiers {
          if ascends(repairs_in(fixes), fixes, tiers) {
            every at in 0..below.size - 1 { awaits_causes_at(below, at, fixes, ranks) }
          }
        }

        for fix in reverse own_fixes { visits.push(:enter(fix.cause)) }
        prove below.is_prefix_of(visits)
        prove every fix in own_fixes { visits[below.size..].has(:enter(fix.cause)) }
        prove every fix in fixes {
          if fix.repair == repair { own_fixes.has(fix) }
        }

        proof causes_are_awaited(below, visits, repair, fixes, ranks)
      }
    }
  }

  ranks
}
