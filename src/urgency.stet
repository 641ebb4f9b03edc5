// Urgent repairs move up to the top of a list, and take along the repairs that they need.
part of repairs

// `repair` fixes `needed`, or undoes a patch in effect that `needed` fixes.
spec fn has_need(repair: Change, needed: Change, standing: Standing, fixes: [Fix]) -> Bool {
  any fix in fixes {
    (fix.repair == repair and fix.cause == needed)
      or (fix.repair == needed and standing.has(fix.cause) and fix.cause.opposite() == repair)
  }
}

spec fn has_each_once(listed: [Change]) -> Bool {
  every below in 0..listed.size {
    every above in 0..below { listed[above] != listed[below] }
  }
}

spec fn is_above(upper: Change, lower: Change, listed: [Change]) -> Bool {
  any below in 0..listed.size {
    any above in 0..below { listed[above] == upper and listed[below] == lower }
  }
}

// No repair has passed one that it needs.
spec fn keeps_needs(listed: [Change], ordered: [Change], standing: Standing, fixes: [Fix]) -> Bool {
  every below in 0..listed.size {
    every above in 0..below {
      if has_need(listed[below], listed[above], standing, fixes) {
        is_above(listed[above], listed[below], ordered)
      }
    }
  }
}

// Any other repair is only above an urgent one if that needs it, or if one between them does.
spec fn has_urgent_first(
  ordered: [Change],
  urgent: Set<Change>,
  standing: Standing,
  fixes: [Fix],
) -> Bool {
  every below in 0..ordered.size {
    every above in 0..below {
      if urgent.has(ordered[below]) and not urgent.has(ordered[above]) {
        any at in above + 1..below + 1 { has_need(ordered[at], ordered[above], standing, fixes) }
      }
    }
  }
}

// The urgent repairs are in their usual order, and so are all that are below the last of them.
spec fn keeps_ties(listed: [Change], ordered: [Change], urgent: Set<Change>) -> Bool {
  every below in 0..ordered.size {
    every above in 0..below {
      if (urgent.has(ordered[above]) and urgent.has(ordered[below]))
          or every at in above..ordered.size { not urgent.has(ordered[at]) } {
        is_above(ordered[above], ordered[below], listed)
      }
    }
  }
}

// Takes a list in the usual order.
pub fn urgent_first(
  take listed: List<Change>,
  urgent: Set<Change>,
  standing: Standing,
  fixes: [Fix],
) -> List<Change> {
  // Only the order changes, and only if something on the list is urgent.
  claim result.size == listed.size
  claim every repair: Change { result.has(repair) == listed.has(repair) }
  claim if every repair in listed { not urgent.has(repair) } { result == listed }

  claim if has_each_once(listed) {
    has_each_once(result) and keeps_needs(listed, result, standing, fixes)
  }

  claim has_urgent_first(result, urgent, standing, fixes) and keeps_ties(listed, result, urgent)

  if not listed.any(repair => urgent.has(repair)) { return listed }

  needs = needs_among(listed, standing, fixes)
  turns = take_turns(listed.map(repair => urgent.has(repair)), needs)
  order = in_turn(turns)
  ordered = order.map(at => listed[at])
  proof turns_keep_needs(listed, ordered, standing, fixes, turns, order)
  proof turns_put_urgent_first(listed, ordered, urgent, standing, fixes, turns, order)
  ordered
}

// Whatever is marked, the list that a keeper gets keeps each rule about order that `missing`
// claims.
pub proof fn marks_keep_a_list_safe_to_apply(
  listed: List<Change>,
  urgent: Set<Change>,
  standing: Standing,
  fixes: [Fix],
) {
  require every at, repair in listed { not listed[..at].has(repair) }

  claim if urgent_first(listed, urgent, standing, fixes) returns ordered {
    is_as_safe(listed, ordered, standing, fixes)
  }

  if urgent_first(listed, urgent, standing, fixes) returns ordered {
    needs_are_enough(listed, ordered, standing, fixes)
  }
}

spec fn is_as_safe(listed: [Change], ordered: [Change], standing: Standing, fixes: [Fix]) -> Bool {
  (every at, repair in ordered { not ordered[..at].has(repair) })
    and (if every at, repair in listed { is_called_for(repair, standing, listed[..at], fixes) } {
      every at, repair in ordered { is_called_for(repair, standing, ordered[..at], fixes) }
    })
    and (if is_in_order(listed, fixes) { is_in_order(ordered, fixes) })
    and (if fixes_before_undoing(listed, standing, fixes) {
      fixes_before_undoing(ordered, standing, fixes)
    })
}

// Two places on a list, whose repairs have to stay in that order.
data Need { above: Int, below: Int }

// A repair needs those that it fixes, and those that it waits for. A pair that the list already has
// the wrong way round is on a circle, and is left out.
fn needs_among(listed: [Change], standing: Standing, fixes: [Fix]) -> List<Need> {
  claim every need in result {
    0 <= need.above < need.below < listed.size
      and has_need(listed[need.below], listed[need.above], standing, fixes)
  }

  claim if has_each_once(listed) {
    every below in 0..listed.size {
      every above in 0..below {
        if has_need(listed[below], listed[above], standing, fixes) {
          result.has(Need { above, below })
        }
      }
    }
  }

  places = places_in(listed)
  fixed = fixes.filter_map(fix => need_between(fix.cause, fix.repair, places))
  waited_for = fixes.filter_map(fix => {
    if standing.has(fix.cause) {
      need_between(fix.repair, fix.cause.opposite(), places)
    } else {
      none
    }
  })

  fixed + waited_for
}

fn need_between(needed: Change, repair: Change, places: Map<Change, Int>) -> Need? {
  (above, below) = (try places.get(needed), try places.get(repair))
  if above < below { Need { above, below } } else { none }
}

// An urgent repair's turn is its place. Any other has the turn of the first urgent repair that
// needs it, even by way of others, or else the last turn, which is the size of the list.
fn take_turns(is_urgent: [Bool], needs: [Need]) -> List<Int> {
  proved require every need in needs { 0 <= need.above < need.below < is_urgent.size }

  claim result.size == is_urgent.size
  claim every need in needs { result[need.above] <= result[need.below] }
  claim every at, turn in result {
    at <= turn <= result.size
      and (turn == result.size or is_urgent[turn])
      and (if is_urgent[at] { turn == at })
  }

  claim every at, turn in result {
    is_urgent[at]
      or turn == result.size
      or any need in needs { need.above == at and result[need.below] == turn }
  }

  size = is_urgent.size
  var turns = List.filled_by(size, at => if is_urgent[at] { at } else { size })

  // From the bottom up, so that a repair's turn is settled before it's passed on.
  upward = needs.sorted_by(need => -need.below)
  for done, need in upward {
    invariant every met in upward[..done] { turns[met.above] <= turns[met.below] }
    invariant every at, turn in turns {
      is_urgent[at]
        or turn == size
        or any met in upward[..done] { met.above == at and turns[met.below] == turn }
    }

    turns[need.above] = min(turns[need.above], turns[need.below])
  }

  turns
}

// Returns the places in the order of their turns. Those that share a turn keep their order.
fn in_turn(turns: [Int]) -> List<Int> {
  claim is_in_turn(result, turns)

  List.filled_by(turns.size, at => at).sorted_by(at => (turns[at], at))
}
