// The lemmas behind the claims about urgent repairs.
part of repairs

// `order` has each place once, by its turn and then by itself.
spec fn is_in_turn(order: [Int], turns: [Int]) -> Bool {
  order.size == turns.size
    and (every at: Int { order.has(at) == (0 <= at < turns.size) })
    and every later in 0..order.size {
      every sooner in 0..later {
        turns[order[sooner]] < turns[order[later]]
          or (turns[order[sooner]] == turns[order[later]] and order[sooner] < order[later])
      }
    }
}

proof fn turns_keep_needs(
  listed: [Change],
  ordered: [Change],
  standing: Standing,
  fixes: [Fix],
  turns: [Int],
  order: [Int],
) {
  require turns.size == listed.size and ordered.size == listed.size and is_in_turn(order, turns)
  require every at, place in order { ordered[at] == listed[place] }
  require if has_each_once(listed) {
    every below in 0..listed.size {
      every above in 0..below {
        if has_need(listed[below], listed[above], standing, fixes) { turns[above] <= turns[below] }
      }
    }
  }

  claim every repair: Change { ordered.has(repair) == listed.has(repair) }
  claim if has_each_once(listed) {
    has_each_once(ordered) and keeps_needs(listed, ordered, standing, fixes)
  }

  // Every place gets a turn, so no repair is lost.
  prove every place in 0..listed.size { order.has(place) and ordered.has(listed[place]) }
}

proof fn turns_put_urgent_first(
  listed: [Change],
  ordered: [Change],
  urgent: Set<Change>,
  standing: Standing,
  fixes: [Fix],
  turns: [Int],
  order: [Int],
) {
  require turns.size == listed.size and ordered.size == listed.size and is_in_turn(order, turns)
  require every at, place in order { ordered[at] == listed[place] }
  require every place, turn in turns {
    place <= turn <= turns.size
      and (turn == turns.size or urgent.has(listed[turn]))
      and (if urgent.has(listed[place]) { turn == place })
  }

  require every place, turn in turns {
    urgent.has(listed[place]) or turn == turns.size or any below in place + 1..turns.size {
      turns[below] == turn and has_need(listed[below], listed[place], standing, fixes)
    }
  }

  claim has_urgent_first(ordered, urgent, standing, fixes) and keeps_ties(listed, ordered, urgent)

  // A repair that has moved up shares its turn with an urgent one, and with one that needs it.
  prove every above in 0..order.size {
    if turns[order[above]] < listed.size {
      any at in above..order.size { order[at] == turns[order[above]] and urgent.has(ordered[at]) }
    }
  } by {
    prove if turns[order[above]] < listed.size { order.has(turns[order[above]]) }
  }

  prove every above in 0..order.size {
    if turns[order[above]] < listed.size and not urgent.has(ordered[above]) {
      any at in above + 1..order.size {
        turns[order[at]] == turns[order[above]]
          and has_need(ordered[at], ordered[above], standing, fixes)
      }
    }
  } by {
    prove every below in 0..turns.size { order.has(below) }
  }
}

// Each rule about order only asks that some repairs stay below those that they need.
proof fn needs_are_enough(listed: [Change], ordered: [Change], standing: Standing, fixes: [Fix]) {
  require has_each_once(listed)
    and has_each_once(ordered)
    and keeps_needs(listed, ordered, standing, fixes)
  require every repair: Change { ordered.has(repair) == listed.has(repair) }

  claim is_as_safe(listed, ordered, standing, fixes)
}
