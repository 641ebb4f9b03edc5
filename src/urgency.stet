// Urgent repairs move up to the top of a list, and take along the repairs that they need.
part of repairs

// Takes a list in the usual order. Each urgent repair gets a turn, in that order, and shares it
// with what it needs that hasn't had one. All of the others share the last turn.
pub fn urgent_first(
  take listed: List<Change>,
  urgent: Set<Change>,
  standing: Standing,
  fixes: [Fix],
) -> List<Change> {
  if not listed.any(repair => urgent.has(repair)) { return listed }

  var turns =
    List.filled_by(listed.size, at => if urgent.has(listed[at]) { at } else { listed.size })

  // From the bottom up, so that a repair's turn is settled before it's passed on.
  for need in reverse needs_among(listed, standing, fixes).sorted_by(need => need.below) {
    turns[need.above] = min(turns[need.above], turns[need.below])
  }

  List.filled_by(listed.size, at => at).sorted_by(at => (turns[at], at)).map(at => listed[at])
}

// Two places on a list, whose repairs have to stay in that order.
data Need { above: Int, below: Int }

// A repair needs those that it fixes, and those that it waits for. A pair that the list already has
// the wrong way round is on a circle, and is left out.
fn needs_among(listed: [Change], standing: Standing, fixes: [Fix]) -> List<Need> {
  places = places_in(listed)
  var needs = List<Need>()
  for fix in fixes {
    at = places.get(fix.repair) else continue
    if places.get(fix.cause) is some(above) and above < at { needs.push(Need { above, below: at }) }
    if standing.has(fix.cause) and places.get(fix.cause.opposite()) is some(below) and at < below {
      needs.push(Need { above: at, below })
    }
  }

  needs
}
