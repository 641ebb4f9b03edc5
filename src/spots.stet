// Keeps a history's entries in order, so that adding some anywhere moves few of the others.
//
// An entry that's added at the end gets a `position` of its own. Those added before it share that
// position, and are told apart by `place`, which leaves gaps. When a gap runs out, only the next
// few in that `part` of the position have to shift, and a part is split before it grows large.
import sql { Row }
import server/db { Tx }
import server/http { MaybeStaff }
import server/row
import ./access { Applied }

// A history is in order of these three fields.
pub data Spot is Row { position: Int, part: List<u8> = [], place: Int = 0 }
pub Spot is Ordered

// Room for `size` entries, just before the given one, or else at the end.
pub data Gap { before: Int?, size: Size }

// A part that has more entries than this is due to be split.
const part_size = 4000

// The room that's opened at either end of a part.
const spacing = 1 << 32

// Returns free spots for all of `gaps`, which are in the history's order.
pub fn open(edit tx: Tx, user: MaybeStaff<Text>, branch: Int, gaps: [Gap]) -> List<Spot> {
  // Even a spot that shares a position uses one up, which `histories.length_bound` relies on.
  end = row.required(tx.execute_one<Int>("""
    update {access.kept_branches(user)} set next_position = next_position + {gaps.sum(gap => gap.size)}
    where id = {branch} returning next_position
    """))

  room = make_room(edit tx, access.kept_history(user, branch), gaps, end)
  if room.has_shifted {
    tx.execute("update {access.kept_branches(user)} set shifts = shifts + 1 where id = {branch}")
  }

  room.free
}

// How many calls of `open` have shifted some of the branch's entries. A spot that was noted earlier
// only holds while this stays the same.
pub fn shift_count(edit tx: Tx, branch: Int) -> Int {
  row.required(tx.one<Int>("select shifts from {access.branches()} where id = {branch}"))
}

data Room {
  free: List<Spot>,
  has_shifted: Bool,  // Whether some entries were given other spots, in the same order.
}

// Spots at the end of the history get the last positions below `end`.
fn make_room(edit tx: Tx, history: sql.Writable<Applied>, gaps: [Gap], end: Int) -> Room {
  has_shifted = split_largest(edit tx, history, gaps.filter_map(gap => gap.before))
  var room = Room { free: [], has_shifted }
  for gap in gaps {
    match gap.before {
      some(entry) => room.add_before(edit tx, history, spot_of(edit tx, history, entry), gap.size)
      none =>
        room.free.append(List.filled_by(gap.size, at => Spot { position: end - gap.size + at }))
    }
  }

  room
}

fn spot_of(edit tx: Tx, history: sql.Writable<Applied>, entry: Int) -> Spot {
  row.required(tx.one<Spot>("select position, part, place from {history} where id = {entry}"))
}

fn part_of(history: sql.Writable<Applied>, spot: Spot) -> sql.Writable<Applied> {
  history.where("position = {spot.position} and part = {spot.part}")
}

// Frees `count` spots just before `next`, which is some entry's spot. No entry above that one
// shifts.
fn Room.add_before(
  edit self,
  edit tx: Tx,
  history: sql.Writable<Applied>,
  next: Spot,
  count: Size,
) {
  same_part = part_of(history, next)
  previous = tx.one<Int>(
    "select place from {same_part} where place < {next.place} order by place desc limit 1"
  ) else next.place - spacing

  var step = (next.place - previous) / (count + 1)
  if not is_roomy(next.place - previous, count) {
    places = tx.all<Int>("select place from {same_part} where place >= {next.place} order by place")
    var shifted = 1
    while shifted < places.size and not is_roomy(places[shifted] - previous, count + shifted) {
      shifted += 1
    }

    last = places[shifted - 1]
    step = ((places.get(shifted) else last + spacing) - previous) / (count + shifted + 1)
    tx.execute("""
      update {same_part}
      set place = {previous + step * count} + {step}::bigint * width_bucket(place, {places}::bigint[])
      where place between {next.place} and {last}
      """)
    @has_shifted = true
  }

  @free.append(List.filled_by(count, at => Spot { ..next, place: previous + step * (at + 1) }))
}

// The more entries share a span, the further apart they have to be. So no long run is ever crowded,
// and a later shift soon reaches room.
fn is_roomy(span: Int, count: Int) -> Bool { span / (count + 1) > count }

// Of the parts that these entries are in, splits the largest if it's due, and says whether it was.
// Its later half moves to a new part. An import may add to hundreds of parts, and splitting them
// all could take a minute.
fn split_largest(edit tx: Tx, history: sql.Writable<Applied>, entries: [Int]) -> Bool {
  var sizes = Map<Spot, Int>()
  for entry in entries {
    spot = Spot { ..spot_of(edit tx, history, entry), place: 0 }
    if not sizes.has(spot) {
      sizes[spot] = row.required(tx.one<Int>("select count(*) from {part_of(history, spot)}"))
    }
  }

  largest = sizes.keys().max_by(spot => sizes[spot]) else return false
  if sizes[largest] <= part_size { return false }
  following = tx.one<List<u8>>("""
    select part from {history} where position = {largest.position} and part > {largest.part}
    order by part limit 1
    """)

  same_part = part_of(history, largest)
  places = tx.all<Int>("select place from {same_part} order by place")
  (later, middle) = (part_between(largest.part, following else []), places[places.size / 2])
  tx.execute("update {same_part} set part = {later} where place >= {middle}")
  true
}

// Parts are the digits of fractions, in base 256, so there's always one between two others. None
// ends in 0. An empty `high` stands for 1, which is above them all.
fn part_between(low: [u8], high: [u8]) -> List<u8> {
  require high.is_empty() or (low < high and high.last() != 0)

  claim low < result and (high.is_empty() or result < high)
  claim result.last() is some(digit) and digit != 0

  // While the digits so far are those of `high`, the next one mustn't pass it.
  var part = List<u8>(), is_at_high = not high.is_empty()
  spec var parting = 0  // where the two first differ
  loop {
    invariant every at, digit in part { digit == (low.get(at) else 0) }
    invariant if is_at_high {
      part.size < high.size and part == high[..part.size]
    } else {
      high.is_empty()
        or (0 <= parting < min(part.size, high.size)
          and part[..parting] == high[..parting]
          and part[parting] < high[parting])
    }

    at = part.size
    least = Int(low.get(at) else 0)
    most = if is_at_high { Int(high[at]) } else { 256 }
    spec parting = if is_at_high { at } else { parting }
    proof if is_at_high { less_past(low, high, min(at, low.size)) }

    part.push(u8((least + most) / 2))
    if most - least > 1 { return part }
    is_at_high = least == most
  }
}
