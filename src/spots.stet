// Keeps a history's entries in order, so that adding some anywhere moves few of the others.
//
// An entry that's added at the end gets a `position` of its own. Those added before it share that
// position, and are told apart by `place`, which leaves gaps. When a gap runs out, only the rest of
// that `part` of the position has to move, and a part is split before it grows large.
import sql { Row }
import server/db { Tx }
import ./access { Applied }

// A history is in order of these three fields.
pub data Spot is Row { position: Int, part: List<u8> = [], place: Int = 0 }

// A part that has more entries than this is split before it takes another batch.
const part_size = 4000

// The gap that's opened before an entry. It can be halved 32 times before anything has to move.
const spacing = 1 << 32

// Returns `count` free spots in order, just before `next`, which is some entry's spot.
pub fn before(edit tx: Tx, history: sql.Writable<Applied>, next: Spot, count: Size) -> List<Spot> {
  part = split_if_large(edit tx, history, next)
  same_part = history.where("position = {next.position} and part = {part}")
  previous = tx.one<Int>(
    "select place from {same_part} where place < {next.place} order by place desc limit 1"
  ) else next.place - spacing

  var gap = next.place - previous
  if gap <= count {
    tx.execute("update {same_part} set place = place + {spacing} where place >= {next.place}")
    gap += spacing
  }

  step = gap / (count + 1)
  List.filled_by(count, at => Spot {
    position: next.position,
    part,
    place: previous + step * (at + 1),
  })
}

// Moves the later half of a large part to a new one. Returns the part that `spot` is then in.
fn split_if_large(edit tx: Tx, history: sql.Writable<Applied>, spot: Spot) -> List<u8> {
  same_part = history.where("position = {spot.position} and part = {spot.part}")
  places = tx.all<Int>("select place from {same_part} order by place")
  if places.size <= part_size { return spot.part }

  following = tx.one<List<u8>>("""
    select part from {history} where position = {spot.position} and part > {spot.part}
    order by part limit 1
    """)

  (later, middle) = (part_between(spot.part, following else []), places[places.size / 2])
  tx.execute("update {same_part} set part = {later} where place >= {middle}")
  if spot.place < middle { spot.part } else { later }
}

// Parts are the digits of fractions, in base 256, so there's always one between two others. None
// ends in 0. An empty `high` stands for 1, which is above them all.
fn part_between(low: [u8], high: [u8]) -> List<u8> {
  require high.is_empty() or (low < high and high.last() != 0)

  claim low < result and (high.is_empty() or result < high)
  claim result.last() is some(digit) and digit != 0

  // While the digits so far are those of `high`, the next one mustn't pass it.
  var part = List<u8>(), is_at_high = not high.is_empty()
  spec var parting = 0  // where the two first differ
  loop {
    invariant every at, digit in part { digit == (low.get(at) else 0) }
    invariant if is_at_high {
      part.size < high.size and part == high[..part.size]
    } else {
      high.is_empty()
        or (0 <= parting < min(part.size, high.size)
          and part[..parting] == high[..parting]
          and part[parting] < high[parting])
    }

    at = part.size
    least = Int(low.get(at) else 0)
    most = if is_at_high { Int(high[at]) } else { 256 }
    spec parting = if is_at_high { at } else { parting }
    proof if is_at_high { less_past(low, high, min(at, low.size)) }

    part.push(u8((least + most) / 2))
    if most - least > 1 { return part }
    is_at_high = least == most
  }
}
