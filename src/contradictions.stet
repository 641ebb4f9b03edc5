// Finds which of some new links would contradict the records. Each is judged by what's stored, and
// by those before it that were accepted, so thousands need no more statements than one does.
import bitset { BitSet }
import graph { Graph }
import ./changes { Change }
import ./links { Link }

pub type Contradiction = circular | two_changes | fixes_itself

// The part of the records that bears on the new links.
pub data Nearby {
  // The change of each end of a link, and of each reversal that a link may carry along.
  changes: Map<Text, Change>,

  // Each repair that shares a base with one of those, with the cause that it fixes.
  fixes: List<(Change, Change)>,

  // These include every way from one link's target to another's patch.
  paths: List<Link>,
}

// Has an answer for each link, which is none if it's accepted.
pub fn find(new: [Link], nearby: Nearby) -> List<Contradiction?> {
  var below = links_below(new, nearby.paths), effects = Effects.of(nearby.changes, nearby.fixes)
  var found = List<Contradiction?>()
  for at, link in new {
    answer: Contradiction? = if below[at].has(at) { :circular } else { effects.add(link) }

    // Whatever leads to an accepted link now leads on from it, as in Warshall's algorithm.
    if answer is none {
      onward = copy below[at]
      for edit later in below[at + 1..] {
        if later.has(at) { later.add_all(onward) }
      }
    }

    found.push(answer)
  }

  found
}

// A link may be compared with thousands of others, which is faster by number than by id.
type Numbers = Map<Text, Int>

fn number(edit numbers: Numbers, id: Str) -> Int { numbers.get_or_insert(id, numbers.size) }

// ## Which patch comes after which

// For each new link, finds the new links whose patch is its target, or is where stored links lead
// from there. One pass over the stored links does that for 64 of them, however long the chains are.
fn links_below(new: [Link], stored: [Link]) -> List<BitSet> {
  var numbers = Numbers()
  (ends, edges) = (numbered(new, edit numbers), numbered(stored, edit numbers))
  known = Graph.from_edges(numbers.size, edges) else panic("each end has a number")
  components = known.strongly_connected_components()

  var below = List.filled(new.size, List<u64>())
  for group in ends.chunks(64) {
    var bits = List.filled(numbers.size, u64(0))
    for at, (patch, _) in group { bits[patch] |= u64(1) << at }
    gathered = known.gather_bits(components, bits)
    for at, (_, target) in ends { below[at].push(gathered[target]) }
  }

  below.map(words => BitSet.of_words(words))
}

fn numbered(some_links: [Link], edit numbers: Numbers) -> List<(Int, Int)> {
  some_links.map(link => (number(edit numbers, link.patch), number(edit numbers, link.target)))
}

// ## Which change each patch makes

// A change whose base goes by its number.
data Effect { base: Int, is_reversal: Bool }

fn Effect.of(change: Change, edit numbers: Numbers) -> Effect {
  Effect { base: number(edit numbers, change.base), is_reversal: change.is_reversal }
}

fn Effect.opposite(self) -> Effect { Effect { base: @base, is_reversal: not @is_reversal } }

// What this becomes once every patch that made `from` makes `to`.
fn Effect.carried(self, from: Effect, to: Effect) -> Effect {
  if self == from { to } else if self == from.opposite() { to.opposite() } else { self }
}

// `made` has each patch's effect, at that patch's number.
type Effects { numbers: Numbers, made: List<Effect>, fixes: List<(Effect, Effect)> }

fn Effects.of(changes: Map<Text, Change>, fixes: [(Change, Change)]) -> Effects {
  var numbers = Numbers(), made = List<Effect>(), pairs = List<(Effect, Effect)>()
  for id, _ in changes { _ = number(edit numbers, id) }
  for _, change in changes { made.push(Effect.of(change, edit numbers)) }
  for (repair, cause) in fixes {
    pairs.push((Effect.of(repair, edit numbers), Effect.of(cause, edit numbers)))
  }

  Effects { numbers, made, fixes: pairs }
}

// Takes a link that isn't circular.
fn Effects.add(edit self, link: Link) -> Contradiction? {
  (patch, target) = (@numbers[link.patch], @numbers[link.target])
  match link.kind {
    :fixes => @add_fix(@made[patch], @made[target])
    :copies => @derive(patch, @made[target])
    :undoes => @derive(patch, @made[target].opposite())
  }
}

// If a change were its own fix, every branch with the bug would seem to have its repair, and would
// never be told. One that an earlier build left like that takes no new link.
fn Effects.add_fix(edit self, repair: Effect, cause: Effect) -> Contradiction? {
  claim if result is none { repair != cause } else { identical(self, old self) }

  if repair == cause or @fixes.has((repair, repair)) { return :fixes_itself }
  @fixes.push((repair, cause))
  none
}

// Has `patch` make the effect `to`. Only a base can take on another effect, and it carries along
// all that's derived from it.
fn Effects.derive(edit self, patch: Int, to: Effect) -> Contradiction? {
  claim if result is none { @made[patch] == to } else { identical(self, old self) }

  // No repair comes to make the same change as its cause.
  claim @fixes.size == (old @fixes).size
  claim every at, fix in old @fixes {
    if fix.0 != fix.1 { @fixes[at].0 != @fixes[at].1 }
  }

  from = @made[patch]
  if from != to and from.base != patch { return :two_changes }

  carries_reversal = from != to and @made.has(from.opposite())
  is_own_fix = @fixes.any(((repair, cause)) => {
    after = repair.carried(from, to)
    after == cause.carried(from, to)
      and (repair != cause or after == to or (carries_reversal and after == to.opposite()))
  })

  if is_own_fix { return :fixes_itself }
  @made = @made.map(effect => effect.carried(from, to))
  @fixes = @fixes.map(((repair, cause)) => (repair.carried(from, to), cause.carried(from, to)))
  none
}
