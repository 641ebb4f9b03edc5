// Follows copies and reversals back to the patch that they started from.
import sql { Row }

// What a patch does to a branch: it puts a base patch in, or takes it out. A base is a patch that
// neither copies nor undoes another. All copies of a patch make the same change, and so does a
// reversal of its reversal.
pub data Change is Row { base: Text, is_reversal: Bool }

pub fn Change.opposite(self) -> Change {
  claim result.base == @base and result.is_reversal != @is_reversal

  Change { base: @base, is_reversal: not @is_reversal }
}

// The record that `patch` fixes `target`. The first makes the change `repair`, and the second made
// the change `cause`.
pub data Fix { patch: Text, target: Text, repair: Change, cause: Change }

// The record that `patch` copies `source`, or undoes it.
pub data Derivation is Row { patch: Text, source: Text, undoes: Bool }

fn Derivation.change_from(self, of_source: Change) -> Change {
  if @undoes { of_source.opposite() } else { of_source }
}

pub spec fn is_base(patch: Text, derivations: [Derivation]) -> Bool {
  every link in derivations { link.patch != patch }
}

// The records give a patch two different changes, or no way back to a base.
pub data Contradiction {}

// Returns the change that each of `patches` makes. They have to include all that `derivations`
// name.
pub fn resolve(patches: [Text], derivations: [Derivation]) -> Map<Text, Change> {
  // A copy makes its source's change, and a reversal makes the opposite one.
  claim if succeeds {
    every link in derivations {
      result.get(link.patch) is some(made)
        and result.get(link.source) is some(source)
        and made.base == source.base
        and (made.is_reversal != source.is_reversal) == link.undoes
    }
  }

  changes = spread_from_bases(patches, derivations)
  if not derivations.all(link => is_kept(link, changes)) { fail Contradiction {} }
  changes
}

fn is_kept(link: Derivation, changes: Map<Text, Change>) -> Bool {
  changes.get(link.source) is some(source) and changes.get(link.patch) == link.change_from(source)
}

// A patch with several sources gets its change from the one that's reached first.
fn spread_from_bases(patches: [Text], derivations: [Derivation]) -> Map<Text, Change> {
  derived = Set.of(derivations.map(link => link.patch))
  by_source = derivations.group_by(link => link.source)
  var to_visit = patches.filter(patch => not derived.has(patch))
  var changes = Map.of(to_visit, base => (base, Change { base, is_reversal: false }))

  while to_visit.pop() is some(source) {
    for link in by_source.get(source) else continue {
      if changes.has(link.patch) { continue }
      of_source = changes.get(source) else panic("a patch has its change before it's visited")
      changes[link.patch] = link.change_from(of_source)
      to_visit.push(link.patch)
    }
  }

  changes
}
