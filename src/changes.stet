// Follows copies and reversals back to the patch that they started from.
part proofs/changes

import sql { Row }

// What a patch does to a branch: it puts a base patch in, or takes it out. A base is a patch that
// neither copies nor undoes another. All copies of a patch make the same change, and so does a
// reversal of its reversal.
pub data Change is Row { base: Text, is_reversal: Bool }

pub fn Change.opposite(self) -> Change {
  claim result.base == @base and result.is_reversal != @is_reversal

  Change { base: @base, is_reversal: not @is_reversal }
}

// The record that `patch` fixes `target`. The first makes the change `repair`, and the second made
// the change `cause`.
pub data Fix { patch: Text, target: Text, repair: Change, cause: Change }

// A fix's two changes, as a statement returns them. Two fields of the type Change would have the
// same columns, so the cause's are written out.
pub data StoredEnds is Row { repair: Change, cause: Text, cause_is_reversal: Bool }

pub fn StoredEnds.repair_and_cause(self) -> (Change, Change) {
  (@repair, Change { base: @cause, is_reversal: @cause_is_reversal })
}

// The record that `patch` copies `source`, or undoes it.
pub data Derivation is Row { patch: Text, source: Text, undoes: Bool }

fn Derivation.change_from(self, of_source: Change) -> Change {
  if @undoes { of_source.opposite() } else { of_source }
}

pub spec fn is_base(patch: Text, derivations: [Derivation]) -> Bool {
  every link in derivations { link.patch != patch }
}

// The records give a patch two different changes, or no way back to a base.
pub data Unresolvable {}

// A base puts itself in, a copy makes its source's change, and a reversal makes the opposite one.
spec fn fits_records(
  changes: Map<Text, Change>,
  patches: [Text],
  derivations: [Derivation],
) -> Bool {
  (every patch in patches {
    if is_base(patch, derivations) {
      changes.get(patch) is some(made) and made.base == patch and not made.is_reversal
    }
  })
    and every link in derivations {
      changes.get(link.patch) is some(made)
        and changes.get(link.source) is some(source)
        and made.base == source.base
        and (made.is_reversal != source.is_reversal) == link.undoes
    }
}

// Each source is one of `patches`, and has a lower number than what is derived from it. So no links
// go in a circle.
spec fn sources_come_first(
  numbers: Map<Text, Size>,
  patches: [Text],
  derivations: [Derivation],
) -> Bool {
  every link in derivations {
    patches.has(link.source)
      and (numbers.get(link.source) else 0) < (numbers.get(link.patch) else 0)
  }
}

// Returns the change that each of `patches` makes. They have to include all that `derivations`
// name.
pub fn resolve(patches: [Text], derivations: [Derivation]) -> Map<Text, Change> {
  claim if succeeds { fits_records(result, patches, derivations) }

  // Records with no circle are only refused if no changes could fit them.
  claim every fitting: Map<Text, Change> {
    every numbers: Map<Text, Size> {
      if fits_records(fitting, patches, derivations)
          and sources_come_first(numbers, patches, derivations) {
        succeeds
      }
    }
  }

  changes = spread_from_bases(patches, derivations)
  prove every fitting: Map<Text, Change> {
    every numbers: Map<Text, Size> {
      if fits_records(fitting, patches, derivations)
          and sources_come_first(numbers, patches, derivations) {
        every link in derivations { is_kept(link, changes) }
      }
    }
  } by {
    prove every link in derivations { changes.has(link.source) } by {
      is_reached(link.source, changes, numbers, patches, derivations)
    }
  }

  if not derivations.all(link => is_kept(link, changes)) { fail Unresolvable {} }
  changes
}

fn is_kept(link: Derivation, changes: Map<Text, Change>) -> Bool {
  changes.get(link.source) is some(source) and changes.get(link.patch) == link.change_from(source)
}

// A patch with several sources gets its change from the one that's reached first.
fn spread_from_bases(patches: [Text], derivations: [Derivation]) -> Map<Text, Change> {
  claim has_spread(result, patches, derivations)
  claim every fitting: Map<Text, Change> {
    if fits_records(fitting, patches, derivations) { is_part_of(result, fitting) }
  }

  derived = Set.of(derivations.map(link => link.patch))
  by_source = derivations.group_by(link => link.source)
  var to_visit = patches.filter(patch => not derived.has(patch))
  var changes = Map.of(to_visit, base => (base, Change { base, is_reversal: false }))

  prove every patch: Text { derived.has(patch) != is_base(patch, derivations) }
  while to_visit.pop() is some(source) {
    invariant has_bases(changes, patches, derivations)
    invariant every link in derivations {
      if changes.has(link.source) { changes.has(link.patch) or to_visit.has(link.source) }
    }

    invariant every fitting: Map<Text, Change> {
      if fits_records(fitting, patches, derivations) { is_part_of(changes, fitting) }
    }

    own_links = by_source.get(source) else continue
    prove every link in own_links { derivations.has(link) and link.source == source }
    prove every link in derivations {
      if link.source == source { own_links.has(link) }
    }

    for at, link in own_links {
      invariant has_bases(changes, patches, derivations)
      invariant every done in own_links[..at] { changes.has(done.patch) }
      invariant every other in derivations {
        if changes.has(other.source) and other.source != source {
          changes.has(other.patch) or to_visit.has(other.source)
        }
      }

      invariant every fitting: Map<Text, Change> {
        if fits_records(fitting, patches, derivations) { is_part_of(changes, fitting) }
      }

      if changes.has(link.patch) { continue }
      of_source = changes.get(source) else panic("a patch has its change before it's visited")
      changes[link.patch] = link.change_from(of_source)
      to_visit.push(link.patch)
    }
  }

  changes
}
