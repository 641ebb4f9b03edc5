// The lemma and invariants behind the claim that consistent records are never refused.
part of changes

spec fn is_part_of(changes: Map<Text, Change>, whole: Map<Text, Change>) -> Bool {
  every patch, change in changes { whole.get(patch) == change }
}

spec fn has_bases(changes: Map<Text, Change>, patches: [Text], derivations: [Derivation]) -> Bool {
  every patch in patches {
    if is_base(patch, derivations) {
      changes.get(patch) is some(made) and made.base == patch and not made.is_reversal
    }
  }
}

spec fn has_spread(changes: Map<Text, Change>, patches: [Text], derivations: [Derivation]) -> Bool {
  has_bases(changes, patches, derivations) and every link in derivations {
    if changes.has(link.source) { changes.has(link.patch) }
  }
}

// With no circle, every patch leads back to a base.
proof fn is_reached(
  patch: Text,
  changes: Map<Text, Change>,
  numbers: Map<Text, Size>,
  patches: [Text],
  derivations: [Derivation],
) {
  require patches.has(patch) and has_spread(changes, patches, derivations)
  require sources_come_first(numbers, patches, derivations)
  decreases numbers.get(patch) else 0

  claim changes.has(patch)

  if derivations.first_where(link => link.patch == patch) is some(link) {
    is_reached(link.source, changes, numbers, patches, derivations)
  }
}
