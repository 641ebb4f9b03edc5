// Works out which repairs are withdrawn. Once any reversal of a base is recorded as a fix, that
// base is disputed, and the latest word on it decides: the end of its longest chain of `undoes`
// links.
import graph
import ./changes { Change, Derivation }

// The disputed bases whose latest word takes them out.
pub type Withdrawals { taken_out: Set<Text> }

// `derivations` are all of the copies and reversals that lead back to some disputed bases.
pub fn Withdrawals.of(derivations: [Derivation]) -> Withdrawals {
  derived = Set.of(derivations.map(link => link.patch))

  // Each link of a chain turns the last one round, so a chain of odd length takes its base out.
  taken_out: List<Text> = longest_chains(derivations).filter_map((patch, length) => {
    if length % 2 == 1 and not derived.has(patch) { patch } else { none }
  })

  Withdrawals { taken_out: Set.of(taken_out) }
}

// `repair` has to be recorded as a fix. If it's a reversal, its base is therefore disputed, and was
// either taken out or put back.
pub fn Withdrawals.has(self, repair: Change) -> Bool {
  @taken_out.has(repair.base) != repair.is_reversal
}

// For each patch, the most `undoes` links on any way that leads back to it.
fn longest_chains(derivations: [Derivation]) -> Map<Text, Int> {
  patches = Set.of(derivations.flat_map(link => [link.source, link.patch])).into_list()
  edges = derivations.map(link => (link.source, link.patch))
  :sorted(latest_first) =
    graph.dependency_order(patches, edges) else panic("no patch comes after itself")

  by_source = derivations.group_by(link => link.source)
  var lengths = Map<Text, Int>()
  for patch in latest_first {
    var longest = 0
    for link in by_source.get(patch) else [] {
      rest = lengths.get(link.patch) else panic("a patch is measured before its sources")
      longest = max(longest, if link.undoes { rest + 1 } else { rest })
    }

    lengths[patch] = longest
  }

  lengths
}
