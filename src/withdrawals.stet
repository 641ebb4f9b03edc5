// Works out which repairs are withdrawn. Once any reversal of a base is recorded as a fix, that
// base is disputed, and the latest word on it decides: the end of its longest chain of `undoes`
// links.
part proofs/withdrawals

import graph
import ./changes { Derivation, Fix, is_base }

// Copies and reversals, of which each is derived from the one before.
pub spec data Chain { links: List<Derivation> }

pub spec fn reversals_in(links: [Derivation]) -> Int { links.count(link => link.undoes) }

// The links are all recorded, and lead on from `start` without a gap.
pub spec fn leads_from(start: Text, links: [Derivation], derivations: [Derivation]) -> Bool {
  first = links.first() else return true
  derivations.has(first)
    and first.source == start
    and leads_from(first.patch, links[1..], derivations)
}

pub spec fn has_chain(start: Text, length: Int, derivations: [Derivation]) -> Bool {
  any chain: Chain {
    leads_from(start, chain.links, derivations) and reversals_in(chain.links) == length
  }
}

// Some chain from `start` has `length` reversals, and none has more.
pub spec fn is_longest(start: Text, length: Int, derivations: [Derivation]) -> Bool {
  opaque

  has_chain(start, length, derivations) and every chain: Chain {
    if leads_from(start, chain.links, derivations) { reversals_in(chain.links) <= length }
  }
}

// The repair does the opposite of its base's longest chain, which takes the base out if it's odd.
pub spec fn defies_latest_word(fix: Fix, derivations: [Derivation]) -> Bool {
  any length: Int {
    is_longest(fix.repair.base, length, derivations) and (length % 2 == 1) != fix.repair.is_reversal
  }
}

// The disputed bases whose latest word takes them out.
pub type Withdrawals { taken_out: Set<Text> }

// `derivations` are all of the copies and reversals that lead back to some disputed bases.
pub fn Withdrawals.of(derivations: [Derivation]) -> Withdrawals {
  // A repair is withdrawn just when it goes against the latest word on its base.
  claim every fix: Fix {
    if is_base(fix.repair.base, derivations) {
      result.has(fix) == defies_latest_word(fix, derivations)
    }
  }

  // Nobody loses a patch unless it, or something that's derived from it, was really undone.
  claim every fix: Fix {
    if result.has(fix) and not fix.repair.is_reversal {
      any chain: Chain {
        leads_from(fix.repair.base, chain.links, derivations) and reversals_in(chain.links) > 0
      }
    }
  }

  derived = Set.of(derivations.map(link => link.patch))
  lengths = longest_chains(derivations)

  // Each link of a chain turns the last one round, so a chain of odd length takes its base out.
  var taken_out = Set<Text>()
  for at, link in derivations {
    invariant every base in taken_out { lengths.get(base) is some(length) and length % 2 == 1 }
    invariant every done in derivations[..at] {
      derived.has(done.source)
        or (lengths.get(done.source) is some(length)
          and taken_out.has(done.source) == (length % 2 == 1))
    }

    if derived.has(link.source) { continue }
    length = lengths.get(link.source) else panic("every patch is measured")
    if length % 2 == 1 { taken_out.add(link.source) }
  }

  prove every base: Text {
    if is_base(base, derivations) {
      is_longest(base, lengths.get(base) else 0, derivations)
        and taken_out.has(base) == ((lengths.get(base) else 0) % 2 == 1)
    }
  } by {
    prove not derived.has(base)
    no_link_no_chain(base, derivations)
  }

  prove every fix: Fix {
    if is_base(fix.repair.base, derivations) {
      (taken_out.has(fix.repair.base) != fix.repair.is_reversal)
        == defies_latest_word(fix, derivations)
    }
  }

  Withdrawals { taken_out }
}

// Whether the fix's repair is withdrawn. Only a fix can be asked about: if its repair is a
// reversal, the base is therefore disputed, and was either taken out or put back.
pub fn Withdrawals.has(self, fix: Fix) -> Bool {
  @taken_out.has(fix.repair.base) != fix.repair.is_reversal
}

// Copies are withdrawn together. If a repair and its reversal are both fixes, just one is
// withdrawn.
pub proof fn one_way_is_withdrawn(withdrawals: Withdrawals, a: Fix, b: Fix) {
  claim if a.repair == b.repair { withdrawals.has(a) == withdrawals.has(b) }
  claim if a.repair == b.repair.opposite() { withdrawals.has(a) != withdrawals.has(b) }
}

// For each patch, the most `undoes` links on any way that leads back to it.
fn longest_chains(derivations: [Derivation]) -> Map<Text, Int> {
  claim every patch, length in result { is_longest(patch, length, derivations) }

  patches = Set.of(derivations.flat_map(link => [link.source, link.patch])).into_list()
  edges = derivations.map(link => (link.source, link.patch))
  :sorted(latest_first) =
    graph.dependency_order(patches, edges) else panic("no patch comes after itself")

  by_source = derivations.group_by(link => link.source)
  var lengths = Map<Text, Int>()
  for patch in latest_first {
    // A length is final once it's stored, so the proof needs nothing from the order of the patches.
    invariant every done, length in lengths { is_longest(done, length, derivations) }

    own_links = by_source.get(patch) else []
    prove every link in own_links { derivations.has(link) and link.source == patch }

    longest = longest_through(own_links, lengths)
    proof one_link_further(patch, longest, own_links, lengths, derivations)
    lengths[patch] = longest
  }

  lengths
}

// The length of the longest chain that begins with one of `links`, or 0.
fn longest_through(links: [Derivation], lengths: Map<Text, Int>) -> Int {
  claim is_greatest(result, links, lengths)

  var longest = 0
  for link in links {
    rest = lengths.get(link.patch) else panic("a patch is measured before its sources")
    longest = max(longest, if link.undoes { rest + 1 } else { rest })
  }

  longest
}
