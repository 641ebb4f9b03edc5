// The lemmas behind the claims about the latest word.
part of withdrawals

spec fn length_through(link: Derivation, lengths: Map<Text, Int>) -> Int {
  (lengths.get(link.patch) else 0) + if link.undoes { 1 } else { 0 }
}

spec fn is_greatest(length: Int, links: [Derivation], lengths: Map<Text, Int>) -> Bool {
  length >= 0
    and (every link in links {
      lengths.has(link.patch) and length_through(link, lengths) <= length
    })
    and (length == 0 or any link in links { length_through(link, lengths) == length })
}

// A patch's longest chain goes through one of its own links, and then on by the longest way.
proof fn one_link_further(
  patch: Text,
  length: Int,
  own_links: [Derivation],
  lengths: Map<Text, Int>,
  derivations: [Derivation],
) {
  require every done, known in lengths { is_longest(done, known, derivations) }
  require every link in own_links { derivations.has(link) and link.source == patch }
  require every link in derivations {
    if link.source == patch { own_links.has(link) }
  }

  require is_greatest(length, own_links, lengths)

  claim is_longest(patch, length, derivations)

  prove every chain: Chain {
    if leads_from(patch, chain.links, derivations) { reversals_in(chain.links) <= length }
  }

  if own_links.first_where(link => length_through(link, lengths) == length) is some(best) {
    chain_goes_on(best, lengths.get(best.patch) else 0, derivations)
  }
}

proof fn chain_exists(start: Text, chain: Chain, derivations: [Derivation]) {
  require leads_from(start, chain.links, derivations)

  claim has_chain(start, reversals_in(chain.links), derivations)
}

proof fn chain_goes_on(link: Derivation, rest: Int, derivations: [Derivation]) {
  require derivations.has(link) and is_longest(link.patch, rest, derivations)

  claim has_chain(link.source, rest + if link.undoes { 1 } else { 0 }, derivations)

  prove every chain: Chain {
    if leads_from(link.patch, chain.links, derivations) and reversals_in(chain.links) == rest {
      has_chain(link.source, rest + if link.undoes { 1 } else { 0 }, derivations)
    }
  } by {
    prove ([link] + chain.links)[1..] == chain.links
    chain_exists(link.source, Chain { links: [link] + chain.links }, derivations)
  }
}

proof fn no_link_no_chain(start: Text, derivations: [Derivation]) {
  claim if every link in derivations { link.source != start } { is_longest(start, 0, derivations) }
}
