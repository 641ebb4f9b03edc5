import ./changes { Change }

fn fix_by(repair: Change) -> Fix {
  Fix { patch: "fix", target: "bug", repair, cause: Change { base: "bug", is_reversal: false } }
}

// Takes links such as "r undoes a, r1 copies r", and says which way `base` is withdrawn.
fn withdrawn(base: Str, sentences: Str) -> Str {
  found = Withdrawals.of(sentences.split(',').map(sentence => {
    [patch, kind, source] = sentence.words().list() else panic("a link has three words")
    Derivation { patch, source, undoes: kind == "undoes" }
  }))

  patch = Change { base, is_reversal: false }
  expect found.has(fix_by(patch)) != found.has(fix_by(patch.opposite()))
  if found.has(fix_by(patch)) { "patch" } else { "reversal" }
}

test "each further reversal turns the latest word round" {
  expect withdrawn("a", "r undoes a") == "patch"
  expect withdrawn("a", "r undoes a, rr undoes r") == "reversal"
  expect withdrawn("a", "rrr undoes rr, r undoes a, rr undoes r") == "patch"
}

test "the longest chain decides, and copies add nothing to it" {
  expect withdrawn("a", "r undoes a, rr undoes r, s undoes a, t undoes a") == "reversal"
  expect withdrawn("a", "r undoes a, rr undoes r, a1 copies a, a2 copies a1, s undoes a2")
    == "reversal"
  expect withdrawn("a", "r undoes a, r1 copies r, rr undoes r1") == "reversal"
  expect withdrawn("a", "r undoes a, a1 copies a") == "patch"
}

test "a patch with several sources continues the longest of their chains" {
  reapplied = each("rr copies a, r undoes a, rr undoes r", "r undoes a, rr undoes r, rr copies a")
  expect withdrawn("a", reapplied) == "reversal"
  expect withdrawn("a", "{reapplied}, s undoes rr") == "patch"
}

test "each base has its own latest word" {
  links = "r undoes a, s undoes b, ss undoes s"
  expect withdrawn("a", links) == "patch" and withdrawn("b", links) == "reversal"
}

// There are far too many ways back to follow each of them.
test "a long chain in which each patch has two sources is measured" {
  last = each(20_000, 20_001)
  links = List.filled_by(last - 1, at => "{at + 2} undoes {at + 1}, {at + 2} copies {at}")
  expect withdrawn("0", "1 undoes 0, {links.join(", ")}")
    == if last == 20_000 { "reversal" } else { "patch" }
}

type Age = Int where 0 <= it < 8

fn longest_by_every_way(patch: Str, derivations: [Derivation]) -> Int {
  ways = derivations.filter(link => link.source == patch)
  ways
      .map(link => longest_by_every_way(link.patch, derivations) + if link.undoes { 1 } else { 0 })
      .max()
    else 0
}

// The newer of each pair is derived from the older, so there's no circle.
test "the longest chains are those found by trying every way" (pairs: Map<(Age, Age), Bool>) {
  derivations = pairs.filter_map((pair, undoes) => {
    (a, b) = pair
    if a == b { return none }
    Derivation { patch: "{max(a, b)}", source: "{min(a, b)}", undoes }
  })

  lengths = longest_chains(derivations)
  for link in derivations {
    expect lengths.get(link.source) == longest_by_every_way(link.source, derivations)
  }
}
