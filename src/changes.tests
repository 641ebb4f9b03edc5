fn copies(patch: Str, source: Str) -> Derivation { Derivation { patch, source, undoes: false } }
fn undoes(patch: Str, source: Str) -> Derivation { Derivation { patch, source, undoes: true } }

// Such as "a=+a r=-a".
fn resolved(patches: Str, derivations: [Derivation]) -> Text {
  names = patches.words().map(word => "{word}")
  changes = resolve(names, derivations)
  names
    .map(name => {
      change = changes.get(name) else panic("every patch makes a change")
      "{name}={if change.is_reversal { "-" } else { "+" }}{change.base}"
    })
    .join(" ")
}

test "copies of copies lead back to the original, whatever order they're recorded in" {
  expect resolved("a2 a1 a b", [copies("a2", "a1"), copies("a1", "a")]) == "a2=+a a1=+a a=+a b=+b"
}

test "a reversal of a copy takes the original out, and its reversal puts it back" {
  links = [copies("a1", "a"), undoes("r", "a1"), copies("r1", "r"), undoes("rr", "r1")]
  expect resolved("a a1 r r1 rr", links) == "a=+a a1=+a r=-a r1=-a rr=+a"
}

test "a patch may have several sources if they agree" {
  backported = [copies("a1", "a"), undoes("r", "a"), copies("r1", "r"), undoes("r1", "a1")]
  expect resolved("a a1 r r1", backported) == "a=+a a1=+a r=-a r1=-a"

  reapplied = [undoes("r", "a"), undoes("rr", "r"), copies("rr", "a")]
  expect resolved("a r rr", reapplied) == "a=+a r=-a rr=+a"
}

test "sources that disagree or go in a circle are refused" {
  expect resolved("a b c", [copies("c", "a"), copies("c", "b")]) fails Unresolvable {}
  expect resolved("a b", [copies("b", "a"), undoes("b", "a")]) fails Unresolvable {}
  expect resolved("a b", [copies("a", "b"), copies("b", "a")]) fails Unresolvable {}
}

test "a long chain of reversals alternates" {
  patches = List.filled_by(20_001, i => "{i}")
  changes = resolve(patches, List.filled_by(20_000, i => undoes(patches[i + 1], patches[i])))
  expect changes.get("19999") == Change { base: "0", is_reversal: true }
  expect changes.get("20000") == Change { base: "0", is_reversal: false }
}
