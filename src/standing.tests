const patch_a = Change { base: "a", is_reversal: false }
const reversal = Change { base: "a", is_reversal: true }

// Takes a history such as "+-", in which + puts a in and - takes it out. Steps are named by
// position.
fn after(signs: Str) -> Standing {
  Standing.after(List.filled_by(signs.size, at => {
    Step { patch: "{at}", change: Change { base: "a", is_reversal: signs[at] == '-' } }
  }))
}

test "an undone patch is absent" {
  standing = after(each("+-", "++-", "+--", "+-+-", "-"))
  expect standing.lacks(patch_a) and not standing.has(patch_a)
  expect standing.has(reversal) and not standing.lacks(reversal)
}

test "undoing the reversal restores the patch, and ends the reversal" {
  standing = after(each("+-+", "+--+", "-+"))
  expect standing.has(patch_a) and not standing.lacks(patch_a)
  expect standing.lacks(reversal) and not standing.has(reversal)
}

test "a branch that never had a patch neither has nor lacks its reversal" {
  expect after("").lacks(patch_a) and not after("").has(reversal) and not after("").lacks(reversal)
}

expect after("+-+").made_by(patch_a) == "2"
