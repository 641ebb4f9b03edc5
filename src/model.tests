// A slow, plain account of the spec, to compare the server with. It calls nothing of the server's.

// Patches are numbered, and only link to lower numbers.
pub type Source = original | copies(Int) | undoes(Int)
pub data Patch { source: Source, fixes: List<Int> }

pub data Model { patches: List<Patch> = [] }

// Applying a patch comes down to putting one original in (true), or taking it out.
pub fn Model.effect(self, patch: Int) -> (Int, Bool) {
  match @patches[patch].source {
    :original => (patch, true)
    :copies(source) => @effect(source)
    :undoes(source) => (@effect(source).0, not @effect(source).1)
  }
}

// The effects that a branch has, after replaying its history.
fn Model.replay(self, history: [Int]) -> List<(Int, Bool)> {
  var effects = List<(Int, Bool)>()
  for patch in history {
    effects.retain(effect => effect.0 != @effect(patch).0)
    effects.push(@effect(patch))
  }

  effects
}

// How many `undoes` links lead from a patch back to its original.
fn Model.depth(self, patch: Int) -> Int {
  match @patches[patch].source {
    :original => 0
    :copies(source) => @depth(source)
    :undoes(source) => @depth(source) + 1
  }
}

// Once a reversal of an original fixes anything, whatever goes against the latest word on that
// original is withdrawn.
fn Model.is_withdrawn(self, patch: Int) -> Bool {
  family = List
    .filled_by(@patches.size, number => number)
    .filter(other => @effect(other).0 == @effect(patch).0)
  latest_word = family.max_by(other => @depth(other)) else panic("a patch is in its own family")
  family.any(other => not @effect(other).1 and not @patches[other].fixes.is_empty())
    and @effect(patch) != @effect(latest_word)
}

// The effects of the repairs that a branch lacks, sorted.
pub fn Model.missing(self, history: [Int]) -> List<(Int, Bool)> {
  has = @replay(history)
  var found = List<(Int, Bool)>()
  for _ in @patches {
    for number, patch in @patches {
      (original, puts_in) = @effect(number)
      is_needed = patch.fixes.any(cause => has.has(@effect(cause)) or found.has(@effect(cause)))
      if is_needed and has.has((original, true)) != puts_in and not @is_withdrawn(number) {
        found.push_unique((original, puts_in))
      }
    }
  }

  found.sorted()
}

// The withdrawn repairs that a branch would otherwise lack. Each is named by the first patch that
// has its effect, and they're in order of number.
pub fn Model.withdrawn(self, history: [Int]) -> List<Int> {
  has = @replay(history)
  causes = has + @missing(history)
  numbers = List.filled_by(@patches.size, number => number)
  numbers.filter(number => {
    (original, puts_in) = @effect(number)
    alike = numbers.filter(other => @effect(other) == @effect(number))
    is_needed = alike.any(other => @patches[other].fixes.any(cause => causes.has(@effect(cause))))
    number == alike[0]
      and is_needed
      and has.has((original, true)) != puts_in
      and @is_withdrawn(number)
  })
}
