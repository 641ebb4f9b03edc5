// A slow, plain account of the spec, to compare the server with. It calls nothing of the server's.

// Patches are numbered, and only link to lower numbers.
pub type Source = original | copies(Int) | undoes(Int)
pub data Patch { source: Source, fixes: List<Int> }

pub data Model { patches: List<Patch> = [] }

// Applying a patch comes down to putting one original in (true), or taking it out.
pub fn Model.effect(self, patch: Int) -> (Int, Bool) {
  match @patches[patch].source {
    :original => (patch, true)
    :copies(source) => @effect(source)
    :undoes(source) => (@effect(source).0, not @effect(source).1)
  }
}

// The effects that a branch has, after replaying its history.
fn Model.replay(self, history: [Int]) -> List<(Int, Bool)> {
  var effects = List<(Int, Bool)>()
  for patch in history {
    effects.retain(effect => effect.0 != @effect(patch).0)
    effects.push(@effect(patch))
  }

  effects
}

// The effects of the repairs that a branch lacks, sorted.
pub fn Model.missing(self, history: [Int]) -> List<(Int, Bool)> {
  has = @replay(history)
  var found = List<(Int, Bool)>()
  for _ in @patches {
    for number, patch in @patches {
      (original, puts_in) = @effect(number)
      is_needed = patch.fixes.any(cause => has.has(@effect(cause)) or found.has(@effect(cause)))
      if is_needed and has.has((original, true)) != puts_in {
        found.push_unique((original, puts_in))
      }
    }
  }

  found.sorted()
}
