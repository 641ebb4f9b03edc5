// Works out which changes are in effect on a branch, from what it has applied.
import sql { Row }
import ./changes { Change }

// A patch that a branch has applied, and the change that it makes.
pub data Step is Row { patch: Text, change: Change }

// The branch made the change, and hasn't made the opposite one since. A history is oldest first.
pub spec fn is_in_effect(history: [Step], change: Change) -> Bool {
  any at in 0..history.size {
    history[at].change == change
      and every later in at + 1..history.size { history[later].change != change.opposite() }
  }
}

// For each base, the last step that put it in or took it out.
pub type Standing { last_steps: Map<Text, Step> }

pub fn Standing.after(history: [Step]) -> Standing {
  claim every change: Change { result.has(change) == is_in_effect(history, change) }

  // A change is only ever put down to a patch that the branch applied, and that makes it.
  claim every change: Change {
    if result.made_by(change) is some(patch) {
      any step in history { step.patch == patch and step.change == change }
    }
  }

  var last_steps = Map<Text, Step>()
  for step in history { last_steps[step.change.base] = step }

  Standing { last_steps }
}

// The applied patch that keeps `change` in effect, if it is.
pub fn Standing.made_by(self, change: Change) -> Str? {
  step = try @last_steps.get(change.base)
  if step.change == change { step.patch } else { none }
}

pub fn Standing.has(self, change: Change) -> Bool { @made_by(change) is not none }

// Whether making `change` would do anything. A branch can't lack a reversal of a patch that it
// never had, though that reversal isn't in effect there either.
pub fn Standing.lacks(self, change: Change) -> Bool {
  claim result == if change.is_reversal { @has(change.opposite()) } else { not @has(change) }
  claim not (result and @has(change))

  has_base = @has(Change { base: change.base, is_reversal: false })
  has_base == change.is_reversal
}
