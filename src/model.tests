// A slow, plain account of the spec, to compare the server with. It calls nothing of the server's.

// ## The records

// Patches are numbered from 0, in the order that they were recorded.
pub data Model { patch_count: Int, links: List<Link> = [] }

pub type Kind = fixes | copies | undoes
pub data Link { patch: Int, kind: Kind, target: Int }

pub fn Link.sentence(self) -> Text { "{@patch} {@kind.name} {@target}" }

// Applying a patch comes down to putting one original in, or taking it out.
pub data Effect { original: Int, puts_in: Bool }

pub fn Model.patches(self) -> List<Int> { List.filled_by(@patch_count, number => number) }
pub fn Model.fixes(self) -> List<Link> { @links.filter(link => link.kind == :fixes) }

pub fn Model.sources(self, patch: Int) -> List<Link> {
  @links.filter(link => link.patch == patch and link.kind != :fixes)
}

pub fn Model.effect(self, patch: Int) -> Effect {
  @effect_through(@sources(patch).first() else return Effect { original: patch, puts_in: true })
}

fn Model.effect_through(self, link: Link) -> Effect {
  source = @effect(link.target)
  if link.kind == :undoes { Effect { ..source, puts_in: not source.puts_in } } else { source }
}

// Whether any number of steps lead from `start` to `goal`.
fn leads_to<T: Equal + Copy>(start: T, goal: T, steps: [(T, T)]) -> Bool {
  var reached: List<T> = [start]
  while steps.first_where(((from, to)) => reached.has(from) and not reached.has(to)) is some(step) {
    reached.push(step.1)
  }

  reached.has(goal)
}

// Looks through all of the records for one that can't stand, and returns the refusal's code.
fn Model.flaw(self) -> Str? {
  steps = @links.map(link => (link.patch, link.target))
  if @links.any(link => leads_to(link.target, link.patch, steps)) { return "circular" }
  if @links.any(link => link.kind != :fixes and @effect_through(link) != @effect(link.patch)) {
    return "two_changes"
  }

  if @fixes().any(fix => @effect(fix.patch) == @effect(fix.target)) { return "fixes_itself" }
  none
}

// A new patch comes with its own links.
pub type Write = add(Link) | retract(Link) | add_patch(Int, List<Link>)

// Returns the status, with any code of a conflict. A write that's refused changes nothing.
pub fn Model.write(edit self, write: Write) -> Text {
  var next = copy self
  match write {
    :add(link) => next.links.push_unique(link)
    :retract(link) => next.links.remove(next.links.find(link) else return "404")
    :add_patch(_, links) => {
      next.patch_count += 1
      for link in links { next.links.push_unique(link) }
    }
  }

  if next.flaw() is some(code) { return "409 {code}" }
  self = next
  if write is :add_patch(_, _) { "201" } else { "204" }
}

// ## The reports

// The effects that a branch has, after replaying its history.
fn Model.replay(self, history: [Int]) -> List<Effect> {
  var effects = List<Effect>()
  for patch in history {
    effects.retain(effect => effect.original != @effect(patch).original)
    effects.push(@effect(patch))
  }

  effects
}

// The most `undoes` links on any way from a patch back to its original.
fn Model.depth(self, patch: Int) -> Int {
  depths =
    @sources(patch).map(link => @depth(link.target) + if link.kind == :undoes { 1 } else { 0 })
  depths.max() else 0
}

// Once a reversal of an original fixes anything, whatever goes against the latest word on that
// original is withdrawn.
fn Model.is_withdrawn(self, patch: Int) -> Bool {
  family = @patches().filter(other => @effect(other).original == @effect(patch).original)
  latest_word = family.max_by(other => @depth(other)) else panic("a patch is in its own family")
  @fixes().any(fix => family.has(fix.patch) and not @effect(fix.patch).puts_in)
    and @effect(patch) != @effect(latest_word)
}

fn lacks(has: [Effect], effect: Effect) -> Bool {
  has.has(Effect { ..effect, puts_in: true }) != effect.puts_in
}

// The effects of the repairs that a branch lacks.
pub fn Model.missing(self, history: [Int]) -> Set<Effect> {
  has = @replay(history)
  wanted = @fixes().filter(fix => lacks(has, @effect(fix.patch)) and not @is_withdrawn(fix.patch))
  var found = Set<Effect>()
  for _ in wanted {
    for fix in wanted {
      cause = @effect(fix.target)
      if has.has(cause) or found.has(cause) { found.add(@effect(fix.patch)) }
    }
  }

  found
}

// The withdrawn repairs that a branch would otherwise lack. Each is named by the first patch that
// has its effect, and they're in order of number.
pub fn Model.withdrawn(self, history: [Int]) -> List<Int> {
  has = @replay(history)
  causes = has + @missing(history).keys()
  @patches().filter(number => {
    alike = @patches().filter(other => @effect(other) == @effect(number))
    is_needed = @fixes().any(fix => alike.has(fix.patch) and causes.has(@effect(fix.target)))
    number == alike[0] and is_needed and lacks(has, @effect(number)) and @is_withdrawn(number)
  })
}
