// A slow, plain account of the spec, to compare the server with. It calls nothing of the server's.
import json { Json }

// ## The records

// Patches are numbered from 0, in the order that they were recorded.
pub data Model { patch_count: Int, links: List<Link> = [], marked: List<Int> = [] }

pub type Kind = fixes | copies | undoes
pub data Link { patch: Int, kind: Kind, target: Int }

pub fn Link.sentence(self) -> Text { "{@patch} {@kind.name} {@target}" }

// Applying a patch comes down to putting one original in, or taking it out.
pub data Effect { original: Int, puts_in: Bool }

pub fn Model.patches(self) -> List<Int> { List.filled_by(@patch_count, number => number) }
pub fn Model.fixes(self) -> List<Link> { @links.filter(link => link.kind == :fixes) }

pub fn Model.sources(self, patch: Int) -> List<Link> {
  @links.filter(link => link.patch == patch and link.kind != :fixes)
}

pub fn Model.effect(self, patch: Int) -> Effect {
  @effect_through(@sources(patch).first() else return Effect { original: patch, puts_in: true })
}

fn Model.effect_through(self, link: Link) -> Effect {
  source = @effect(link.target)
  if link.kind == :undoes { source.undone() } else { source }
}

// Whether any number of steps lead from `start` to `goal`.
fn leads_to<T: Equal + Copy>(start: T, goal: T, steps: [(T, T)]) -> Bool {
  var reached: List<T> = [start]
  while steps.first_where(((from, to)) => reached.has(from) and not reached.has(to)) is some(step) {
    reached.push(step.1)
  }

  reached.has(goal)
}

// Looks through all of the records for one that can't stand, and returns the refusal's code.
fn Model.flaw(self) -> Str? {
  steps = @links.map(link => (link.patch, link.target))
  if @links.any(link => leads_to(link.target, link.patch, steps)) { return "circular" }
  if @links.any(link => link.kind != :fixes and @effect_through(link) != @effect(link.patch)) {
    return "two_changes"
  }

  if @fixes().any(fix => @effect(fix.patch) == @effect(fix.target)) { return "fixes_itself" }
  none
}

// A new patch comes with its own links.
pub type Write = add(Link) | retract(Link) | add_patch(Int, List<Link>)

// Returns the status, with any code of a conflict. A write that's refused changes nothing.
pub fn Model.write(edit self, write: Write) -> Text {
  var next = copy self
  match write {
    :add(link) => next.links.push_unique(link)
    :retract(link) => next.links.remove(next.links.find(link) else return "404")
    :add_patch(_, links) => {
      next.patch_count += 1
      for link in links { next.links.push_unique(link) }
    }
  }

  if next.flaw() is some(code) { return "409 {code}" }
  self = next
  if write is :add_patch(_, _) { "201" } else { "204" }
}

// ## The reports

pub data Report is Json { branch: Text, missing: List<Repair>, withdrawn: List<Repair> }

pub data Repair {
  patch: Text,
  subject: Text,
  urgent: Bool,
  copies: List<Text>,
  undone_by: List<Text>,
  undone_here_by: Text?,
  reasons: List<Reason>,
}

pub data Reason { patch: Text, fixes: Text, in_effect_through: Text?, follows: Text? }

pub fn number(id: Str) -> Int { id.to_int() else panic("ids are numbers") }
pub fn id(patch: Int) -> Text { "{patch}" }

fn Effect.undone(self) -> Effect { Effect { ..self, puts_in: not @puts_in } }

// The applied patch that keeps `effect` on a branch, if one does.
fn Model.kept_by(self, history: [Int], effect: Effect) -> Int? {
  last = try history.last_where(patch => @effect(patch).original == effect.original)
  if @effect(last) == effect { last } else { none }
}

fn Model.has(self, history: [Int], effect: Effect) -> Bool { @kept_by(history, effect) is not none }

fn Model.lacks(self, history: [Int], effect: Effect) -> Bool {
  @has(history, Effect { ..effect, puts_in: true }) != effect.puts_in
}

// The most `undoes` links on any way from a patch back to its original.
fn Model.depth(self, patch: Int) -> Int {
  depths =
    @sources(patch).map(link => @depth(link.target) + if link.kind == :undoes { 1 } else { 0 })
  depths.max() else 0
}

// Once a reversal of an original fixes anything, whatever goes against the latest word on that
// original is withdrawn.
fn Model.is_withdrawn(self, patch: Int) -> Bool {
  family = @patches().filter(other => @effect(other).original == @effect(patch).original)
  latest_word = family.max_by(other => @depth(other)) else panic("a patch is in its own family")
  @fixes().any(fix => family.has(fix.patch) and not @effect(fix.patch).puts_in)
    and @effect(patch) != @effect(latest_word)
}

// The fixes of a patch, the fixes of those, and so on.
pub fn Model.chain_of(self, patch: Int) -> List<Link> {
  steps = @steps(@fixes())
  @fixes().filter(fix => leads_to(@effect(fix.target), @effect(patch), steps))
}

// From each repair to what it fixes.
fn Model.steps(self, fixes: [Link]) -> List<(Effect, Effect)> {
  fixes.map(fix => (@effect(fix.patch), @effect(fix.target)))
}

// A branch's report on the bugs that `fixes` name. Both lists are in order of number.
pub fn Model.report(self, branch: Str, history: [Int], fixes: [Link]) -> Report {
  lacked = fixes.filter(fix => @lacks(history, @effect(fix.patch)))
  var called_for = List<Link>(), missing = List<Effect>(), withdrawn = List<Effect>()
  loop {
    fix = lacked.first_where(next => {
      cause = @effect(next.target)
      not called_for.has(next) and (missing.has(cause) or @has(history, cause))
    }) else break

    called_for.push(fix)
    edit list = if @is_withdrawn(fix.patch) { withdrawn } else { missing }
    list.push_unique(@effect(fix.patch))
  }

  called_for.sort_by(fix => (fix.patch, fix.target))
  missing.sort_by(effect => @name(effect))
  withdrawn.sort_by(effect => @name(effect))
  Report {
    branch,
    missing: missing.map(effect => @repair(effect, history, called_for)),
    withdrawn: withdrawn.map(effect => @repair(effect, history, called_for)),
  }
}

fn Model.makers(self, effect: Effect) -> List<Int> {
  @patches().filter(patch => @effect(patch) == effect)
}

fn Model.does(self, patch: Int, kind: Kind) -> Bool {
  @sources(patch).any(link => link.kind == kind)
}

// A repair goes by its original, and a reversal by the first one recorded that isn't a copy.
fn Model.name(self, effect: Effect) -> Int {
  if effect.puts_in { return effect.original }
  @makers(effect).filter(patch => not @does(patch, :copies))[0]
}

fn Model.repair(self, effect: Effect, history: [Int], called_for: [Link]) -> Repair {
  name = @name(effect)
  by_cause =
    called_for.filter(fix => @effect(fix.patch) == effect).group_by(fix => @effect(fix.target))
  Repair {
    patch: id(name),
    subject: "About {name}",
    urgent: @is_urgent(name),
    copies: @makers(effect).filter(patch => patch != name).map(id),
    undone_by: @makers(effect.undone()).filter(patch => @does(patch, :undoes)).map(id),
    undone_here_by: if effect.puts_in { @kept_by(history, effect.undone()).map(id) } else { none },
    reasons: by_cause.map((cause, fixes) => Reason {
      patch: id(fixes[0].patch),
      fixes: id(fixes[0].target),
      in_effect_through: @kept_by(history, cause).map(id),
      follows: if @has(history, cause) { none } else { id(@name(cause)) },
    }),
  }
}

// ## Urgent repairs

fn Model.is_urgent(self, patch: Int) -> Bool {
  @marked.any(other => @effect(other) == @effect(patch))
}

// What the marks make of a report that was given before there were any.
pub fn Model.with_marks(self, usual: Report) -> Report {
  listed = usual.missing.map(repair => @effect(number(repair.patch)))
  needs = (@steps(@fixes()) + @undoings(usual.missing, listed)).filter(((repair, needed)) => {
    listed.find(repair) is some(at) and listed[..at].has(needed)
  })

  var missing = List<Repair>()
  for urgent_at, urgent in usual.missing {
    if not @is_urgent(number(urgent.patch)) { continue }
    for at, repair in usual.missing {
      if leads_to(listed[urgent_at], listed[at], needs) { missing.push_unique(repair) }
    }
  }

  for repair in usual.missing { missing.push_unique(repair) }

  Report {
    branch: usual.branch,
    missing: missing.map(repair => @with_mark(repair)),
    withdrawn: usual.withdrawn.map(repair => @with_mark(repair)),
  }
}

fn Model.with_mark(self, repair: Repair) -> Repair {
  Repair { ..copy repair, urgent: @is_urgent(number(repair.patch)) }
}

// ## Comparing a report

// The server's report has all that the model's has, and its list keeps the rules about order.
pub fn Model.expect_report(self, found: Report, expected: Report) {
  expect Report { ..copy found, missing: found.missing.sorted_by(repair => number(repair.patch)) }
    == expected

  listed = found.missing.map(repair => @effect(number(repair.patch)))
  among_listed =
    @steps(@fixes()).filter(((repair, cause)) => listed.has(repair) and listed.has(cause))
  for (repair, cause) in among_listed {
    is_in_circle = leads_to(cause, repair, among_listed)
    expect is_in_circle or listed.first_where(first => first == cause or first == repair) == cause
  }

  // A repair also comes before one that undoes its cause, except on a circle of both rules.
  undoings = @undoings(found.missing, listed)
  kept =
    undoings.filter(((undoer, repair)) => not leads_to(repair, undoer, among_listed + undoings))
  for (undoer, repair) in kept {
    expect listed.first_where(first => first == undoer or first == repair) == repair
  }

  wanted = @fixes().filter(fix => not @is_withdrawn(fix.patch))
  steps = @steps(wanted) + kept
  for at, repair in found.missing {
    expect repair.reasons.any(reason => {
      reason.follows is none or found.missing[..at].any(above => reason.follows == above.patch)
    })

    // Otherwise the order of recording decides.
    for other_at, other in found.missing {
      if other_at != at and not kept.has((listed[other_at], listed[at])) { continue }
      latest = @latest_place(other, wanted, steps)
      for above in listed[..at] { expect @earliest_place(above, wanted, steps) <= latest }
    }
  }
}

// From each listed repair that undoes a cause in effect, to the others that have it as a reason.
fn Model.undoings(self, missing: [Repair], listed: [Effect]) -> List<(Effect, Effect)> {
  var found = List<(Effect, Effect)>()
  for repair in missing {
    effect = @effect(number(repair.patch))
    for reason in repair.reasons {
      undoer = @effect(number(reason.fixes)).undone()
      if reason.in_effect_through is not none and listed.has(undoer) and undoer != effect {
        found.push((undoer, effect))
      }
    }
  }

  found
}

// A repair's place goes by the first recorded patch that's a reason for it, or is a follow-up.
fn Model.latest_place(self, repair: Repair, wanted: [Link], steps: [(Effect, Effect)]) -> Int {
  effect = @effect(number(repair.patch))
  follow_ups = wanted.filter(fix => leads_to(@effect(fix.target), effect, steps))
  patches = repair.reasons.map(reason => number(reason.patch)) + follow_ups.map(fix => fix.patch)
  patches.min() else panic("each repair has a reason")
}

// It may come sooner, if an earlier copy of it, or of a follow-up, fixes some other bug.
fn Model.earliest_place(self, repair: Effect, wanted: [Link], steps: [(Effect, Effect)]) -> Int {
  fixes = wanted.filter(fix => leads_to(@effect(fix.patch), repair, steps))
  fixes.map(fix => fix.patch).min() else panic("each repair fixes something")
}
