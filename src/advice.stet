// Says which patch to apply for each missing repair, and why. Withdrawn ones get the same account.
import json { Json }
import sql { Row }
import ./changes { Change, Fix }
import ./standing { Standing }

// A recorded patch, its place in the order of recording, whether it has links of those two kinds,
// and whether it's marked as urgent.
pub data Candidate is Row {
  id: Text,
  number: Int,
  subject: Text,
  change: Change,
  copies: Bool,
  undoes: Bool,
  is_marked: Bool,
}

pub data Repair is Json {
  patch: Text,  // the original
  subject: Text,
  urgent: Bool,
  copies: List<Text>,     // other patches that would do as well
  undone_by: List<Text>,  // its recorded reversals, wherever they were applied
  undone_here_by: Text?,  // the applied patch that took it out of this branch
  reasons: List<Reason>,
}

// The record that `patch` fixes `fixes`, and how that bug reaches the branch. It has one of the two
// optional fields.
pub data Reason is Json {
  patch: Text,
  fixes: Text,
  in_effect_through: Text? = none,  // the applied patch that keeps the cause in effect
  follows: Text? = none,            // the missing repair that would bring the cause in
  text: Text,
}

pub data Report is Json { branch: Text, missing: List<Repair>, withdrawn: List<Repair> }

// Some patch that makes `change` is marked.
spec fn is_urgent(change: Change, candidates: [Candidate]) -> Bool {
  any patch in candidates { patch.is_marked and patch.change == change }
}

// The patch that `repair` says to apply is recorded as making `change`, whose urgency it shows.
spec fn names(repair: Repair, change: Change, candidates: [Candidate]) -> Bool {
  repair.urgent == is_urgent(change, candidates)
    and any patch in candidates { patch.id == repair.patch and patch.change == change }
}

pub fn urgent_changes(candidates: [Candidate]) -> Set<Change> {
  claim every change: Change { result.has(change) == is_urgent(change, candidates) }

  Set.of(candidates.filter_map(patch => if patch.is_marked { patch.change } else { none }))
}

// `candidates` include all of the patches that share a base with one of these repairs, oldest
// record first.
pub fn explain(
  branch: Str,
  missing: [Change],
  withdrawn: Set<Change>,
  standing: Standing,
  fixes: [Fix],
  candidates: [Candidate],
) -> Report {
  // The report names one patch for each missing repair, and keeps their order.
  claim if every at, change in missing { not missing[..at].has(change) } {
    result.missing.size == missing.size
      and every at, change in missing { names(result.missing[at], change, candidates) }
  }

  // It also names one for each withdrawn repair.
  claim result.withdrawn.size == withdrawn.size
  claim every change in withdrawn {
    any repair in result.withdrawn { names(repair, change, candidates) }
  }

  makers = candidates.group_by(candidate => candidate.change)
  prove every change, found in makers {
    every patch in found { candidates.has(patch) and patch.change == change }
  }

  prove every change, found in makers {
    (any patch in found { patch.is_marked }) == is_urgent(change, candidates)
  }

  listed = Map.of(missing, change => (change, original(change, makers)))
  taken_back = withdrawn.map(change => original(change, makers)).sorted_by(patch => patch.number)
  by_repair = fixes.group_by(fix => fix.repair)
  prove if every at, change in missing { not missing[..at].has(change) } {
    listed.size == missing.size
  }

  prove every change, patch in listed { candidates.has(patch) and patch.change == change }
  prove if listed.size == missing.size {
    every at, entry in listed.entry_list() {
      candidates.has(entry.value) and entry.value.change == missing[at]
    }
  }

  prove every change in withdrawn {
    any patch in taken_back { candidates.has(patch) and patch.change == change }
  }

  Report {
    branch,
    missing: listed.map((_, chosen) => describe(chosen, standing, by_repair, makers, listed)),
    withdrawn: taken_back.map(chosen => describe(chosen, standing, by_repair, makers, listed)),
  }
}

// The reason quotes `fix`, and names the applied or listed patch that brings its bug to the branch.
spec fn is_true_of(
  given: Reason,
  fix: Fix,
  standing: Standing,
  listed: Map<Change, Candidate>,
) -> Bool {
  given.patch == fix.patch
    and given.fixes == fix.target
    and if standing.made_by(fix.cause) is some(applied) {
      given.in_effect_through == applied and given.follows is none
    } else {
      listed.get(fix.cause) is some(earlier)
        and given.follows == earlier.id
        and given.in_effect_through is none
    }
}

fn describe(
  chosen: Candidate,
  standing: Standing,
  by_repair: Map<Change, List<Fix>>,
  makers: Map<Change, List<Candidate>>,
  listed: Map<Change, Candidate>,
) -> Repair {
  claim result.patch == chosen.id
  claim result.urgent == any patch in makers.get(chosen.change) else [] { patch.is_marked }

  // Each reason is one of the repair's own fixes, and each whose bug reaches the branch is given.
  spec recorded = by_repair.get(chosen.change) else []
  claim every given in result.reasons {
    any fix in recorded { is_true_of(given, fix, standing, listed) }
  }

  claim every fix in recorded {
    if standing.has(fix.cause) or listed.has(fix.cause) {
      any given in result.reasons { is_true_of(given, fix, standing, listed) }
    }
  }

  change = chosen.change
  own_fixes = by_repair.get(change) else panic("each repair fixes something")

  // Urgency is found for one repair at a time, since a set of them all would add to a report's peak
  // of memory.
  Repair {
    patch: chosen.id,
    subject: chosen.subject,
    urgent: makers.get(change) is some(patches) and not urgent_changes(patches).is_empty(),
    copies: ids_where(makers, change, other => other.id != chosen.id),
    undone_by: ids_where(makers, change.opposite(), other => other.undoes),
    undone_here_by: if change.is_reversal { none } else { standing.made_by(change.opposite()) },
    reasons: own_fixes.filter_map(fix => reason(fix, standing, listed)),
  }
}

// For a reversal, that's the first one recorded which isn't a copy. Otherwise it's the base.
fn original(change: Change, makers: Map<Change, List<Candidate>>) -> Candidate {
  claim makers.get(change) is some(patches) and patches.has(result)

  found = makers.get(change) else panic("some patch makes each repair")
  found.first_where(patch => not patch.copies and patch.undoes == change.is_reversal)
    else panic("copies lead back to an original")
}

fn ids_where(
  makers: Map<Change, List<Candidate>>,
  change: Change,
  is_wanted: fn(Candidate) -> Bool,
) -> List<Text> {
  found = makers.get(change) else return []
  found.filter(is_wanted).map(patch => patch.id)
}

// It's none if the bug doesn't reach this branch, since a repair may fix others too.
fn reason(fix: Fix, standing: Standing, listed: Map<Change, Candidate>) -> Reason? {
  claim (result is not none) == (standing.has(fix.cause) or listed.has(fix.cause))
  claim if result is some(given) { is_true_of(given, fix, standing, listed) }

  record = "{fix.patch} fixes {fix.target}"
  if standing.made_by(fix.cause) is some(applied) {
    text = "{record}, which this branch has{alias(applied, fix.target)}."
    return Reason { patch: fix.patch, fixes: fix.target, in_effect_through: applied, text }
  }

  earlier = (try listed.get(fix.cause)).id
  text = "{record}, which is on this list{alias(earlier, fix.target)}."
  Reason { patch: fix.patch, fixes: fix.target, follows: earlier, text }
}

fn alias(patch: Str, named: Str) -> Text {
  if patch == named { "" } else { " as {patch}" }
}
