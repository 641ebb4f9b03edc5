// Says which patch to apply for each missing repair, and why.
import json { Json }
import sql { Row }
import ./changes { Change }
import ./repairs { Fix }
import ./standing { Standing }

// A recorded patch, and whether it has links of those two kinds.
pub data Candidate is Row { id: Text, subject: Text, change: Change, copies: Bool, undoes: Bool }

pub data Repair is Json {
  patch: Text,  // the original
  subject: Text,
  copies: List<Text>,     // other patches that would do as well
  undone_by: List<Text>,  // its recorded reversals, wherever they were applied
  undone_here_by: Text?,  // the applied patch that took it out of this branch
  reasons: List<Reason>,
}

// The record that `patch` fixes `fixes`, and how that bug reaches the branch. It has one of the two
// optional fields.
pub data Reason is Json {
  patch: Text,
  fixes: Text,
  in_effect_through: Text? = none,  // the applied patch that keeps the cause in effect
  follows: Text? = none,            // the missing repair that would bring the cause in
  text: Text,
}

// `candidates` include all of the patches that share a base with a missing repair, oldest record
// first.
pub fn explain(
  missing: [Change],
  standing: Standing,
  fixes: [Fix],
  candidates: [Candidate],
) -> List<Repair> {
  makers = candidates.group_by(candidate => candidate.change)
  originals = Map.of(missing, change => (change, original(change, makers)))
  by_repair = fixes.group_by(fix => fix.repair)

  missing.map(change => {
    chosen = originals.get(change) else panic("each missing repair has an original")
    own_fixes = by_repair.get(change) else panic("each missing repair fixes something")
    Repair {
      patch: chosen.id,
      subject: chosen.subject,
      copies: ids_where(makers, change, other => other.id != chosen.id),
      undone_by: ids_where(makers, change.opposite(), other => other.undoes),
      undone_here_by: if change.is_reversal { none } else { standing.made_by(change.opposite()) },
      reasons: own_fixes.filter_map(fix => reason(fix, standing, originals)),
    }
  })
}

// For a reversal, that's the first one recorded which isn't a copy. Otherwise it's the base.
fn original(change: Change, makers: Map<Change, List<Candidate>>) -> Candidate {
  found = makers.get(change) else panic("some patch makes each missing repair")
  found.first_where(patch => not patch.copies and patch.undoes == change.is_reversal)
    else panic("copies lead back to an original")
}

fn ids_where(
  makers: Map<Change, List<Candidate>>,
  change: Change,
  is_wanted: fn(Candidate) -> Bool,
) -> List<Text> {
  found = makers.get(change) else return []
  found.filter(is_wanted).map(patch => patch.id)
}

// It's none if the bug doesn't reach this branch, since a repair may fix others too.
fn reason(fix: Fix, standing: Standing, listed: Map<Change, Candidate>) -> Reason? {
  record = "{fix.patch} fixes {fix.target}"
  if standing.made_by(fix.cause) is some(applied) {
    text = "{record}, which this branch has{alias(applied, fix.target)}."
    return Reason { patch: fix.patch, fixes: fix.target, in_effect_through: applied, text }
  }

  earlier = (try listed.get(fix.cause)).id
  text = "{record}, which is on this list{alias(earlier, fix.target)}."
  Reason { patch: fix.patch, fixes: fix.target, follows: earlier, text }
}

fn alias(patch: Str, named: Str) -> Text {
  if patch == named { "" } else { " as {patch}" }
}
