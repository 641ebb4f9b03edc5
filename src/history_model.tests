// A plain model of what an import does to a history, which is a list of entries.
import json { Json }

pub data Entry is Json { id: Int, patch: Text }

// The id that the model gives a new entry.
pub const new_id = 0

pub fn after_import(history: [Entry], call: [Text]) -> List<Entry> {
  var after = copy history, waiting = List<Entry>(), last_stayed = -1, seen = Set<Text>()
  for patch in call {
    if seen.has(patch) { continue }
    seen.add(patch)
    match history.find_where(entry => entry.patch == patch) {
      none => waiting.push(Entry { id: new_id, patch })
      some(at) if at < last_stayed => {
        after.retain(entry => entry != history[at])
        waiting.push(history[at])
      }
      some(at) => {
        here = after.find(history[at]) else panic("an entry that stays is still there")
        after = after[..here] + waiting + after[here..]
        waiting.clear()
        last_stayed = at
      }
    }
  }

  after + waiting
}
