import random
import ./drawn
import ./model { Model }

fn change_of(records: Model, patch: Int) -> Change {
  effect = records.effect(patch)
  Change { base: model.id(effect.original), is_reversal: not effect.puts_in }
}

fn with_ids(link: model.Link) -> Link {
  kind = links.Kind.from_name(link.kind.name) else panic("both have the same kinds")
  Link { patch: model.id(link.patch), kind, target: model.id(link.target) }
}

fn all_of(records: Model) -> Nearby {
  Nearby {
    changes: Map.of(records.patches(), patch => (model.id(patch), change_of(records, patch))),
    fixes: records.fixes()
      .map(fix => (change_of(records, fix.patch), change_of(records, fix.target))),
    paths: records.links.map(with_ids),
  }
}

test "many links at once get the answers that the model gives them one by one" {
  set_time_limit(2m)
  var rng = random.new(each(0..200)), records = Model { patch_count: drawn.patch_count }
  for _ in 0..3 {
    new = List.filled_by(10, _ => drawn.any_link(edit rng, records.patch_count))
    found = find(new.map(with_ids), all_of(records))
    for at, link in new {
      expect records.write(:add(link))
        == if found[at] is some(why) { "409 {why.name}" } else { "204" }
    }
  }
}

test "of a long circle's links, the last to come is refused, however many are stored" {
  var rng = random.new(each(0..5))
  var circle = List.filled_by(200, at => {
    Link { patch: "{at}", kind: :fixes, target: "{(at + 1) % 200}" }
  })

  rng.shuffle(edit circle)
  stored = each(0, 71, 136, 199)
  nearby = Nearby { ..all_of(Model { patch_count: 200 }), paths: copy circle[..stored] }
  expect find(circle[stored..], nearby)
    == List.filled<Contradiction?>(199 - stored, none) + [some(Contradiction.circular)]
}

test "a reversal that was stored as its own fix only stops the copies that would carry another" {
  // 1 and 2 both undo 0, and 4 undoes 3.
  var records = Model { patch_count: 6 }
  for (patch, target) in [(1, 0), (2, 0), (4, 3)] {
    records.links.push(model.Link { patch, kind: :undoes, target })
  }

  records.links.push(model.Link { patch: 2, kind: :fixes, target: 1 })
  new = ["3", "5"].map(patch => Link { patch, kind: :copies, target: "0" })
  expect find(new, all_of(records)) == [some(Contradiction.fixes_itself), none]
}
