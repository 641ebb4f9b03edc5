// Compares writes of patches and links with the plain model in model.tests.
import random
import tasks
import ../drawn
import ../helpers { admin, texts_of }
import ../main
import ../model { Model, Write }
import ./model_helpers { expect_stored, send, with_records }

with main

test "a write is refused just when it would spoil the records, and no stored change goes stale" {
  set_time_limit(5m)
  var rng = random.new(each(0..24)), records = copy drawn.first_records
  with_records(drawn.first_records, ann => {
    for write in drawn.careless_writes(edit rng, records, 50) {
      expect send(ann, write) == records.write(write)
      expect_stored(records, records.patches(), model.id)
      expect texts_of("select id from patch order by number") == records.patches().map(model.id)
    }
  })
}

// Takes a link as a sentence about numbered patches, such as "1 fixes 0".
fn link_of(sentence: Str) -> model.Link {
  [patch, kind, target] = sentence.words().list() else panic("a link has three words")
  model.Link {
    patch: model.number(patch),
    kind: model.Kind.from_name(kind) else panic("it's a kind of link"),
    target: model.number(target),
  }
}

test "two writes that are sent at once end as if one had come first" {
  set_time_limit(5m)
  (sentences, first, second) = each(
    ("3 copies 1", Write.add(link_of("1 copies 0")), "3 fixes 0"),
    ("2 undoes 0, 3 undoes 1", Write.add(link_of("1 copies 0")), "3 fixes 2"),
    ("3 undoes 2", Write.add(link_of("2 copies 0")), "2 copies 1"),
    ("1 copies 0, 2 copies 0", Write.retract(link_of("1 copies 0")), "2 copies 1"),
    ("1 undoes 0, 3 copies 2", Write.retract(link_of("1 undoes 0")), "2 undoes 1"),
  )

  before = Model { patch_count: 4, links: sentences.split(',').map(link_of) }
  writes = [first, Write.add(link_of(second))]
  with_records(before, ann => {
    clients = [ann, admin()]
    answers = simulate(only: [], () => tasks.map_index(2, i => send(clients[i], writes[i])))

    // Either would be accepted alone, so one that was refused came second.
    var records = copy before
    for i in if answers[0] == "204" { [0, 1] } else { [1, 0] } {
      expect answers[i] == records.write(writes[i])
    }

    expect_stored(records, records.patches(), model.id)
  })
}
