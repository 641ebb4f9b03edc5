// Compares drawn imports with the plain models in model.tests, tag_model.tests and trees.tests.
import random
import tasks
import ../drawn { patch_count }
import ../helpers {
  Commit, add_member, admin, link_path, missing_from, post_commits, post_patch, tags_at, texts_of,
  unlinked, with_branches,
}
import ../main { with_server }
import ../model { Model }
import ../tag_model { Importer }
import ../trees
import ./model_helpers { answer_of, expect_stored, sentence_of, stored_links }

with main

fn commits_with(patches: [Int], lines: [tag_model.Line]) -> List<Commit> {
  patches.map(patch => {
    own = lines.filter(line => line.tag.patch == patch).map(line => line.written())
    Commit { id: tag_model.id(patch), message: "About {patch}\n\n{own.join("\n")}" }
  })
}

fn sentence_in_full(link: model.Link) -> Text { sentence_of(link, tag_model.id) }

test "tags that agree give the same links, however they're ordered, split, repeated or raced" {
  set_time_limit(5m)
  var rng = random.new(each(0..24)), records = copy drawn.first_records
  for write in drawn.careless_writes(edit rng, records, 80) {
    if write is not :retract(_) { _ = records.write(write) }
  }

  var lines = records.links.map(link => {
    tag = tag_model.Tag { patch: link.patch, kind: link.kind, hash: tag_model.id(link.target) }
    tag_model.Line { tag, follows_blank: link.kind == :copies }  // So each of them is a tag.
  })

  var order = records.patches() + List.filled_by(4, _ => rng.below(records.patch_count))
  rng.shuffle(edit lines)
  rng.shuffle(edit order)
  calls = order.chunks(1 + rng.below(6)).map(patches => commits_with(patches, lines))
  with_server(() => {
    clients = [add_member("ann"), add_member("bo"), admin()]
    for raced in calls.chunks(1 + rng.below(3)) {
      statuses = tasks.map_index(raced.size, i => post_commits(clients[i], raced[i]).status())
      expect statuses.all(status => status == 200)
    }

    expect_stored(records, records.patches(), tag_model.id)
    expect unlinked() == ""
  })
}

test "a stable branch's log is imported as what the branch did, whichever log comes first" {
  set_time_limit(5m)
  var rng = random.new(each(0..12))
  expected = trees.draw(edit rng, 12)
  var mainline = copy expected.mainline
  rng.shuffle(edit mainline)
  sent_first = each(mainline.size, 0, mainline.size / 2)
  with_branches("x", ann => {
    if sent_first > 0 { _ = post_commits(ann, mainline[..sent_first]) }
    for log in expected.stable.chunks(1 + rng.below(12)) { _ = post_commits(ann, log, "old") }
    _ = post_commits(ann, mainline)

    expect missing_from("old") == expected.missing().join(" ")
    expect stored_links() == expected.links.sorted()
    expect unlinked() == ""
  })
}

test "careless tags, and links made or retracted by hand, end as they do in a plain model" {
  set_time_limit(5m)
  var rng = random.new(each(0..24)), expected = Importer { records: Model { patch_count } }
  lines = List.filled_by(36, _ => tag_model.any_line(edit rng, patch_count))
  with_server(() => {
    clients = [admin(), add_member("ann"), add_member("bo")]
    for _ in 0..24 {
      (sender, link) = (rng.below(3), drawn.any_link(edit rng, patch_count))
      is_known = expected.recorded.has(link.patch) and expected.recorded.has(link.target)
      match rng.below(6) {
        0 if not expected.recorded.has(link.patch) => {
          expect post_patch(clients[sender], tag_model.id(link.patch)).status() == 201
          expected.record([link.patch])
        }
        1 | 2 if is_known => {
          reply = clients[sender].put(link_path(sentence_in_full(link)), "")
          expect answer_of(reply) == expected.link_by_hand(sender + 1, link)
        }
        3 => {
          made = rng.choice(expected.records.links) else link
          reply = admin().delete(link_path(sentence_in_full(made)))
          expect answer_of(reply) == expected.retract(made)
        }
        else => {
          patches = List.filled_by(1 + rng.below(3), _ => rng.below(patch_count))
          reply = post_commits(clients[sender], commits_with(patches, lines))
          expected.send(sender + 1, patches, lines)
          own = expected.unlinked()
            .filter(tag => { patches.any(patch => tag.starts_with(tag_model.id(patch))) })

          expect tags_at(reply, "unlinked") == own.join(", ")
        }
      }

      expect unlinked() == expected.unlinked().join(", ")
      expect_stored(expected.records, expected.recorded, tag_model.id)
    }

    expect texts_of("select concat_ws(' ', patch, kind, target, recorded_by) from link").sorted()
      == expected.owners.map((link, owner) => "{sentence_in_full(link)} {owner}").sorted()
  })
}
