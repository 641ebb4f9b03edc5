// What the drawn_ files share, to give the server a model's records and compare what it stores.
import json
import server/scenarios { Reply, TestClient }
import ../helpers { link_path, refusal, texts_of, with_branches }
import ../model { Model, Write }

// Records the numbered patches, and then their links.
pub fn with_records(records: Model, scene: fn(TestClient)) {
  with_branches(records.patches().map(model.id).join(", "), ann => {
    for link in records.links { expect send(ann, :add(link)) == "204" }
    scene(ann)
  })
}

// Returns the status, with any code of a conflict.
pub fn send(client: TestClient, write: Write) -> Text {
  reply = match write {
    :add(link) => client.put(link_path(link.sentence()), "")
    :retract(link) => client.delete(link_path(link.sentence()))
    :add_patch(id, links) => {
      var body = json.object().text("id", "{id}").text("subject", "About {id}")
      for link in links {
        if link.kind != :fixes { body = body.text(link.kind.name, "{link.target}") }
      }

      fixes = links.filter(link => link.kind == :fixes).map(link => "{link.target}")
      client.post("/patches", body.put("fixes", fixes).finish())
    }
  }

  answer_of(reply)
}

pub fn answer_of(reply: Reply) -> Text {
  if reply.status() == 409 { refusal(reply) } else { "{reply.status()}" }
}

// The database has just the model's links, and has the change of each patch right.
pub fn expect_stored(records: Model) {
  expect texts_of("select concat_ws(' ', patch, kind, target) from link").sorted()
    == records.links.map(link => link.sentence()).sorted()
  expect texts_of("select base || ' ' || (not is_reversal) from patch order by number")
    == records.patches()
      .map(patch => records.effect(patch))
      .map(made => "{made.original} {made.puts_in}")
}
