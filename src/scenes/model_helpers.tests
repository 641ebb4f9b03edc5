// What the drawn_ files share, to give the server a model's records and compare what it stores.
import json
import server/scenarios { Reply, TestClient }
import ../helpers { link_path, refusal, texts_of, with_branches }
import ../model { Model, Write }

// Records the numbered patches, and then their links.
pub fn with_records(records: Model, scene: fn(TestClient)) {
  with_branches(records.patches().map(model.id).join(", "), ann => {
    for link in records.links { expect send(ann, :add(link)) == "204" }
    scene(ann)
  })
}

// Returns the status, with any code of a conflict.
pub fn send(client: TestClient, write: Write) -> Text {
  reply = match write {
    :add(link) => client.put(link_path(link.sentence()), "")
    :retract(link) => client.delete(link_path(link.sentence()))
    :add_patch(id, links) => {
      var body = json.object().text("id", "{id}").text("subject", "About {id}")
      for link in links {
        if link.kind != :fixes { body = body.text(link.kind.name, "{link.target}") }
      }

      fixes = links.filter(link => link.kind == :fixes).map(link => "{link.target}")
      client.post("/patches", body.put("fixes", fixes).finish())
    }
  }

  answer_of(reply)
}

pub fn answer_of(reply: Reply) -> Text {
  if reply.status() == 409 { refusal(reply) } else { "{reply.status()}" }
}

// Such as "b fixes a", where `id_of` gives each numbered patch's id.
pub fn sentence_of(link: model.Link, id_of: fn(Int) -> Text) -> Text {
  "{id_of(link.patch)} {link.kind.name} {id_of(link.target)}"
}

pub fn stored_links() -> List<Text> {
  texts_of("select concat_ws(' ', patch, kind, target) from link").sorted()
}

// The database has just the model's links and the patches `recorded`, each with the right change.
pub fn expect_stored(records: Model, recorded: [Int], id_of: fn(Int) -> Text) {
  expect stored_links() == records.links.map(link => sentence_of(link, id_of)).sorted()
  changes = recorded.map(patch => {
    made = records.effect(patch)
    "{id_of(patch)} {id_of(made.original)} {made.puts_in}"
  })

  expect texts_of("select id || ' ' || base || ' ' || (not is_reversal) from patch").sorted()
    == changes.sorted()
}
