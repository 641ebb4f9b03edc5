// Recording a patch by hand.
import json
import tasks
import server/scenarios { Reply, TestClient }
import ../helpers { add_member, post_patch, record, refusal }
import ../main { with_server }

with main

test "a patch is recorded once, under an id that fits in a path" {
  with_server(() => {
    members = [add_member("ann"), add_member("bo")]
    statuses = tasks.map_index(2, i => post_patch(members[i], "a").status())
    expect statuses.sorted() == [201, 409]
    expect refusal(post_patch(members[0], "a")) == "409 patch_exists"
    expect post_patch(members[0], "a/b").status() == 400
  })
}

fn post_fix(client: TestClient, subject: Str, fixes: [Text]) -> Reply {
  body = json.object().text("id", "s").text("subject", subject).put("fixes", fixes)
  client.post("/patches", body.finish())
}

test "a patch has a subject of 1 to 1,000 characters, and names up to 100 fixes, repeats included" {
  with_server(() => {
    ann = add_member("ann")
    record(ann, "a")
    for (characters, fixes, field) in [(0, 0, "subject"), (1001, 0, "subject"), (1, 101, "fixes")] {
      reply = post_fix(ann, "S".repeat(characters), List.filled<Text>(fixes, "a"))
      expect reply.status() == 400 and reply.text_at("field") == field
      expect ann.get("/patches/s").status() == 404
    }

    expect post_fix(ann, "S", List.filled<Text>(100, "a")).status() == 201
    expect ann.get("/patches/s").json_at("fixes") == `["a"]`
  })
}

test "a patch that's sent again under its key gets the same reply, and no other can use that key" {
  with_server(() => {
    ann = add_member("ann")
    retrying = ann.with_header("idempotency-key", "k")
    (first, again) = (post_patch(retrying, "k1"), post_patch(retrying, "k1"))
    expect first.status() == 201 and again.status() == 201 and again.body == first.body
    expect refusal(post_patch(retrying, "k2")) == "409 key_reused"
    expect ann.get("/patches/k2").status() == 404
    expect refusal(post_patch(ann, "k1")) == "409 patch_exists"
  })
}
