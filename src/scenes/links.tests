// Adding and retracting links by hand.
import sql
import tasks
import ../helpers {
  add_member, admin, apply, link_path, missing_from, post_branch, record, refusal,
}
import ../main { with_old_rows, with_server }

with main

// Such as "+a", or "-a" for a reversal.
fn change_of(id: Str) -> Text {
  reply = admin().get("/patches/{id}")
  "{if reply.json_at("is_reversal") == "true" { "-" } else { "+" }}{reply.text_at("base")}"
}

test "a patch is recorded with all of its links, or not at all" {
  with_server(() => {
    ann = add_member("ann")
    record(ann, "a, b, a1 copies a, r undoes a")
    reply = ann.post("/patches", `{"id":"r1","subject":"S","copies":"r","fixes":["a","typo"]}`)
    expect refusal(reply) == "422 unknown_patch" and reply.text_at("field") == "fixes[1]"
    expect ann.get("/patches/r1").status() == 404

    body = `{"id":"r1","subject":"S","copies":"r","undoes":"a1","fixes":["b","a","b"]}`
    expect ann.post("/patches", body).status() == 201
    expect ann.get("/patches/r1").body
      == `{"id":"r1","subject":"S","base":"a","is_reversal":true,"fixes":["a","b"],"copies":["r"],`
        + `"undoes":["a1"],"fixed_by":[],"copied_by":[],"undone_by":[],"urgent":false}`
    expect ann.get("/patches/a").contains(`"fixed_by":["r1"],"copied_by":["a1"],"undone_by":["r"]`)
  })
}

test "a link that's added or retracted later carries all that is derived from its patch" {
  with_server(() => {
    ann = add_member("ann")
    record(ann, "a, r, r1 copies r, rr undoes r1")
    expect ["r", "r1", "rr"].map(change_of) == ["+r", "+r", "-r"]
    record(ann, "r undoes a")
    expect ["r", "r1", "rr"].map(change_of) == ["-a", "-a", "+a"]
    expect ann.delete(link_path("r undoes a")).status() == 204
    expect ["a", "r", "r1", "rr"].map(change_of) == ["+a", "+r", "+r", "-r"]
  })
}

test "links that contradict the records are refused" {
  with_server(() => {
    ann = add_member("ann")
    record(ann, "a, a1 copies a, a2 copies a, b fixes a, c fixes b, r undoes a, r1 copies r")
    record(ann, "r1 undoes a1")
    for (sentence, expected) in [
      ("a fixes a", "409 circular"),
      ("a fixes c", "409 circular"),
      ("a copies a1", "409 circular"),
      ("a undoes r", "409 circular"),
      ("a1 copies b", "409 two_changes"),
      ("a2 undoes a1", "409 two_changes"),
      ("a2 fixes a1", "409 fixes_itself"),
      ("b copies a1", "409 fixes_itself"),
    ] {
      expect refusal(ann.put(link_path(sentence), "")) == expected
    }

    expect refusal(ann.delete(link_path("a1 copies a"))) == "409 two_changes"
    expect ["a", "a1", "a2", "b", "r1"].map(change_of) == ["+a", "+a", "+a", "+b", "-a"]
    for sentence in ["a fixes typo", "typo fixes a", "b likes a"] {
      expect ann.put(link_path(sentence), "").status() == 404
    }
  })
}

test "a link is refused if a patch that it carries along would become its own fix" {
  (records, sentence) = each(
    ("a, b, r undoes a, s undoes b, s fixes r", "b copies a"),
    ("a, b, r undoes a, s undoes b, r fixes s", "b copies a"),
    ("a, b, s undoes b, s fixes a", "b undoes a"),
  )

  with_server(() => {
    record(admin(), records)
    expect refusal(admin().put(link_path(sentence), "")) == "409 fixes_itself"
    expect ["a", "b", "s"].map(change_of) == ["+a", "+b", "-b"]
  })
}

test "a link is retracted only by whoever first recorded it, or by staff" {
  with_server(() => {
    (ann, bo) = (add_member("ann"), add_member("bo"))
    record(ann, "a, b fixes a")
    record(bo, "b fixes a")
    expect bo.delete(link_path("b fixes a")).status() == 403
    expect admin().delete(link_path("b fixes a")).status() == 204
    expect ann.delete(link_path("b fixes a")).status() == 404
  })
}

fn put_at_once(sentences: [Str]) -> List<Int> {
  members = sentences.map(sentence => add_member(sentence))
  simulate(only: [], () => {
    tasks.map_index(sentences.size, i => Int(members[i].put(link_path(sentences[i]), "").status()))
  })
}

test "links that are sent at once can't close a circle, or leave a patch's change stale" {
  with_server(() => {
    record(admin(), "a, b, x, y, z")
    expect put_at_once(["a fixes b", "b fixes a"]).sorted() == [204, 409]
    expect put_at_once(["z undoes y", "y copies x"]) == [204, 204]
    expect change_of("z") == "-x"
  })
}

// Earlier builds accepted "b undoes a" here, though s then puts a back, and also fixes it.
const own_fix: Sql = """
  insert into patch (id, subject, base, is_reversal, recorded_by)
    values ('a', 'A', 'a', false, 1), ('b', 'B', 'a', true, 1), ('s', 'S', 'a', false, 1);
  insert into link values ('s', 'undoes', 'b', 1), ('s', 'fixes', 'a', 1), ('b', 'undoes', 'a', 1)
  """

test "a change that was stored as its own fix takes no new link until that's retracted" {
  with_old_rows(own_fix, migrations: 15, () => {
    record(admin(), "a1, f fixes a")
    expect post_branch(admin(), "old").status() == 201
      and apply(admin(), "old", "a").status() == 201
    expect missing_from("old") == "f"
    expect refusal(admin().put(link_path("a1 copies a"), "")) == "409 fixes_itself"
    expect admin().delete(link_path("b undoes a")).status() == 204
    record(admin(), "a1 copies a")
  })
}
