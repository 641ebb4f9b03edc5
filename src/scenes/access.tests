// Calls every route as every kind of caller.
import json
import server/access_test { Customer }
import server/test_db
import ../helpers {
  Commit, add_member, admin, apply, link_path, mark, post_branch, post_commits, record, unmark,
}
import ../main { with_server }

with main

fn set_up_keeper(name: Str) -> Customer {
  (keeper, other) = (add_member(name), add_member("{name}-other"))
  record(keeper, "{name}-a, {name}-b fixes {name}-a, {name}-c copies {name}-b")
  id = post_branch(keeper, name).int_at("keeper")
  _ = post_branch(keeper, "{name}-spare")
  _ = keeper.put("/branches/{name}/keeper", json.object().int("account", id).finish())
  _ = keeper.delete(
    "/branches/{name}/applied/{apply(keeper, name, "{name}-c {name}-a").int_at("entries.0")}"
  )
  _ = keeper.get("/patches/{name}-a/affected")
  for kind in ["fixes", "copies", "undoes"] {
    sentence = "{name}-{kind} {kind} {name}-a"
    record(keeper, sentence)
    _ = keeper.delete(link_path(sentence))
    record(keeper, sentence)
  }

  _ = mark(keeper, "{name}-a")
  _ = unmark(keeper, "{name}-a")
  for patch in ["{name}-a", "{name}-b"] { _ = mark(keeper, patch) }

  message = "About {name}\nFixes: {id.zero_pad(40)}\nFixes: fffffff"
  _ = post_commits(keeper, [Commit { id: id.zero_pad(40), message }], name)
  _ = keeper.get("/unlinked?after={keeper.get("/unlinked?limit=1").text_at("next")}")

  Customer {
    people: [keeper, other],
    staff: [admin()],
    staff_only: ["/accounts/*"],
    never_changes: [
      ([other], "select * from branch where keeper = {id}"),
      (
        [other],
        "select applied.* from applied join branch on branch.id = branch where keeper = {id}",
      ),
      ([other], "select * from link where recorded_by = {id}"),
      ([other], "select * from mark where set_by = {id}"),
    ],
  }
}

// This finds each route by itself, including those that are added later.
test "no route lets a member change another's branch, retract their links or take off their marks" {
  set_time_limit(5m)
  access_test.run(with_server, set_up_keeper, [:shared("/*")], read_rows: test_db.rows)
}
