// These tests run the real server beside an empty database, on a simulated network and clock.
import keys { FakeKeys }
import tasks
import server/db { Schema }
import server/scenarios { anonymous }
import server/test_db
import ./helpers { add_member, admin, admin_token, post_patch, refusal }

with scenarios

// The test database accepts any client, so its password is empty.
with Keys, KeyChecks =
  FakeKeys.with_keys([("DATABASE_URL", "".bytes), ("ADMIN_TOKEN", admin_token.bytes)])

fn with_server(scene: fn()) { test_db.run(main, database.Migrations.steps, scene) }

// ## Accounts

test "only staff hand out tokens, and a new token ends the last one" {
  with_server(() => {
    ann = add_member("ann")
    expect post_patch(ann, "a").status() == 201 and post_patch(anonymous(), "b").status() == 401
    expect ann.post("/accounts", `{"name":"bo","role":"staff"}`).status() == 403
    expect ann.post("/accounts/2/token", "").status() == 403
    expect admin().post("/accounts/2/token", "").status() == 201
    expect post_patch(ann, "b").status() == 401
  })
}

// ## Patches

test "a patch is recorded once, under an id that fits in a path" {
  with_server(() => {
    members = [add_member("ann"), add_member("bo")]
    statuses = tasks.map_index(2, i => post_patch(members[i], "a").status())
    expect statuses.sorted() == [201, 409]
    expect refusal(post_patch(members[0], "a")) == "409 patch_exists"
    expect post_patch(members[0], "a/b").status() == 400
  })
}
