// Accounts and their tokens.
import server/scenarios { anonymous }
import ../helpers { add_member, admin, post_patch }
import ../main { with_server }

with main

test "only staff hand out tokens, and a new token ends the last one" {
  with_server(() => {
    ann = add_member("ann")
    expect post_patch(ann, "a").status() == 201 and post_patch(anonymous(), "b").status() == 401
    expect ann.post("/accounts", `{"name":"bo","role":"staff"}`).status() == 403
    expect ann.post("/accounts/2/token", "").status() == 403
    expect admin().post("/accounts/2/token", "").status() == 201
    expect post_patch(ann, "b").status() == 401
  })
}
