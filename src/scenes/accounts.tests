// Accounts and their tokens.
import server/scenarios { anonymous }
import ../helpers { add_member, admin, post_account, post_patch, with_token }
import ../main { with_server }

with main

test "only staff hand out tokens, and a new token ends the last one" {
  with_server(() => {
    ann = add_member("ann")
    expect post_patch(ann, "a").status() == 201 and post_patch(anonymous(), "b").status() == 401
    expect ann.post("/accounts", `{"name":"bo","role":"staff"}`).status() == 403
    expect ann.post("/accounts/2/token", "").status() == 403
    expect admin().post("/accounts/2/token", "").status() == 201
    expect post_patch(ann, "b").status() == 401
  })
}

test "new staff can add accounts too, with a name of 1 to 100 characters and a known role" {
  with_server(() => {
    id = post_account(admin(), "cy", "staff").int_at("id")
    cy = with_token("cy", admin().post("/accounts/{id}/token", "").text_at("token"))
    expect post_account(cy, "é".repeat(100), "member").status() == 201
    expect post_account(cy, "é".repeat(101), "member").status() == 400
    expect post_account(cy, "", "member").status() == 400
    expect post_account(cy, "di", "boss").status() == 400
    expect cy.post("/accounts/99/token", "").status() == 404
  })
}
