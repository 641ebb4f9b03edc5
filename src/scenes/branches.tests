// Adding, listing, handing over and deleting branches.
import ../helpers {
  add_member, admin, affected_by, apply, column, history_of, missing_from, post_branch, record,
  refusal,
}
import ../main { with_server }

with main

test "a branch is kept by whoever added it, until it's handed over" {
  with_server(() => {
    (ann, bo) = (add_member("ann"), add_member("bo"))
    expect post_branch(ann, "6.1.y").body == `{"id":1,"name":"6.1.y","keeper":2}`
    expect refusal(post_branch(bo, "6.1.y")) == "409 branch_exists"
    expect bo.put("/branches/6.1.y/keeper", `{"account":3}`).status() == 403
    expect bo.delete("/branches/6.1.y").status() == 403

    expect ann.put("/branches/6.1.y/keeper", `{"account":99}`).status() == 409
    expect ann.put("/branches/6.1.y/keeper", `{"account":3}`).status() == 204
    expect ann.get("/branches/6.1.y").int_at("keeper") == 3
    expect ann.delete("/branches/6.1.y").status() == 403

    expect admin().put("/branches/6.1.y/keeper", `{"account":2}`).status() == 204
    expect ann.delete("/branches/6.1.y").status() == 204
    expect ann.get("/branches/6.1.y").status() == 404
  })
}

test "branches are listed by name, at most ten to a page" {
  with_server(() => {
    ann = add_member("ann")
    for number in reverse 1..12 { expect post_branch(ann, "b{number}").status() == 201 }
    first = ann.get("/branches")
    expect column(first, "items", "name") == "b1 b10 b11 b2 b3 b4 b5 b6 b7 b8"
    last = ann.get("/branches?after={first.text_at("next")}")
    expect column(last, "items", "name") == "b9" and not last.body.contains(`"next"`)
    expect ann.get("/branches?limit=11").status() == 400
  })
}

test "a deleted branch leaves nothing to a new one of the same name" {
  with_server(() => {
    (ann, bo) = (add_member("ann"), add_member("bo"))
    record(ann, "a, s fixes a")
    expect post_branch(ann, "x").status() == 201 and apply(ann, "x", "a").status() == 201
    expect affected_by("a") == "x"
    expect ann.delete("/branches/x").status() == 204 and affected_by("a") == ""

    expect post_branch(bo, "x").status() == 201
    expect history_of("x") == "" and missing_from("x") == ""
    expect apply(ann, "x", "a").status() == 403
  })
}
