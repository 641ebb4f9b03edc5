// Adding, handing over and deleting branches.
import ../helpers { add_member, admin, post_branch, refusal }
import ../main { with_server }

with main

test "a branch is kept by whoever added it, until it's handed over" {
  with_server(() => {
    (ann, bo) = (add_member("ann"), add_member("bo"))
    expect post_branch(ann, "6.1.y").body == `{"id":1,"name":"6.1.y","keeper":2}`
    expect refusal(post_branch(bo, "6.1.y")) == "409 branch_exists"
    expect bo.put("/branches/6.1.y/keeper", `{"account":3}`).status() == 403
    expect bo.delete("/branches/6.1.y").status() == 403

    expect ann.put("/branches/6.1.y/keeper", `{"account":99}`).status() == 409
    expect ann.put("/branches/6.1.y/keeper", `{"account":3}`).status() == 204
    expect ann.get("/branches/6.1.y").int_at("keeper") == 3
    expect ann.delete("/branches/6.1.y").status() == 403

    expect admin().put("/branches/6.1.y/keeper", `{"account":2}`).status() == 204
    expect ann.delete("/branches/6.1.y").status() == 204
    expect ann.get("/branches/6.1.y").status() == 404
  })
}
