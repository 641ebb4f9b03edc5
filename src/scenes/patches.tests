// Recording a patch by hand.
import tasks
import ../helpers { add_member, post_patch, refusal }
import ../main { with_server }

with main

test "a patch is recorded once, under an id that fits in a path" {
  with_server(() => {
    members = [add_member("ann"), add_member("bo")]
    statuses = tasks.map_index(2, i => post_patch(members[i], "a").status())
    expect statuses.sorted() == [201, 409]
    expect refusal(post_patch(members[0], "a")) == "409 patch_exists"
    expect post_patch(members[0], "a/b").status() == 400
  })
}
