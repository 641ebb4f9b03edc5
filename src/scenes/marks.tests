// Setting and taking off marks. urgent.tests has what they do to a report.
import tasks
import server/scenarios { anonymous }
import ../helpers { add_member, admin, is_marked, mark, record, stored_history, texts_of, unmark }
import ../main { with_old_rows, with_server }
import ../model

with main

test "a mark is taken off only by whoever first set it, or by staff" {
  with_server(() => {
    (ann, bo) = (add_member("ann"), add_member("bo"))
    record(admin(), "d")
    expect mark(anonymous(), "d") == 401 and not is_marked("d")
    expect mark(ann, "d") == 204 and mark(bo, "d") == 204 and mark(admin(), "d") == 204
    expect unmark(bo, "d") == 403 and is_marked("d")
    expect unmark(ann, "d") == 204 and not is_marked("d")
    expect unmark(ann, "d") == 404

    expect mark(bo, "d") == 204 and unmark(ann, "d") == 403
    expect unmark(admin(), "d") == 204 and not is_marked("d")
    expect mark(ann, "nothing") == 404 and unmark(ann, "nothing") == 404
  })
}

test "a mark that two members set at once belongs to just one of them" {
  with_server(() => {
    members = [add_member("ann"), add_member("bo")]
    record(admin(), "d")
    expect simulate(only: [], () => tasks.map_index(2, i => mark(members[i], "d"))) == [204, 204]

    owner = model.number(texts_of("select set_by from mark")[0]) - 2
    expect unmark(members[1 - owner], "d") == 403
    clients = [members[owner], admin()]
    statuses = simulate(only: [], () => tasks.map_index(2, i => unmark(clients[i], "d")))
    expect statuses.sorted() == [204, 404] and not is_marked("d")
  })
}

test "a mark that's taken off twice at once is missing for one of them" {
  with_server(() => {
    ann = add_member("ann")
    record(ann, "a")
    _ = mark(ann, "a")
    statuses = simulate(only: [], () => tasks.map_index(2, _ => unmark(ann, "a")))
    expect statuses.sorted() == [204, 404]
  })
}

test "a patch that was stored before there were marks starts unmarked" {
  with_old_rows(stored_history, migrations: 12, () => {
    expect not is_marked("a") and unmark(admin(), "a") == 404
    expect mark(admin(), "a") == 204 and is_marked("a") and not is_marked("b")
  })
}
