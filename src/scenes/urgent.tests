// What the reports say of urgent repairs.
import json
import server/scenarios { TestClient, kill, start }
import ../helpers {
  Affected, apply, column, is_marked, link_path, mark, missing_count, record, report, unmark,
  with_branches,
}
import ../main
import ../model

with main

// The branch "old" has a, and lacks b, c and d.
fn with_three_repairs(scene: fn(TestClient)) {
  with_branches("a, b fixes a, c fixes a, d fixes a", ann => {
    _ = apply(ann, "old", "a")
    scene(ann)
  })
}

// Such as "d! b c", where only d is urgent.
fn with_urgency(repairs: [model.Repair]) -> Text {
  repairs.map(repair => repair.patch + if repair.urgent { "!" } else { "" }).join(" ")
}

// What's missing, and what's withdrawn.
fn urgency_on(branch: Str) -> (Text, Text) {
  found = json.decode<model.Report>(report(branch).body)
  (with_urgency(found.missing), with_urgency(found.withdrawn))
}

fn urgency_of_missing(branch: Str) -> Text { urgency_on(branch).0 }

test "urgent repairs go to the top, and ties keep their order" {
  with_three_repairs(ann => {
    expect mark(ann, "d") == 204 and urgency_of_missing("old") == "d! b c"
    expect missing_count("old") == 3
    expect mark(ann, "c") == 204 and urgency_of_missing("old") == "c! d! b"
    expect unmark(ann, "c") == 204 and unmark(ann, "d") == 204
    expect urgency_of_missing("old") == "b c d"
  })
}

test "a copy's mark makes a repair urgent for as long as they're linked" {
  with_three_repairs(ann => {
    record(ann, "d1 copies d")
    expect mark(ann, "d1") == 204 and urgency_of_missing("old") == "d! b c"
    expect is_marked("d1") and not is_marked("d")
    expect ann.delete(link_path("d1 copies d")).status() == 204
    expect urgency_of_missing("old") == "b c d"
  })
}

test "a mark doesn't pass to the patches that fix it" {
  with_three_repairs(ann => {
    record(ann, "e fixes d")
    expect mark(ann, "a") == 204 and mark(ann, "d") == 204
    expect urgency_of_missing("old") == "d! b c e"
  })
}

test "affected branches have their urgent repairs first, and marks outlast the server" {
  with_three_repairs(ann => {
    _ = apply(ann, "new", "a d")
    expect mark(ann, "d") == 204
    for _ in 0..2 {
      found = json.decode<Affected>(ann.get("/patches/a/affected").body).branches
      expect found.map(flagged => "{flagged.branch}: {with_urgency(flagged.missing)}")
        == ["new: b c", "old: d! b c"]
      kill()
      start([])
    }
  })
}

test "an urgent repair takes along the repairs that it fixes, and no others" {
  with_three_repairs(ann => {
    record(ann, "e fixes d, f fixes e, g fixes b")
    expect mark(ann, "f") == 204 and urgency_of_missing("old") == "d e f! b c g"
    expect mark(ann, "g") == 204 and urgency_of_missing("old") == "d e f! b g! c"
    expect mark(ann, "c") == 204 and urgency_of_missing("old") == "c! d e f! b g!"

    // The branch now has all that f fixes.
    _ = apply(ann, "old", "e")
    expect urgency_of_missing("old") == "c! f! b g! d"
  })
}

test "an urgent reversal still comes after the fixes for the patch that it undoes" {
  with_branches("a, x, b fixes a, e fixes a, r undoes x, r fixes x, f fixes x, f fixes e", ann => {
    _ = apply(ann, "old", "a x")
    expect mark(ann, "r") == 204 and urgency_of_missing("old") == "e f r! b"
    expect column(ann.get("/patches/x/affected"), "branches.0.missing", "patch") == "f r"
  })
}

test "a withdrawn repair is urgent by its own mark, and not by its reversal's" {
  with_three_repairs(ann => {
    record(ann, "dr undoes d, dr fixes d")
    expect mark(ann, "dr") == 204 and urgency_on("old") == ("b c", "d")
    expect mark(ann, "d") == 204 and urgency_on("old") == ("b c", "d!")

    record(ann, "cr undoes c, cr fixes c")
    expect urgency_on("old") == ("b", "c d!")
  })
}

test "a mark passes to all that make the same change, and to nothing else" {
  (marked, expected) = each(
    ("b", ("b!", "r")),
    ("b1", ("b!", "r")),
    ("again", ("b!", "r")),
    ("r", ("b", "r!")),
    ("r2", ("b", "r!")),
    ("a", ("b", "r")),
  )

  with_branches("a, b fixes a, b1 copies b, r undoes b, r fixes b, r2 undoes b1", ann => {
    record(ann, "again undoes r")
    _ = apply(ann, "old", "a")
    _ = apply(ann, "new", "a b")
    expect mark(ann, marked) == 204
    expect (urgency_on("old").0, urgency_on("new").1) == expected
  })
}
