// What the reports say of withdrawn repairs.
import ../helpers {
  affected_by, apply, column, link_path, missing_count, missing_from, record, refusal, report,
  with_branches,
}
import ../main

with main

// The fix b proved bad, so it was reverted and then done again.
const redone: Str = "a, b fixes a, r undoes b, r fixes b, c fixes a"

// The patch x was reverted, and then restored and repaired.
const restored: Str = "x, xr undoes x, xr fixes x, xx undoes xr, xf fixes xx"

fn withdrawn_from(branch: Str) -> Text { column(report(branch), "withdrawn", "patch") }

// What's missing, and what's withdrawn.
fn lists_of(branch: Str) -> (Text, Text) { (missing_from(branch), withdrawn_from(branch)) }

test "a branch that reverted a bad fix and took the good one lacks nothing" {
  with_branches(redone, ann => {
    _ = apply(ann, "old", "a b r c")
    expect missing_from("old") == "" and missing_count("old") == 0 and affected_by("a") == ""
    expect report("old").json_at("withdrawn")
      == `[{"patch":"b","subject":"About b","urgent":false,"copies":[],"undone_by":["r"],"undone_here_by":"r",`
        + `"reasons":[{"patch":"b","fixes":"a","in_effect_through":"a",`
        + `"text":"b fixes a, which this branch has."}]}]`
  })
}

test "a branch that has a withdrawn fix is told to revert it, and to take the good one" {
  with_branches(redone, ann => {
    _ = apply(ann, "old", "a b")
    expect lists_of("old") == ("r c", "")
    _ = apply(ann, "old", "r c")
    expect missing_from("old") == ""
  })
}

test "a withdrawn repair brings no follow-ups, and is shown for an affected branch too" {
  with_branches("{redone}, f fixes b", ann => {
    _ = apply(ann, "old", "a")
    expect lists_of("old") == ("c", "b") and missing_count("old") == 1
    expect ann.get("/patches/a/affected").json_at("branches") == "[{report("old").body}]"
  })
}

test "undoing the reversal makes the fix wanted again, and withdraws the reversal" {
  with_branches("{redone}, rr undoes r", ann => {
    _ = apply(ann, "new", "a")
    expect lists_of("new") == ("b c", "")
    _ = apply(ann, "old", "a b r c")
    expect missing_from("old") == "b" and report("old").json_at("missing.0.copies") == `["rr"]`
    _ = apply(ann, "old", "rr")
    expect lists_of("old") == ("", "r")
  })
}

test "nothing is withdrawn once the reversal is no longer recorded as a fix" {
  with_branches(redone, ann => {
    expect ann.delete(link_path("r fixes b")).status() == 204
    _ = apply(ann, "old", "a b r c")
    expect lists_of("old") == ("b", "") and report("old").text_at("missing.0.undone_here_by") == "r"
    _ = apply(ann, "new", "a b c")
    expect lists_of("new") == ("", "")
  })
}

test "a branch that restored a patch isn't told to undo it again" {
  with_branches(restored, ann => {
    _ = apply(ann, "old", "x xr xx xf")
    expect lists_of("old") == ("", "xr")
    _ = apply(ann, "new", "x")
    expect lists_of("new") == ("xf", "xr")
    _ = apply(ann, "new", "xr")
    expect lists_of("new") == ("", "")
  })
}

test "a reversal of one copy withdraws them all" {
  with_branches("p, q fixes p, q1 copies q, s undoes q1, s fixes q1", ann => {
    _ = apply(ann, "old", "p")
    expect lists_of("old") == ("", "q") and report("old").json_at("withdrawn.0.copies") == `["q1"]`
    _ = apply(ann, "new", "p q")
    expect lists_of("new") == ("s", "")
  })
}

test "withdrawn repairs appear once, in the order that the patches which name them were recorded" {
  with_branches(
    "a, m fixes a, z1 fixes a, y fixes m, z, z1 copies z, z fixes y, z fixes m",
    ann => {
      record(
        ann,
        "zr undoes z, zr fixes z, yr undoes y, yr fixes y, x fixes y, xr undoes x, xr fixes x",
      )
      _ = apply(ann, "old", "a")
      expect lists_of("old") == ("m", "y z")

      // Neither x nor a reason for z comes by way of y, since that isn't on the list.
      expect column(report("old"), "withdrawn.1.reasons", "text")
        == "z1 fixes a, which this branch has. z fixes m, which is on this list."
    },
  )
}

test "every report sees a withdrawal, though the reversal fixes a bug that no branch has" {
  with_branches("a, b fixes a, b1 copies b, y, r undoes b1, r1 copies r", ann => {
    _ = apply(ann, "old", "a")
    expect missing_from("old") == "b" and missing_count("old") == 1 and affected_by("a") == "old"
    record(ann, "r1 fixes y")
    expect missing_from("old") == "" and missing_count("old") == 0 and affected_by("a") == ""
  })
}

test "a patch that's applied again is wanted only while it's recorded as undoing the reversal" {
  with_branches("a, b fixes a, r undoes b, r fixes b, again copies b", ann => {
    _ = apply(ann, "old", "a")
    expect missing_from("old") == ""
    record(ann, "again undoes r")
    expect missing_from("old") == "b"
    expect ann.delete(link_path("again undoes r")).status() == 204
    expect missing_from("old") == ""
  })
}

test "a fix that puts a patch back doesn't let a later reversal withdraw it" {
  with_branches("a, b fixes a, r undoes b, rr undoes r, rr fixes r, rrr undoes rr", ann => {
    _ = apply(ann, "old", "a")
    expect missing_from("old") == "b"
    expect report("old").json_at("missing.0.undone_by") == `["r","rrr"]`
  })
}

test "the mended part of a reapplied patch is recorded as a patch of its own" {
  with_branches("m, mr undoes m, mr fixes m, m2 undoes mr", ann => {
    expect refusal(ann.put(link_path("m2 fixes m"), "")) == "409 fixes_itself"
    record(ann, "m2.1 fixes m")
    _ = apply(ann, "old", "m")
    _ = apply(ann, "new", "m mr m2 m2.1")
    expect missing_from("old") == "m2.1" and column(report("old"), "withdrawn", "patch") == "mr"
    expect missing_from("new") == ""
  })
}
