// Which repairs the three reports give, in what order, and why.
import ../helpers {
  affected_by, apply, column, link_path, missing_count, missing_from, record, report, with_branches,
}
import ../main

with main

// ## Missing repairs

test "a branch that adopted a copy of a fix is told of its follow-ups, with reasons" {
  with_branches("a, a1 copies a, a2 copies a1, b fixes a, b1 copies b, c fixes b1", ann => {
    _ = apply(ann, "old", "a2")
    expect missing_from("new") == ""
    expect report("old").body
      == `{"branch":"old","missing":[`
        + `{"patch":"b","subject":"About b","urgent":false,"copies":["b1"],"undone_by":[],"reasons":[`
        + `{"patch":"b","fixes":"a","in_effect_through":"a2",`
        + `"text":"b fixes a, which this branch has as a2."}]},`
        + `{"patch":"c","subject":"About c","urgent":false,"copies":[],"undone_by":[],"reasons":[`
        + `{"patch":"c","fixes":"b1","follows":"b",`
        + `"text":"c fixes b1, which is on this list as b."}]}],"withdrawn":[]}`

    _ = apply(ann, "old", "b1")
    expect missing_from("old") == "c"
    _ = apply(ann, "old", "c")
    expect missing_from("old") == ""
    expect report("typo").status() == 404
  })
}

test "a repair appears once as its original, with one reason for each bug that the branch has" {
  with_branches("a, x, y, a1 copies a, b1 fixes a1, b2 fixes a, b fixes x, b fixes y", ann => {
    record(ann, "b1 copies b, b2 copies b1")
    _ = apply(ann, "old", "a x")
    expect missing_from("old") == "b" and report("old").json_at("missing.0.copies") == `["b1","b2"]`
    expect column(report("old"), "missing.0.reasons", "text")
      == "b1 fixes a1, which this branch has as a. b fixes x, which this branch has."
  })
}

test "each reversal of a cause turns its flag off or on" {
  with_branches("a, b fixes a, a1 copies a, r undoes a, rr undoes r, rrr undoes rr", ann => {
    for (patch, expected) in [("a1", "b"), ("r", ""), ("rr", "b"), ("rrr", ""), ("a", "b")] {
      _ = apply(ann, "old", patch)
      expect missing_from("old") == expected
    }
  })
}

test "an undone repair is missing again, and a reversal elsewhere is only a warning" {
  with_branches("a, b fixes a, r undoes b, rr undoes r", ann => {
    _ = apply(ann, "old", "a b r")
    _ = apply(ann, "new", "a")
    expect missing_from("old") == "b" and report("old").text_at("missing.0.undone_here_by") == "r"
    expect missing_from("new") == "b" and report("new").json_at("missing.0.undone_by") == `["r"]`
    expect not report("new").contains("undone_here_by")

    _ = apply(ann, "old", "rr")
    expect missing_from("old") == ""
  })
}

test "a reversal is a repair only once it's recorded as a fix" {
  with_branches("a, r1, r undoes a, r1 copies r, f fixes r1", ann => {
    _ = apply(ann, "old", "a")
    expect missing_from("old") == ""
    record(ann, "r1 fixes a")
    expect missing_from("old") == "r f"
    expect ann.delete(link_path("r1 fixes a")).status() == 204
    expect missing_from("old") == ""
  })
}

// ## Across branches

test "the list of branches says how many repairs each lacks" {
  with_branches("a, b fixes a, c fixes b", ann => {
    _ = apply(ann, "old", "a")
    expect ann.get("/branches").json_at("items")
      == `[{"name":"new","keeper":2,"missing_count":0},{"name":"old","keeper":2,"missing_count":2}]`
    next = ann.get("/branches?limit=1").text_at("next")
    expect column(ann.get("/branches?after={next}"), "items", "name") == "old"
  })
}

test "a patch affects the branches that lack any part of its chain of repairs" {
  with_branches("a, a1 copies a, r undoes a1, b fixes a, c fixes b, x, y fixes x", ann => {
    _ = apply(ann, "old", "a1 x")
    _ = apply(ann, "new", "a b")
    reply = ann.get("/patches/a1/affected")
    expect column(reply, "branches", "branch") == "new old"
    expect column(reply, "branches.0.missing", "patch") == "c"
    expect column(reply, "branches.1.missing", "patch") == "b c"
    expect ["b", "c", "x", "r"].map(affected_by) == ["new", "", "old", ""]

    _ = apply(ann, "old", "r")
    _ = apply(ann, "new", "c")
    expect affected_by("a") == "" and ann.get("/patches/typo/affected").status() == 404
  })
}

// ## Fixes for a patch that the list undoes

test "a fix comes before the reversal of the patch that it fixes" {
  with_branches("x, r undoes x, r fixes x, f fixes x, g fixes f", ann => {
    _ = apply(ann, "old", "x")
    expect missing_from("old") == "f r g"
    expect column(ann.get("/patches/x/affected"), "branches.0.missing", "patch") == "f r g"
    _ = apply(ann, "old", "f r g")
    _ = apply(ann, "new", "x r")
    expect missing_from("old") == "" and missing_from("new") == ""
  })
}

test "a fix moves ahead of the reversal of a copy, and takes along the repairs that it fixes" {
  with_branches("a, y, y1 copies y, s undoes y1, s fixes y1, e fixes a, h fixes y", ann => {
    record(ann, "h fixes e")
    _ = apply(ann, "old", "a y")
    expect missing_from("old") == "e h s"
  })
}

test "a fix for a reversal comes before the patch is restored" {
  with_branches("p, pr undoes p, prr undoes pr, prr fixes pr, pf fixes pr", ann => {
    _ = apply(ann, "old", "p pr")
    expect missing_from("old") == "pf p" and report("old").json_at("missing.1.copies") == `["prr"]`
  })
}

test "a fix for both a patch and its reversal comes after the reversal" {
  with_branches("q, qr undoes q, qr fixes q, qf fixes q, qf fixes qr", ann => {
    _ = apply(ann, "old", "q")
    expect missing_from("old") == "qr qf"
  })
}

// ## Corrected records

test "every report follows a history as it was corrected, and not as it was sent" {
  with_branches("a, b fixes a, r undoes a", ann => {
    reversal = apply(ann, "old", "r").int_at("entries.0")
    expect apply(ann, "old", "a", before: reversal).status() == 201
    expect missing_from("old") == "" and missing_count("old") == 0 and affected_by("a") == ""
    expect ann.delete("/branches/old/applied/{reversal}").status() == 204
    expect missing_from("old") == "b" and missing_count("old") == 1 and affected_by("a") == "old"
  })
}
