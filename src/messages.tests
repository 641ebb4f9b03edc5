test "a subject is the first line, cut to 1,000 characters" {
  expect subject_of(each("net: a", "net: a\n", "net: a\r\n\r\nb", "net: a\nb")) == "net: a"
  expect subject_of("é".repeat(each(1000, 1001))) == "é".repeat(1000)
  expect subject_of(each("", "\nb", " \t\r\nb")) is none
}

// Such as "fixes abcdef0, fixes 1234567".
fn read(lines: [Str]) -> Text {
  tags_in("Subject\n\n{lines.join("\n")}").map(tag => "{tag.kind.name} {tag.hash}").join(", ")
}

test "each form of tag is read, whatever its case and its spaces, and whatever follows it" {
  (before, after, kind) = each(
    ("commit ", " upstream", "copies"),
    ("[ Upstream commit ", " ]", "copies"),
    ("(cherry picked from commit ", ")", "copies"),
    ("This reverts commit ", "", "undoes"),
    ("Fixes: ", "", "fixes"),
  )

  hash = each("abcdef0", "09af".repeat(10))
  line = "{before}{hash}{after}{each("", ".", "\r", ` ("net: a")`, "_", "…")}"
  for spelling in [line, line.upper_ascii(), line.replace(" ", "   ")] {
    expect read([spelling]) == "{kind} {hash}"
  }

  for spoiled in [
    " {line}",
    "\t{line}",
    "see {line}",
    line.replace(" ", "\t"),
    line.replace(" ", ""),
    line.replace(hash, hash[..6]),
    line.replace(hash, "a".repeat(41)),
    line.replace(hash, "{hash}z"),
    line.replace(hash, "{hash}é"),
  ] {
    expect read([spoiled]) == ""
  }

  expect tags_in(line) == [] and tags_in("\n{line}").size == 1
}

test "a copy's tag needs the words after its hash" {
  expect read([
    "commit abcdef0",
    "[ Upstream commit abcdef0]",
    "(cherry picked from commit abcdef0",
  ]) == ""
}

test "tags are read by kind, and then from the top" {
  expect read([
    "Fixes: 2222222",
    "This reverts commit 3333333",
    "(cherry picked from commit 5555555)",
    "Fixes: 1111111",
    "",
    "commit 4444444 upstream",
  ]) == "copies 5555555, copies 4444444, undoes 3333333, fixes 2222222, fixes 1111111"
}

const revert_line: Str = "This reverts commit 1111111 which is"
const upstream_line: Str = "commit aaaaaaa upstream."

test "below a revert, only a blank line makes `commit HASH upstream` a tag again" {
  ending = each("", "\r")
  for blank in ["", " ", "\t", " \t "] {
    expect read([revert_line, upstream_line, "{blank}{ending}", "commit bbbbbbb upstream"])
      == "copies bbbbbbb, undoes 1111111"
  }

  for line in ["x", " x ", "\u{a0}", "\u{200b}", "\u{c}", "\r ", "\r\r", upstream_line] {
    expect read([revert_line, "{line}{ending}", upstream_line]) == "undoes 1111111"
  }
}

test "the other forms are read below a revert, and don't end its paragraph" {
  (line, expected) = each(
    ("[ Upstream commit 2222222 ]", "copies 2222222, undoes 1111111"),
    ("(cherry picked from commit 2222222)", "copies 2222222, undoes 1111111"),
    ("This reverts commit 2222222", "undoes 1111111, undoes 2222222"),
    ("Fixes: 2222222", "undoes 1111111, fixes 2222222"),
  )

  expect read([revert_line, line, upstream_line]) == expected
}

test "each revert's tag hides the lines below it, and nothing else does" {
  expect read([revert_line, "", "THIS  reverts commit 2222222", upstream_line])
    == "undoes 1111111, undoes 2222222"
  expect read([upstream_line, revert_line, upstream_line]) == "copies aaaaaaa, undoes 1111111"
  expect read(["Fixes: 1111111", upstream_line]) == "copies aaaaaaa, fixes 1111111"
  expect read([each(" {revert_line}", "This reverts commit 111111"), upstream_line])
    == "copies aaaaaaa"
  expect tags_in("{revert_line}\n{upstream_line}") == [Tag { kind: :copies, hash: "aaaaaaa" }]
}

test "any text can be a message" (text: Text) {
  expect tags_in("{text}\nFixes: {text}\nFixes: 1234567").last()
    == Tag { kind: :fixes, hash: "1234567" }
  expect subject_of(text) is none or text.starts_with(subject_of(text) else "")
}
