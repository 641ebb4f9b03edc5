// Reads a commit's message.
import sql { Row }
import unicode
import ./links { Kind }

const max_subject_size = 1000

// The first line, unless that's blank.
pub fn subject_of(message: Str) -> Text? {
  line = message.cut('\n').0.trim_suffix("\r")
  if line.is_blank() { return none }

  var subject: Text = "", count = 0
  for char in line.chars {
    if count == max_subject_size { break }
    subject.push_char(char)
    count += 1
  }

  subject
}

// It says that its commit fixes, copies or undoes the patch whose id begins with `hash`.
pub data Tag is Row { kind: Kind, hash: Text }

// The words on either side of a hash, in lower case.
table Form      | kind: Kind | before: Str                   | after: Str {
  upstream      | :copies    | "commit "                     | " upstream"
  bracketed     | :copies    | "[ upstream commit "          | " ]"
  cherry_picked | :copies    | "(cherry picked from commit " | ")"
  reverts       | :undoes    | "this reverts commit "        | ""
  fixes         | :fixes     | "fixes: "                     | ""
}

// In the order that they're to be read.
pub fn tags_in(message: Str) -> List<Tag> {
  body = message.cut('\n').1 else return []
  var found = List<Tag>(), is_below_revert = false
  for line in body.split('\n') {
    if is_below_revert and ends_paragraph(line) { is_below_revert = false }
    tag = tag_on(line, is_below_revert) else continue
    if tag.kind == :undoes { is_below_revert = true }
    found.push(tag)
  }

  [Kind.copies, :undoes, :fixes].flat_map(kind => found.filter(tag => tag.kind == kind))
}

const spaces_and_tabs = ascii_set(" \t")

// `is_blank` would also take other kinds of space.
fn ends_paragraph(line: Str) -> Bool {
  line.trim_suffix("\r").trim_chars(spaces_and_tabs).is_empty()
}

const hex_digits = ascii_set("0123456789abcdefABCDEF")

fn tag_on(line: Str, is_below_revert: Bool) -> Tag? {
  // Each hash is looked up by its size and its digits, so no other would ever be linked.
  claim if result is some(tag) {
    7 <= tag.hash.size <= 40 and every digit in tag.hash.bytes { digit is '0'..='9' | 'a'..='f' }
  }

  for form in Form.all {
    // Stable trees write "This reverts commit X which is", and then "commit Y upstream". There, Y
    // is what X copies, and not what the revert does.
    if is_below_revert and form == :upstream { continue }

    start = skip_words(line, 0, form.before) else continue
    end = line.skip(start, hex_digits)
    if 7 <= end - start <= 40
        and not is_in_word(line, end)
        and skip_words(line, end, form.after) is not none {
      return Tag { kind: form.kind, hash: line[start..end].lower_ascii() }
    }
  }

  none
}

// Returns where `words` end, if the line has them at `start`. Case is ignored, and several spaces
// count as one.
fn skip_words(line: Str, start: Size, words: Str) -> Size? {
  var at = start
  for wanted in words.bytes {
    if (try line.get(at)).lower_ascii() != wanted { return none }
    at = if wanted == ' ' { line.skip(at, " ") } else { at + 1 }
  }

  at
}

fn is_in_word(line: Str, at: Size) -> Bool {
  line.bytes.decode_char(at) is some((char, _))
    and (unicode.is_letter(char) or unicode.is_digit(char))
}
