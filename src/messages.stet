// Reads a commit's message.

const max_subject_size = 1000

// The first line, unless that's blank.
pub fn subject_of(message: Str) -> Text? {
  line = message.cut('\n').0.trim_suffix("\r")
  if line.is_blank() { return none }

  var subject: Text = "", count = 0
  for char in line.chars {
    if count == max_subject_size { break }
    subject.push_char(char)
    count += 1
  }

  subject
}
