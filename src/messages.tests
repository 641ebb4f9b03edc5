test "a subject is the first line, cut to 1,000 characters" {
  expect subject_of(each("net: a", "net: a\n", "net: a\r\n\r\nb", "net: a\nb")) == "net: a"
  expect subject_of("é".repeat(each(1000, 1001))) == "é".repeat(1000)
  expect subject_of(each("", "\nb", " \t\r\nb")) is none
}
