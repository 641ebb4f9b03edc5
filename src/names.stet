// The names that callers choose. Each can go in a URL's path as it is.

type Name = Text
  where is_name(it), "must be 1 to 100 letters, digits or .-_+, and start with a letter or digit"

// A commit's hash, or any other name that contributors agree on.
pub type PatchId = Name
pub type BranchName = Name

fn is_name(text: Str) -> Bool {
  first = text.get(0) else return false
  text.size <= 100
    and (first.is_letter() or first.is_digit())
    and text.bytes.all(byte => byte.is_letter() or byte.is_digit() or ".-_+".has(byte))
}

expect is_name("1da177e4c3f4") and is_name("linux-6.1.y") and is_name("a".repeat(100))
expect not is_name(each("", "..", "-a", "a b", "a/b", "é", "a".repeat(101)))

pub type CommitId = Text where is_commit_id(it), "must be 40 lower-case hex digits"

pub fn is_commit_id(text: Str) -> Bool {
  text.size == 40 and text.bytes.all(byte => byte is '0'..='9' | 'a'..='f')
}

expect is_commit_id("09af".repeat(10))
expect not is_commit_id(each("a".repeat(39), "a".repeat(41), "A".repeat(40), "g".repeat(40)))
