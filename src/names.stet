// The kinds of text that clients choose.

const code_letters = ascii_set_where(c => c is 'a'..='z' | 'A'..='Z' | '0'..='9' | '-' | '_' | '.')

// Names a person, a course, an outcome, a group or an assessment, and is safe in a path.
pub type Code = Text
  where is_code(it), "must be 1 to 32 letters, digits, '-', '_' or '.', and not begin with '.'"

pub type Title = Text
  where not it.is_blank() and it.size <= 500, "must have 1 to 500 bytes, and not be blank"

fn is_code(text: Str) -> Bool {
  1 <= text.size <= 32 and not text.starts_with(".") and text.bytes.all(c => code_letters.has(c))
}

expect is_code("BIO-101") and is_code("lo1.2") and is_code("x".repeat(32))
expect not is_code(each("", "..", "a b", "a/b", "é", "x".repeat(33)))
