// Refusing a request with a 400 that names the field at fault.
import error
import ./names { Code }

pub fn bad_field(field: Str, take why: error.Sentence) -> error.Error {
  error.with_field(error.bad_request(why), field)
}

pub fn check_distinct(field: Str, codes: [Code]) {
  var seen = Set<Code>()
  for at, code in codes {
    if seen.has(code) { fail bad_field("{field}[{at}]", "repeats an earlier code") }
    seen.add(code)
  }
}
