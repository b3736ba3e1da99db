// The small values that agents type, and how each is read.
import ./refusal { refusal }

const max_code_size = 40
const max_name_size = 120
const code_bytes = ascii_set_where(c => c is 'A'..='Z' | '0'..='9' | '-' | '.' | '/' | '_')

// Identifies a parcel or a deed. It's kept in capitals, so that it can be typed in either case.
pub type Code = Text where 1 <= it.size <= max_code_size

pub fn read_code(word: Str) -> Code {
  upper = word.upper_ascii()
  if upper.bytes.all(byte => code_bytes.has(byte)) and Code.of(upper) is some(code) { return code }
  fail refusal("an id is up to {max_code_size} letters, digits and the marks - . / _")
}

expect read_code("t12n-r3w/14") == "T12N-R3W/14"
expect read_code(each("", "a>b", "é", "x".repeat(41))) fails _

pub type Name = Text where 1 <= it.size <= max_name_size
