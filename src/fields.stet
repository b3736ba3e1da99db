// The small values that agents type, and how each is read.
import time
import unicode
import ./refusal { refusal }

const max_code_size = 40
const max_name_size = 120
const max_note_size = 400
const max_feet = 100_000_000
pub const max_cents = 100_000_000_000_000  // a trillion dollars
const code_bytes = ascii_set_where(c => c is 'A'..='Z' | '0'..='9' | '-' | '.' | '/' | '_')

// Identifies a parcel, a deed or a route. It's kept in capitals, so that it can be typed in either
// case.
pub type Code = Text where 1 <= it.size <= max_code_size

pub fn read_code(word: Str) -> Code {
  upper = word.upper_ascii()
  if upper.bytes.all(byte => code_bytes.has(byte)) and Code.of(upper) is some(code) { return code }
  fail refusal("an id is up to {max_code_size} letters, digits and the marks - . / _")
}

expect read_code("t12n-r3w/14") == "T12N-R3W/14"
expect read_code(each("", "a>b", "é", "x".repeat(41))) fails _

// A person or a company. A name that begins with "?" stands for owners who haven't been found.
pub type Name = Text where 1 <= it.size <= max_name_size

// Commas are refused, since "Lee, Ann" could be one person or two.
pub fn read_name(text: Str) -> Name {
  trimmed = unicode.trim(text)
  if trimmed.has(',') or trimmed.has(';') {
    fail refusal("a name can't have a comma or a semicolon (put ; between grantees)")
  }

  Name.of(trimmed) else fail refusal("a name takes from 1 to {max_name_size} bytes")
}

expect read_name(" Ann O'Lee ") == "Ann O'Lee"
expect read_name(each("", "\u{a0}", "Lee, Ann", "Ann; Bo", "x".repeat(121))) fails _

pub type Dollars = Decimal(2)
pub type Cents = Int where 0 <= it <= max_cents

pub fn read_amount(word: Str) -> Cents {
  if Dollars.read(word) is some(amount) and 0 < amount.units <= max_cents { return amount.units }
  fail refusal("an amount is like 1250.50, from 0.01 to {Dollars.units(max_cents)}")
}

expect read_amount("1250.5") == 125_050 and read_amount("7") == 700
expect read_amount(each("0", "-1", "1.005", "1,000", "$5", "1000000000000.01")) fails _

pub fn write_amount(cents: Int) -> Text { "${Dollars.units(cents).text().with_commas()}" }

// The most that can be overpaid on one parcel.
expect write_amount(20_000 * max_cents) == "$20,000,000,000,000,000.00"

pub type Feet = Int where 0 <= it <= max_feet

pub fn read_feet(word: Str) -> Feet {
  if word.to_int() is some(number) and Feet.of(number) is some(feet) { return feet }
  fail refusal("a distance is a whole number of feet, up to {max_feet}")
}

expect read_feet(each("-1", "1.5", "100000001")) fails _

// The number of a dispute or an offer.
pub fn read_number(word: Str) -> Int { word.to_int() else fail refusal("{word} isn't a number") }

// Free text: a description, the reason for a dispute, or how to reach someone.
pub fn read_note(text: Str) -> Text {
  if text.size > max_note_size { fail refusal("a note takes at most {max_note_size} bytes") }
  text
}

expect read_note("x".repeat(400)).size == 400
expect read_note("x".repeat(401)) fails _

// Agents record what has already happened. They may be in any time zone, so a date is in the future
// only until it has begun somewhere, which is at most 14 hours before it does in UTC.
pub fn read_past_date(word: Str, now: Moment) -> time.Date {
  date = time.Date.parse(word) else fail refusal("{word} isn't a date like 1987-06-30")
  if date > time.date(now + 14h) { fail refusal("{date} is in the future") }
  date
}

expect read_past_date("1970-01-02", Moment.epoch() + 10h).day == 2
expect read_past_date(each("1970-01-02", "9999-12-31", "1969-02-29"), Moment.epoch() + 9h) fails _
