// How an agent would read a name. Pasted text may hold characters that can't be seen.
import unicode

const question_marks = "?¿؟⸮⁇⁈⁉❓❔︖﹖？"

// Whether this stands for owners who haven't been found, and not for anyone in particular.
pub fn is_placeholder(name: Str) -> Bool { name.starts_with("?") or not names_someone(name) }

// Whether it has a letter or a digit that can be seen, before any question mark.
fn names_someone(name: Str) -> Bool {
  for char in name.chars {
    if unicode.is_default_ignorable(char) { continue }
    if unicode.is_letter(char) or unicode.is_digit(char) { return true }
    if question_marks.char_list().has(char) { return false }
  }

  false
}

// Two names have the same key if they differ only in case, in spacing, in characters that can't be
// seen, or in the style of a letter, a quotation mark or a hyphen.
pub fn reading_key(name: Str) -> Text {
  var plain = ""
  for char in name.chars {
    if not unicode.is_default_ignorable(char) { plain.push_char(plain_mark(char)) }
  }

  unicode.name_key(unicode.words(unicode.nfkc(plain)).join(" "))
}

// Undoes what a word processor does to punctuation.
fn plain_mark(char: Char) -> Char {
  match char {
    '\u{2018}' | '\u{2019}' | '\u{2bc}' | '\u{b4}' | '`' => '\''
    '\u{201c}' | '\u{201d}' => '"'
    '\u{2010}'..='\u{2015}' | '\u{2212}' => '-'
    else => char
  }
}
