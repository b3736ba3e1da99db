// How an agent would read a name. Pasted text may hold characters that can't be seen.
import unicode

// Whether this stands for owners who haven't been found, and not for anyone in particular.
pub fn is_placeholder(name: Str) -> Bool {
  name.starts_with("?") or has_question_mark(name) or is_blank(name) or has_telling_word(name)
}

fn has_question_mark(name: Str) -> Bool { name.chars.any(char => is_question_mark(char)) }

fn is_question_mark(char: Char) -> Bool {
  match char {
    '?' | '¿' | '⸮' | '⁇' | '⁈' | '⁉' | '❓' | '❔' | '︖' | '﹖' | '？' | '⍰' | '\u{1fbc4}' => true
    '‽' | '⸘' | '\u{1f679}'..='\u{1f67b}' => true

    // Those of other scripts.
    '\u{37e}' | '\u{55e}' | '\u{61f}' | '\u{1367}' | '\u{1945}' | '\u{2cfa}' | '\u{2cfb}' => true
    '\u{2e54}' | '\u{a60f}' | '\u{a6f7}' | '\u{11143}' | '\u{1e95f}' => true
    else => false
  }
}

// Whether it has no letter or digit that can be seen.
fn is_blank(name: Str) -> Bool {
  not name.chars.any(char => is_in_word(char) and not unicode.is_default_ignorable(char))
}

fn is_in_word(char: Char) -> Bool { unicode.is_letter(char) or unicode.is_digit(char) }

// Whether it has a word that records use for owners whom they don't name.
fn has_telling_word(name: Str) -> Bool {
  key = reading_key(name)
  var previous: Str = ""
  for word in unicode.split_where(key, char => not is_in_word(char)) {
    match word {
      "" => continue
      "unknown" | "heirs" => return true
      "estate" if previous != "real" => return true
      "al" | "ux" if previous == "et" => return true
      else => previous = word
    }
  }

  false
}

// Two names have the same key if they differ only in case, in spacing, in characters that can't be
// seen, or in the style of a letter, a quotation mark or a hyphen. A full stop counts as a space.
pub fn reading_key(name: Str) -> Text {
  var plain = ""
  for char in name.chars {
    if not unicode.is_default_ignorable(char) { plain.push_char(plain_mark(char)) }
  }

  // NFKC comes first, since it turns other styles of full stop into the plain one.
  unicode.name_key(unicode.words(unicode.nfkc(plain).replace(".", " ")).join(" "))
}

// Undoes what a word processor does to punctuation.
fn plain_mark(char: Char) -> Char {
  match char {
    '\u{2018}' | '\u{2019}' | '\u{2bc}' | '\u{b4}' | '`' => '\''
    '\u{201c}' | '\u{201d}' => '"'
    '\u{2010}'..='\u{2015}' | '\u{2212}' => '-'
    else => char
  }
}
