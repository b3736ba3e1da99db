// How an agent would read a name. Pasted text may hold characters that can't be seen.
import unicode

// Whether this stands for owners who haven't been found, and not for anyone in particular.
pub fn is_placeholder(name: Str) -> Bool {
  claim if name.starts_with("?") { result }

  has_question_mark(name) or is_blank(name) or has_telling_word(name)
}

fn has_question_mark(name: Str) -> Bool { name.chars.any(char => is_question_mark(char)) }

fn is_question_mark(char: Char) -> Bool {
  match char {
    '?' | '¿' | '⸮' | '⁇' | '⁈' | '⁉' | '❓' | '❔' | '︖' | '﹖' | '？' | '⍰' | '\u{1fbc4}' => true
    '‽' | '⸘' | '\u{1f679}'..='\u{1f67b}' => true

    // Those of other scripts.
    '\u{37e}' | '\u{55e}' | '\u{61f}' | '\u{1367}' | '\u{1945}' | '\u{2cfa}' | '\u{2cfb}' => true
    '\u{2e54}' | '\u{a60f}' | '\u{a6f7}' | '\u{11143}' | '\u{1e95f}' => true
    else => false
  }
}

// Whether it has no letter or digit that can be seen.
fn is_blank(name: Str) -> Bool {
  not name.chars.any(char => is_in_word(char) and not unicode.is_default_ignorable(char))
}

fn is_in_word(char: Char) -> Bool { unicode.is_letter(char) or unicode.is_digit(char) }

// Whether it has a word that records use for owners whom they don't name.
fn has_telling_word(name: Str) -> Bool {
  key = reading_key(name)
  var previous: Str = ""
  for word in unicode.split_where(key, char => not is_in_word(char)) {
    match word {
      "" => continue
      "unknown" | "heirs" => return true
      "estate" if previous != "real" => return true
      "al" | "ux" if previous == "et" => return true
      else => previous = word
    }
  }

  false
}

// Two names have the same key if they differ only in case, in spacing, in characters that can't be
// seen, or in the style of a letter, a quotation mark or a hyphen. A full stop counts as a space.
pub fn reading_key(name: Str) -> Text {
  // NFKD turns other styles of a character into the plain one, and parts each letter from its
  // accents. It would split these two marks as well.
  decomposed = unicode.nfkd(name.replace("\u{b4}", "'").replace("\u{2033}", "'"))

  var plain = "", is_on_i = false
  for char in decomposed.chars {
    if unicode.is_default_ignorable(char) { continue }

    // Turkish pairs i with İ and ı with I, so a dot above an i doesn't count.
    if is_on_i and char == '\u{307}' { continue }
    is_on_i = char is 'i' | 'I' | 'ı' or (is_on_i and unicode.category(char) is :nonspacing_mark)
    plain.push_char(plain_character(char))
  }

  unicode.name_key(unicode.words(plain).join(" "))
}

fn plain_character(char: Char) -> Char {
  match char {
    'a'..='z' | 'A'..='Z' | '0'..='9' => char  // This only saves time.
    'ı' => 'i'
    '.' => ' '
    else => plain_marks.get(char) else char
  }
}

const plain_marks = Map.of_pairs(
  marks_like('\'', "Quotation_Mark", "`\u{2bb}\u{2bc}\u{2032}")
    + marks_like('-', "Dash", "\u{2043}")
)

// Pairs `plain` with each character that Unicode gives this property, and with each of `others`.
fn marks_like(plain: Char, property: Str, others: Str) -> List<(Char, Char)> {
  var marks = others.char_list()
  for range in (unicode.property_ranges(property) else panic("Unicode has it")).chunks(2) {
    for code in range[0]..=range[1] { marks.push(Char.of(u32(code)) else panic("it's assigned")) }
  }

  marks.map(mark => (mark, plain))
}
