// How an agent would read a name. Pasted text may hold characters that can't be seen.
import unicode

const question_marks = "?¿؟⸮⁇⁈⁉❓❔︖﹖？"

// Whether this stands for owners who haven't been found, and not for anyone in particular.
pub fn is_placeholder(name: Str) -> Bool { name.starts_with("?") or not names_someone(name) }

// Whether it has a letter or a digit that can be seen, before any question mark.
fn names_someone(name: Str) -> Bool {
  for char in name.chars {
    if unicode.is_default_ignorable(char) { continue }
    if unicode.is_letter(char) or unicode.is_digit(char) { return true }
    if question_marks.char_list().has(char) { return false }
  }

  false
}
