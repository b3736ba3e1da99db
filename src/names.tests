// These try every character, so they don't depend on anyone having thought of a spelling.

// Unicode 17's Quotation_Mark, and on the last line the other marks that are used as one.
const quotation_marks = "\"'«»‘’‚‛“”„\u{201f}‹›⹂「」『』\u{301d}\u{301e}\u{301f}"
  + "\u{fe41}\u{fe42}\u{fe43}\u{fe44}\u{ff02}\u{ff07}\u{ff62}\u{ff63}"
  + "`\u{b4}\u{2bb}\u{2bc}\u{2032}\u{2033}"

// Unicode 17's Dash, and last the hyphen bullet.
const dashes = "-\u{58a}\u{5be}\u{1400}\u{1806}\u{2010}\u{2011}\u{2012}\u{2013}\u{2014}\u{2015}"
  + "\u{2053}\u{207b}\u{208b}\u{2212}\u{2e17}\u{2e1a}\u{2e3a}\u{2e3b}\u{2e40}\u{2e5d}\u{301c}"
  + "\u{3030}\u{30a0}\u{fe31}\u{fe32}\u{fe58}\u{fe63}\u{ff0d}\u{10d6e}\u{10ead}\u{2043}"

fn every_character() -> List<Text> {
  var all = List<Text>()
  for code in 0..0x110000 {
    char = Char.of(u32(code)) else continue
    if unicode.category(char) is not :unassigned | :private_use { all.push("{char}") }
  }

  all
}

fn reads_alike(one: Str, other: Str) -> Bool {
  reading_key("Al{one}Ray") == reading_key("Al{other}Ray")
}

test "the quotation marks are one mark, the dashes another, and the i's one letter, with no others" {
  kind = each(quotation_marks, dashes, "iIıİ").char_list().map(char => "{char}")
  misread = every_character().filter(char => {
    // NFKC takes away a character's style, such as its width.
    reads_alike(char, kind[0]) != (kind.has(char) or kind.has(unicode.nfkc(char)))
  })

  expect misread == []
}

test "no character reads differently in another case, in Turkish or in any other language" {
  misread = every_character().filter(char => {
    parts = unicode.nfd(char)
    cases = [
      unicode.upper(char),
      unicode.lower(char),
      unicode.upper(parts.replace("i", "İ")),
      unicode.lower(parts.replace("I", "ı")),
    ]

    cases.any(other => other != char and other != parts and not reads_alike(char, other))
  })

  expect misread == []
}

test "every kind of i takes an accent alike, and other letters keep their dots" {
  i = each("I", "ı", "İ", "I\u{307}", "i\u{307}")
  (accent, accented) = each(("", "i"), ("\u{301}", "í"), ("\u{302}", "î"), ("\u{323}", "ị"))
  expect reads_alike("{i}{accent}", accented)
  expect reads_alike("{i}{accent}", "i") == accent.is_empty()
  expect not reads_alike("{i}ż", "{i}z")
}
