import ./desk { Desk }
import ./fields { Code, Name }
import ./fraction { Fraction }
import ./helpers { date, sample_policy }
import ./parcel { Parcel }
import ./refusal { Refusal }
import ./state { State, empty_state, file_unchecked }
import ./title { Deed }
import ./verdict { Verdict, assess }
import ./views { Reply }

// The verdict on a parcel that has this one owner, and no offer. The name needn't be one that an
// agent could type today.
fn State.verdict_with_owner(self, name: Name) -> Verdict {
  var parcel = Parcel { description: "" }
  parcel.title.record(Deed {
    id: "ROOT",
    date: date("1900-01-01"),
    portion: :of_share(Fraction.one()),
    grantor: title.untraced,
    grantees: [name],
  })

  assess(self, parcel, sample_policy()).verdict()
}

// The name that a parcel's root deed was recorded under.
fn State.first_owner(self, id: Code) -> Name { @parcel(id).title.deeds[0].grantees[0] }

fn pick(choices: [Text], number: u8) -> Text { choices[Int(number) % choices.size] }

// ## Unknown owners

test "a name on file with an invisible character before its ? leaves ownership unresolved" {
  var state = empty_state()
  file_unchecked(edit state, "\u{200b}?heirs")
  expect state.verdict_with_owner("\u{200b}?heirs") is :unresolved
}

test "an estate that's on file as a person leaves ownership unresolved until it's conveyed on" {
  var desk = Desk()
  file_unchecked(edit desk.state, "Estate of Cy Lee")
  desk.prepare([
    "root 1950-01-01 Ann Lee",
    "convey D1 1960-01-01 1/5 of parcel from Ann Lee to Bo Lee; Cy Lee",
    "offer 2025-01-01 10000",
    "sign 1 2025-01-05 Ann Lee",
    "died 1999-01-01 Cy Lee",
    "convey D2 2000-01-01 all from Cy Lee to Estate of Cy Lee",
    "route MAIN 100",
    "cross MAIN 0 100 A",
  ])

  status = desk.run("status")
  expect status.headline == "ownership unresolved"
  expect status.details[0] == "unresolved: find the owners behind Estate of Cy Lee"
  expect desk.run("report MAIN").details == [
    "stretches:",
    "  0-100 ft: A, ownership unresolved",
    "title work:",
    "  A: find the owners behind Estate of Cy Lee",
    "people to contact:",
    "  Bo Lee (no contact details):",
    "    A: 1/10, $1,000.00, hasn't answered",
  ]
  expect desk.run("sign 1 2025-01-06 Estate of Cy Lee") fails Refusal {
    reason: "Estate of Cy Lee isn't a known person",
  }

  desk.prepare(["convey D3 2001-01-01 all from Estate of Cy Lee to Di Lee"])
  expect desk.run("status").headline == "cleared"
}

const fillers: List<Text> = [
  " ",
  "\u{a0}",
  "\u{200b}",
  "\u{feff}",
  "\u{3164}",
  "(",
  "-",
  "\u{201c}",
]

// Every visible character that Unicode names as a question mark or an interrobang.
const question_marks = "?¿\u{37e}\u{55e}\u{61f}\u{1367}\u{1945}‽⁇⁈⁉⍰❓❔\u{2cfa}\u{2cfb}⸘⸮\u{2e54}"
  + "\u{a60f}\u{a6f7}︖﹖？\u{11143}\u{1e95f}\u{1f679}\u{1f67a}\u{1f67b}\u{1fbc4}"

const initials: List<Text> = ["A", "z", "7", "É", "李", "ع"]

type Padding = List<u8> where it.size <= 4

test "however a name came to be on file, it's a known owner only with a letter or digit, and no ?" (
  before: Padding,
  after: Padding,
  mark: u8,
  initial: u8,
) {
  start = before.map(number => pick(fillers, number)).join("")
  end = after.map(number => pick(fillers, number)).join("")
  question = pick(question_marks.char_list().map(char => "{char}"), mark)
  letter = pick(initials, initial)
  for (name, verdict) in [
    ("{start}{letter}{end}", Verdict.no_offer),
    ("{start}{letter}{end}{question}", :unresolved),
    ("{letter}{start}{question}{end}{letter}", :unresolved),
    ("{start}{question}{end}{letter}", :unresolved),
    ("{start}.{end}", :unresolved),
  ] {
    var state = empty_state()
    file_unchecked(edit state, name)
    expect (name, state.verdict_with_owner(name)) == (name, verdict)
  }
}

test "every kind of question mark leaves ownership unresolved" {
  for mark in question_marks.chars {
    var state = empty_state()
    file_unchecked(edit state, "Di{mark} Lee")
    expect (mark, state.verdict_with_owner("Di{mark} Lee")) == (mark, :unresolved)
  }
}

// The words that matter, and others that begin or end as they do.
const vocabulary: List<Text> = [
  "unknown", "heirs", "estate", "real estate", "real", "et al", "et ux", "et", "al", "ux",
  "lee", "unknowns", "theirs", "heirs2", "estates", "éestate", "surreal", "janet", "alan", "etal",
]

const gaps: List<Text> = [
  " ",
  "\u{a0}",
  " \u{200b}",
  ".",
  ". ",
  "-",
  "/",
  "_",
  " (",
  "\u{2bc}",
  " & ",
]

data Wording { phrase: u8, style: u8, gap: u8 }
type Wordings = List<Wording> where 1 <= it.size <= 4

// As it might be typed or pasted, with what follows it.
fn Wording.text(self) -> Text {
  pick(vocabulary, @phrase)
    .words()
    .map(word => {
      styles: List<Text> = [
        word,
        unicode.upper(word),
        word.replace("e", "e\u{ad}"),
        word.replace("s", "\u{200d}S"),
        word.replace("a", "\u{ff41}"),
        unicode.upper(word.replace("i", "İ")),
      ]

      "{pick(styles, @style)}{pick(gaps, @gap)}"
    })
    .join("")
}

test "a name stands for unknown owners just if it has one of the words, however it's written" (
  wordings: Wordings,
) {
  name = Name.of(wordings.map(wording => wording.text()).join("")) else panic("it's short enough")
  plain =
    wordings.map(wording => "<{pick(vocabulary, wording.phrase)}>").join("").replace(" ", "><")
  is_unknown = ["<unknown>", "<heirs>", "<estate>", "<et><al>", "<et><ux>"].any(
    words => plain.replace("<real><estate>", "<land>").contains(words)
  )

  var state = empty_state()
  is_refused = {
    state.add_person(name)
    false
  } catch _ {
    true
  }

  expect (name, is_refused) == (name, is_unknown)

  file_unchecked(edit state, name)
  expect (name, state.verdict_with_owner(name) is :unresolved) == (name, is_unknown)
}

// ## Spellings of one name

const spaces: List<Text> = [
  " ",
  "\u{a0}",
  "\u{2009}",
  "\u{202f}",
  "\u{3000}",
  " \u{a0}",
  " \u{200b} ",
  ".",
  ". ",
  " . ",
  "\u{ff0e}",
]

const stops: List<Text> = ["", ".", " .", "..", "\u{2026}"]

const invisibles: List<Text> = ["", "\u{ad}", "\u{200b}", "\u{200d}", "\u{2060}", "\u{feff}"]
const apostrophes: List<Text> = ["'", "\u{2018}", "\u{2019}", "\u{2bc}", "\u{b4}", "`", "\u{2bb}"]

const hyphens: List<Text> = [
  "-",
  "\u{2010}",
  "\u{2011}",
  "\u{2013}",
  "\u{2014}",
  "\u{2212}",
  "\u{2043}",
]

const quotes: List<Text> = ["\"", "\u{201c}", "\u{201d}", "'", "«", "\u{2033}"]
const nicknames: List<Text> = ["Kid", "KID", "Kıd", "KİD"]
const first_names: List<Text> = ["José", "JOSÉ", "Jose\u{301}", "Jo\u{ad}sé", "\u{ff2a}osé"]

data Spelling {
  first: u8,
  space: u8,
  quote: u8,
  nickname: u8,
  apostrophe: u8,
  hyphen: u8,
  stop: u8,
  ends: (u8, u8),
}

// José "Kid" O'Lee-Ray, as it might be typed or pasted.
fn Spelling.name(self) -> Name {
  (space, quote) = (pick(spaces, @space), pick(quotes, @quote))
  surname = "O{pick(apostrophes, @apostrophe)}Lee{pick(hyphens, @hyphen)}Ray"
  nickname = "{quote}{pick(nicknames, @nickname)}{quote}"
  whole = "{pick(first_names, @first)}{space}{nickname}{space}{surname}"
  "{pick(invisibles, @ends.0)}{whole}{pick(stops, @stop)}{pick(invisibles, @ends.1)}"
}

test "names that read alike are one person, whose death any of them records" (
  first: Spelling,
  second: Spelling,
  third: Spelling,
  is_from_earlier_build: Bool,
) {
  var desk = Desk()
  if is_from_earlier_build { file_unchecked(edit desk.state, first.name()) }
  desk.prepare(["new P1", "root 1900-01-01 {first.name()}"])
  expect desk.state.first_owner("P1") == first.name()
  desk.prepare(["new P2", "root 1900-01-01 {second.name()}"])
  expect desk.state.first_owner("P2") == first.name()

  desk.prepare(["died 1970-01-01 {third.name()}"])
  expect desk.state.verdict_with_owner(first.name()) is :unresolved
}

test "of two on file that read alike, each can still be named, and a death covers both" (
  first: Spelling,
  second: Spelling,
  third: Spelling,
) {
  if unicode.equals_no_case(unicode.nfc(first.name()), unicode.nfc(second.name())) { return }
  twins = [first.name(), second.name()]
  var desk = Desk()
  for name in twins { file_unchecked(edit desk.state, name) }
  for at, name in twins {
    desk.prepare(["new P{at}", "root 1900-01-01 {name}"])
    expect desk.state.first_owner("P{at}") == name
  }

  desk.prepare(["died 1970-01-01 {third.name()}"])
  for name in twins { expect desk.state.verdict_with_owner(name) is :unresolved }
  desk.prepare(["alive {third.name()}"])
  for name in twins { expect desk.state.verdict_with_owner(name) is :no_offer }
}

type Spellings = List<Spelling> where 1 <= it.size <= 4

test "however many spellings of one name own a parcel, they're all shown, and it isn't cleared" (
  spellings: Spellings,
) {
  var desk = Desk()
  twins = Map.of(spellings, each => (unicode.name_key(each.name()), each.name())).values()
  for name in twins { file_unchecked(edit desk.state, name) }
  desk.prepare([
    "root 1950-01-01 Ann",
    "convey D1 1960-01-01 all from Ann to {twins.join("; ")}; Ann",
    "offer 2025-01-01 5",
  ])
  for name in twins + ["Ann"] { desk.prepare(["sign 1 2025-01-05 {name}"]) }

  status = desk.run("status")
  warnings = status.details.filter(line => line.ends_with(" may be one person"))
  if twins.size == 1 {
    expect status.headline == "cleared" and warnings == []
  } else {
    expect status.headline == "ownership unresolved" and warnings.size == 1
    for name in twins { expect warnings[0].contains(name) }
  }

  expect desk.accepts("close 1 2025-02-01") == (twins.size == 1)
}

test "a death that an earlier build saved for one of two who read alike covers both" {
  var state = empty_state()
  file_unchecked(edit state, "Ann\u{a0}Lee")
  file_unchecked(edit state, "Ann Lee", died: date("1970-01-01"))
  expect state.verdict_with_owner("Ann\u{a0}Lee") is :unresolved
}

test "two who read alike are each shown with their own death, and `alive` takes back both" {
  var desk = Desk()
  file_unchecked(edit desk.state, "Ali Demir", died: date("2025-03-01"))
  file_unchecked(edit desk.state, "ALİ DEMİR", died: date("2025-02-01"))
  desk.prepare(["new E", "root 1950-01-01 Ali Demir; ALİ DEMİR"])
  expect desk.run("person Ali Demir").headline == "Ali Demir, died 2025-03-01 (no contact details)"
  expect desk.run("person ALİ DEMİR").headline == "ALİ DEMİR, died 2025-02-01 (no contact details)"

  lines: List<Text> = [
    "ALİ DEMİR: 1/2",
    "Ali Demir: 1/2",
    "unresolved: convey the estate of ALİ DEMİR",
    "unresolved: convey the estate of Ali Demir",
    "unresolved: ALİ DEMİR and Ali Demir may be one person",
  ]
  expect desk.run("owners") == Reply { headline: "2 owners", details: lines }
  expect desk.run("owners 2025-06-01") == Reply { headline: "2 owners", details: lines[..2] }
  desk.prepare(["alive ALİ DEMİR"])
  expect desk.run("owners").details == lines.filter(line => not line.contains("estate"))
}

test "a spelling with no death of its own is shown with the first other's, and ?untraced with none" {
  var desk = Desk()
  file_unchecked(edit desk.state, "Di", died: date("2025-03-01"))
  file_unchecked(edit desk.state, "Di.", died: date("2025-02-01"))
  file_unchecked(edit desk.state, "Dı")
  expect desk.run("person Dı").headline == "Dı, died 2025-03-01 (no contact details)"

  file_unchecked(edit desk.state, "\u{200b}?untraced", died: date("2025-02-01"))
  expect desk.run("person ?untraced").headline == "?untraced (no contact details)"
}

test "whatever a name is, a full stop for a space or at its end is the same person" (
  start: Text,
  end: Text,
) {
  spellings = ["{start} {end}", "{start}.{end}", "{start} {end}.", "{start}.{end}."].filter_map(
    spelling => Name.of(spelling)
  )
  for first in spellings {
    var state = empty_state()
    is_new = state.find_person(first) is none
    if is_new { file_unchecked(edit state, first) }
    expected = if is_new { first } else { title.untraced }
    for other in spellings { expect state.person(other).name == expected }
  }
}

// It's the one name that isn't in the table of people.
test "every spelling of ?untraced is the same holder, unless it's on file as another" {
  spelling: Name = each("?untraced.", "?UNTRACED .", "?un\u{ad}traced")
  var desk = Desk()
  desk.prepare(["new P1", "root 1900-01-01 {spelling}"])
  expect desk.state.first_owner("P1") == "?untraced"

  file_unchecked(edit desk.state, spelling)
  desk.prepare(["new P2", "root 1900-01-01 {spelling}"])
  expect desk.state.first_owner("P2") == spelling
  desk.prepare(["new P3", "root 1900-01-01 ?untraced"])
  expect desk.state.first_owner("P3") == "?untraced"
}

test "a name that an earlier build saved with a full stop is found without it" {
  var desk = Desk()
  file_unchecked(edit desk.state, "Tom Ray Jr.")
  expect desk.run("person Tom Ray Jr").headline == "Tom Ray Jr. (no contact details)"
  expect desk.run("root 1950-01-01 Tom Ray Jr")
    == Reply { headline: "recorded ROOT 1950-01-01 all from ?untraced to Tom Ray Jr." }
}

test "names that read differently are different people" {
  var desk = Desk()
  others: List<Name> = [
    "Jo Lee", "Jó Lee", "JoLee", "Jo-Lee", "Jo'Lee", "Jo Lee Jr", "?Jo Lee", "Jo A. Lee", "J.o Lee",
    "Jo Lee!",
  ]
  for at, name in others {
    desk.prepare(["new P{at}", "root 1900-01-01 {name}"])
    expect desk.state.first_owner("P{at}") == name
  }

  desk.prepare(["died 1970-01-01 Jo Lee"])
  expect others.filter(name => desk.state.had_died_by(name, none)) == ["Jo Lee"]
}

// ## Characters that read alike
// These try every character, so they don't depend on anyone having thought of a spelling.

// Unicode 17's Quotation_Mark, and on the last line the other marks that are used as one.
const quotation_marks = "\"'«»‘’‚‛“”„\u{201f}‹›⹂「」『』\u{301d}\u{301e}\u{301f}"
  + "\u{fe41}\u{fe42}\u{fe43}\u{fe44}\u{ff02}\u{ff07}\u{ff62}\u{ff63}"
  + "`\u{b4}\u{2bb}\u{2bc}\u{2032}\u{2033}"

// Unicode 17's Dash, and last the hyphen bullet.
const dashes = "-\u{58a}\u{5be}\u{1400}\u{1806}\u{2010}\u{2011}\u{2012}\u{2013}\u{2014}\u{2015}"
  + "\u{2053}\u{207b}\u{208b}\u{2212}\u{2e17}\u{2e1a}\u{2e3a}\u{2e3b}\u{2e40}\u{2e5d}\u{301c}"
  + "\u{3030}\u{30a0}\u{fe31}\u{fe32}\u{fe58}\u{fe63}\u{ff0d}\u{10d6e}\u{10ead}\u{2043}"

fn every_character() -> List<Text> {
  var all = List<Text>()
  for code in 0..0x110000 {
    char = Char.of(u32(code)) else continue
    if unicode.category(char) is not :unassigned | :private_use { all.push("{char}") }
  }

  all
}

fn reads_alike(one: Str, other: Str) -> Bool {
  reading_key("Al{one}Ray") == reading_key("Al{other}Ray")
}

test "the quotation marks are one mark, the dashes another, and the i's one letter, with no others" {
  kind = each(quotation_marks, dashes, "iIıİ").char_list().map(char => "{char}")
  misread = every_character().filter(char => {
    // NFKC takes away a character's style, such as its width.
    reads_alike(char, kind[0]) != (kind.has(char) or kind.has(unicode.nfkc(char)))
  })

  expect misread == []
}

test "no character reads differently in another case, in Turkish or in any other language" {
  misread = every_character().filter(char => {
    parts = unicode.nfd(char)
    cases = [
      unicode.upper(char),
      unicode.lower(char),
      unicode.upper(parts.replace("i", "İ")),
      unicode.lower(parts.replace("I", "ı")),
    ]

    cases.any(other => other != char and other != parts and not reads_alike(char, other))
  })

  expect misread == []
}

test "every kind of i takes an accent alike, and other letters keep their dots" {
  i = each("I", "ı", "İ", "I\u{307}", "i\u{307}")
  (accent, accented) = each(("", "i"), ("\u{301}", "í"), ("\u{302}", "î"), ("\u{323}", "ị"))
  expect reads_alike("{i}{accent}", accented)
  expect reads_alike("{i}{accent}", "i") == accent.is_empty()
  expect not reads_alike("{i}ż", "{i}z")
}
