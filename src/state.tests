import ./desk { Desk, shared_parcel, signed_parcel }
import ./fraction { Fraction }
import ./helpers { date, sample_policy }
import ./ledger { Check }
import ./offers { Answer }
import ./standing { Verdict, assess, assess_on }
import ./survey
import ./title { Deed }
import ./views { Reply }

// The first two tests break each rule in `State.rules` on purpose, which the commands never do.

fn is_allowed(make_edit: fn(edit State) fails Refusal) -> Bool {
  var before = State {}
  before.add_parcel("P1", "")
  before.add_person("Ann")

  var after = copy before, tx = saved_state.fake_tx("", Moment.epoch())
  make_edit(edit after)
  saved_state.run_rules(before, after, edit tx)
  tx.broken_rule is none
}

test "a parcel can be edited, but not removed" {
  expect is_allowed(state => { state.parcel_to_edit("P1").description = "a field" })
  expect not is_allowed(state => state.parcels.remove("P1"))
}

test "a person can be edited, but not renamed or removed" {
  expect is_allowed(state => state.edit_person("Ann", ann => { ann.contact = "555-0100" }))
  expect not is_allowed(state => state.edit_person("Ann", ann => { ann.name = "ANN" }))
  expect not is_allowed(state => state.people.remove("ann"))
}

test "there's room for 1,000 routes" {
  var state = State {}
  for number in 0..1_000 { state.add_route("R{number}", Span { from: 0, to: 1 }) }
  expect state.add_route("MORE", Span { from: 0, to: 1 }) fails Refusal {
    reason: "there's no room for another route",
  }
}

// ## Names that an earlier build saved

pub fn empty_state() -> State { State {} }

// Puts someone on file as an earlier build might have, without today's checks on a new name.
pub fn file_unchecked(edit state: State, name: Name, died: time.Date? = none) {
  state.people.put(unicode.name_key(name), Person { name, died })
}

// The verdict on a parcel that has this one owner, and no offer. The name needn't be one that an
// agent could type today.
fn State.verdict_with_owner(self, name: Name) -> Verdict {
  var parcel = Parcel { description: "" }
  parcel.title.record(Deed {
    id: "ROOT",
    date: date("1900-01-01"),
    portion: :of_share(Fraction.one()),
    grantor: title.untraced,
    grantees: [name],
  })

  assess(self, parcel, sample_policy()).verdict
}

// The name that a parcel's root deed was recorded under.
fn State.first_owner(self, id: Code) -> Name { @parcel(id).title.deeds[0].grantees[0] }

test "a name on file with an invisible character before its ? leaves ownership unresolved" {
  var state = State {}
  file_unchecked(edit state, "\u{200b}?heirs")
  expect state.verdict_with_owner("\u{200b}?heirs") is :unresolved
}

test "an estate that's on file as a person leaves ownership unresolved until it's conveyed on" {
  var desk = Desk()
  file_unchecked(edit desk.state, "Estate of Cy Lee")
  desk.prepare([
    "root 1950-01-01 Ann Lee",
    "convey D1 1960-01-01 1/5 of parcel from Ann Lee to Bo Lee; Cy Lee",
    "offer 2025-01-01 10000",
    "sign 1 2025-01-05 Ann Lee",
    "died 1999-01-01 Cy Lee",
    "convey D2 2000-01-01 all from Cy Lee to Estate of Cy Lee",
    "route MAIN 100",
    "cross MAIN 0 100 A",
  ])

  status = desk.run("status")
  expect status.headline == "ownership unresolved"
  expect status.details[0] == "unresolved: find the owners behind Estate of Cy Lee"
  expect desk.run("report MAIN").details == [
    "stretches:",
    "  0-100 ft: A, ownership unresolved",
    "title work:",
    "  A: find the owners behind Estate of Cy Lee",
    "people to contact:",
    "  Bo Lee (no contact details):",
    "    A: 1/10, $1,000.00, hasn't answered",
  ]
  expect desk.run("sign 1 2025-01-06 Estate of Cy Lee") fails Refusal {
    reason: "Estate of Cy Lee isn't a known person",
  }

  desk.prepare(["convey D3 2001-01-01 all from Estate of Cy Lee to Di Lee"])
  expect desk.run("status").headline == "cleared"
}

const fillers: List<Text> = [
  " ",
  "\u{a0}",
  "\u{200b}",
  "\u{feff}",
  "\u{3164}",
  "(",
  "-",
  "\u{201c}",
]

// Every visible character that Unicode names as a question mark or an interrobang.
const question_marks = "?¿\u{37e}\u{55e}\u{61f}\u{1367}\u{1945}‽⁇⁈⁉⍰❓❔\u{2cfa}\u{2cfb}⸘⸮\u{2e54}"
  + "\u{a60f}\u{a6f7}︖﹖？\u{11143}\u{1e95f}\u{1f679}\u{1f67a}\u{1f67b}\u{1fbc4}"

const initials: List<Text> = ["A", "z", "7", "É", "李", "ع"]

type Padding = List<u8> where it.size <= 4

fn pick(choices: [Text], number: u8) -> Text { choices[Int(number) % choices.size] }

test "however a name came to be on file, it's a known owner only with a letter or digit, and no ?" (
  before: Padding,
  after: Padding,
  mark: u8,
  initial: u8,
) {
  start = before.map(number => pick(fillers, number)).join("")
  end = after.map(number => pick(fillers, number)).join("")
  question = pick(question_marks.char_list().map(char => "{char}"), mark)
  letter = pick(initials, initial)
  for (name, verdict) in [
    ("{start}{letter}{end}", Verdict.no_offer),
    ("{start}{letter}{end}{question}", :unresolved),
    ("{letter}{start}{question}{end}{letter}", :unresolved),
    ("{start}{question}{end}{letter}", :unresolved),
    ("{start}.{end}", :unresolved),
  ] {
    var state = State {}
    file_unchecked(edit state, name)
    expect (name, state.verdict_with_owner(name)) == (name, verdict)
  }
}

test "every kind of question mark leaves ownership unresolved" {
  for mark in question_marks.chars {
    var state = State {}
    file_unchecked(edit state, "Di{mark} Lee")
    expect (mark, state.verdict_with_owner("Di{mark} Lee")) == (mark, :unresolved)
  }
}

// The words that matter, and others that begin or end as they do.
const vocabulary: List<Text> = [
  "unknown", "heirs", "estate", "real estate", "real", "et al", "et ux", "et", "al", "ux",
  "lee", "unknowns", "theirs", "heirs2", "estates", "éestate", "surreal", "janet", "alan", "etal",
]

const gaps: List<Text> = [
  " ",
  "\u{a0}",
  " \u{200b}",
  ".",
  ". ",
  "-",
  "/",
  "_",
  " (",
  "\u{2bc}",
  " & ",
]

data Wording { phrase: u8, style: u8, gap: u8 }
type Wordings = List<Wording> where 1 <= it.size <= 4

// As it might be typed or pasted, with what follows it.
fn Wording.text(self) -> Text {
  pick(vocabulary, @phrase)
    .words()
    .map(word => {
      styles: List<Text> = [
        word,
        unicode.upper(word),
        word.replace("e", "e\u{ad}"),
        word.replace("s", "\u{200d}S"),
        word.replace("a", "\u{ff41}"),
        unicode.upper(word.replace("i", "İ")),
      ]

      "{pick(styles, @style)}{pick(gaps, @gap)}"
    })
    .join("")
}

test "a name stands for unknown owners just if it has one of the words, however it's written" (
  wordings: Wordings,
) {
  name = Name.of(wordings.map(wording => wording.text()).join("")) else panic("it's short enough")
  plain =
    wordings.map(wording => "<{pick(vocabulary, wording.phrase)}>").join("").replace(" ", "><")
  is_unknown = ["<unknown>", "<heirs>", "<estate>", "<et><al>", "<et><ux>"].any(
    words => plain.replace("<real><estate>", "<land>").contains(words)
  )

  var state = State {}
  is_refused = {
    state.add_person(name)
    false
  } catch _ {
    true
  }

  expect (name, is_refused) == (name, is_unknown)

  file_unchecked(edit state, name)
  expect (name, state.verdict_with_owner(name) is :unresolved) == (name, is_unknown)
}

// ## Spellings of one name

const spaces: List<Text> = [
  " ",
  "\u{a0}",
  "\u{2009}",
  "\u{202f}",
  "\u{3000}",
  " \u{a0}",
  " \u{200b} ",
  ".",
  ". ",
  " . ",
  "\u{ff0e}",
]

const stops: List<Text> = ["", ".", " .", "..", "\u{2026}"]

const invisibles: List<Text> = ["", "\u{ad}", "\u{200b}", "\u{200d}", "\u{2060}", "\u{feff}"]
const apostrophes: List<Text> = ["'", "\u{2018}", "\u{2019}", "\u{2bc}", "\u{b4}", "`", "\u{2bb}"]

const hyphens: List<Text> = [
  "-",
  "\u{2010}",
  "\u{2011}",
  "\u{2013}",
  "\u{2014}",
  "\u{2212}",
  "\u{2043}",
]

const quotes: List<Text> = ["\"", "\u{201c}", "\u{201d}", "'", "«", "\u{2033}"]
const nicknames: List<Text> = ["Kid", "KID", "Kıd", "KİD"]
const first_names: List<Text> = ["José", "JOSÉ", "Jose\u{301}", "Jo\u{ad}sé", "\u{ff2a}osé"]

data Spelling {
  first: u8,
  space: u8,
  quote: u8,
  nickname: u8,
  apostrophe: u8,
  hyphen: u8,
  stop: u8,
  ends: (u8, u8),
}

// José "Kid" O'Lee-Ray, as it might be typed or pasted.
fn Spelling.name(self) -> Name {
  (space, quote) = (pick(spaces, @space), pick(quotes, @quote))
  surname = "O{pick(apostrophes, @apostrophe)}Lee{pick(hyphens, @hyphen)}Ray"
  nickname = "{quote}{pick(nicknames, @nickname)}{quote}"
  whole = "{pick(first_names, @first)}{space}{nickname}{space}{surname}"
  "{pick(invisibles, @ends.0)}{whole}{pick(stops, @stop)}{pick(invisibles, @ends.1)}"
}

test "names that read alike are one person, whose death any of them records" (
  first: Spelling,
  second: Spelling,
  third: Spelling,
  is_from_earlier_build: Bool,
) {
  var desk = Desk()
  if is_from_earlier_build { file_unchecked(edit desk.state, first.name()) }
  desk.prepare(["new P1", "root 1900-01-01 {first.name()}"])
  expect desk.state.first_owner("P1") == first.name()
  desk.prepare(["new P2", "root 1900-01-01 {second.name()}"])
  expect desk.state.first_owner("P2") == first.name()

  desk.prepare(["died 1970-01-01 {third.name()}"])
  expect desk.state.verdict_with_owner(first.name()) is :unresolved
}

test "of two on file that read alike, each can still be named, and a death covers both" (
  first: Spelling,
  second: Spelling,
  third: Spelling,
) {
  if unicode.equals_no_case(unicode.nfc(first.name()), unicode.nfc(second.name())) { return }
  twins = [first.name(), second.name()]
  var desk = Desk()
  for name in twins { file_unchecked(edit desk.state, name) }
  for at, name in twins {
    desk.prepare(["new P{at}", "root 1900-01-01 {name}"])
    expect desk.state.first_owner("P{at}") == name
  }

  desk.prepare(["died 1970-01-01 {third.name()}"])
  for name in twins { expect desk.state.verdict_with_owner(name) is :unresolved }
  desk.prepare(["alive {third.name()}"])
  for name in twins { expect desk.state.verdict_with_owner(name) is :no_offer }
}

type Spellings = List<Spelling> where 1 <= it.size <= 4

test "however many spellings of one name own a parcel, they're all shown, and it isn't cleared" (
  spellings: Spellings,
) {
  var desk = Desk()
  twins = Map.of(spellings, each => (unicode.name_key(each.name()), each.name())).values()
  for name in twins { file_unchecked(edit desk.state, name) }
  desk.prepare([
    "root 1950-01-01 Ann",
    "convey D1 1960-01-01 all from Ann to {twins.join("; ")}; Ann",
    "offer 2025-01-01 5",
  ])
  for name in twins + ["Ann"] { desk.prepare(["sign 1 2025-01-05 {name}"]) }

  status = desk.run("status")
  warnings = status.details.filter(line => line.ends_with(" may be one person"))
  if twins.size == 1 {
    expect status.headline == "cleared" and warnings == []
  } else {
    expect status.headline == "ownership unresolved" and warnings.size == 1
    for name in twins { expect warnings[0].contains(name) }
  }

  expect desk.accepts("close 1 2025-02-01") == (twins.size == 1)
}

test "a death that an earlier build saved for one of two who read alike covers both" {
  var state = State {}
  file_unchecked(edit state, "Ann\u{a0}Lee")
  file_unchecked(edit state, "Ann Lee", died: date("1970-01-01"))
  expect state.verdict_with_owner("Ann\u{a0}Lee") is :unresolved
}

test "whatever a name is, a full stop for a space or at its end is the same person" (
  start: Text,
  end: Text,
) {
  spellings = ["{start} {end}", "{start}.{end}", "{start} {end}.", "{start}.{end}."].filter_map(
    spelling => Name.of(spelling)
  )
  for first in spellings {
    var state = State {}
    is_new = state.find_person(first) is none
    if is_new { file_unchecked(edit state, first) }
    expected = if is_new { first } else { title.untraced }
    for other in spellings { expect state.person(other).name == expected }
  }
}

// It's the one name that isn't in the table of people.
test "every spelling of ?untraced is the same holder, unless it's on file as another" {
  spelling: Name = each("?untraced.", "?UNTRACED .", "?un\u{ad}traced")
  var desk = Desk()
  desk.prepare(["new P1", "root 1900-01-01 {spelling}"])
  expect desk.state.first_owner("P1") == "?untraced"

  file_unchecked(edit desk.state, spelling)
  desk.prepare(["new P2", "root 1900-01-01 {spelling}"])
  expect desk.state.first_owner("P2") == spelling
  desk.prepare(["new P3", "root 1900-01-01 ?untraced"])
  expect desk.state.first_owner("P3") == "?untraced"
}

test "a name that an earlier build saved with a full stop is found without it" {
  var desk = Desk()
  file_unchecked(edit desk.state, "Tom Ray Jr.")
  expect desk.run("person Tom Ray Jr").headline == "Tom Ray Jr. (no contact details)"
  expect desk.run("root 1950-01-01 Tom Ray Jr")
    == Reply { headline: "recorded ROOT 1950-01-01 all from ?untraced to Tom Ray Jr." }
}

test "names that read differently are different people" {
  var desk = Desk()
  others: List<Name> = [
    "Jo Lee", "Jó Lee", "JoLee", "Jo-Lee", "Jo'Lee", "Jo Lee Jr", "?Jo Lee", "Jo A. Lee", "J.o Lee",
    "Jo Lee!",
  ]
  for at, name in others {
    desk.prepare(["new P{at}", "root 1900-01-01 {name}"])
    expect desk.state.first_owner("P{at}") == name
  }

  desk.prepare(["died 1970-01-01 Jo Lee"])
  expect others.filter(name => desk.state.person(name).died is not none) == ["Jo Lee"]
}

// ## Verdicts on an earlier day

fn State.verdict_on(self, day: Str) -> Verdict {
  assess_on(self, @parcel("A"), sample_policy(), date(day)).verdict
}

test "a deed or a death counts from its own day on" {
  var desk = signed_parcel()
  (line, verdict) = each(
    ("died 2025-03-01 Ann Lee", Verdict.unresolved),
    ("convey D1 2025-03-01 all from Ann Lee to ?buyer", Verdict.unresolved),
    ("convey D1 2025-03-01 1/9 of share from Ann Lee to Bo Lee", Verdict.short),
  )
  desk.prepare([line])
  expect desk.state.verdict_on("2025-02-28") is :cleared
  expect desk.state.verdict_on("2025-03-01") == verdict
}

test "of two on file who read alike and have different deaths, the earlier counts" {
  var desk = signed_parcel()
  (first, second) = each(("2025-02-01", "2025-03-01"), ("2025-03-01", "2025-02-01"))
  file_unchecked(edit desk.state, "Ann Lee", died: date(first))
  file_unchecked(edit desk.state, "Ann Lee.", died: date(second))
  expect desk.state.verdict_on("2025-01-31") is :cleared
  expect desk.state.verdict_on("2025-02-01") is :unresolved
  expect desk.accepts("sign 1 2025-01-31 Ann Lee")
  expect not desk.accepts("sign 1 2025-02-01 Ann Lee")
}

// ## Answers, among deeds and deaths

type Day = Int where 1 <= it <= 3
type Divisor = Int where 1 <= it <= 3
type Event = signs(Day) | refuses(Day) | buys(Day, Divisor) | sells(Day, Divisor) | dies(Day)
type Events = List<Event> where it.size <= 8

// What an agent types about Ann. `at` gives a deed its id.
fn Event.line(self, at: Int) -> Text {
  match self {
    :signs(day) => "sign 1 2025-01-0{day} Ann"
    :refuses(day) => "refuse 1 2025-01-0{day} Ann"
    :buys(day, divisor) => "convey D{at} 2025-01-0{day} 1/{divisor} of share from Bo to Ann"
    :sells(day, divisor) => "convey D{at} 2025-01-0{day} 1/{divisor} of share from Ann to Bo"
    :dies(day) => "died 2025-01-0{day} Ann"
  }
}

fn State.anns_answer(self) -> Answer? { @parcel("A").offers.current()?.answers.get("Ann") }

test "repeating accepted answers never undoes a refusal, or enlarges or shrinks a signature" (
  events: Events,
) {
  var desk = shared_parcel(), accepted = List<Text>()
  for at, event in events {
    if desk.accepts(event.line(at)) and event is :signs(_) | :refuses(_) {
      accepted.push(event.line(at))
    }

    var pasted = copy desk
    for line in accepted + accepted.reversed() {
      _ = pasted.accepts(line)
      expect pasted.state.anns_answer() == desk.state.anns_answer()
    }
  }
}

test "a deed or death that's dated after an answer makes no difference to it" (
  events: Events,
  day: Day,
) {
  var desk = shared_parcel(), without_later = shared_parcel()
  for at, event in events {
    line = event.line(at)
    match event {
      :signs(on) | :refuses(on) => if on <= day {
        expect desk.accepts(line) == without_later.accepts(line)
        expect desk.state.anns_answer() == without_later.state.anns_answer()
      }
      :buys(on, _) | :sells(on, _) => if desk.accepts(line) and on <= day {
        without_later.prepare([line])
      }
      :dies(on) => {
        desk.prepare([line])
        without_later.prepare([if on <= day { line } else { "alive Ann" }])
      }
    }
  }
}

// ## Money that has gone to the wrong name

type Dollars = Int where 1 <= it <= 9
type Payee = Int where 0 <= it < 4

// The deed is corrected to these owners, who close on this offer. Then some payments are tried.
data Reclosing { owners: [Payee; 2], offer: Dollars, payments: [(Payee, Dollars); 2] }
type Reclosings = List<Reclosing> where it.size <= 4

// The first amount in `text`, in cents.
fn cents_in(text: Str) -> Int {
  amount = (text.cut('$').1 else return 0).cut(' ').0
  amount.replace(".", "").to_int() else panic("{amount} isn't money")
}

test "a report never asks for more than is left of the offer, but for the amount that it warns of" (
  reclosings: Reclosings,
) {
  var desk = shared_parcel(), paid = 0
  desk.prepare(["route R 1", "cross R 0 1 A"])
  for round, Reclosing { owners, offer, payments } in reclosings {
    grantees = Set.of(owners).map(owner => "N{owner}")
    _ = desk.accepts("reopen")
    desk.prepare(["amend ROOT 1950-01-01 all from ?untraced to {grantees.join("; ")}"])
    _ = desk.accepts("offer 2025-01-01 {offer}")
    number = desk.state.parcel("A").offers.current()?.number else panic("it has an offer")
    for name in grantees { desk.prepare(["sign {number} 2025-01-1{round} {name}"]) }
    desk.prepare(["close {number} 2025-02-01"])

    for at, (payee, dollars) in payments {
      if desk.accepts("pay K{round}-{at} 2025-02-01 {dollars} N{payee}") { paid += dollars * 100 }
      debts = desk.run("report R").details.filter(line => line.starts_with("    A: "))
      for debt in debts {
        overpaid = cents_in(debt.cut('(').1 else "")
        expect debts.sum(each => cents_in(each)) - overpaid == offer * 100 - paid
      }
    }
  }
}

// ## The size of a report

test "payments count toward a report's limit, even with no closing" {
  var desk = Desk()
  desk.prepare(["dispute a lien", "route R 1001", "cross R 1000 1001 A"])
  check = Check { id: "K", date: date("2025-01-01"), cents: 1, payee: "Ann" }
  for at in 0..1_000 {
    desk.prepare(["new P{at}", "cross R {at} {at + 1} P{at}"])
    for number in 0..100 {
      desk.state.ledger.record("P{at}", Check { ..check, id: "K{number}" }, 100)
    }
  }

  expect survey.memory_needed(desk.state, "R", Span { from: 0, to: 1_000 }) > 0
  expect survey.memory_needed(desk.state, "R", none) fails Refusal {
    reason: "that's too much for one report, so ask for a part: report ROUTE FROM TO",
  }
}

test "a report reserves memory for a closing's owners after their deeds are voided" {
  var desk = signed_parcel()
  desk.prepare(["close 1 2025-02-01", "route R 1", "cross R 0 1 A"])
  needed = survey.memory_needed(desk.state, "R", none)
  desk.prepare(["void ROOT"])
  expect survey.memory_needed(desk.state, "R", none) == needed
}
