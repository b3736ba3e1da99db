import ./fraction { Fraction }
import ./helpers { date, policy_file }
import ./policy
import ./standing { Verdict, assess }
import ./title { Deed }

// The first two tests break each rule in `State.rules` on purpose, which the commands never do.

fn is_allowed(make_edit: fn(edit State) fails Refusal) -> Bool {
  var before = State {}
  before.add_parcel("P1", "")
  before.add_person("Ann")

  var after = copy before, tx = saved_state.fake_tx("", Moment.epoch())
  make_edit(edit after)
  saved_state.run_rules(before, after, edit tx)
  tx.broken_rule is none
}

test "a parcel can be edited, but not removed" {
  expect is_allowed(state => { state.parcel_to_edit("P1").description = "a field" })
  expect not is_allowed(state => state.parcels.remove("P1"))
}

test "a person can be edited, but not renamed or removed" {
  expect is_allowed(state => { state.person_to_edit("Ann").contact = "555-0100" })
  expect not is_allowed(state => { state.person_to_edit("Ann").name = "ANN" })
  expect not is_allowed(state => state.people.remove("ann"))
}

test "there's room for 1,000 routes" {
  var state = State {}
  for number in 0..1_000 { state.add_route("R{number}", Span { from: 0, to: 1 }) }
  expect state.add_route("MORE", Span { from: 0, to: 1 }) fails Refusal {
    reason: "there's no room for another route",
  }
}

// ## Names that an earlier build saved

// It skips the checks on a new name, which the first builds didn't make.
fn State.file_unchecked(edit self, name: Name) {
  @people.put(unicode.name_key(name), Person { name })
}

// The verdict on a parcel that has this one owner, and no offer.
fn State.verdict_with_owner(self, name: Name) -> Verdict {
  var parcel = Parcel { description: "" }
  parcel.title.record(Deed {
    id: "ROOT",
    date: date("1900-01-01"),
    portion: :of_share(Fraction.one()),
    grantor: title.untraced,
    grantees: [name],
  })

  assess(self, parcel, policy.read(policy_file)).verdict
}

test "a name on file with an invisible character before its ? leaves ownership unresolved" {
  var state = State {}
  state.file_unchecked("\u{200b}?heirs")
  expect state.verdict_with_owner("\u{200b}?heirs") is :unresolved
}

const fillers: List<Text> = [
  " ",
  "\u{a0}",
  "\u{200b}",
  "\u{feff}",
  "\u{3164}",
  "(",
  "-",
  "\u{201c}",
]

const question_marks = "?¿؟⸮⁇⁈⁉❓❔︖﹖？"
const initials: List<Text> = ["A", "z", "7", "É", "李", "ع"]

type Padding = List<u8> where it.size <= 4

fn pick(choices: [Text], number: u8) -> Text { choices[Int(number) % choices.size] }

test "however a name came to be on file, it's a known owner just if a letter or digit comes before any ?" (
  before: Padding,
  after: Padding,
  mark: u8,
  initial: u8,
) {
  start = before.map(number => pick(fillers, number)).join("")
  end = after.map(number => pick(fillers, number)).join("")
  question = pick(question_marks.char_list().map(char => "{char}"), mark)
  letter = pick(initials, initial)
  for (name, verdict) in [
    ("{start}{letter}{end}", Verdict.no_offer),
    ("{start}{letter}{end}{question}", :no_offer),
    ("{start}{question}{end}{letter}", :unresolved),
    ("{start}.{end}", :unresolved),
  ] {
    var state = State {}
    state.file_unchecked(name)
    expect (name, state.verdict_with_owner(name)) == (name, verdict)
  }
}
