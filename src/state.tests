// The first two tests break each rule in `State.rules` on purpose, which the commands never do.

fn is_allowed(make_edit: fn(edit State) fails Refusal) -> Bool {
  var before = State {}
  before.add_parcel("P1", "")
  before.add_person("Ann")

  var after = copy before, tx = saved_state.fake_tx("", Moment.epoch())
  make_edit(edit after)
  saved_state.run_rules(before, after, edit tx)
  tx.broken_rule is none
}

test "a parcel can be edited, but not removed" {
  expect is_allowed(state => { state.parcel_to_edit("P1").description = "a field" })
  expect not is_allowed(state => state.parcels.remove("P1"))
}

test "a person can be edited, but not renamed or removed" {
  expect is_allowed(state => state.edit_person("Ann", ann => { ann.contact = "555-0100" }))
  expect not is_allowed(state => state.edit_person("Ann", ann => { ann.name = "ANN" }))
  expect not is_allowed(state => state.people.remove("ann"))
}

test "there's room for 1,000 routes" {
  var state = State {}
  for number in 0..1_000 { state.add_route("R{number}", Span { from: 0, to: 1 }) }
  expect state.add_route("MORE", Span { from: 0, to: 1 }) fails Refusal {
    reason: "there's no room for another route",
  }
}

// ## For other modules' tests

pub fn empty_state() -> State { State {} }

// Puts someone on file as an earlier build might have, without today's checks on a new name.
pub fn file_unchecked(edit state: State, name: Name, died: time.Date? = none) {
  state.people.put(unicode.name_key(name), Person { name, died })
}
