// The commands that write. Each edits a draft of the State, which is discarded if the command is
// refused, so a command doesn't have to undo its earlier edits.
import ./fields { Code, Name }
import ./protocol { ParcelChange, PersonChange, write_deed }
import ./refusal { refusal }
import ./state { State }
import ./title { Deed }
import ./views { Reply }

pub fn change_person(edit state: State, name: Name, change: PersonChange) -> Reply {
  edit person = state.person_to_edit(name)
  match change {
    :contact(details) => person.contact = details
    :died(date) => person.died = date
  }

  views.person(person)
}

pub fn change_parcel(edit state: State, id: Code, change: ParcelChange) -> Reply {
  match change {
    :convey(typed) => {
      (deed, notes) = enroll_parties(edit state, typed)
      state.parcel_to_edit(id).title.record(deed)
      Reply { headline: "recorded {write_deed(deed)}", details: notes }
    }
    :amend(typed) => {
      was = write_deed(state.parcel(id).title.deed(typed.id))
      (deed, notes) = enroll_parties(edit state, typed)
      state.parcel_to_edit(id).title.amend(deed)
      Reply { headline: "amended {write_deed(deed)}", details: notes + ["was: {was}"] }
    }
    :void(deed) => {
      was = write_deed(state.parcel(id).title.deed(deed))
      state.parcel_to_edit(id).title.void(deed)
      Reply { headline: "voided {was}" }
    }
    :dispute(reason) => {
      Reply { headline: "opened dispute {state.parcel_to_edit(id).open_dispute(reason)}" }
    }
    :settle(number) => {
      dispute = state.parcel_to_edit(id).settle_dispute(number)
      Reply { headline: "settled dispute {number} ({dispute.reason})" }
    }
  }
}

// Returns the deed with each name spelled as it's on file, and a note for each name that's new, so
// that the agent can spot a misspelling.
fn enroll_parties(edit state: State, typed: Deed) -> (Deed, List<Text>) {
  grantor = state.person(typed.grantor).name
  var grantees = Set<Name>(), notes = List<Text>()
  for name in typed.grantees {
    if state.find_person(name) is none {
      state.add_person(name)
      notes.push("new name: {name}")
    }

    if not grantees.add(state.person(name).name) { fail refusal("{name} is listed twice") }
  }

  (Deed { ..typed, grantor, grantees: grantees.keys() }, notes)
}
