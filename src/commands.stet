// The commands that write. Each edits a draft of the State, which is discarded if the command is
// refused, so a command doesn't have to undo its earlier edits.
import ./answers
import ./closing
import ./fields { Code, Name, write_amount }
import ./ledger { Payment, write_payment }
import ./policy { Policy }
import ./protocol { ParcelChange, PersonChange, RouteChange, write_deed }
import ./refusal { refusal }
import ./state { State }
import ./title { Deed }
import ./views { Reply }

pub fn change_route(edit state: State, id: Code, change: RouteChange) -> Reply {
  claim state.ledger.keeps((old state).ledger)

  match change {
    :measure(whole) => {
      if state.routes.has(id) {
        state.route_to_edit(id).resize(whole)
      } else {
        state.add_route(id, whole)
      }

      Reply { headline: "{id} is {whole.to} ft long" }
    }
    :cross(crossing) => {
      _ = state.parcel(crossing.parcel)  // This fails if there's no such parcel.
      state.route_to_edit(id).cross(crossing)
      Reply { headline: "{id} crosses {crossing.parcel} at {crossing.span}" }
    }
    :uncross(from) => {
      crossing = state.route_to_edit(id).uncross(from)
      Reply { headline: "{id} no longer crosses {crossing.parcel} at {crossing.span}" }
    }
  }
}

pub fn change_person(edit state: State, name: Name, change: PersonChange) -> Reply {
  claim state.ledger.keeps((old state).ledger)

  state.edit_person(name, person => {
    match change {
      :contact(details) => person.contact = details
      :died(date) => person.died = date
    }
  })

  views.person(state, state.person(name))
}

pub fn change_parcel(edit state: State, id: Code, change: ParcelChange, policy: Policy) -> Reply {
  // **Only `unpay` removes a payment.**
  claim if change is not :unpay(_) { state.ledger.keeps((old state).ledger) }

  // Only `reopen` changes a closing, or the offer and the answers that it rests on.
  claim if succeeds and change is not :reopen and (old state).parcels.row(id) is some(was) {
    if was.closing is not none {
      state.parcels.row(id) is some(now)
        and identical(now.closing, was.closing)
        and identical(now.offers, was.offers)
    }
  }

  match change {
    :convey(typed) => {
      (deed, notes) = enroll_parties(edit state, typed)
      state.parcel_to_edit(id).title.record(deed)
      Reply { headline: "recorded {write_deed(deed)}", details: notes }
    }
    :amend(typed) => {
      was = write_deed(state.parcel(id).title.deed(typed.id))
      (deed, notes) = enroll_parties(edit state, typed)
      state.parcel_to_edit(id).title.amend(deed)
      Reply { headline: "amended {write_deed(deed)}", details: notes + ["was: {was}"] }
    }
    :void(deed) => {
      was = write_deed(state.parcel(id).title.deed(deed))
      state.parcel_to_edit(id).title.void(deed)
      Reply { headline: "voided {was}" }
    }
    :dispute(reason) => {
      Reply { headline: "opened dispute {state.parcel_to_edit(id).open_dispute(reason)}" }
    }
    :settle(number) => {
      dispute = state.parcel_to_edit(id).settle_dispute(number)
      Reply { headline: "settled dispute {number} ({dispute.reason})" }
    }
    :offer(date, cents) => {
      edit offers = state.parcel_to_edit(id).offers_to_edit()
      notes: List<Text> = if offers.current() is some(replaced) {
        ["it replaces offer {replaced.number}, whose signatures no longer count"]
      } else {
        []
      }

      Reply {
        headline: "offer {offers.make(date, cents)} is {write_amount(cents)}",
        details: notes,
      }
    }
    :retract(offer) => {
      state.parcel_to_edit(id).offers_to_edit().retract(offer)
      Reply { headline: "retracted offer {offer}" }
    }
    :answer(offer, date, name, response) => {
      owner = answers.record(edit state, id, offer, date, name, response)
      answered = if response is :signs { "signed" } else { "refused" }
      Reply { headline: "{owner} {answered} offer {offer}" }
    }
    :erase(offer, name) => {
      owner = state.known_person(name).name
      state.parcel_to_edit(id).offers_to_edit().erase_answer(offer, owner)
      Reply { headline: "erased the answer of {owner} to offer {offer}" }
    }
    :close(offer, date) => {
      made = closing.close(state, state.parcel(id), policy, offer, date)
      state.parcel_to_edit(id).closing = made
      Reply { headline: "closed offer {offer} on {date}" }
    }
    :reopen => {
      Reply { headline: "removed the closing of {state.parcel_to_edit(id).reopen().date}" }
    }
    :pay(typed) => {
      payment = Payment { ..typed, payee: state.known_person(typed.payee).name }
      overpaid = closing.pay(edit state, id, payment)
      notes: List<Text> = if overpaid > 0 { [views.overpayment(overpaid)] } else { [] }
      Reply { headline: "recorded payment {write_payment(payment)}", details: notes }
    }
    :unpay(payment) => {
      removed = state.ledger.remove(id, payment)
      Reply { headline: "removed payment {write_payment(removed)}" }
    }
  }
}

// Returns the deed with each name spelled as it's on file, and a note for each name that's new, so
// that the agent can spot a misspelling.
fn enroll_parties(edit state: State, typed: Deed) -> (Deed, List<Text>) {
  grantor = state.person(typed.grantor).name
  var grantees = Set<Name>(), notes = List<Text>()
  for name in typed.grantees {
    if state.find_person(name) is none {
      state.add_person(name)
      notes.push("new name: {name}")
    }

    if not grantees.add(state.person(name).name) { fail refusal("{name} is listed twice") }
  }

  (Deed { ..typed, grantor, grantees: grantees.keys() }, notes)
}
