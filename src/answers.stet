// The rules for accepting a signature or a refusal, in the order that they're applied.
import time
import ./chain
import ./fields { Code, Name }
import ./offers { Answer }
import ./parcel { Parcel }
import ./refusal { refusal }
import ./state { State }
import ./title { Deed }

pub type Response = signs | refuses

// Only a known person can answer, who was alive that day. Returns their name as it's on file.
pub fn record(
  edit state: State,
  id: Code,
  number: Int,
  date: time.Date,
  name: Str,
  response: Response,
) -> Name {
  owner = state.known_person(name).name
  if state.had_died_by(owner, date) {
    fail refusal("{owner} has died, so the heirs have to answer")
  }

  record_on(edit state.parcel_to_edit(id), number, date, owner, response)
  owner
}

fn record_on(edit parcel: Parcel, number: Int, date: time.Date, owner: Str, response: Response) {
  // **Only the deeds up to its date decide whether it's accepted, and for what share.**
  spec deeds = chain.dated_through((old parcel).title.deeds, date)
  spec known = (old parcel).offers.answer_of(owner)
  claim succeeds
    == (parcel.closing is none
      and chain.parts_held(deeds, owner) > 0
      and (old parcel).offers.is_open_to(number, owner, date)
      and (response is :refuses or may_sign(known, deeds, owner, date)))

  claim if succeeds {
    parcel.offers.answer_of(owner) is some(answer)
      and answer.date == date
      and (answer.decision is :refused) == (response is :refuses)
      and offers.changes_one_answer((old parcel).offers, parcel.offers, number, owner, answer)
  }

  // A signature is for the share that its signer held that day, and entering it again leaves it be.
  claim if succeeds and parcel.offers.answer_of(owner)?.decision is some(:signed(share)) {
    if known?.date == date {
      parcel.offers.answer_of(owner) == known
    } else {
      chain.holds_exactly(deeds, owner, share)
    }
  }

  // It counts as of its own date, so a closing can rest on it.
  claim if succeeds {
    parcel.as_of(date).signature_counts(owner) == (response is :signs)
  }

  // The harm: an owner whose answer doesn't count as consent is never counted without a later date.
  claim if succeeds and known is some(earlier) {
    if not (old parcel).signature_counts(owner) and parcel.signature_counts(owner) {
      earlier.date < date
    }
  }

  // An answer never replaces a later one.
  claim if succeeds and known is some(earlier) { earlier.date <= date }

  // **Only a later date can undo a refusal or enlarge a signature.**
  claim if succeeds and known is some(earlier) and earlier.date == date {
    if parcel.offers.answer_of(owner)?.decision is some(:signed(now)) {
      earlier.decision is :signed(was) and now.compare(was) <= 0
    }
  }

  parcel.check_has_no_closing()
  owners = parcel.title.owners_on(date)
  proof chain.same_owners(deeds, owners)
  share = owners.share_of(owner)
  if share.numerator.is_zero() {
    fail refusal("{owner} didn't own a share of this parcel on {date}")
  }

  offer = parcel.offers.current_numbered(number)
  if date < offer.date {
    fail refusal("offer {number} wasn't made until {offer.date}")
  }

  answer = Answer { date, decision: if response is :signs { :signed(share) } else { :refused } }
  if offer.answers.get(owner) is some(last) {
    check_can_follow(answer, last, owner)

    // A signature that's entered again stays as it was.
    if response is :signs and last.date == date { return }
  }

  parcel.offers.store_answer(number, owner, answer)  // This fails if the parcel has no room for it.
}

// Nothing tells a second signature of one day from an old line that's pasted again. So it mustn't
// give any consent that the owner's `last` answer didn't.
fn check_can_follow(answer: Answer, last: Answer, owner: Str) {
  if last.date > answer.date { fail refusal("{owner} gave a later answer, on {last.date}") }
  if last.date < answer.date { return }

  :signed(now) = answer.decision else return
  cure = "so this needs a later date, or an erase first if they really signed"
  :signed(was) = last.decision else fail refusal("{owner} refused on {last.date}, {cure} afterward")
  if was.compare(now) < 0 {
    fail refusal("{owner} signed for only {was} on {last.date}, {cure} again that day")
  }
}

// If the owner's `known` answer has that date, it's a signature for all that `deeds` give them.
spec fn may_sign(known: Answer?, deeds: [Deed], owner: Str, date: time.Date) -> Bool {
  answer = known else return true
  answer.date != date
    or (answer.decision is :signed(share)
      and chain.parts_held(deeds, owner) * share.denominator.value()
        <= share.numerator.value() * chain.parts_in_all(deeds))
}
