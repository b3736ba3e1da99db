// The company's offers for one parcel, and the owners' answers to them.
import time
import server/store
import ./fields { Cents }
import ./fraction { Fraction }
import ./refusal { Refusal, refusal }

const max_offers = 100
const max_answers = 20_000  // to all of a parcel's offers together

// A signature keeps the share that its signer held that day, so that it never comes to cover more.
pub type Decision = signed(share: Fraction) | refused
pub data Answer { date: time.Date, decision: Decision }

pub data Offer { number: Int, date: time.Date, cents: Cents, answers: Map<Text, Answer> = Map() }

// Only the latest offer counts. A number is never reused, so an answer can't land on an offer that
// its agent hasn't seen.
pub type Offers { history: List<Offer> = [], last_number: Int = 0 }

pub Offers is store.Row

pub fn Offers.new() -> Offers { Offers {} }

pub fn Offers.current(self) -> read Offer? { @history.last() }

// The current offer, which has to be the one that the agent named.
pub fn Offers.current_numbered(self, number: Int) -> read Offer fails Refusal {
  offer = @current() else fail refusal("no offer has been made")
  if offer.number != number { fail refusal("the current offer is number {offer.number}") }
  offer
}

fn Offers.current_to_edit(edit self, number: Int) -> edit Offer fails Refusal {
  _ = @current_numbered(number)
  @history[@history.size - 1]
}

pub spec fn Offers.answer_of(self, person: Str) -> Answer? { (try @current()).answers.get(person) }

// Returns the new offer's number.
pub fn Offers.make(edit self, date: time.Date, cents: Cents) -> Int {
  // No signature carries over to a new offer.
  claim if succeeds {
    @current() is some(offer)
      and offer.answers.is_empty()
      and (offer.number, offer.date, offer.cents) == (result, date, cents)
  }

  claim if succeeds { result == old @last_number + 1 and @last_number == result }
  claim if fails { identical(self, old self) }

  if @current() is some(offer) {
    // Otherwise a command that's sent twice would set aside the signatures.
    if cents == offer.cents {
      fail refusal("offer {offer.number} is already for that amount")
    }

    if date < offer.date {
      fail refusal("offer {offer.number} was made later, on {offer.date}")
    }
  }

  if @history.size >= max_offers { fail refusal("a parcel can't have over {max_offers} offers") }
  @last_number += 1
  @history.push(Offer { number: @last_number, date, cents })
  @last_number
}

// Removes an offer that was entered by mistake. The one before it is then current again.
pub fn Offers.retract(edit self, number: Int) {
  // No answer is lost.
  claim succeeds
    == ((old self).current() is some(offer) and offer.number == number and offer.answers.is_empty())
  claim if succeeds {
    identical(@history[..], (old @history)[..(old @history).size - 1])
  }

  claim @last_number == old @last_number

  if not @current_numbered(number).answers.is_empty() {
    fail refusal("offer {number} has been answered")
  }

  _ = @history.pop()
}

// That's the current offer, neither it nor the owner's last answer is later, and there's room.
pub spec fn Offers.is_open_to(self, number: Int, owner: Str, date: time.Date) -> Bool {
  offer = @current() else return false
  offer.number == number and offer.date <= date and match @answer_of(owner) {
    some(known) => known.date <= date
    none => @history.sum(each => each.answers.size) < max_answers
  }
}

// Stores an answer that answers.stet has accepted.
pub fn Offers.store_answer(edit self, number: Int, owner: Str, answer: Answer) {
  proved require if @answer_of(owner) is some(known) {
    known.date < answer.date or (known.date == answer.date and answer.decision is :refused)
  }

  claim if succeeds { changes_one_answer(old self, self, number, owner, answer) }

  is_full = @history.sum(offer => offer.answers.size) >= max_answers
  edit offer = @current_to_edit(number)
  if is_full and not offer.answers.has(owner) {
    fail refusal("a parcel can't have over {max_answers} answers")
  }

  offer.answers[owner] = answer
}

pub fn Offers.erase_answer(edit self, number: Int, owner: Str) {
  claim if succeeds { changes_one_answer(old self, self, number, owner, none) }

  if @current_to_edit(number).answers.swap_remove(owner) is none {
    fail refusal("{owner} hasn't answered offer {number}")
  }
}

// The current offer has that number, and it's the same afterward but for this owner's answer.
pub spec fn changes_one_answer(
  before: Offers,
  after: Offers,
  number: Int,
  owner: Str,
  answer: Answer?,
) -> Bool {
  was = before.current() else return false
  now = after.current() else return false
  was.number == number
    and (now.number, now.date, now.cents) == (was.number, was.date, was.cents)
    and identical(
      after.history[..after.history.size - 1],
      before.history[..before.history.size - 1],
    )
    and after.last_number == before.last_number
    and every person: Text {
      after.answer_of(person) == if person == owner { answer } else { before.answer_of(person) }
    }
}

pub table Stance | label: Str {
  unanswered     | "hasn't answered"
  signed         | "signed"
  outdated       | "signed for a different share"
  refused        | "refused"
}

// Where an owner stands, who holds `share` now and last acquired any of it on `acquired`, if ever.
pub fn stance(answer: Answer, share: Fraction, acquired: time.Date?) -> Stance {
  // A signature never covers land that its signer got afterward, or wasn't known to hold.
  claim (result is :signed)
    == (answer.decision is :signed(signed_for)
      and (acquired else answer.date) <= answer.date
      and share.compare(signed_for) <= 0)

  Answer { date, decision } = answer
  has_acquired_since = acquired is some(day) and day > date
  match decision {
    :refused => :refused
    :signed(signed_for) if not has_acquired_since and share.compare(signed_for) <= 0 => :signed
    :signed(_) => :outdated
  }
}
