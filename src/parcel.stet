// All that agents have recorded about one parcel, apart from its payments.
import time
import ./chain
import ./closing { Closing }
import ./offers { Answer, Offers, Stance }
import ./ownership { Ownership }
import ./refusal { Refusal, refusal }
import ./title { Title }

const max_open_disputes = 100

// Any doubt about the title that deeds can't express, such as a lawsuit or a suspected forgery.
pub data Dispute { number: Int, reason: Text }

pub data Parcel {
  description: Text,
  title: Title = Title(),
  offers: Offers = Offers(),
  disputes: List<Dispute> = [],  // those that are open
  disputes_opened: Int = 0,      // A number is never reused, so a repeated `settle` does no harm.
  closing: Closing? = none,
}

// The parcel without the deeds that are dated after that day.
pub fn Parcel.as_of(self, date: time.Date) -> Parcel {
  Parcel { ..self, title: @title.as_of(date) }
}

// ## Disputes

// Returns the dispute's number.
pub fn Parcel.open_dispute(edit self, reason: Str) -> Int {
  if @disputes.size >= max_open_disputes {
    fail refusal("a parcel can't have over {max_open_disputes} open disputes")
  }

  @disputes_opened += 1
  @disputes.push(Dispute { number: @disputes_opened, reason })
  @disputes_opened
}

pub fn Parcel.settle_dispute(edit self, number: Int) -> Dispute {
  at = @disputes.find_where(dispute => dispute.number == number)
    else fail refusal("there is no open dispute {number}")
  @disputes.remove(at)
}

// ## The closing

pub fn Parcel.check_has_no_closing(self) {
  if @closing is some(closed) {
    fail refusal("this parcel has a closing, dated {closed.date}")
  }
}

// A closing rests on the offer and its answers, so they can't change while there is one.
pub fn Parcel.offers_to_edit(edit self) -> edit Offers fails Refusal {
  @check_has_no_closing()
  @offers
}

pub fn Parcel.reopen(edit self) -> Closing {
  @closing.take() else fail refusal("this parcel has no closing")
}

// ## Signatures

pub spec fn Parcel.is_owned_by(self, person: Str) -> Bool {
  chain.parts_held(@title.deeds, person) > 0
}

// An owner's latest answer to the current offer is a signature, for no less than they hold now, and
// no deed that's dated after it gives them a share.
pub spec fn Parcel.signature_counts(self, person: Str) -> Bool {
  Answer { date, decision } = @offers.answer_of(person) else return false
  :signed(signed_for) = decision else return false
  deeds = @title.deeds
  @is_owned_by(person)
    and chain.parts_held(deeds, person) * signed_for.denominator.value()
      <= signed_for.numerator.value() * chain.parts_in_all(deeds)
    and every deed in deeds {
      if chain.acquires(deed, person) { deed.date <= date }
    }
}

pub spec fn Parcel.stance_of(self, owner: Str) -> Stance {
  answer = @offers.answer_of(owner) else return :unanswered
  if answer.decision is :refused { return :refused }
  if @signature_counts(owner) { :signed } else { :outdated }
}

// Where each of the current owners stands on the current offer.
pub fn Parcel.stances(self, owners: Ownership) -> Map<Text, Stance> {
  proved require chain.leads_to(@title.deeds, owners)
  claim every person: Text {
    (result.get(person) else :unanswered)
      == if @is_owned_by(person) { @stance_of(person) } else { :unanswered }
  }

  var stances = Map<Text, Stance>()
  offer = @offers.current() else return stances
  acquired = @title.acquisition_dates()
  for owner, answer in offer.answers {
    invariant every person: Text {
      (stances.get(person) else :unanswered)
        == if @is_owned_by(person) and not _rest.has(person) {
          @stance_of(person)
        } else {
          :unanswered
        }
    }

    proof chain.same_owners(@title.deeds, owners)
    if owners.parts.has(owner) {
      if answer.decision is :signed(signed_for) {
        proof chain.compares_alike(@title.deeds, owners, owner, signed_for)
      }

      stances[owner] = offers.stance(answer, owners.share_of(owner), acquired.get(owner))
    }
  }

  stances
}
