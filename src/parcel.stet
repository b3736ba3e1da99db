// All that agents have recorded about one parcel.
import time
import ./offers { Answer, Decision, Offers, Stance }
import ./ownership { Ownership }
import ./refusal { refusal }
import ./title { Title }

const max_open_disputes = 100

// Any doubt about the title that deeds can't express, such as a lawsuit or a suspected forgery.
pub data Dispute { number: Int, reason: Text }

pub data Parcel {
  description: Text,
  title: Title = Title(),
  offers: Offers = Offers(),
  disputes: List<Dispute> = [],  // those that are open
  disputes_opened: Int = 0,      // A number is never reused, so a repeated `settle` does no harm.
}

// ## Disputes

// Returns the dispute's number.
pub fn Parcel.open_dispute(edit self, reason: Str) -> Int {
  if @disputes.size >= max_open_disputes {
    fail refusal("a parcel can't have over {max_open_disputes} open disputes")
  }

  @disputes_opened += 1
  @disputes.push(Dispute { number: @disputes_opened, reason })
  @disputes_opened
}

pub fn Parcel.settle_dispute(edit self, number: Int) -> Dispute {
  at = @disputes.find_where(dispute => dispute.number == number)
    else fail refusal("there is no open dispute {number}")
  @disputes.remove(at)
}

// ## Answers

pub type Response = signs | refuses

pub fn Parcel.record_answer(
  edit self,
  offer: Int,
  date: time.Date,
  owner: Str,
  response: Response,
) {
  share = @title.owners().share_of(owner)
  if share.numerator.is_zero() { fail refusal("{owner} doesn't own a share of this parcel") }
  if @title.acquisition_dates().get(owner) is some(acquired) and date < acquired {
    fail refusal("{owner} acquired a share later, on {acquired}, and has to answer for that")
  }

  decision: Decision = if response is :signs { :signed(share) } else { :refused }
  @offers.record_answer(offer, owner, Answer { date, decision })
}

pub spec fn Parcel.has_signed(self, owner: Str) -> Bool {
  @offers.current() is some(offer)
    and offer.answers.get(owner) is some(answer)
    and answer.decision is :signed(_)
}

// Where each of the current owners stands on the current offer, if they've answered it.
pub fn Parcel.stances(self, owners: Ownership) -> Map<Text, Stance> {
  claim every owner: Text {
    if result.get(owner) is some(:signed) { @has_signed(owner) }
  }

  var stances = Map<Text, Stance>()
  offer = @offers.current() else return stances
  for owner, acquired in @title.acquisition_dates() {
    if owners.parts.has(owner) and offer.answers.get(owner) is some(answer) {
      stances[owner] = offers.stance(answer, owners.share_of(owner), acquired)
    }
  }

  stances
}
