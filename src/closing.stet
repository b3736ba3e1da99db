// A granted easement stays with the land, so a closing fixes who owned the parcel on its date, and
// what each of them is due.
import time
import server/store
import ./fields { Cents }
import ./fraction { Fraction }
import ./ownership { Ownership }
import ./parcel { Parcel }
import ./payments
import ./policy { Policy }
import ./refusal { refusal }
import ./standing { assess_on }
import ./state { State }

pub data Stake { share: Fraction, due: Cents }

// Only `close` makes one. It's for the parcel's current offer, which can't change while it lasts.
pub type Closing { pub readonly date: time.Date, pub readonly stakes: Map<Text, Stake> }

pub Closing is store.Row

pub fn close(
  state: State,
  parcel: Parcel,
  policy: Policy,
  number: Int,
  date: time.Date,
) -> Closing {
  parcel.check_has_no_closing()
  offer = parcel.offers.current() else fail refusal("no offer has been made")
  if offer.number != number { fail refusal("the current offer is number {offer.number}") }
  for owner, answer in offer.answers {
    if answer.date > date { fail refusal("{owner} answered later, on {answer.date}") }
  }

  standing = assess_on(state, parcel, policy, date)
  if standing.verdict is not :cleared {
    fail refusal("the parcel isn't cleared as of {date} ({standing.verdict.label})")
  }

  Closing { date, stakes: stakes_in(offer.cents, standing.owners) }
}

fn stakes_in(offer: Cents, owners: Ownership) -> Map<Text, Stake> {
  var stakes = Map<Text, Stake>()
  for payment in payments.apportion(offer, owners) {
    stakes[payment.owner] = Stake { share: owners.share_of(payment.owner), due: payment.cents }
  }

  stakes
}
