// A granted easement stays with the land, so a closing fixes who owned the parcel on its date, and
// what each of them is due.
import time
import server/store
import ./defects { Defect }
import ./fields { Cents, Code }
import ./fraction { Fraction }
import ./ledger { Check, Ledger }
import ./ownership { Ownership }
import ./parcel { Parcel }
import ./payments
import ./policy { Policy }
import ./refusal { refusal }
import ./standing { assess_on }
import ./state { State }

pub data Stake { share: Fraction, due: Cents }

// Only `close` makes one. It's for the parcel's current offer, which can't change while it lasts.
pub type Closing { pub readonly date: time.Date, pub readonly stakes: Map<Text, Stake> }

pub Closing is store.Row

pub fn Closing.due_to(self, person: Str) -> Cents { @stakes.get(person)?.due else 0 }

// ## Closing a parcel

pub fn close(
  state: State,
  parcel: Parcel,
  policy: Policy,
  number: Int,
  date: time.Date,
) -> Closing {
  parcel.check_has_no_closing()
  offer = parcel.offers.current() else fail refusal("no offer has been made")
  if offer.number != number { fail refusal("the current offer is number {offer.number}") }
  for owner, answer in offer.answers {
    if answer.date > date { fail refusal("{owner} answered later, on {answer.date}") }
  }

  standing = assess_on(state, parcel, policy, date)
  if standing.verdict is not :cleared {
    fail refusal("the parcel isn't cleared as of {date} ({standing.verdict.label})")
  }

  Closing { date, stakes: stakes_in(offer.cents, standing.owners) }
}

fn stakes_in(offer: Cents, owners: Ownership) -> Map<Text, Stake> {
  var stakes = Map<Text, Stake>()
  for payment in payments.apportion(offer, owners) {
    stakes[payment.owner] = Stake { share: owners.share_of(payment.owner), due: payment.cents }
  }

  stakes
}

// ## Doubts

// The reasons to doubt it. They're worked out afresh each time, and never stored.
pub fn Closing.doubts(self, state: State, parcel: Parcel) -> List<Defect> {
  is_changed = not @has_shares_of(parcel.title.owners_on(@date))
  changed: List<Defect> = if is_changed { [:owners_changed(@date)] } else { [] }
  dead = @stakes.keys().filter(owner => state.had_died_by(owner, @date))
  changed
    + dead.sorted().map(owner => Defect.had_died(owner, @date))
    + parcel.disputes.map(dispute => Defect.disputed(dispute))
}

fn Closing.has_shares_of(self, owners: Ownership) -> Bool {
  owners.parts.all((owner, _) => @stakes.has(owner))
    and @stakes.all((owner, stake) => stake.share.compare(owners.share_of(owner)) == 0)
}

// ## Paying

// What someone is still owed on one parcel.
pub data Debt { payee: Text, parcel: Code, cents: Int }

pub fn Closing.debts(self, id: Code, ledger: Ledger) -> List<Debt> {
  totals = ledger.totals(id)
  var debts = List<Debt>()
  for payee, stake in @stakes {
    cents = stake.due - (totals.get(payee) else 0)
    if cents > 0 { debts.push(Debt { payee, parcel: id, cents }) }
  }

  debts
}

pub fn pay(edit state: State, id: Code, check: Check) {
  parcel = state.parcel(id)
  closing = parcel.closing else fail refusal("this parcel has no closing")
  if closing.doubts(state, parcel).first() is some(doubt) {
    fail refusal("the closing is in doubt: {doubt}")
  }

  if check.date < closing.date { fail refusal("the closing wasn't until {closing.date}") }
  state.ledger.record(id, check, closing.due_to(check.payee))
}
