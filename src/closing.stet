// A granted easement stays with the land, so a closing fixes who owned the parcel on its date, and
// what each of them is due.
import time
import server/store
import ./allotments
import ./chain
import ./defects { Defect }
import ./fields { Cents, Code }
import ./fraction { Fraction }
import ./ledger { Payment, Ledger }
import ./ownership { Ownership }
import ./parcel { Parcel }
import ./policy { Policy }
import ./refusal { refusal }
import ./standing { standing_on }
import ./state { State }
import ./title { Deed, Title }

pub data Stake { share: Fraction, due: Cents }

// Only `close` makes one. It's for the parcel's current offer, which can't change while it lasts.
pub type Closing { pub readonly date: time.Date, pub readonly stakes: Map<Text, Stake> }

pub Closing is store.Row

pub fn Closing.due_to(self, person: Str) -> Cents { @stakes.get(person)?.due else 0 }

// ## Closing a parcel

pub fn close(
  state: State,
  parcel: Parcel,
  policy: Policy,
  number: Int,
  date: time.Date,
) -> Closing {
  // **A closing meets the policy when it's entered,** and nothing else stands in its way.
  claim succeeds
    == (parcel.closing is none
      and parcel.offers.current() is some(offer)
      and offer.number == number
      and every _, answer in offer.answers { answer.date <= date }
      and standing_on(state, parcel, policy, date).verdict is :cleared)

  // It fixes that day's owners and shares, so it doesn't start out in doubt.
  claim if succeeds { result.date == date and result.stands(state, parcel) }

  // **The dues add up to the offer,** and none is off by as much as a cent.
  claim if succeeds {
    parcel.offers.current() is some(offer) and divides(result.stakes, offer.cents)
  }

  parcel.check_has_no_closing()
  offer = parcel.offers.current_numbered(number)
  for owner, answer in offer.answers {
    if answer.date > date { fail refusal("{owner} answered later, on {answer.date}") }
  }

  standing = standing_on(state, parcel, policy, date)
  if standing.verdict is not :cleared {
    fail refusal("the parcel isn't cleared as of {date} ({standing.verdict.label})")
  }

  proof chain.same_owners(chain.dated_through(parcel.title.deeds, date), standing.owners)
  Closing { date, stakes: stakes_in(offer.cents, standing.owners) }
}

fn stakes_in(offer: Cents, owners: Ownership) -> Map<Text, Stake> {
  claim divides(result, offer)
  claim every person: Text { result.has(person) == owners.parts.has(person) }
  claim every owner, stake in result { stake.share == owners.share_of(owner) }

  amounts = allotments.apportion(offer, owners)
  var stakes = Map<Text, Stake>()
  for at, allotment in amounts {
    invariant stakes.keys() == amounts[..at].map(done => done.owner)
    invariant stakes.values().sum(stake => stake.due) == amounts[..at].sum(done => done.cents)
    invariant every owner, stake in stakes {
      stake.share == owners.share_of(owner) and is_within_a_cent(stake, offer)
    }

    prove not stakes.has(allotment.owner)
    stakes[allotment.owner] = Stake {
      share: owners.share_of(allotment.owner),
      due: allotment.cents,
    }
  }

  stakes
}

spec fn divides(stakes: Map<Text, Stake>, offer: Int) -> Bool {
  stakes.values().sum(stake => stake.due) == offer
    and every _, stake in stakes { is_within_a_cent(stake, offer) }
}

spec fn is_within_a_cent(stake: Stake, offer: Int) -> Bool {
  whole = stake.share.denominator.value()
  -whole < stake.due * whole - offer * stake.share.numerator.value() < whole
}

// ## Doubts

// There's no dispute, none of its owners had died, and the deeds up to its date give just its
// shares.
pub spec fn Closing.stands(self, state: State, parcel: Parcel) -> Bool {
  opaque

  parcel.disputes.is_empty()
    and every owner, _ in @stakes { not state.had_died_by(owner, @date) }
    and @follows_from(chain.dated_through(parcel.title.deeds, @date))
}

spec fn Closing.follows_from(self, deeds: [Deed]) -> Bool {
  every owner, stake in @stakes { chain.holds_exactly(deeds, owner, stake.share) }
    and every person: Text {
      if chain.parts_held(deeds, person) > 0 { @stakes.has(person) }
    }
}

// **A deed that's dated after a closing neither puts it in doubt nor ends a doubt.**
pub proof fn later_deeds_dont_matter(
  closing: Closing,
  state: State,
  before: Parcel,
  after: Parcel,
  deed: Deed,
) {
  require deed.date > closing.date, after.disputes == before.disputes
  require after.title.deeds == chain.with_deed(before.title.deeds, deed)
  claim closing.stands(state, after) == closing.stands(state, before)

  chain.earlier_deeds_stay(before.title.deeds, deed, closing.date)
}

// The reasons to doubt it. They're worked out afresh each time, and never stored.
pub fn Closing.doubts(self, state: State, parcel: Parcel) -> List<Defect> {
  claim result.is_empty() == @stands(state, parcel)

  changed: List<Defect> = if @matches(parcel.title) { [] } else { [:owners_changed(@date)] }
  dead = state.dead_among(@stakes.keys(), @date).keys()
  prove if dead.first() is some(name) { @stakes.has(name) and state.had_died_by(name, @date) }
  changed
    + dead.sorted().map(owner => Defect.had_died(owner, @date))
    + parcel.disputes.map(dispute => Defect.disputed(dispute))
}

// Whether the deeds up to its date still give just its owners and shares.
fn Closing.matches(self, title: Title) -> Bool {
  spec deeds = chain.dated_through(title.deeds, @date)
  claim result == @follows_from(deeds)

  owners = title.owners_on(@date)
  proof chain.same_owners(deeds, owners)
  prove every owner, stake in @stakes {
    (stake.share.numerator.value() * owners.whole.value()
        == owners.held(owner) * stake.share.denominator.value())
      == chain.holds_exactly(deeds, owner, stake.share)
  } by {
    chain.equals_alike(deeds, owners, owner, stake.share)
  }

  owners.parts.all((owner, _) => @stakes.has(owner))
    and @stakes.all((owner, stake) => stake.share.compare(owners.share_of(owner)) == 0)
}

// ## Paying

// What someone is still owed on one parcel, and how much others have been overpaid there in all.
pub data Debt { payee: Text, parcel: Code, cents: Int, overpaid: Int }

pub fn Closing.debts(self, id: Code, ledger: Ledger) -> List<Debt> {
  claim every debt in result { debt.parcel == id and @is_owed(debt, ledger) }
  claim @is_all_listed(result, id, ledger)
  claim result.all_distinct(debt => debt.payee)

  totals = ledger.totals(id)
  overpaid = @overpaid(totals)
  var debts = List<Debt>()
  for payee, stake in @stakes {
    invariant every debt in debts {
      debt.parcel == id and @is_owed(debt, ledger) and not _rest.has(debt.payee)
    }

    invariant debts.all_distinct(debt => debt.payee)
    invariant every person, _ in @stakes {
      if @due_to(person) > ledger.paid_to(id, person) and not _rest.has(person) {
        any debt in debts { debt.parcel == id and debt.payee == person }
      }
    }

    cents = stake.due - (totals.get(payee) else 0)
    if cents > 0 { debts.push(Debt { payee, parcel: id, cents, overpaid }) }
  }

  debts
}

// All that has been paid beyond people's dues, given the ledger's totals for the parcel. Some may
// have gone to a debt's payee, under an old name.
pub fn Closing.overpaid(self, totals: Map<Text, Int>) -> Int {
  // **No overpayment goes unmentioned,** and none is made up.
  claim every person: Text { result >= (totals.get(person) else 0) - @due_to(person) }
  claim result == 0 or any person: Text { (totals.get(person) else 0) > @due_to(person) }

  var cents = 0
  for payee, paid in totals { cents += max(paid - @due_to(payee), 0) }
  cents
}

pub spec fn Closing.is_owed(self, debt: Debt, ledger: Ledger) -> Bool {
  debt.cents > 0
    and debt.cents == @due_to(debt.payee) - ledger.paid_to(debt.parcel, debt.payee)
    and debt.overpaid == @overpaid(ledger.totals(debt.parcel))
}

pub spec fn Closing.is_all_listed(self, debts: [Debt], id: Code, ledger: Ledger) -> Bool {
  every person, _ in @stakes {
    if @due_to(person) > ledger.paid_to(id, person) {
      any debt in debts { debt.parcel == id and debt.payee == person }
    }
  }
}

// Returns how much has been overpaid on the parcel.
pub fn pay(edit state: State, id: Code, payment: Payment) -> Int {
  claim succeeds
    == ((old state).parcels.row(id) is some(parcel)
      and parcel.closing is some(closing)
      and closing.stands(old state, parcel)
      and payment.date >= closing.date
      and (old state).ledger.has_room_for(id, payment, closing.due_to(payment.payee)))
  claim if succeeds { state.ledger.adds((old state).ledger, id, payment) }

  // The harm: **no payment takes its payee past their due.**
  claim if succeeds {
    state.parcels.row(id)?.closing is some(closing)
      and (old state).ledger.paid_to(id, payment.payee) + payment.cents
        <= closing.due_to(payment.payee)
  }

  parcel = state.parcel(id)
  closing = parcel.closing else fail refusal("this parcel has no closing")
  if closing.doubts(state, parcel).first() is some(doubt) {
    fail refusal("the closing is in doubt: {doubt}")
  }

  if payment.date < closing.date { fail refusal("the closing wasn't until {closing.date}") }
  totals = state.ledger.record(id, payment, closing.due_to(payment.payee))
  closing.overpaid(totals)
}
