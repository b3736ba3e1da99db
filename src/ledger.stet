// The payments that have been made for each parcel. They outlast any one closing.
import time
import server/store
import ./fields { Cents, Code, Name, write_amount }
import ./refusal { refusal }

const max_payments = 20_000  // for one parcel

pub data Payment { id: Code, date: time.Date, cents: Cents, payee: Name }

// By parcel, and then in the order that they were entered. They aren't in the parcel's own row,
// since a change saves the whole of a row, and each payment would write all the others again.
pub type Ledger { payments: store.Table<(Code, Int), Payment> = store.Table() }

pub Ledger is store.Tables { payments as "checks" }

pub fn Ledger.new() -> Ledger { Ledger {} }

pub fn Ledger.payments_for(self, parcel: Code) -> List<Payment> {
  claim every number: Int {
    if @payments.row((parcel, number)) is some(payment) { result.has(payment) }
  }

  @payments.all().under(parcel).values()
}

pub fn Ledger.count_for(self, parcel: Code) -> Int { @payments.count_under(parcel) }

pub spec fn Ledger.paid_to(self, parcel: Code, payee: Str) -> Int {
  @payments_for(parcel).sum(payment => if payment.payee == payee { payment.cents } else { 0 })
}

// Every payment in `earlier` is still here, as it was.
pub spec fn Ledger.keeps(self, earlier: Ledger) -> Bool {
  every key: (Code, Int) {
    if earlier.payments.row(key) is some(payment) { @payments.row(key) == payment }
  }
}

// It's `earlier` with just this payment added.
pub spec fn Ledger.adds(self, earlier: Ledger, parcel: Code, payment: Payment) -> Bool {
  any number: Int {
    earlier.payments.row((parcel, number)) is none
      and @payments.row((parcel, number)) == payment
      and @payments.differs_only_at(earlier.payments, (parcel, number))
  }
}

// How much has gone to each person who has been paid.
pub fn Ledger.totals(self, parcel: Code) -> Map<Text, Int> {
  claim every person: Text { (result.get(person) else 0) == @paid_to(parcel, person) }

  add_up(@payments_for(parcel))
}

fn add_up(payments: [Payment]) -> Map<Text, Int> {
  var totals = Map<Text, Int>()
  for at, payment in payments {
    invariant every person: Text {
      (totals.get(person) else 0)
        == payments[..at].sum(done => if done.payee == person { done.cents } else { 0 })
    }

    totals.get_or_insert(payment.payee, 0) += payment.cents
  }

  totals
}

// `due` is all that the payee is to get, which includes what they've been paid. It returns the
// parcel's new totals, so that its payments needn't be read a second time.
pub fn Ledger.record(edit self, parcel: Code, payment: Payment, due: Cents) -> Map<Text, Int> {
  claim succeeds == (old self).has_room_for(parcel, payment, due)
  claim if succeeds { @adds(old self, parcel, payment) }
  claim if fails { identical(self, old self) }
  claim if succeeds {
    every person: Text {
      (result.get(person) else 0)
        == (old self).paid_to(parcel, person)
          + if person == payment.payee { payment.cents } else { 0 }
    }
  }

  earlier = @payments_for(parcel)
  if earlier.any(other => other.id == payment.id) {
    fail refusal("there is already a payment {payment.id}")
  }

  var totals = add_up(earlier)
  paid = totals.get(payment.payee) else 0
  owed = due - paid
  if owed <= 0 { fail refusal("{payment.payee} isn't owed anything") }
  if payment.cents > owed {
    fail refusal("{payment.payee} is owed only {write_amount(owed)}")
  }

  if earlier.size >= max_payments {
    fail refusal("a parcel can't have over {max_payments} payments")
  }

  last = @payments.all().under(parcel).reversed().limit(1).keys().first()?.1 else 0
  @payments.insert((parcel, last + 1), payment)
  totals[payment.payee] = paid + payment.cents
  totals
}

pub spec fn Ledger.has_room_for(self, parcel: Code, payment: Payment, due: Int) -> Bool {
  owed = due - @paid_to(parcel, payment.payee)
  owed > 0
    and payment.cents <= owed
    and @payments_for(parcel).size < max_payments
    and every other in @payments_for(parcel) { other.id != payment.id }
}

pub fn Ledger.remove(edit self, parcel: Code, id: Code) -> Payment {
  // It removes just that payment.
  claim if succeeds {
    result.id == id and any number: Int {
      (old @payments).row((parcel, number)) == result
        and @payments.row((parcel, number)) is none
        and @payments.differs_only_at(old @payments, (parcel, number))
    }
  }

  rows = @payments.all().under(parcel).to_list()
  (key, payment) =
    rows.first_where(row => row.1.id == id) else fail refusal("there is no payment {id}")
  @payments.remove(key)
  payment
}

pub fn write_payment(payment: Payment) -> Text {
  "{payment.id} {payment.date} {write_amount(payment.cents)} {payment.payee}"
}
