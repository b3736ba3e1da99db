// The payments that have been made for each parcel. They outlast any one closing.
import time
import server/store
import ./fields { Cents, Code, Name, write_amount }
import ./refusal { refusal }

const max_checks = 20_000  // for one parcel

pub data Check { id: Code, date: time.Date, cents: Cents, payee: Name }

// By parcel, and then in the order that they were entered. They aren't in the parcel's own row,
// since a change saves the whole of a row, and each payment would write all the others again.
pub type Ledger { checks: store.Table<(Code, Int), Check> = store.Table() }

pub Ledger is store.Tables

pub fn Ledger.new() -> Ledger { Ledger {} }

pub fn Ledger.checks_for(self, parcel: Code) -> List<Check> {
  claim every number: Int {
    if @checks.row((parcel, number)) is some(check) { result.has(check) }
  }

  @checks.all().under(parcel).values()
}

pub fn Ledger.count_for(self, parcel: Code) -> Int { @checks.count_under(parcel) }

pub spec fn Ledger.paid_to(self, parcel: Code, payee: Str) -> Int {
  @checks_for(parcel).sum(check => if check.payee == payee { check.cents } else { 0 })
}

// Every payment in `earlier` is still here, as it was.
pub spec fn Ledger.keeps(self, earlier: Ledger) -> Bool {
  every key: (Code, Int) {
    if earlier.checks.row(key) is some(check) { @checks.row(key) == check }
  }
}

// It's `earlier` with just this payment added.
pub spec fn Ledger.adds(self, earlier: Ledger, parcel: Code, check: Check) -> Bool {
  any number: Int {
    earlier.checks.row((parcel, number)) is none
      and @checks.row((parcel, number)) == check
      and @checks.differs_only_at(earlier.checks, (parcel, number))
  }
}

// How much has gone to each person who has been paid.
pub fn Ledger.totals(self, parcel: Code) -> Map<Text, Int> {
  claim every person: Text { (result.get(person) else 0) == @paid_to(parcel, person) }

  checks = @checks_for(parcel)
  var totals = Map<Text, Int>()
  for at, check in checks {
    invariant every person: Text {
      (totals.get(person) else 0)
        == checks[..at].sum(done => if done.payee == person { done.cents } else { 0 })
    }

    totals[check.payee] = (totals.get(check.payee) else 0) + check.cents
  }

  totals
}

// `due` is all that the payee is to get, which includes what they've been paid.
pub fn Ledger.record(edit self, parcel: Code, check: Check, due: Cents) {
  claim succeeds == (old self).has_room_for(parcel, check, due)
  claim if succeeds { @adds(old self, parcel, check) }
  claim if fails { identical(self, old self) }

  earlier = @checks_for(parcel)
  if earlier.any(other => other.id == check.id) {
    fail refusal("there is already a payment {check.id}")
  }

  owed = due - earlier.sum(other => if other.payee == check.payee { other.cents } else { 0 })
  if owed <= 0 { fail refusal("{check.payee} isn't owed anything") }
  if check.cents > owed {
    fail refusal("{check.payee} is owed only {write_amount(owed)}")
  }

  if earlier.size >= max_checks {
    fail refusal("a parcel can't have over {max_checks} payments")
  }

  last = @checks.all().under(parcel).reversed().limit(1).keys().first()?.1 else 0
  @checks.insert((parcel, last + 1), check)
}

pub spec fn Ledger.has_room_for(self, parcel: Code, check: Check, due: Int) -> Bool {
  owed = due - @paid_to(parcel, check.payee)
  owed > 0
    and check.cents <= owed
    and @checks_for(parcel).size < max_checks
    and every other in @checks_for(parcel) { other.id != check.id }
}

pub fn Ledger.remove(edit self, parcel: Code, id: Code) -> Check {
  // It removes just that payment.
  claim if succeeds {
    result.id == id and any number: Int {
      (old @checks).row((parcel, number)) == result
        and @checks.row((parcel, number)) is none
        and @checks.differs_only_at(old @checks, (parcel, number))
    }
  }

  rows = @checks.all().under(parcel).to_list()
  (key, check) =
    rows.first_where(row => row.1.id == id) else fail refusal("there is no payment {id}")
  @checks.remove(key)
  check
}

pub fn write_check(check: Check) -> Text {
  "{check.id} {check.date} {write_amount(check.cents)} {check.payee}"
}
