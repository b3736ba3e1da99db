// The payments that have been made for one parcel. They outlast any one closing.
import time
import server/store
import ./fields { Cents, Code, Name, write_amount }
import ./refusal { refusal }

const max_checks = 20_000

pub data Check { id: Code, date: time.Date, cents: Cents, payee: Name }

// The checks are in the order that they were entered.
pub type Ledger { pub readonly checks: List<Check> = [] }

pub Ledger is store.Row

pub fn Ledger.new() -> Ledger { Ledger {} }

pub fn Ledger.paid_to(self, payee: Str) -> Int {
  @checks.sum(check => if check.payee == payee { check.cents } else { 0 })
}

// What `paid_to` gives, for everyone who has been paid.
pub fn Ledger.totals(self) -> Map<Text, Int> {
  var totals = Map<Text, Int>()
  for check in @checks {
    totals[check.payee] = (totals.get(check.payee) else 0) + check.cents
  }

  totals
}

// `due` is all that the payee is to get, which includes what they've been paid.
pub fn Ledger.record(edit self, check: Check, due: Cents) {
  if @checks.any(other => other.id == check.id) {
    fail refusal("there is already a payment {check.id}")
  }

  owed = due - @paid_to(check.payee)
  if owed <= 0 { fail refusal("{check.payee} isn't owed anything") }
  if check.cents > owed {
    fail refusal("{check.payee} is owed only {write_amount(owed)}")
  }

  if @checks.size >= max_checks {
    fail refusal("a parcel can't have over {max_checks} payments")
  }

  @checks.push(check)
}

pub fn Ledger.remove(edit self, id: Code) -> Check {
  at = @checks.find_where(check => check.id == id) else fail refusal("there is no payment {id}")
  @checks.remove(at)
}

pub fn write_check(check: Check) -> Text {
  "{check.id} {check.date} {write_amount(check.cents)} {check.payee}"
}
