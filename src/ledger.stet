// The payments that have been made for each parcel. They outlast any one closing.
import time
import server/store
import ./fields { Cents, Code, Name, write_amount }
import ./refusal { refusal }

const max_checks = 20_000  // for one parcel

pub data Check { id: Code, date: time.Date, cents: Cents, payee: Name }

// By parcel, and then in the order that they were entered. They aren't in the parcel's own row,
// since a change saves the whole of a row, and each payment would write all the others again.
pub type Ledger { checks: store.Table<(Code, Int), Check> = store.Table() }

pub Ledger is store.Tables

pub fn Ledger.new() -> Ledger { Ledger {} }

pub fn Ledger.checks_for(self, parcel: Code) -> List<Check> { @checks.all().under(parcel).values() }

pub fn Ledger.count_for(self, parcel: Code) -> Int { @checks.count_under(parcel) }

// How much has gone to each person who has been paid.
pub fn Ledger.totals(self, parcel: Code) -> Map<Text, Int> {
  var totals = Map<Text, Int>()
  for check in @checks_for(parcel) {
    totals[check.payee] = (totals.get(check.payee) else 0) + check.cents
  }

  totals
}

// `due` is all that the payee is to get, which includes what they've been paid.
pub fn Ledger.record(edit self, parcel: Code, check: Check, due: Cents) {
  earlier = @checks_for(parcel)
  if earlier.any(other => other.id == check.id) {
    fail refusal("there is already a payment {check.id}")
  }

  owed = due - earlier.sum(other => if other.payee == check.payee { other.cents } else { 0 })
  if owed <= 0 { fail refusal("{check.payee} isn't owed anything") }
  if check.cents > owed {
    fail refusal("{check.payee} is owed only {write_amount(owed)}")
  }

  if earlier.size >= max_checks {
    fail refusal("a parcel can't have over {max_checks} payments")
  }

  last = @checks.all().under(parcel).reversed().limit(1).keys().first()?.1 else 0
  @checks.insert((parcel, last + 1), check)
}

pub fn Ledger.remove(edit self, parcel: Code, id: Code) -> Check {
  rows = @checks.all().under(parcel).to_list()
  (key, check) =
    rows.first_where(row => row.1.id == id) else fail refusal("there is no payment {id}")
  @checks.remove(key)
  check
}

pub fn write_check(check: Check) -> Text {
  "{check.id} {check.date} {write_amount(check.cents)} {check.payee}"
}
