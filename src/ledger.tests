import ./helpers { date }
import ./refusal { Refusal }

fn payment(id: Code, cents: Cents, payee: Name) -> Payment {
  Payment { id, date: date("2025-02-01"), cents, payee }
}

test "each payee can be paid up to their due, and not a cent more" {
  var ledger = Ledger()
  _ = ledger.record("A", payment("K1", 60, "Ann"), 100)
  _ = ledger.record("A", payment("K2", 100, "Bo"), 100)
  expect ledger.record("A", payment("K3", 41, "Ann"), 100) fails Refusal {
    reason: "Ann is owed only $0.40",
  }

  _ = ledger.record("A", payment("K3", 40, "Ann"), 100)
  expect ledger.record("A", payment("K4", 1, "Ann"), each(0, 99, 100)) fails Refusal {
    reason: "Ann isn't owed anything",
  }
}

test "each parcel has its own payments, even if its id begins with another's" {
  var ledger = Ledger()
  for parcel in ["A", "A1", "B"] { _ = ledger.record(parcel, payment("K1", 100, "Ann"), 100) }
  _ = ledger.remove("A", "K1")
  expect ledger.payments_for("A").is_empty() and ledger.count_for("A") == 0
  expect ledger.totals("A1")["Ann"] == 100 and ledger.totals("B")["Ann"] == 100
}

test "a parcel has room for 20,000 payments, and removing one leaves the others in order" {
  var ledger = Ledger()
  for at in 0..19_999 {
    ledger.payments.insert(("A", at + 1), payment("K{at}", 1, "Ann"))
  }

  _ = ledger.record("A", payment("LAST", 1, "Ann"), 30_000)
  expect ledger.record("A", payment("MORE", 1, "Ann"), 30_000) fails Refusal {
    reason: "a parcel can't have over 20000 payments",
  }

  _ = ledger.record("B", payment("MORE", 1, "Ann"), 30_000)
  expect ledger.remove("A", "K1").id == "K1"
  _ = ledger.record("A", payment("K1", 1, "Ann"), 30_000)
  ids = ledger.payments_for("A").map(paid => paid.id)
  expect ids[..3] == ["K0", "K2", "K3"] and ids[19_998..] == ["LAST", "K1"]
}
