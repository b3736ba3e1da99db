import ./helpers { date }
import ./refusal { Refusal }

fn check(id: Code, cents: Cents, payee: Name) -> Check {
  Check { id, date: date("2025-02-01"), cents, payee }
}

test "each payee can be paid up to their due, and not a cent more" {
  var ledger = Ledger()
  ledger.record(check("K1", 60, "Ann"), 100)
  ledger.record(check("K2", 100, "Bo"), 100)
  expect ledger.record(check("K3", 41, "Ann"), 100) fails Refusal {
    reason: "Ann is owed only $0.40",
  }

  ledger.record(check("K3", 40, "Ann"), 100)
  expect ledger.record(check("K4", 1, "Ann"), each(0, 99, 100)) fails Refusal {
    reason: "Ann isn't owed anything",
  }
}

test "a parcel has room for 20,000 payments, and removing one leaves the others in order" {
  var ledger = Ledger { checks: List.filled_by(19_999, at => check("K{at}", 1, "Ann")) }
  ledger.record(check("LAST", 1, "Ann"), 30_000)
  expect ledger.record(check("MORE", 1, "Ann"), 30_000) fails Refusal {
    reason: "a parcel can't have over 20000 payments",
  }

  expect ledger.remove("K1").id == "K1"
  ledger.record(check("K1", 1, "Ann"), 30_000)
  ids = ledger.checks.map(paid => paid.id)
  expect ids[..3] == ["K0", "K2", "K3"] and ids[19_998..] == ["LAST", "K1"]
}
