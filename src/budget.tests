import ./desk { Desk, signed_parcel }
import ./helpers { date }
import ./ledger { Payment }
import ./refusal { Refusal }

test "payments count toward a report's limit, even with no closing" {
  set_time_limit(120s)
  var desk = Desk()
  desk.prepare(["dispute a lien", "route R 1001", "cross R 1000 1001 A"])
  payment = Payment { id: "K", date: date("2025-01-01"), cents: 1, payee: "Ann" }
  for at in 0..1_000 {
    desk.prepare(["new P{at}", "cross R {at} {at + 1} P{at}"])
    for number in 0..100 {
      _ = desk.state.ledger.record("P{at}", Payment { ..payment, id: "K{number}" }, 100)
    }
  }

  expect memory_needed(desk.state, "R", Span { from: 0, to: 1_000 }) > 0
  expect memory_needed(desk.state, "R", none) fails Refusal {
    reason: "that's too much for one report, so ask for a part: report ROUTE FROM TO",
  }
}

test "a report reserves memory for a closing's owners after their deeds are voided" {
  var desk = signed_parcel()
  desk.prepare(["close 1 2025-02-01", "route R 1", "cross R 0 1 A"])
  needed = memory_needed(desk.state, "R", none)
  desk.prepare(["void ROOT"])
  expect memory_needed(desk.state, "R", none) == needed
}
