import ./desk { shared_parcel }

type Dollars = Int where 1 <= it <= 9
type Payee = Int where 0 <= it < 4

// The deed is corrected to these owners, who close on this offer. Then some payments are tried.
data Reclosing { owners: [Payee; 2], offer: Dollars, payments: [(Payee, Dollars); 2] }
type Reclosings = List<Reclosing> where it.size <= 4

// The first amount in `text`, in cents.
fn cents_in(text: Str) -> Int {
  amount = (text.cut('$').1 else return 0).cut(' ').0
  amount.replace(".", "").to_int() else panic("{amount} isn't money")
}

test "a report never asks for more than is left of the offer, but for the amount that it warns of" (
  reclosings: Reclosings,
) {
  var desk = shared_parcel(), paid = 0
  desk.prepare(["route R 1", "cross R 0 1 A"])
  for round, Reclosing { owners, offer, payments } in reclosings {
    grantees = Set.of(owners).map(owner => "N{owner}")
    _ = desk.accepts("reopen")
    desk.prepare(["amend ROOT 1950-01-01 all from ?untraced to {grantees.join("; ")}"])
    _ = desk.accepts("offer 2025-01-01 {offer}")
    number = desk.state.parcel("A").offers.current()?.number else panic("it has an offer")
    for name in grantees { desk.prepare(["sign {number} 2025-01-1{round} {name}"]) }
    desk.prepare(["close {number} 2025-02-01"])

    for at, (payee, dollars) in payments {
      if desk.accepts("pay K{round}-{at} 2025-02-01 {dollars} N{payee}") { paid += dollars * 100 }
      debts = desk.run("report R").details.filter(line => line.starts_with("    A: "))
      for debt in debts {
        overpaid = cents_in(debt.cut('(').1 else "")
        expect debts.sum(each => cents_in(each)) - overpaid == offer * 100 - paid
      }
    }
  }
}
