// Divides an offer among a parcel's owners, by the largest remainder method.
import big { Nat }
import ./fields { Cents }
import ./ownership { Ownership }

pub data Payment { owner: Text, cents: Int }

// An owner's exact due is `cents` plus `remainder / whole` of a cent.
data Due { owner: Text, cents: Cents, remainder: Nat }

// Each owner's due is rounded down, and the cents that are left go to those who lost the most by
// that. Ties go by name, so the order in which deeds were entered doesn't matter.
pub fn apportion(offer: Cents, owners: Ownership) -> List<Payment> {
  // **Payments sum to the offer.**
  claim result.sum(payment => payment.cents) == offer

  // Each owner gets one payment, nobody else gets any, and none is off by as much as a cent.
  claim is_permutation(result.map(payment => payment.owner), owners.parts.keys())
  claim every payment in result { is_within_a_cent(payment, offer, owners) }

  var dues = round_down(offer, owners)
  spec unsorted = dues
  dues.sort_with((a, b) => (b.remainder.compare(a.remainder), a.owner[..]) < (0, b.owner[..]))
  proof permutation_map(dues, unsorted, due => due.owner)
  pay(dues, offer, owners)
}

spec fn is_within_a_cent(payment: Payment, offer: Int, owners: Ownership) -> Bool {
  whole = owners.whole.value()
  -whole < payment.cents * whole - offer * owners.held(payment.owner) < whole
}

spec fn is_exact(due: Due, offer: Int, owners: Ownership) -> Bool {
  due.cents * owners.whole.value() + due.remainder.value() == offer * owners.held(due.owner)
    and due.remainder.value() < owners.whole.value()
}

spec fn adds_up(dues: [Due], amount: Int, owners: Ownership) -> Bool {
  dues.sum(due => due.cents) * owners.whole.value() + dues.sum(due => due.remainder.value())
    == amount
}

fn round_down(offer: Cents, owners: Ownership) -> List<Due> {
  claim result.map(due => due.owner) == owners.parts.keys()
  claim every due in result { is_exact(due, offer, owners) }
  claim adds_up(result, offer * owners.whole.value(), owners)

  var dues = List<Due>()
  for at, entry in owners.parts.entry_list() {
    invariant dues.map(due => due.owner) == owners.parts.keys()[..at]
    invariant every due in dues { is_exact(due, offer, owners) }
    invariant adds_up(dues, offer * owners.parts.values()[..at].sum(held => held.value()), owners)

    division = entry.value.mul(Nat.from_u64(u64(offer))).div_rem(owners.whole)
      else panic("a parcel has at least one part")
    cents = division.quotient.to_u64() else panic("nobody is due more than the offer")
    dues.push(Due { owner: entry.key, cents: Int(cents), remainder: division.remainder })
  }

  dues
}

// Hands out the spare cents from the front.
fn pay(dues: [Due], offer: Cents, owners: Ownership) -> List<Payment> {
  proved require every due in dues { is_exact(due, offer, owners) }
  proved require adds_up(dues, offer * owners.whole.value(), owners)
  claim result.sum(payment => payment.cents) == offer
  claim result.map(payment => payment.owner) == dues.map(due => due.owner)
  claim every payment in result { is_within_a_cent(payment, offer, owners) }

  var payments = List<Payment>(), spare = offer - dues.sum(due => due.cents)
  for at, due in dues {
    // The remainders that are still to come are enough to account for the spare cents.
    invariant 0 <= spare * owners.whole.value() <= dues[at..].sum(rest => rest.remainder.value())
    invariant payments.sum(paid => paid.cents) + dues[at..].sum(rest => rest.cents) + spare == offer
    invariant payments.map(paid => paid.owner) == dues[..at].map(done => done.owner)
    invariant every payment in payments { is_within_a_cent(payment, offer, owners) }

    extra = if spare > 0 and not due.remainder.is_zero() { 1 } else { 0 }
    payments.push(Payment { owner: due.owner, cents: due.cents + extra })
    spare -= extra
  }

  payments
}
