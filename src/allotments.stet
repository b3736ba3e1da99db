// Divides an offer among a parcel's owners, by the largest remainder method.
import big { Nat }
import ./fields { Cents }
import ./ownership { Ownership }

// What one owner is offered. Nothing is due until there's a closing.
pub data Allotment { owner: Text, cents: Int }

// An owner's exact share of the offer is `cents` plus `remainder / whole` of a cent.
data Quota { owner: Text, cents: Cents, remainder: Nat }

// Each owner's quota is rounded down, and the cents that are left go to those who lost the most by
// that. Ties go by name, so the order in which deeds were entered doesn't matter.
pub fn apportion(offer: Cents, owners: Ownership) -> List<Allotment> {
  // **Allotments sum to the offer.**
  claim result.sum(allotment => allotment.cents) == offer

  // Each owner gets one allotment, nobody else gets any, and none is off by as much as a cent.
  claim is_permutation(result.map(allotment => allotment.owner), owners.parts.keys())
  claim every allotment in result { is_within_a_cent(allotment, offer, owners) }

  var quotas = round_down(offer, owners)
  spec unsorted = quotas
  quotas.sort_with((a, b) => (b.remainder.compare(a.remainder), a.owner[..]) < (0, b.owner[..]))
  proof permutation_map(quotas, unsorted, quota => quota.owner)
  hand_out_spare_cents(quotas, offer, owners)
}

spec fn is_within_a_cent(allotment: Allotment, offer: Int, owners: Ownership) -> Bool {
  whole = owners.whole.value()
  -whole < allotment.cents * whole - offer * owners.held(allotment.owner) < whole
}

spec fn is_exact(quota: Quota, offer: Int, owners: Ownership) -> Bool {
  quota.cents * owners.whole.value() + quota.remainder.value() == offer * owners.held(quota.owner)
    and quota.remainder.value() < owners.whole.value()
}

spec fn adds_up(quotas: [Quota], amount: Int, owners: Ownership) -> Bool {
  quotas.sum(quota => quota.cents) * owners.whole.value()
      + quotas.sum(quota => quota.remainder.value())
    == amount
}

fn round_down(offer: Cents, owners: Ownership) -> List<Quota> {
  claim result.map(quota => quota.owner) == owners.parts.keys()
  claim every quota in result { is_exact(quota, offer, owners) }
  claim adds_up(result, offer * owners.whole.value(), owners)

  var quotas = List<Quota>()
  for at, entry in owners.parts.entry_list() {
    invariant quotas.map(quota => quota.owner) == owners.parts.keys()[..at]
    invariant every quota in quotas { is_exact(quota, offer, owners) }
    invariant adds_up(quotas, offer * owners.parts.values()[..at].sum(held => held.value()), owners)

    division = entry.value.mul(Nat.from_u64(u64(offer))).div_rem(owners.whole)
      else panic("a parcel has at least one part")
    cents = division.quotient.to_u64() else panic("no quota is more than the offer")
    quotas.push(Quota { owner: entry.key, cents: Int(cents), remainder: division.remainder })
  }

  quotas
}

// The quotas at the front get them first.
fn hand_out_spare_cents(quotas: [Quota], offer: Cents, owners: Ownership) -> List<Allotment> {
  proved require every quota in quotas { is_exact(quota, offer, owners) }
  proved require adds_up(quotas, offer * owners.whole.value(), owners)
  claim result.sum(allotment => allotment.cents) == offer
  claim result.map(allotment => allotment.owner) == quotas.map(quota => quota.owner)
  claim every allotment in result { is_within_a_cent(allotment, offer, owners) }

  var allotments = List<Allotment>(), spare = offer - quotas.sum(quota => quota.cents)
  for at, quota in quotas {
    // The remainders that are still to come are enough to account for the spare cents.
    invariant 0 <= spare * owners.whole.value() <= quotas[at..].sum(rest => rest.remainder.value())
    invariant allotments.sum(done => done.cents) + quotas[at..].sum(rest => rest.cents) + spare
      == offer
    invariant allotments.map(done => done.owner) == quotas[..at].map(done => done.owner)
    invariant every allotment in allotments { is_within_a_cent(allotment, offer, owners) }

    extra = if spare > 0 and not quota.remainder.is_zero() { 1 } else { 0 }
    allotments.push(Allotment { owner: quota.owner, cents: quota.cents + extra })
    spare -= extra
  }

  allotments
}
