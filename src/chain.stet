// What deeds mean, in plain arithmetic. Only claims use this, and it shares no code with the
// replay in title.stet that they judge.
import time
import ./fraction { Fraction }
import ./ownership { Ownership }
import ./title { Deed, untraced }

// ## One deed
// Before the deed, the parcel is in `whole` equal parts, and its grantor holds `held` of them.

spec fn stated_fraction(deed: Deed) -> Fraction {
  match deed.portion {
    :of_parcel(fraction) | :of_share(fraction) => fraction
  }
}

// If each part is cut into this many pieces, every grantee gets a whole number of them.
pub spec fn pieces_per_part(deed: Deed) -> Int {
  claim result > 0

  stated_fraction(deed).denominator.value() * deed.grantees.size
}

// How many of those pieces each grantee gets.
pub spec fn grant(deed: Deed, held: Int, whole: Int) -> Int {
  match deed.portion {
    :of_parcel(fraction) => fraction.numerator.value() * whole
    :of_share(fraction) => fraction.numerator.value() * held
  }
}

// How many grants this person gets, less those that they give.
pub spec fn net_grants(deed: Deed, person: Str) -> Int {
  deed.grantees.count(grantee => grantee == person)
    - if person == deed.grantor { deed.grantees.size } else { 0 }
}

// This person gets a share from someone else.
pub spec fn acquires(deed: Deed, person: Str) -> Bool {
  person != deed.grantor and any grantee in deed.grantees { grantee == person }
}

// The grantor holds something, and at least all that the deed grants.
pub spec fn can_convey(deed: Deed, held: Int, whole: Int) -> Bool {
  held > 0 and grant(deed, held, whole) * deed.grantees.size <= held * pieces_per_part(deed)
}

// ## A chain of deeds
// Each deed cuts every part into its pieces, and nothing is ever put in lower terms.

pub spec fn parts_in_all(deeds: [Deed]) -> Int {
  claim result > 0

  last = deeds.last() else return 1
  parts_in_all(deeds[..deeds.size - 1]) * pieces_per_part(last)
}

pub spec fn parts_held(deeds: [Deed], person: Str) -> Int {
  last = deeds.last() else return if person == untraced { 1 } else { 0 }
  earlier = deeds[..deeds.size - 1]
  parts_held(earlier, person) * pieces_per_part(last)
    + net_grants(last, person) * grant(
      last,
      parts_held(earlier, last.grantor),
      parts_in_all(earlier),
    )
}

// **Nobody conveys more than they held** after the deeds that come before theirs.
pub spec fn is_sound(deeds: [Deed]) -> Bool {
  every at, deed in deeds {
    can_convey(deed, parts_held(deeds[..at], deed.grantor), parts_in_all(deeds[..at]))
  }
}

// Everyone has just the share that these deeds leave them with.
pub spec fn leads_to(deeds: [Deed], owners: Ownership) -> Bool {
  every person: Text {
    owners.held(person) * parts_in_all(deeds) == parts_held(deeds, person) * owners.whole.value()
  }
}

pub spec fn holds_exactly(deeds: [Deed], person: Str, share: Fraction) -> Bool {
  share.numerator.value() * parts_in_all(deeds)
    == parts_held(deeds, person) * share.denominator.value()
}

// `latest` is the last day on which this person acquired a share, or none if they never did.
pub spec fn last_acquired(deeds: [Deed], person: Str, latest: time.Date?) -> Bool {
  date = latest else return every deed in deeds { not acquires(deed, person) }
  any deed in deeds { acquires(deed, person) and deed.date == date } and every deed in deeds {
    if acquires(deed, person) { deed.date <= date }
  }
}

pub spec fn dated_through(deeds: [Deed], date: time.Date) -> [Deed] {
  deeds.filter(deed => deed.date <= date)
}

// ## Edits

// A new deed comes after all the others of its day.
pub spec fn with_deed(deeds: [Deed], new: Deed) -> [Deed] {
  dated_through(deeds, new.date) + [new] + deeds.filter(deed => deed.date > new.date)
}

pub spec fn with_amendment(deeds: [Deed], at: Int, new: Deed) -> [Deed] {
  require 0 <= at < deeds.size

  if deeds[at].date == new.date {
    deeds.with_item_at(at, new)
  } else {
    with_deed(deeds.without(at), new)
  }
}

pub proof fn earlier_deeds_stay(deeds: [Deed], new: Deed, date: time.Date) {
  require new.date > date
  claim dated_through(with_deed(deeds, new), date) == dated_through(deeds, date)
}

// The harm that rule 2 is there to prevent: at no point has anyone given up more than they ever
// got.
pub proof fn nobody_is_overdrawn(deeds: [Deed], count: Int, person: Str) {
  require is_sound(deeds), 0 <= count <= deeds.size
  claim parts_held(deeds[..count], person) >= 0

  if count > 0 { nobody_is_overdrawn(deeds, count - 1, person) }
}

// ## From the derived owners back to the deeds

pub proof fn same_owners(deeds: [Deed], owners: Ownership) {
  require leads_to(deeds, owners)
  claim every person: Text { owners.parts.has(person) == (parts_held(deeds, person) > 0) }
}

pub proof fn compares_alike(deeds: [Deed], owners: Ownership, person: Str, share: Fraction) {
  require leads_to(deeds, owners)

  spec (top, bottom) = (share.numerator.value(), share.denominator.value())
  spec (held, whole) = (owners.held(person), owners.whole.value())
  spec (parts, all) = (parts_held(deeds, person), parts_in_all(deeds))
  claim (top * whole < held * bottom) == (top * all < parts * bottom)
}

pub proof fn equals_alike(deeds: [Deed], owners: Ownership, person: Str, share: Fraction) {
  require leads_to(deeds, owners)
  claim (share.numerator.value() * owners.whole.value()
      == owners.held(person) * share.denominator.value())
    == holds_exactly(deeds, person, share)
}
