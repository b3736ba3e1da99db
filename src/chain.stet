// What deeds mean, in plain arithmetic. Only claims use this, and it shares no code with the
// replay in title.stet that they judge.
import ./fraction { Fraction }
import ./title { Deed }

// ## One deed
// Before the deed, the parcel is in `whole` equal parts, and its grantor holds `held` of them.

spec fn stated_fraction(deed: Deed) -> Fraction {
  match deed.portion {
    :of_parcel(fraction) | :of_share(fraction) => fraction
  }
}

// If each part is cut into this many pieces, every grantee gets a whole number of them.
pub spec fn pieces_per_part(deed: Deed) -> Int {
  claim result > 0

  stated_fraction(deed).denominator.value() * deed.grantees.size
}

// How many of those pieces each grantee gets.
pub spec fn grant(deed: Deed, held: Int, whole: Int) -> Int {
  match deed.portion {
    :of_parcel(fraction) => fraction.numerator.value() * whole
    :of_share(fraction) => fraction.numerator.value() * held
  }
}

// How many grants this person gets, less those that they give.
pub spec fn net_grants(deed: Deed, person: Str) -> Int {
  deed.grantees.count(grantee => grantee == person)
    - if person == deed.grantor { deed.grantees.size } else { 0 }
}

// The grantor holds something, and at least all that the deed grants.
pub spec fn can_convey(deed: Deed, held: Int, whole: Int) -> Bool {
  held > 0 and grant(deed, held, whole) * deed.grantees.size <= held * pieces_per_part(deed)
}
