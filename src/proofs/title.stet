// The algebra behind the claims in title.stet.
part of title

// `top / bottom` and `amount / (whole * pieces)` are one share, so they compare alike with `held`.
proof fn same_order(top: Int, bottom: Int, amount: Int, pieces: Int, held: Int, whole: Int) {
  require bottom > 0, pieces > 0, top * whole * pieces == amount * bottom
  claim (top * whole <= held * bottom) == (amount <= held * pieces)
}

proof fn gained_grants(
  before: Ownership,
  after: Ownership,
  deed: Deed,
  person: Str,
  share: Fraction,
) {
  require has_gained(before, after, person, chain.net_grants(deed, person), share)
  require share.numerator.value() * before.whole.value() * chain.pieces_per_part(deed)
    == chain.grant(deed, before.held(deed.grantor), before.whole.value())
      * share.denominator.value()
  claim follows_deed(before, after, deed, person)

  spec whole = before.whole.value()
  restate_gain(
    (before.held(person), whole),
    (after.held(person), after.whole.value()),
    (chain.net_grants(deed, person) * share.numerator.value() * whole, share.denominator.value()),
    (
      chain.net_grants(deed, person) * chain.grant(deed, before.held(deed.grantor), whole),
      chain.pieces_per_part(deed),
    ),
  )
}

// Each pair is a fraction. If `after` is `before` plus a gain, that can be written in other terms.
proof fn restate_gain(before: (Int, Int), after: (Int, Int), gain: (Int, Int), same: (Int, Int)) {
  require gain.1 > 0, gain.0 * same.1 == same.0 * gain.1
  require after.0 * before.1 * gain.1 == (before.0 * gain.1 + gain.0) * after.1
  claim after.0 * before.1 * same.1 == (before.0 * same.1 + same.0) * after.1
}

// The replay and the chain cut the parcel differently, but agree on what a grantor can convey.
proof fn judged_alike(deeds: [Deed], owners: Ownership, deed: Deed) {
  require chain.leads_to(deeds, owners)
  claim chain.can_convey(deed, owners.held(deed.grantor), owners.whole.value())
    == chain.can_convey(deed, chain.parts_held(deeds, deed.grantor), chain.parts_in_all(deeds))

  spec (held, whole) = (owners.held(deed.grantor), owners.whole.value())
  spec (parts, all) = (chain.parts_held(deeds, deed.grantor), chain.parts_in_all(deeds))
  grant_scales(deed, (held, whole), (parts, all))
}

proof fn grant_scales(deed: Deed, share: (Int, Int), same: (Int, Int)) {
  require share.0 * same.1 == same.0 * share.1
  claim chain.grant(deed, share.0, share.1) * same.1 == chain.grant(deed, same.0, same.1) * share.1
}

proof fn leads_on(deeds: [Deed], before: Ownership, after: Ownership) {
  require deeds.size > 0, chain.leads_to(deeds[..deeds.size - 1], before)
  require every person: Text { follows_deed(before, after, deeds[deeds.size - 1], person) }
  claim chain.leads_to(deeds, after)

  spec (earlier, deed) = (deeds[..deeds.size - 1], deeds[deeds.size - 1])
  spec share = (before.held(deed.grantor), before.whole.value())
  spec same = (chain.parts_held(earlier, deed.grantor), chain.parts_in_all(earlier))
  prove every person: Text {
    after.held(person) * chain.parts_in_all(deeds)
      == chain.parts_held(deeds, person) * after.whole.value()
  } by {
    rescale(
      (before.held(person), chain.grant(deed, share.0, share.1), share.1),
      (chain.parts_held(earlier, person), chain.grant(deed, same.0, same.1), same.1),
      (after.held(person), after.whole.value()),
      chain.pieces_per_part(deed),
      chain.net_grants(deed, person),
    )
  }
}

// `before` and `same` are a holding, a grant and a whole, in different units.
proof fn rescale(
  before: (Int, Int, Int),
  same: (Int, Int, Int),
  after: (Int, Int),
  pieces: Int,
  count: Int,
) {
  require before.2 > 0,
    before.0 * same.2 == same.0 * before.2,
    before.1 * same.2 == same.1 * before.2
  require after.0 * before.2 * pieces == (before.0 * pieces + count * before.1) * after.1
  claim after.0 * (same.2 * pieces) == (same.0 * pieces + count * same.1) * after.1
}

proof fn splits_by_date(deeds: [Deed], date: time.Date, count: Int) {
  require 0 <= count <= deeds.size
  require every at, deed in deeds { (at < count) == (deed.date <= date) }
  claim deeds[..count] == chain.dated_through(deeds, date)
  claim deeds[count..] == deeds.filter(deed => deed.date > date)

  if deeds.size > 0 {
    splits_by_date(deeds[..deeds.size - 1], date, min(count, deeds.size - 1))
  }
}
