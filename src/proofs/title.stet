// The algebra behind the claims in title.stet.
part of title

// `top / bottom` and `amount / (whole * pieces)` are one share, so they compare alike with `held`.
proof fn same_order(top: Int, bottom: Int, amount: Int, pieces: Int, held: Int, whole: Int) {
  require bottom > 0, pieces > 0, top * whole * pieces == amount * bottom
  claim (top * whole <= held * bottom) == (amount <= held * pieces)

  prove (held * bottom - top * whole) * pieces == (held * pieces - amount) * bottom
}

proof fn gained_grants(
  before: Ownership,
  after: Ownership,
  deed: Deed,
  person: Str,
  share: Fraction,
) {
  require has_gained(before, after, person, chain.net_grants(deed, person), share)
  require share.numerator.value() * before.whole.value() * chain.pieces_per_part(deed)
    == chain.grant(deed, before.held(deed.grantor), before.whole.value())
      * share.denominator.value()
  claim follows_deed(before, after, deed, person)

  spec whole = before.whole.value()
  restate_gain(
    (before.held(person), whole),
    (after.held(person), after.whole.value()),
    (chain.net_grants(deed, person) * share.numerator.value() * whole, share.denominator.value()),
    (
      chain.net_grants(deed, person) * chain.grant(deed, before.held(deed.grantor), whole),
      chain.pieces_per_part(deed),
    ),
  )
}

// Each pair is a fraction. If `after` is `before` plus a gain, that can be written in other terms.
proof fn restate_gain(before: (Int, Int), after: (Int, Int), gain: (Int, Int), same: (Int, Int)) {
  require gain.1 > 0, gain.0 * same.1 == same.0 * gain.1
  require after.0 * before.1 * gain.1 == (before.0 * gain.1 + gain.0) * after.1
  claim after.0 * before.1 * same.1 == (before.0 * same.1 + same.0) * after.1
}
