// Who owns what share of one parcel, at one moment.
//
// The parcel is cut into `whole` equal parts, and each owner holds a whole number of them. It's cut
// finer whenever a conveyance needs that.
import big { Nat }
import ./fraction { Fraction, divide_exactly }

const too_many_parts = Nat.from_u64(10).pow(fraction.max_digits)

pub type Ownership { pub readonly whole: Nat, pub readonly parts: Map<Text, Nat> }
  // **Shares sum to one,** and nobody is listed as an owner of nothing.
  claim @parts.values().sum(held => held.value()) == @whole.value()
  claim @whole.value() > 0
  claim every _, held in @parts { held.value() > 0 }

pub data MoreThanHeld { held: Fraction }

pub fn Ownership.sole(owner: Str) -> Ownership {
  var parts = Map<Text, Nat>()
  parts[owner] = Nat.from_u64(1)
  Ownership { whole: Nat.from_u64(1), parts }
}

pub spec fn Ownership.held(self, owner: Str) -> Int {
  if @parts.get(owner) is some(held) { held.value() } else { 0 }
}

pub fn Ownership.share_of(self, owner: Str) -> Fraction {
  claim result.numerator.value() == @held(owner) and result.denominator == @whole

  Fraction { numerator: @parts.get(owner) else Nat.zero(), denominator: @whole }
}

pub fn Ownership.is_too_finely_cut(self) -> Bool { @whole.compare(too_many_parts) >= 0 }

// Passes `share` of the whole parcel from one owner to another.
pub fn Ownership.convey(edit self, grantor: Str, grantee: Str, share: Fraction) fails MoreThanHeld {
  require grantor != grantee, not share.numerator.is_zero()

  // **Nobody conveys more than they hold,** and anybody may convey that much.
  claim succeeds
    == (share.numerator.value() * (old self).whole.value()
      <= (old self).held(grantor) * share.denominator.value())
  claim if fails { identical(self, old self) }

  // The grantor loses exactly that share, the grantee gains it, and no other share changes.
  claim if succeeds { has_gained(old self, self, grantor, -1, share) }
  claim if succeeds { has_gained(old self, self, grantee, 1, share) }
  claim if succeeds {
    every other: Text {
      if other != grantor and other != grantee { has_gained(old self, self, other, 0, share) }
    }
  }

  held = @share_of(grantor)
  if share.compare(held) > 0 { fail MoreThanHeld { held } }

  // The share is `wanted / share.denominator` parts, which may not be a whole number of them.
  wanted = share.numerator.mul(@whole)
  common = wanted.gcd(share.denominator)
  @cut_each_part_into(divide_exactly(share.denominator, common))
  @move_parts(grantor, grantee, divide_exactly(wanted, common))
}

// The owner's share afterward is their share before, plus `count` times `share`. Both sides are
// multiplied by the three denominators.
pub spec fn has_gained(
  before: Ownership,
  after: Ownership,
  owner: Str,
  count: Int,
  share: Fraction,
) -> Bool {
  after.held(owner) * before.whole.value() * share.denominator.value()
    == (
      before.held(owner) * share.denominator.value()
        + count * share.numerator.value() * before.whole.value()
    ) * after.whole.value()
}

pub proof fn gains_add_up(
  first: Ownership,
  second: Ownership,
  third: Ownership,
  owner: Str,
  earlier: Int,
  later: Int,
  share: Fraction,
) {
  require has_gained(first, second, owner, earlier, share)
  require has_gained(second, third, owner, later, share)
  claim has_gained(first, third, owner, earlier + later, share)

  steps_add_up(
    (first.held(owner), first.whole.value()),
    (second.held(owner), second.whole.value()),
    (third.held(owner), third.whole.value()),
    (earlier * share.numerator.value(), later * share.numerator.value()),
    share.denominator.value(),
  )
}

// `a`, `b` and `c` are fractions, and each step from one to the next is over `bottom`.
proof fn steps_add_up(a: (Int, Int), b: (Int, Int), c: (Int, Int), steps: (Int, Int), bottom: Int) {
  require b.1 > 0
  require b.0 * a.1 * bottom == (a.0 * bottom + steps.0 * a.1) * b.1
  require c.0 * b.1 * bottom == (b.0 * bottom + steps.1 * b.1) * c.1
  claim c.0 * a.1 * bottom == (a.0 * bottom + (steps.0 + steps.1) * a.1) * c.1
}

fn Ownership.cut_each_part_into(edit self, pieces: Nat) {
  proved require pieces.value() > 0
  claim @whole.value() == (old self).whole.value() * pieces.value()
  claim every owner: Text { @held(owner) == (old self).held(owner) * pieces.value() }

  if pieces.to_u64() == 1 { return }
  @parts = multiply_each(@parts, pieces)
  @whole = @whole.mul(pieces)
}

fn multiply_each(take parts: Map<Text, Nat>, factor: Nat) -> Map<Text, Nat> {
  claim total(result) == total(old parts) * factor.value()
  claim result.size == (old parts).size
  claim every i in 0..result.size {
    result.key_at(i) == (old parts).key_at(i)
      and result.value_at(i).value() == (old parts).value_at(i).value() * factor.value()
  }

  claim every owner: Text { result.position(owner) == (old parts).position(owner) }

  for at in 0..parts.size { parts.value_at(at) = parts.value_at(at).mul(factor) }

  proof scaled_sums((old parts).values(), parts.values(), factor.value())
  parts
}

proof fn scaled_sums(before: [Nat], after: [Nat], factor: Int) {
  require before.size == after.size
  require every i in 0..before.size { after[i].value() == before[i].value() * factor }
  claim after.sum(n => n.value()) == before.sum(n => n.value()) * factor

  if before.size > 0 { scaled_sums(before[1..], after[1..], factor) }
}

spec fn total(parts: Map<Text, Nat>) -> Int { parts.values().sum(held => held.value()) }

fn Ownership.move_parts(edit self, grantor: Str, grantee: Str, count: Nat) {
  proved require grantor != grantee, 0 < count.value() <= @held(grantor)
  claim @whole == old @whole
  claim @held(grantor) == (old self).held(grantor) - count.value()
  claim @held(grantee) == (old self).held(grantee) + count.value()
  claim every other: Text {
    if other != grantor and other != grantee { @held(other) == (old self).held(other) }
  }

  kept = @share_of(grantor).numerator.checked_sub(count) else panic("the grantor holds that many")
  gained = @share_of(grantee).numerator.add(count)
  if kept.is_zero() { _ = @parts.swap_remove(grantor) } else { @parts[grantor] = kept }
  @parts[grantee] = gained
}
