// The company's consent policy, which says whose signatures are enough.
import big { Nat }
import json { Json }
import ./fraction { Fraction }
import ./ownership { Ownership }

// The share of a parcel that has to sign, if it has at least `from_owners` owners.
pub data Tier { from_owners: Int, share: Fraction, must_exceed: Bool }
  where not share.numerator.is_zero()

// Whoever holds `must_sign_from` or more has to sign, whatever the others do.
pub data Policy { tiers: List<Tier>, must_sign_from: Fraction? }
  where tiers.size > 0 and tiers[0].from_owners == 1,
    every i in 1..tiers.size { tiers[i - 1].from_owners < tiers[i].from_owners }

pub fn Policy.tier_for(self, owners: Ownership) -> Tier {
  // It's the highest tier that the number of owners reaches.
  claim @tiers.has(result) and result.from_owners <= owners.parts.size
  claim every tier in @tiers {
    tier.from_owners <= result.from_owners or tier.from_owners > owners.parts.size
  }

  @tiers.filter(tier => tier.from_owners <= owners.parts.size).max_by(tier => tier.from_owners)
    else panic("a parcel has an owner, and the first tier starts at one")
}

pub fn Policy.must_sign(self, owners: Ownership, owner: Str) -> Bool {
  require owners.parts.has(owner)

  claim result == @needs(owners, owner)

  // If they must, no signatures will do without theirs. If not, the other owners' are enough.
  claim every signers: Set<Text> {
    if result and not signers.has(owner) { not @is_met(owners, signers) }
  }

  claim every signers: Set<Text> {
    if not result and every other, _ in owners.parts { other == owner or signers.has(other) } {
      @is_met(owners, signers)
    }
  }

  prove every signers: Set<Text> { compares_with_rest(owners, owner, signers) }

  share = owners.share_of(owner)
  rest = owners.whole.checked_sub(share.numerator) else panic("nobody holds more than the whole")
  @is_large(share) or not @tier_for(owners).is_reached_by(Fraction { ..share, numerator: rest })
}

fn Tier.is_reached_by(self, signed: Fraction) -> Bool {
  order = signed.compare(@share)
  order > 0 or (order == 0 and not @must_exceed)
}

fn Policy.is_large(self, share: Fraction) -> Bool {
  @must_sign_from is some(limit) and share.compare(limit) >= 0
}

pub fn Policy.is_met(self, owners: Ownership, signers: Set<Text>) -> Bool {
  claim result
    == (is_enough(@tier_for(owners), owners, signers)
      and large_holders_signed(self, owners, signers))

  // Whatever the policy says, nobody's land is taken on no owner's signature.
  claim if result {
    any owner in owners.parts.keys() { signers.has(owner) }
  }

  @tier_for(owners).is_reached_by(signed_share(owners, signers))
    and owners.parts.all((owner, _) => signers.has(owner) or not @is_large(owners.share_of(owner)))
}

pub fn signed_share(owners: Ownership, signers: Set<Text>) -> Fraction {
  claim result.numerator.value() == signed_parts(owners, signers)
  claim result.denominator == owners.whole
  claim if result.numerator.value() > 0 {
    any owner in owners.parts.keys() { signers.has(owner) }
  }

  var signed = Nat.zero()
  for entry in owners.parts.entry_list() {
    if signers.has(entry.key) { signed = signed.add(entry.value) }
  }

  Fraction { numerator: signed, denominator: owners.whole }
}

spec fn signed_parts(owners: Ownership, signers: Set<Text>) -> Int {
  owners.parts.entry_list()
    .sum(entry => if signers.has(entry.key) { entry.value.value() } else { 0 })
}

// What `must_sign` answers, in terms that can't panic, for the claims about a report.
pub spec fn Policy.needs(self, owners: Ownership, owner: Str) -> Bool {
  opaque

  (whole, held) = (owners.whole.value(), owners.held(owner))
  if @must_sign_from is some(limit)
      and held * limit.denominator.value() >= limit.numerator.value() * whole {
    return true
  }

  tier = @tiers
      .filter(each => each.from_owners <= owners.parts.size)
      .max_by(each => each.from_owners)
    else return false
  rest = (whole - held) * tier.share.denominator.value()
  needed = tier.share.numerator.value() * whole
  if tier.must_exceed { rest <= needed } else { rest < needed }
}

// Without this owner, no more than the rest of the parcel can sign, and all of the rest can.
spec fn compares_with_rest(owners: Ownership, owner: Str, signers: Set<Text>) -> Bool {
  signed = signed_parts(owners, signers)
  rest = owners.whole.value() - owners.held(owner)
  (signers.has(owner) or signed <= rest)
    and if every other, _ in owners.parts { other == owner or signers.has(other) } {
      signed >= rest
    }
}

spec fn is_enough(tier: Tier, owners: Ownership, signers: Set<Text>) -> Bool {
  signed = signed_parts(owners, signers) * tier.share.denominator.value()
  needed = tier.share.numerator.value() * owners.whole.value()
  if tier.must_exceed { signed > needed } else { signed >= needed }
}

spec fn large_holders_signed(policy: Policy, owners: Ownership, signers: Set<Text>) -> Bool {
  limit = policy.must_sign_from else return true
  every owner, held in owners.parts {
    signers.has(owner)
      or held.value() * limit.denominator.value() < limit.numerator.value() * owners.whole.value()
  }
}

pub Tier is Shown {
  fn text(self) -> Text {
    "{if @must_exceed { "more than" } else { "at least" }} {@share}"
  }
}

// ## The policy file

data TierFile is Json { from_owners: Int, at_least: Text?, more_than: Text? }
data PolicyFile is Json { tiers: List<TierFile>, must_sign_from: Text? }

pub data BadPolicy { reason: Text }

// An unknown field is refused, since a misspelled one would loosen the policy.
pub fn read(contents: [u8]) -> Policy fails BadPolicy {
  file = json.decode_strict<PolicyFile>(contents) catch e { fail BadPolicy { reason: "{e}" } }
  tiers = file.tiers.map(tier => read_tier(tier))
  if tiers.first()?.from_owners != 1
      or any i in 1..tiers.size { tiers[i - 1].from_owners >= tiers[i].from_owners } {
    fail BadPolicy { reason: "from_owners has to start at 1, and rise with each tier" }
  }

  Policy { tiers, must_sign_from: file.must_sign_from.map(text => read_share(text)) }
}

fn read_tier(tier: TierFile) -> Tier {
  (share, must_exceed) = match (tier.at_least, tier.more_than) {
    (some(text), none) => (read_share(text), false)
    (none, some(text)) => (read_share(text), true)
    else => fail BadPolicy { reason: "a tier has either at_least or more_than" }
  }

  if must_exceed and share.compare(Fraction.one()) == 0 {
    fail BadPolicy { reason: "no parcel could meet more_than 1" }
  }

  Tier { from_owners: tier.from_owners, share, must_exceed }
}

fn read_share(text: Str) -> Fraction {
  fraction.read_share(text)
    else fail BadPolicy { reason: "a share is like 3/4, over 0 and at most 1" }
}
