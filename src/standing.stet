// Whether a parcel that has no closing is cleared, and why. For any parcel's verdict, call `assess`
// in verdict.stet.
import time
import ./chain
import ./defects { Defect }
import ./fraction { Fraction }
import ./names
import ./offers { Stance }
import ./ownership { Ownership }
import ./parcel { Parcel }
import ./policy { Policy, Tier, signed_share }
import ./state { State }
import ./title { Deed }
import ./verdict { Verdict }

// Only `judge` makes one.
pub type Standing {
  pub readonly verdict: Verdict,
  pub readonly owners: Ownership,
  pub readonly defects: List<Defect>,
  pub readonly signers: Set<Text>,  // the owners whose signatures count
  stances: Map<Text, Stance>,
  unreachable: Set<Text>,  // the owners who aren't found, or have died
}

pub fn Standing.stance_of(self, owner: Str) -> Stance { @stances.get(owner) else :unanswered }

// Whether this owner is someone that an agent could talk to.
pub fn Standing.can_answer(self, owner: Str) -> Bool { not @unreachable.has(owner) }

pub data Progress { signed: Fraction, needed: Tier }

pub Progress is Shown {
  fn text(self) -> Text { "{@signed} has signed, and the policy needs {@needed}" }
}

pub fn Standing.progress(self, policy: Policy) -> Progress {
  Progress { signed: signed_share(@owners, @signers), needed: policy.tier_for(@owners) }
}

// Nobody disputes the title, no deed conveys too much, and the deeds leave all of the parcel with
// known, living people, who can be told apart.
pub spec fn has_clean_title(state: State, parcel: Parcel) -> Bool {
  parcel.disputes.is_empty()
    and chain.is_sound(parcel.title.deeds)
    and every person: Text {
      if parcel.is_owned_by(person) { is_reachable(state, person) }
    }
    and leave_distinct_owners(parcel.title.deeds)
}

// No two of the owners that these deeds lead to have names that read alike.
spec fn leave_distinct_owners(deeds: [Deed]) -> Bool {
  opaque

  every one: Text {
    every other: Text {
      if one != other and chain.parts_held(deeds, one) > 0 and chain.parts_held(deeds, other) > 0 {
        names.reading_key(one) != names.reading_key(other)
      }
    }
  }
}

proof fn same_spellings(deeds: [Deed], owners: Ownership) {
  require chain.leads_to(deeds, owners)
  claim leave_distinct_owners(deeds) == defects.read_differently(owners.parts.keys())

  chain.same_owners(deeds, owners)
}

pub spec fn is_reachable(state: State, person: Str) -> Bool {
  not names.is_placeholder(person) and state.is_alive(person)
}

// What it says of each person is what's on file.
pub spec fn Standing.describes(self, state: State, parcel: Parcel) -> Bool {
  chain.leads_to(parcel.title.deeds, @owners)
    and every person: Text { @signers.has(person) == parcel.signature_counts(person) }
    and every owner, _ in @owners.parts {
      @stance_of(owner) == parcel.stance_of(owner)
        and @can_answer(owner) == is_reachable(state, owner)
    }
}

pub fn standing_of(state: State, parcel: Parcel, policy: Policy) -> Standing {
  proved require parcel.closing is none
  claim identical(result.owners, parcel.title.owners())
  claim result.describes(state, parcel)
  claim result.verdict is not :in_doubt | :closed

  // **A parcel with unresolved ownership is never cleared.**
  claim if result.verdict is :cleared {
    parcel.disputes.is_empty() and every owner in result.owners.parts.keys() {
      not owner.starts_with("?") and state.is_alive(owner)
    }
  }

  // Nor can one person, under two spellings, be counted twice in a parcel that's cleared.
  claim if result.verdict is :cleared { leave_distinct_owners(parcel.title.deeds) }

  // Ownership is unresolved just when the deeds, deaths and disputes say so.
  claim (result.verdict is :unresolved) == not has_clean_title(state, parcel)

  // Otherwise it's cleared exactly when there's an offer, and its signers meet the policy.
  claim (result.verdict is :cleared)
    == (defects.is_resolved(
      result.owners,
      state.dead_among(result.owners.parts.keys()),
      parcel.disputes,
    )
      and parcel.offers.current() is not none
      and policy.is_met(result.owners, result.signers))

  // **Every signature that counts is counted, and no other.**
  claim every person: Text {
    result.signers.has(person) == parcel.signature_counts(person)
  }

  owners = parcel.title.owners()
  proof chain.same_owners(parcel.title.deeds, owners)
  proof same_spellings(parcel.title.deeds, owners)
  prove every owner in owners.parts.keys() {
    if owner.starts_with("?") { names.is_placeholder(owner) }
  }

  judge(parcel, owners, state.dead_among(owners.parts.keys()), policy)
}

// As `standing_of`, with the deeds and deaths that are dated after `date` left out.
pub fn standing_on(state: State, parcel: Parcel, policy: Policy, date: time.Date) -> Standing {
  spec deeds = chain.dated_through(parcel.title.deeds, date)
  claim chain.leads_to(deeds, result.owners)
  claim every person: Text {
    result.signers.has(person) == parcel.as_of(date).signature_counts(person)
  }

  claim (result.verdict is :cleared)
    == (parcel.disputes.is_empty()
      and every person: Text {
        if chain.parts_held(deeds, person) > 0 {
          not names.is_placeholder(person) and not state.had_died_by(person, date)
        }
      }
      and leave_distinct_owners(deeds)
      and parcel.offers.current() is not none
      and policy.is_met(result.owners, result.signers))

  earlier = parcel.as_of(date)
  owners = earlier.title.owners()
  proof chain.same_owners(earlier.title.deeds, owners)
  proof same_spellings(deeds, owners)
  judge(earlier, owners, state.dead_among(owners.parts.keys(), date), policy)
}

fn judge(parcel: Parcel, take owners: Ownership, dead: Set<Text>, policy: Policy) -> Standing {
  proved require chain.leads_to(parcel.title.deeds, owners)
  claim identical(result.owners, old owners)
  claim every person: Text {
    result.signers.has(person) == parcel.signature_counts(person)
  }

  claim every owner, _ in result.owners.parts {
    result.stance_of(owner) == parcel.stance_of(owner)
      and result.can_answer(owner) == (not names.is_placeholder(owner) and not dead.has(owner))
  }

  claim result.verdict is not :in_doubt | :closed
  claim (result.verdict is :unresolved)
    == not defects.is_resolved(result.owners, dead, parcel.disputes)
  claim (result.verdict is :cleared)
    == (result.verdict is not :unresolved
      and parcel.offers.current() is not none
      and policy.is_met(result.owners, result.signers))

  proof chain.same_owners(parcel.title.deeds, owners)
  found = defects.find(owners, dead, parcel.disputes)
  unreachable = Set.of(found.filter_map(defect => defect.owner()))
  stances = parcel.stances(owners)
  signers = Set.of(stances.keys().filter(owner => stances.get(owner) is some(:signed)))
  verdict: Verdict = if not found.is_empty() {
    :unresolved
  } else if parcel.offers.current() is none {
    :no_offer
  } else if policy.is_met(owners, signers) {
    :cleared
  } else {
    :short
  }

  Standing { verdict, owners, defects: found, signers, stances, unreachable }
}
