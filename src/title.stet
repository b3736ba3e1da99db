// A parcel's chain of title: its deeds in order of date, from which its owners are derived.
//
// Deeds turn up in any order, and an earlier one can undermine a later one. So each edit replays
// the whole chain, and is refused unless every deed in it still holds.
part proofs/title

import time
import server/store
import ./chain
import ./fields { Code, Name }
import ./fraction { Fraction }
import ./ownership { Ownership, has_gained }
import ./refusal { Refusal, refusal }

// A deed counts once for each of its grantees.
pub const max_transfers = 5_000

// The holder of all that no deed accounts for, which at first is the whole parcel.
pub const untraced: Name = "?untraced"

const too_fine = "the shares would need a denominator of over {fraction.max_digits} digits"

// How much a deed conveys: a fraction of the whole parcel, or of what its grantor held at the time.
pub type Portion = of_parcel(Fraction) | of_share(Fraction)

// The grantees take equal shares. The grantor may be one of them.
pub data Deed { id: Code, date: time.Date, portion: Portion, grantor: Name, grantees: List<Name> }
  where not grantees.is_empty()

// Deeds of the same day are in the order that they were entered.
pub type Title { pub readonly deeds: List<Deed> = [] }
  claim every i in 1..@deeds.size { @deeds[i - 1].date <= @deeds[i].date }

  // **No edit leaves a deed that conveys more than its grantor held.** It's claimed of the methods
  // because the store would have to test a claim on the value, for every title that it reads.
  claim every method { @deeds == old @deeds or chain.is_sound(@deeds) }

pub Title is store.Row

pub fn Title.new() -> Title {
  claim result.deeds.is_empty()

  Title {}
}

// ## Reading

pub fn Title.owners(self) -> Ownership {
  claim chain.is_sound(@deeds) and chain.leads_to(@deeds, result)

  replay_accepted(@deeds)
}

// The owners at the end of that day.
pub fn Title.owners_on(self, date: time.Date) -> Ownership {
  claim chain.leads_to(chain.dated_through(@deeds, date), result)

  replay_accepted(@deeds[..count_through(@deeds, date)])
}

// The title without the deeds that are dated after that day.
pub fn Title.as_of(self, date: time.Date) -> Title {
  claim result.deeds == chain.dated_through(@deeds, date)

  Title { deeds: @deeds[..count_through(@deeds, date)] }
}

// The latest day on which each holder acquired any share from someone else.
pub fn Title.acquisition_dates(self) -> Map<Text, time.Date> {
  claim every person: Text { chain.last_acquired(@deeds, person, result.get(person)) }

  var dates = Map<Text, time.Date>()
  for at, deed in @deeds {
    invariant every person: Text { chain.last_acquired(@deeds[..at], person, dates.get(person)) }

    spec before = dates
    for done, grantee in deed.grantees {
      invariant every person: Text {
        dates.get(person)
          == if person != deed.grantor and any each in deed.grantees[..done] { each == person } {
            some(deed.date)
          } else {
            before.get(person)
          }
      }

      if grantee != deed.grantor { dates[grantee] = deed.date }
    }
  }

  dates
}

pub fn Title.deed(self, id: Code) -> Deed { @deeds[@position_of(id)] }

pub fn Title.transfer_count(self) -> Int { count_transfers(@deeds) }

// ## Editing

pub fn Title.record(edit self, deed: Deed) {
  spec wanted = chain.with_deed(old @deeds, deed)
  spec is_new = every other in old @deeds { other.id != deed.id }
  claim if succeeds { is_new and @deeds == wanted }
  claim if fails Refusal { reason } { not is_new or may_refuse(wanted, reason) }
  claim if fails { identical(self, old self) }

  if @deeds.any(other => other.id == deed.id) { fail refusal("there is already a deed {deed.id}") }
  var deeds = copy @deeds
  deeds.insert(count_through(deeds, deed.date), deed)
  @adopt(deeds)
}

// Replaces the deed that has the same id. Unless its date changes, it keeps its place in that day.
pub fn Title.amend(edit self, deed: Deed) {
  spec found = (old @deeds).find_where(other => other.id == deed.id)
  claim if succeeds {
    found is some(at) and @deeds == chain.with_amendment(old @deeds, at, deed)
  }

  claim if fails Refusal { reason } and found is some(at) {
    may_refuse(chain.with_amendment(old @deeds, at, deed), reason)
  }

  claim if fails { identical(self, old self) }

  at = @position_of(deed.id)
  var deeds = copy @deeds
  replaced = deeds.remove(at)
  deeds.insert(if replaced.date == deed.date { at } else { count_through(deeds, deed.date) }, deed)
  @adopt(deeds)
}

pub fn Title.void(edit self, id: Code) {
  spec found = (old @deeds).find_where(deed => deed.id == id)
  claim if succeeds { found is some(at) and @deeds == (old @deeds).without(at) }
  claim if fails Refusal { reason } and found is some(at) {
    may_refuse((old @deeds).without(at), reason)
  }

  claim if fails { identical(self, old self) }

  var deeds = copy @deeds
  _ = deeds.remove(@position_of(id))
  @adopt(deeds)
}

fn Title.position_of(self, id: Code) -> Int {
  @deeds.find_where(deed => deed.id == id) else fail refusal("there is no deed {id}")
}

// A sound chain is refused only for one of the two limits.
spec fn may_refuse(deeds: [Deed], reason: Str) -> Bool {
  not chain.is_sound(deeds)
    or deeds.sum(deed => deed.grantees.size) > max_transfers
    or reason == too_fine
}

// Every edit ends here.
fn Title.adopt(edit self, take deeds: List<Deed>) {
  proved require every i in 1..deeds.size { deeds[i - 1].date <= deeds[i].date }
  claim if succeeds { @deeds == old deeds and chain.is_sound(@deeds) }
  claim if fails Refusal { reason } { may_refuse(old deeds, reason) }
  claim if fails { identical(self, old self) }

  if count_transfers(deeds) > max_transfers {
    fail refusal("a parcel's deeds can't name over {max_transfers} grantees in all")
  }

  _ = replay(deeds)
  @deeds = deeds
}

fn count_transfers(deeds: [Deed]) -> Int { deeds.sum(deed => deed.grantees.size) }

// Returns how many of these deeds come before the first that's later than `date`.
fn count_through(deeds: [Deed], date: time.Date) -> Int {
  proved require every i in 1..deeds.size { deeds[i - 1].date <= deeds[i].date }
  claim 0 <= result <= deeds.size
  claim deeds[..result] == chain.dated_through(deeds, date)
  claim deeds[result..] == deeds.filter(deed => deed.date > date)
  claim every at, deed in deeds { (at < result) == (deed.date <= date) }

  count = deeds.find_where(deed => deed.date > date) else deeds.size
  proof splits_by_date(deeds, date, count)
  count
}

// ## Deriving the owners

fn replay_accepted(deeds: [Deed]) -> Ownership {
  claim chain.is_sound(deeds) and chain.leads_to(deeds, result)

  replay(deeds) catch _ { panic("these deeds were replayed when they were accepted") }
}

fn replay(deeds: [Deed]) -> Ownership {
  claim if succeeds { chain.is_sound(deeds) and chain.leads_to(deeds, result) }
  claim if fails Refusal { reason } { not chain.is_sound(deeds) or reason == too_fine }

  var owners = Ownership.sole(untraced)
  for at, deed in deeds {
    invariant chain.is_sound(deeds[..at]) and chain.leads_to(deeds[..at], owners)

    spec before = owners
    proof judged_alike(deeds[..at], owners, deed)
    apply(edit owners, deed)
    proof leads_on(deeds[..at + 1], before, owners)
  }

  owners
}

fn apply(edit owners: Ownership, deed: Deed) {
  // A deed goes through exactly when its grantor holds enough, apart from the limit on digits.
  spec is_covered =
    chain.can_convey(deed, (old owners).held(deed.grantor), (old owners).whole.value())
  claim if succeeds { is_covered }
  claim if fails Refusal { reason } { not is_covered or reason == too_fine }

  // **It conveys exactly the portion that it states,** and changes nobody else's share.
  claim if succeeds {
    every person: Text { follows_deed(old owners, owners, deed, person) }
  }

  held = owners.share_of(deed.grantor)
  if held.numerator.is_zero() {
    fail refusal("{deed.grantor} would hold nothing to convey by deed {deed.id} on {deed.date}")
  }

  share = match deed.portion {
    :of_parcel(fraction) => fraction
    :of_share(fraction) => fraction.times(held)
  }

  spec (top, bottom) = (share.numerator.value(), share.denominator.value())
  spec (parts, whole) = (owners.held(deed.grantor), owners.whole.value())
  spec (grant, pieces) = (chain.grant(deed, parts, whole), chain.pieces_per_part(deed))

  // Each grantee's part of `share` is one grant.
  prove top * whole * pieces == grant * bottom * deed.grantees.size
  proof same_order(top, bottom, grant * deed.grantees.size, pieces, parts, whole)

  if share.compare(held) > 0 {
    fail refusal(
      "{deed.grantor} would hold only {held} on {deed.date}, and deed {deed.id} conveys {share}"
    )
  }

  share_each = share.divided_by(u64(deed.grantees.size))
  convey_to_each(edit owners, deed, share_each)
  prove every person: Text { follows_deed(old owners, owners, deed, person) } by {
    gained_grants(old owners, owners, deed, person, share_each)
  }

  if owners.is_too_finely_cut() { fail refusal(too_fine) }
}

// The person's share afterward is their share before, plus their net grants.
spec fn follows_deed(before: Ownership, after: Ownership, deed: Deed, person: Str) -> Bool {
  pieces = chain.pieces_per_part(deed)
  grant = chain.grant(deed, before.held(deed.grantor), before.whole.value())
  after.held(person) * before.whole.value() * pieces
    == (before.held(person) * pieces + chain.net_grants(deed, person) * grant) * after.whole.value()
}

fn convey_to_each(edit owners: Ownership, deed: Deed, share: Fraction) {
  claim every person: Text {
    has_gained(old owners, owners, person, chain.net_grants(deed, person), share)
  }

  for at, grantee in deed.grantees {
    invariant every person: Text {
      has_gained(old owners, owners, person, net_grants_through(deed, at, person), share)
    }

    if grantee == deed.grantor { continue }
    spec before = owners
    owners.convey(deed.grantor, grantee, share) catch _ {
      panic("the grantor holds enough for all the grantees")
    }

    prove every person: Text {
      has_gained(old owners, owners, person, net_grants_through(deed, at + 1, person), share)
    } by {
      spec earlier = net_grants_through(deed, at, person)
      spec later = if person == grantee { 1 } else if person == deed.grantor { -1 } else { 0 }
      ownership.gains_add_up(old owners, before, owners, person, earlier, later, share)
    }
  }
}

spec fn net_grants_through(deed: Deed, done: Int, person: Str) -> Int {
  require 0 <= done <= deed.grantees.size

  deed.grantees[..done].count(grantee => grantee == person)
    - if person == deed.grantor { done } else { 0 }
}
