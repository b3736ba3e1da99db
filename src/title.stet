// A parcel's chain of title: its deeds in order of date, from which its owners are derived.
//
// Deeds turn up in any order, and an earlier one can undermine a later one. So each edit replays
// the whole chain, and is refused unless every deed in it still holds.
import time
import server/store
import ./fields { Code, Name }
import ./fraction { Fraction }
import ./ownership { Ownership }
import ./refusal { refusal }

// A deed counts once for each of its grantees.
pub const max_transfers = 5_000

// The holder of all that no deed accounts for, which at first is the whole parcel.
pub const untraced: Name = "?untraced"

// How much a deed conveys: a fraction of the whole parcel, or of what its grantor held at the time.
pub type Portion = of_parcel(Fraction) | of_share(Fraction)

// The grantees take equal shares. The grantor may be one of them.
pub data Deed { id: Code, date: time.Date, portion: Portion, grantor: Name, grantees: List<Name> }
  where not grantees.is_empty()

// Deeds of the same day are in the order that they were entered.
pub type Title { pub readonly deeds: List<Deed> = [] }
  claim every i in 1..@deeds.size { @deeds[i - 1].date <= @deeds[i].date }

pub Title is store.Row

pub fn Title.new() -> Title { Title {} }

// ## Reading

pub fn Title.owners(self) -> Ownership { replay_accepted(@deeds) }

// The owners at the end of that day.
pub fn Title.owners_on(self, date: time.Date) -> Ownership {
  replay_accepted(@deeds[..count_through(@deeds, date)])
}

// The latest day on which each holder acquired any share from someone else.
pub fn Title.acquisition_dates(self) -> Map<Text, time.Date> {
  var dates = Map<Text, time.Date>()
  for deed in @deeds {
    for grantee in deed.grantees {
      if grantee != deed.grantor { dates[grantee] = deed.date }
    }
  }

  dates
}

pub fn Title.deed(self, id: Code) -> Deed { @deeds[@position_of(id)] }

pub fn Title.transfer_count(self) -> Int { count_transfers(@deeds) }

// ## Editing

pub fn Title.record(edit self, deed: Deed) {
  claim if fails { identical(self, old self) }

  if @deeds.any(other => other.id == deed.id) { fail refusal("there is already a deed {deed.id}") }
  var deeds = copy @deeds
  deeds.insert(count_through(deeds, deed.date), deed)
  @adopt(deeds)
}

// Replaces the deed that has the same id. Unless its date changes, it keeps its place in that day.
pub fn Title.amend(edit self, deed: Deed) {
  claim if fails { identical(self, old self) }

  at = @position_of(deed.id)
  var deeds = copy @deeds
  replaced = deeds.remove(at)
  deeds.insert(if replaced.date == deed.date { at } else { count_through(deeds, deed.date) }, deed)
  @adopt(deeds)
}

pub fn Title.void(edit self, id: Code) {
  claim if fails { identical(self, old self) }

  var deeds = copy @deeds
  _ = deeds.remove(@position_of(id))
  @adopt(deeds)
}

fn Title.position_of(self, id: Code) -> Int {
  @deeds.find_where(deed => deed.id == id) else fail refusal("there is no deed {id}")
}

// Every edit ends here.
fn Title.adopt(edit self, take deeds: List<Deed>) {
  proved require every i in 1..deeds.size { deeds[i - 1].date <= deeds[i].date }
  claim if fails { identical(self, old self) }

  if count_transfers(deeds) > max_transfers {
    fail refusal("a parcel's deeds can't name over {max_transfers} grantees in all")
  }

  _ = replay(deeds)
  @deeds = deeds
}

fn count_transfers(deeds: [Deed]) -> Int { deeds.sum(deed => deed.grantees.size) }

// Returns how many of these deeds come before the first that's later than `date`.
fn count_through(deeds: [Deed], date: time.Date) -> Int {
  deeds.find_where(deed => deed.date > date) else deeds.size
}

// ## Deriving the owners

fn replay_accepted(deeds: [Deed]) -> Ownership {
  replay(deeds) catch _ { panic("these deeds were replayed when they were accepted") }
}

fn replay(deeds: [Deed]) -> Ownership {
  var owners = Ownership.sole(untraced)
  for deed in deeds { apply(edit owners, deed) }
  owners
}

fn apply(edit owners: Ownership, deed: Deed) {
  held = owners.share_of(deed.grantor)
  if held.numerator.is_zero() {
    fail refusal("{deed.grantor} would hold nothing to convey by deed {deed.id} on {deed.date}")
  }

  share = match deed.portion {
    :of_parcel(fraction) => fraction
    :of_share(fraction) => fraction.times(held)
  }

  if share.compare(held) > 0 {
    fail refusal(
      "{deed.grantor} would hold only {held} on {deed.date}, and deed {deed.id} conveys {share}"
    )
  }

  share_each = share.divided_by(u64(deed.grantees.size))
  for grantee in deed.grantees {
    if grantee == deed.grantor { continue }
    owners.convey(deed.grantor, grantee, share_each) catch _ {
      panic("the grantor holds enough for all the grantees")
    }
  }

  if owners.is_too_finely_cut() {
    fail refusal("the shares would need a denominator of over {fraction.max_digits} digits")
  }
}
