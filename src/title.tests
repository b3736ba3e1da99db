import ./helpers { date, listing, share }
import ./refusal { Refusal }

fn deed(id: Code, day: Str, portion: Portion, grantor: Name, grantees: List<Name>) -> Deed {
  Deed { id, date: date(day), portion, grantor, grantees }
}

fn everything() -> Portion { :of_share(share("1")) }

// Ann has owned it since 1900, and gave half to Bo in 1950.
fn family_title() -> Title {
  var title = Title()
  title.record(deed("ROOT", "1900-01-01", everything(), untraced, ["Ann"]))
  title.record(deed("D1", "1950-01-01", :of_parcel(share("1/2")), "Ann", ["Bo"]))
  title
}

test "the owners are derived for any date" {
  var title = family_title()
  title.record(deed("D2", "1970-01-01", everything(), "Bo", ["Bo", "Cy", "Di"]))
  expect listing(title.owners_on(date("1899-12-31"))) == "?untraced 1"
  expect listing(title.owners_on(date("1950-01-01"))) == "Ann 1/2, Bo 1/2"
  expect listing(title.owners()) == "Ann 1/2, Bo 1/6, Cy 1/6, Di 1/6"
}

test "a share can't be conveyed before it's acquired" {
  var title = family_title()
  expect title.record(deed("D2", "1949-12-31", everything(), "Bo", ["Cy"])) fails Refusal {
    reason: "Bo would hold nothing to convey by deed D2 on 1949-12-31",
  }
}

test "an earlier deed is refused if it would undermine a later one" {
  var title = family_title()
  expect title.record(deed("D0", "1920-01-01", :of_parcel(share("2/3")), "Ann", [
    "Cy",
  ])) fails Refusal { reason: "Ann would hold only 1/3 on 1950-01-01, and deed D1 conveys 1/2" }
  expect title.void("ROOT") fails _
  expect title.amend(deed("ROOT", "1950-01-02", everything(), untraced, ["Ann"])) fails _
  expect title == family_title()
}

test "a grantor's own cut counts toward what they convey" {
  var title = family_title()
  expect title.record(deed("D2", "1970-01-01", :of_parcel(share("1")), "Bo", ["Bo", "Cy"])) fails _
}

test "a chain is refused once its denominator passes a hundred digits" {
  var title = family_title()
  tiny = Portion.of_share(share("1/1{"0".repeat(60)}"))
  title.record(deed("D2", "1970-01-01", tiny, "Bo", ["Cy"]))
  expect title.record(deed("D3", "1971-01-01", tiny, "Cy", ["Di"])) fails Refusal {
    reason: "the shares would need a denominator of over 100 digits",
  }
}

test "a parcel has room for 5,000 transfers" {
  var title = family_title()
  heirs = List<Name>.filled_by(4_998, number => "Heir {number}")
  title.record(deed("D2", "1970-01-01", everything(), "Bo", heirs))
  expect "{title.owners().share_of("Heir 7")}" == "1/9996"
  expect title.record(deed("D3", "1971-01-01", everything(), "Ann", ["Bo"])) fails Refusal {
    reason: "a parcel's deeds can't name over 5000 grantees in all",
  }
}

// ## A plain model
// It walks the calendar a day at a time, and counts in units so small that no deed splits one.

const units = 262_144 * 531_441  // 2^18 * 3^12 is enough for six deeds.
const cast: List<Name> = ["?untraced", "Ann", "Bo", "Cy"]

type Person = Int where 0 <= it < 4
type DeedNumber = Int where 0 <= it < 6
type Day = Int where 1 <= it <= 3
type Small = Int where 1 <= it <= 4

data Draft { day: Day, top: Small, bottom: Small, is_of_share: Bool, from: Person, to: [Person; 3] }

// `enter` records a deed, or amends it if its number is in use.
type Step = enter(DeedNumber, Draft) | void(DeedNumber)

fn Draft.numerator(self) -> Int { min(@top, @bottom) }

fn Draft.grantees(self) -> List<Person> { Set.of(@to).keys() }

fn Draft.deed(self, id: Code) -> Deed {
  amount = share("{@numerator()}/{@bottom}")
  portion: Portion = if @is_of_share { :of_share(amount) } else { :of_parcel(amount) }
  deed(id, "2000-01-0{@day}", portion, cast[@from], @grantees().map(person => cast[person]))
}

// Returns what each person holds after that day, or none if someone conveyed too much by then.
fn model_holdings(drafts: [(DeedNumber, Draft)], last_day: Int) -> [Int; 4]? {
  var held = [units, 0, 0, 0]
  for day in 1..=last_day {
    for (_, draft) in drafts {
      if draft.day != day { continue }
      base = if draft.is_of_share { held[draft.from] } else { units }
      amount = base * draft.numerator() / draft.bottom
      if amount == 0 or amount > held[draft.from] { return none }
      held[draft.from] -= amount
      for person in draft.grantees() { held[person] += amount / draft.grantees().size }
    }
  }

  held
}

// The last day on which someone else conveyed anything to this person.
fn model_acquired(drafts: [(DeedNumber, Draft)], person: Int) -> Int? {
  drafts
    .filter(entry => entry.1.from != person and entry.1.to.any(grantee => grantee == person))
    .map(entry => Int(entry.1.day))
    .max()
}

fn model_step(take drafts: List<(DeedNumber, Draft)>, step: Step) -> List<(DeedNumber, Draft)>? {
  match step {
    :void(number) => _ = drafts.remove(try drafts.find_where(entry => entry.0 == number))
    :enter(number, draft) => {
      if drafts.find_where(entry => entry.0 == number and entry.1.day == draft.day) is some(at) {
        drafts[at] = (number, draft)
      } else {
        drafts.retain(entry => entry.0 != number)
        drafts.push((number, draft))
      }
    }
  }

  if model_holdings(drafts, 3) is none { none } else { drafts }
}

fn Title.accepts(edit self, step: Step) -> Bool {
  match step {
    :void(number) => @void("D{number}") catch _ { return false }
    :enter(number, draft) => {
      entered = draft.deed("D{number}")
      is_new = @deeds.all(other => other.id != entered.id)
      {
        if is_new { @record(entered) } else { @amend(entered) }
      } catch _ {
        return false
      }
    }
  }

  true
}

test "a title agrees with the model on what's refused, who owns what, and since when" (
  steps: List<Step>,
) {
  var title = Title(), drafts = List<(DeedNumber, Draft)>()
  root = Draft { day: 1, top: 3, bottom: 4, is_of_share: false, from: 0, to: [1, 2, 3] }
  for step in [Step.enter(0, root)] + steps {
    next = model_step(drafts, step)
    expect title.accepts(step) == (next is not none)
    drafts = next else continue

    acquired = title.acquisition_dates()
    for person, name in cast {
      expect acquired.get(name).map(since => Int(since.day)) == model_acquired(drafts, person)
    }

    for day in 1..=3 {
      owners = title.owners_on(date("2000-01-0{day}"))
      for person, held in model_holdings(drafts, day) else panic("the model accepted these") {
        expected = if held == 0 { "0" } else { "{share("{held}/{units}")}" }
        expect "{owners.share_of(cast[person])}" == expected
      }
    }
  }
}
