// A plain model of two parcels on one route, under the tests' policy. It's written from NOTES.md,
// and shares no code with the server. scenes/against_model.tests compares the two.

const units = 32_768 * 243  // 2^15 * 3^5 is so fine that five deeds never split one.

// In order of name. The last two read alike, and have to be on file from an earlier build.
const cast: List<Text> = ["?heirs", "?untraced", "Ann", "Bo", "Cy", "Di", "Dı"]
const alike: List<Int> = [5, 6]

pub type Person = Int where 0 <= it < 7
pub type Living = Int where 2 <= it < 7
pub type Lot = Int where 0 <= it < 2
pub type Day = Int where 1 <= it <= 4
pub type DeedNumber = Int where 0 <= it < 5
pub type Divisor = Int where 1 <= it <= 4
pub type Dollars = Int where 1 <= it <= 3
pub type PaymentNumber = Int where 0 <= it < 4
pub type Amount = a_cent | a_dime | all_that_is_owed | a_cent_too_much

// It conveys 1/divisor.
pub data Deed { day: Day, divisor: Divisor, is_of_share: Bool, from: Person, to: [Person; 2] }

pub type Entry =
  | deed(DeedNumber, Deed)  // This amends the deed if its number is in use.
  | void(DeedNumber)
  | dispute
  | settle
  | offer(Day, Dollars)
  | retract
  | sign(Day, Living)
  | refuse(Day, Living)
  | erase(Living)
  | died(Day, Living)
  | alive(Living)
  | close(Day)
  | reopen
  | pay(PaymentNumber, Day, Amount, Living)
  | unpay(PaymentNumber)

data Answer { day: Day, signed_for: Int? }
data Offer { number: Int, day: Day, cents: Int, answers: Map<Int, Answer> = Map() }
data Closing { day: Day, held: [Int; 7], dues: List<Int> }
data Payment { number: PaymentNumber, day: Day, cents: Int, payee: Int }

data Parcel {
  deeds: List<(DeedNumber, Deed)> = [],
  disputes: List<Int> = [],
  disputes_opened: Int = 0,
  offers: List<Offer> = [],
  offers_made: Int = 0,
  closing: Closing? = none,
  payments: List<Payment> = [],
}

pub type World { parcels: List<Parcel> = [Parcel {}, Parcel {}], dead: Map<Int, Day> = Map() }

pub fn World.new() -> World { World {} }

// ## Entries

// The mode to switch to, and the line to type.
pub fn World.command(self, lot: Lot, entry: Entry) -> (Text, Text) {
  parcel = @parcels[lot]
  offer = parcel.offers.last()?.number else 1
  match entry {
    :deed(number, deed) => {
      verb = if parcel.deeds.any(known => known.0 == number) { "amend" } else { "convey" }
      portion = "1/{deed.divisor} of {if deed.is_of_share { "share" } else { "parcel" }}"
      parties = "from {cast[deed.from]} to {deed.grantees().map(to => cast[to]).join("; ")}"
      ("title", "{verb} D{number} {date(deed.day)} {portion} {parties}")
    }
    :void(number) => ("title", "void D{number}")
    :dispute => ("title", "dispute a lien")
    :settle => ("title", "settle {parcel.disputes.first() else 1}")
    :offer(day, dollars) => ("signing", "offer {date(day)} {dollars}")
    :retract => ("signing", "retract {offer}")
    :sign(day, person) => ("signing", "sign {offer} {date(day)} {cast[person]}")
    :refuse(day, person) => ("signing", "refuse {offer} {date(day)} {cast[person]}")
    :erase(person) => ("signing", "erase {offer} {cast[person]}")
    :died(day, person) => ("title", "died {date(day)} {cast[person]}")
    :alive(person) => ("title", "alive {cast[person]}")
    :close(day) => ("signing", "close {offer} {date(day)}")
    :reopen => ("signing", "reopen")
    :pay(number, day, amount, person) => {
      dollars = money(parcel.cents_for(amount, person)).trim_prefix("$")
      ("signing", "pay K{number} {date(day)} {dollars} {cast[person]}")
    }
    :unpay(number) => ("signing", "unpay K{number}")
  }
}

// Returns none if the entry is to be refused.
pub fn World.after(self, lot: Lot, entry: Entry) -> World? {
  var next = copy self
  edit parcel = next.parcels[lot]
  if parcel.closing is not none
      and entry is :offer(_, _) | :retract | :sign(_, _) | :refuse(_, _) | :erase(_) | :close(_) {
    return none
  }

  match entry {
    :deed(number, deed) => {
      if parcel.deeds.find_where(known => known.0 == number and known.1.day == deed.day)
          is some(at) {
        parcel.deeds[at] = (number, deed)
      } else {
        parcel.deeds.retain(known => known.0 != number)
        parcel.deeds.push((number, deed))
      }
    }
    :void(number) =>
      _ = parcel.deeds.remove(try parcel.deeds.find_where(known => known.0 == number))
    :dispute => {
      parcel.disputes_opened += 1
      parcel.disputes.push(parcel.disputes_opened)
    }
    :settle => if parcel.disputes.is_empty() { return none } else { _ = parcel.disputes.remove(0) }
    :offer(day, dollars) => {
      if parcel.offers.last() is some(last) and (last.cents == dollars * 100 or last.day > day) {
        return none
      }

      parcel.offers_made += 1
      parcel.offers.push(Offer { number: parcel.offers_made, day, cents: dollars * 100 })
    }
    :retract => if not (try parcel.offers.pop()).answers.is_empty() { return none }
    :sign(day, person) | :refuse(day, person) => {
      then = @on(day)
      held = then.parcels[lot].held()[person]
      if held == 0 or then.dead.has(person) { return none }
      edit offer = parcel.offers.last() else return none
      if day < offer.day or day < (offer.answers.get(person)?.day else day) { return none }
      if entry is :sign(_, _) and offer.answers.get(person) is some(known) and known.day == day {
        return if (try known.signed_for) < held { none } else { self }
      }

      offer.answers[person] = Answer {
        day,
        signed_for: if entry is :sign(_, _) { held } else { none },
      }
    }
    :erase(person) => {
      edit offer = parcel.offers.last() else return none
      _ = try offer.answers.swap_remove(person)
    }
    :died(day, person) => for spelling in spellings_of(person) { next.dead[spelling] = day }
    :alive(person) => for spelling in spellings_of(person) { _ = next.dead.swap_remove(spelling) }
    :close(day) => {
      offer = try parcel.offers.last()
      then = @on(day)
      earlier = then.parcels[lot]
      if offer.answers.any((_, answer) => answer.day > day) { return none }
      if then.verdict(earlier) != "cleared" { return none }
      parcel.closing = Closing { day, held: earlier.held(), dues: earlier.allotments(offer.cents) }
    }
    :reopen => _ = try parcel.closing.take()
    :pay(number, day, amount, payee) => {
      cents = parcel.cents_for(amount, payee)
      if day < (try parcel.closing).day or @verdict(parcel) != "closed" { return none }
      if cents <= 0 or cents > parcel.owed(payee) { return none }
      if parcel.payments.any(payment => payment.number == number) { return none }
      parcel.payments.push(Payment { number, day, cents, payee })
    }
    :unpay(number) => _ =
      parcel.payments.remove(try parcel.payments.find_where(payment => payment.number == number))
  }

  if next.parcels[lot].holdings() is none { none } else { next }
}

fn spellings_of(person: Int) -> List<Int> {
  if alike.has(person) { alike } else { [person] }
}

fn Deed.grantees(self) -> List<Person> { Set.of(@to).keys() }

// Returns none if someone conveys what they don't hold.
fn Parcel.holdings(self) -> [Int; 7]? {
  var held = [0, units, 0, 0, 0, 0, 0]
  for (_, deed) in @deeds.sorted_by(known => known.1.day) {
    amount = (if deed.is_of_share { held[deed.from] } else { units }) / deed.divisor
    if amount == 0 or amount > held[deed.from] { return none }
    held[deed.from] -= amount
    for to in deed.grantees() { held[to] += amount / deed.grantees().size }
  }

  held
}

fn Parcel.held(self) -> [Int; 7] { @holdings() else panic("the model accepted these deeds") }

fn Parcel.owners(self) -> List<Int> { [0, 1, 2, 3, 4, 5, 6].filter(person => @held()[person] > 0) }

fn Parcel.acquired_after(self, person: Int, day: Day) -> Bool {
  @deeds.any(
    ((_, deed)) => deed.day > day and deed.from != person and deed.to.any(to => to == person)
  )
}

// ## Closings

// The world without the later deeds and deaths.
fn World.on(self, day: Day) -> World {
  var then = copy self
  then.dead.retain((_, died) => died <= day)
  for edit parcel in then.parcels { parcel.deeds.retain(known => known.1.day <= day) }
  then
}

fn World.doubts(self, parcel: Parcel, closing: Closing) -> List<Text> {
  var doubts = List<Text>()
  then = Parcel { deeds: parcel.deeds.filter(known => known.1.day <= closing.day) }
  if then.held() != closing.held {
    doubts.push("the owners on {date(closing.day)} have changed")
  }

  for person in 0..7 {
    if closing.held[person] > 0 and @on(closing.day).dead.has(person) {
      doubts.push("{cast[person]} had died by {date(closing.day)}")
    }
  }

  doubts + parcel.disputes.map(number => "settle dispute {number} (a lien)")
}

fn Parcel.paid(self, person: Int) -> Int {
  @payments.filter(payment => payment.payee == person).sum(payment => payment.cents)
}

fn Parcel.owed(self, person: Int) -> Int {
  closing = @closing else return 0
  max(closing.dues[person] - @paid(person), 0)
}

// The warning that goes with a debt or a payment, if anyone has had more than their due.
pub fn World.warning(self, lot: Lot) -> Text? {
  parcel = @parcels[lot]
  closing = try parcel.closing
  cents = [2, 3, 4, 5, 6].sum(person => max(parcel.paid(person) - closing.dues[person], 0))
  if cents > 0 { "{money(cents)} overpaid on this parcel" } else { none }
}

fn Parcel.cents_for(self, amount: Amount, payee: Int) -> Int {
  match amount {
    :a_cent => 1
    :a_dime => 10
    :all_that_is_owed => @owed(payee)
    :a_cent_too_much => @owed(payee) + 1
  }
}

// ## Verdicts

fn Parcel.stance(self, owner: Int) -> Str {
  answer = @offers.last()?.answers.get(owner) else return "hasn't answered"
  signed_for = answer.signed_for else return "refused"
  is_outdated = @held()[owner] > signed_for or @acquired_after(owner, answer.day)
  if is_outdated { "signed for a different share" } else { "signed" }
}

fn Parcel.signers(self) -> List<Int> { @owners().filter(owner => @stance(owner) == "signed") }

fn Parcel.held_by(self, people: [Int]) -> Int { people.sum(person => @held()[person]) }

fn Parcel.needed(self) -> Int {
  if @owners().size < 3 { units } else { units * 3 / 4 }
}

fn Parcel.are_enough(self, signers: [Int]) -> Bool {
  @held_by(signers) >= @needed()
    and @owners().all(owner => signers.has(owner) or @held()[owner] < units / 4)
}

fn Parcel.is_holding_out(self, owner: Int) -> Bool {
  @stance(owner) != "signed" and not @are_enough(@owners().filter(other => other != owner))
}

// Each spare cent goes to whoever is furthest below their exact share of the offer.
fn Parcel.allotments(self, cents: Int) -> List<Int> {
  held = @held()
  var allotted = held.map(parts => cents * parts / units)
  while allotted.sum() < cents {
    allotted[
      @owners().min_by(owner => (allotted[owner] * units - cents * held[owner], owner))
        else panic("it has owners")
    ] += 1
  }

  allotted
}

fn World.is_reachable(self, person: Int) -> Bool { person >= 2 and not @dead.has(person) }

fn World.defects(self, parcel: Parcel) -> List<Text> {
  if parcel.closing is some(closing) { return @doubts(parcel, closing) }
  var defects = parcel.owners().filter(owner => not @is_reachable(owner)).map(owner => {
    "{if owner < 2 { "find the owners behind" } else { "convey the estate of" }} {cast[owner]}"
  })

  if alike.all(person => parcel.held()[person] > 0) { defects.push("Di and Dı may be one person") }
  defects + parcel.disputes.map(number => "settle dispute {number} (a lien)")
}

fn World.verdict(self, parcel: Parcel) -> Str {
  if parcel.closing is not none {
    return if @defects(parcel).is_empty() { "closed" } else { "closing in doubt" }
  }

  if not @defects(parcel).is_empty() { return "ownership unresolved" }
  if parcel.offers.is_empty() { return "no offer made" }
  if parcel.are_enough(parcel.signers()) { "cleared" } else { "needs signatures" }
}

// ## Replies

fn date(day: Day) -> Text { "2000-01-0{day}" }

fn money(cents: Int) -> Text { "${cents / 100}.{(cents % 100).zero_pad(2)}" }

fn fraction(parts: Int) -> Text {
  common = parts.gcd(units)
  if common == units { "{parts / units}" } else { "{parts / common}/{units / common}" }
}

fn Parcel.progress(self) -> Text {
  "{fraction(@held_by(@signers()))} has signed, and the policy needs at least {fraction(@needed())}"
}

fn World.terms(self, parcel: Parcel, owner: Int) -> Text {
  share = fraction(parcel.held()[owner])
  offer = parcel.offers.last() else return "{share}, no offer made"
  allotment = money(parcel.allotments(offer.cents)[owner])
  if not @is_reachable(owner) { return "{share}, {allotment}, unresolved" }
  "{share}, {allotment}, {parcel.stance(owner)}{if parcel.is_holding_out(owner) { " (must sign)" } else { "" }}"
}

pub fn World.status(self, lot: Lot) -> Text {
  parcel = @parcels[lot]
  var lines = ["ok {@verdict(parcel)}"] + @defects(parcel).map(defect => "unresolved: {defect}")
  if parcel.offers.last() is some(offer) {
    lines.push("offer {offer.number} of {date(offer.day)} is {money(offer.cents)}")
    if parcel.closing is some(closing) {
      lines += parcel.accounts(closing)
    } else {
      lines.push(parcel.progress())
      lines += parcel.owners().map(owner => "{cast[owner]}: {@terms(parcel, owner)}")
    }
  }

  lines.join("\n  ")
}

fn Parcel.accounts(self, closing: Closing) -> List<Text> {
  var lines: List<Text> = ["closed on {date(closing.day)}"]
  for person in 0..7 {
    (held, due, paid) = (closing.held[person], closing.dues[person], @paid(person))
    if held == 0 and paid == 0 { continue }
    mark = if paid > due { " (overpaid)" } else { "" }
    lines.push("{cast[person]}: {fraction(held)}, due {money(due)}, paid {money(paid)}{mark}")
  }

  lines
}

pub fn World.payments(self, lot: Lot) -> Text {
  payments = @parcels[lot].payments
  lines = payments.map(
    payment => "\n  K{payment.number} {date(payment.day)} {money(payment.cents)} {cast[payment.payee]}"
  )
  "ok {payments.size} payment{if payments.size == 1 { "" } else { "s" }}{lines.join("")}"
}

// The parcel that each foot of the route is on.
pub const route: List<Lot?> = [0, 0, 1, none, 1, 0, none]

fn World.ground(self, foot: Int) -> Text {
  lot = route[foot] else return "no parcel entered"
  parcel = @parcels[lot]
  match @verdict(parcel) {
    "cleared" => "cleared"
    "closed" => "closed"
    "needs signatures" => "P{lot}, needs signatures ({parcel.progress()})"
    else => "P{lot}, {@verdict(parcel)}"
  }
}

pub fn World.report(self, from: Int, to: Int) -> Text {
  var stretches = List<Text>(), start = from, cleared = 0, closed = 0
  for foot in from..to {
    if @ground(foot) == "cleared" { cleared += 1 }
    if @ground(foot) == "closed" { closed += 1 }
    if foot + 1 < to and @ground(foot + 1) == @ground(foot) { continue }
    stretches.push("{start}-{foot + 1} ft: {@ground(foot)}")
    start = foot + 1
  }

  lots = Set.of(route[from..to].filter_map(lot => lot))
    .keys()
    .filter(lot => @verdict(@parcels[lot]) != "cleared")
  title_work = lots.flat_map(lot => @defects(@parcels[lot]).map(defect => "P{lot}: {defect}"))
  people = [2, 3, 4, 5, 6].filter(person => @is_reachable(person)).flat_map(person => {
    waiting = lots
      .filter(lot => @parcels[lot].closing is none)
      .filter(lot => @parcels[lot].held()[person] > 0 and @parcels[lot].stance(person) != "signed")
    section(
      "{cast[person]} (no contact details)",
      waiting.map(lot => "P{lot}: {@terms(@parcels[lot], person)}"),
    )
  })

  payees = [2, 3, 4, 5, 6].flat_map(person => {
    owing =
      lots.filter(lot => @verdict(@parcels[lot]) == "closed" and @parcels[lot].owed(person) > 0)
    death = if @dead.get(person) is some(day) { ", died {date(day)}" } else { "" }
    section("{cast[person]}{death} (no contact details)", owing.map(lot => {
      warning = if @warning(lot) is some(words) { " ({words})" } else { "" }
      "P{lot}: {money(@parcels[lot].owed(person))}{warning}"
    }))
  })

  ending = if closed > 0 { ", and {closed} ft closed" } else { "" }
  (
    ["ok MAIN has {cleared} of {to - from} ft cleared{ending}"]
      + section("stretches", stretches)
      + section("title work", title_work)
      + section("people to contact", people)
      + section("people to pay", payees)
  ).join("\n  ")
}

fn section(heading: Str, lines: [Text]) -> List<Text> {
  if lines.is_empty() { [] } else { ["{heading}:"] + lines.map(line => "  {line}") }
}

// ## Mileposts

// A hundredth of a mile is 528 tenths of a foot.
fn milepost(feet: Int) -> Int {
  feet * 10 / 528 + if feet * 10 % 528 >= 264 { 1 } else { 0 }
}

fn miles(post: Int) -> Text { "{post / 100}.{(post % 100).zero_pad(2)}" }

// The words for the hundredth of a mile that follows `post`, if it's on a line.
fn words_after(post: Int, feet: [Text], from: Int, to: Int) -> Text? {
  inside = List<Int>
    .filled_by(feet.size + 53, foot => foot)
    .filter(foot => post * 528 < (foot + 1) * 10 and foot * 10 < (post + 1) * 528)
  asked = inside.filter(foot => from <= foot < to)
  middle = try asked.first_where(foot => milepost(foot) == post and milepost(foot + 1) > post)
  if feet[middle] is not "cleared" | "closed" { return feet[middle] }
  if inside.all(foot => foot < feet.size and feet[foot] == feet[middle]) { return feet[middle] }
  feet[try asked.first_where(foot => feet[foot] is not "cleared" | "closed")]
}

// `feet` has a report's words for each foot of the route.
pub fn mileposts(id: Str, feet: [Text], from: Int, to: Int) -> Text {
  var lines: List<Text> = ["ok {id} by milepost"], start = 0
  for post in 0..milepost(feet.size) {
    words = words_after(post, feet, from, to)
    if words_after(post + 1, feet, from, to) == words { continue }
    if words is some(shown) { lines.push("{miles(start)}-{miles(post + 1)} mi: {shown}") }
    start = post + 1
  }

  lines.join("\n  ")
}
