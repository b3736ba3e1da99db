// The console's commands, and how a line is read as one.
import time
import ./answers { Response }
import ./fields {
  Cents, Code, Feet, Name, read_amount, read_code, read_feet, read_name, read_note, read_number,
  read_past_date,
}
import ./fraction { Fraction }
import ./ledger { Payment }
import ./refusal { Refusal, refusal }
import ./route { Crossing, Span }
import ./title { Deed, Portion }

// An open parcel is in one mode at a time, which decides what can be recorded.
pub type Mode = title | signing

pub table Verb | mode: Mode? | arguments: Str         | summary: Str {
  help         | none        | ""                     | "list the commands"
  quit         | none        | ""                     | "end the session"
  policy       | none        | ""                     | "show the consent policy"
  new          | none        | "PARCEL [DESCRIPTION]" | "add a parcel, and open it"
  open         | none        | "PARCEL"               | "open a parcel"
  parcels      | none        | "[AFTER]"              | "list the parcels"
  title        | none        | ""                     | "switch to entering deeds"
  signing      | none        | ""                     | "switch to offers and signatures"
  deeds        | none        | ""                     | "list the deeds"
  owners       | none        | "[DATE]"               | "list the owners and shares"
  status       | none        | ""                     | "show whether it's cleared or closed"
  payments     | none        | ""                     | "list the payments"
  person       | none        | "NAME"                 | "show what's on file"
  contact      | none        | "NAME; DETAILS"        | "record how to reach someone"
  died         | none        | "DATE NAME"            | "record a death, for all parcels"
  alive        | none        | "NAME"                 | "take back a recorded death"
  routes       | none        | ""                     | "list the routes"
  route        | none        | "ROUTE FEET"           | "add a route, or change its length"
  cross        | none        | "ROUTE FROM TO PARCEL" | "put those feet of a route on a parcel"
  uncross      | none        | "ROUTE FROM"           | "remove a crossing"
  report       | none        | "ROUTE [FROM TO]"      | "show its stretches, and whom to contact or pay"
  mileposts    | none        | "ROUTE [FROM TO]"      | "show its stretches in miles (FROM and TO are feet)"
  root         | :title      | "DATE NAME[; ...]"     | "enter the first known owners"
  convey       | :title      | deed_form              | "enter a deed"
  amend        | :title      | deed_form              | "correct a deed"
  void         | :title      | "DEED"                 | "remove a deed"
  dispute      | :title      | "REASON"               | "put the ownership in doubt"
  settle       | :title      | "DISPUTE"              | "end a dispute, by its number"
  offer        | :signing    | "DATE DOLLARS"         | "make or replace the offer"
  retract      | :signing    | "OFFER"                | "remove a mistaken offer"
  sign         | :signing    | "OFFER DATE NAME"      | "record a signature"
  refuse       | :signing    | "OFFER DATE NAME"      | "record a refusal"
  erase        | :signing    | "OFFER NAME"           | "remove a mistaken answer"
  close        | :signing    | "OFFER DATE"           | "fix that day's owners and their dues"
  reopen       | :signing    | ""                     | "remove the closing"
  pay          | :signing    | payment_form           | "record a payment"
  unpay        | :signing    | "CHECK"                | "remove a mistaken payment"
}

const deed_form = "DEED DATE SHARE from NAME to NAME[; ...]"
const payment_form = "CHECK DATE DOLLARS NAME"
pub const share_forms = "SHARE is like 1/4 of parcel, 1/2 of share (the grantor's) or all"

pub type Command =
  | help
  | quit
  | policy
  | new(parcel: Code, description: Text)
  | open(parcel: Code)
  | parcels(after: Code?)
  | switch_to(Mode)
  | routes
  | report(route: Code, part: Span?)
  | mileposts(route: Code, part: Span?)
  | change_route(Code, RouteChange)
  | person(Name)
  | change_person(Name, PersonChange)
  | change_parcel(ParcelChange)
  | show_parcel(ParcelView)

pub type RouteChange = measure(whole: Span) | cross(Crossing) | uncross(from: Feet)
pub type PersonChange = contact(Text) | died(time.Date?)

// These two are about the open parcel.
pub type ParcelChange =
  | convey(Deed)
  | amend(Deed)
  | void(deed: Code)
  | dispute(reason: Text)
  | settle(dispute: Int)
  | offer(date: time.Date, cents: Cents)
  | retract(offer: Int)
  | answer(offer: Int, date: time.Date, owner: Name, response: Response)
  | erase(offer: Int, owner: Name)
  | close(offer: Int, date: time.Date)
  | reopen
  | pay(Payment)
  | unpay(payment: Code)

pub type ParcelView = deeds | owners(on: time.Date?) | status | payments

pub fn Verb.usage(self) -> Text { "{@name} {@arguments}".trim_end() }

fn Verb.misused(self) -> Refusal { refusal("usage: {@usage()}") }

// Control characters are refused, since what one agent types is printed on another's terminal.
pub fn split_words(line: [u8]) -> List<Text> {
  text = line.utf8() else fail refusal("that line isn't UTF-8")
  var words = List<Text>()
  for word in text.words() {
    if word.char_list().any(char => char.is_unsafe_to_print()) {
      fail refusal("that line has a control character")
    }

    words.push(word)
  }

  words
}

pub fn read_verb(word: Str) -> Verb {
  Verb.from_name(word.lower_ascii()) else fail refusal("there is no such command (try help)")
}

pub fn read_command(verb: Verb, words: [Text], now: Moment) -> Command {
  match (verb, words) {
    (:help, []) => :help
    (:quit, []) => :quit
    (:policy, []) => :policy
    (:new, [parcel, ..]) => :new(read_code(parcel), read_note(words[1..].join(" ")))
    (:open, [parcel]) => :open(read_code(parcel))
    (:parcels, []) => :parcels(none)
    (:parcels, [after]) => :parcels(read_code(after))
    (:root, [date, _, ..]) => :change_parcel(:convey(read_root(date, words[1..], now)))
    (:convey, _) => :change_parcel(:convey(read_deed(verb, words, now)))
    (:amend, _) => :change_parcel(:amend(read_deed(verb, words, now)))
    (:void, [deed]) => :change_parcel(:void(read_code(deed)))
    (:deeds, []) => :show_parcel(:deeds)
    (:owners, []) => :show_parcel(:owners(none))
    (:owners, [date]) => :show_parcel(:owners(read_past_date(date, now)))
    (:dispute, [_, ..]) => :change_parcel(:dispute(read_note(words.join(" "))))
    (:settle, [number]) => :change_parcel(:settle(read_number(number)))
    (:person, [_, ..]) => :person(read_name(words.join(" ")))
    (:contact, _) => read_contact(words.join(" "))
    (:died, [date, _, ..]) => {
      :change_person(read_name(words[1..].join(" ")), :died(read_past_date(date, now)))
    }
    (:alive, [_, ..]) => :change_person(read_name(words.join(" ")), :died(none))
    (:title, []) => :switch_to(:title)
    (:signing, []) => :switch_to(:signing)
    (:status, []) => :show_parcel(:status)
    (:offer, [date, amount]) =>
      :change_parcel(:offer(read_past_date(date, now), read_amount(amount)))
    (:retract, [offer]) => :change_parcel(:retract(read_number(offer)))
    (:sign | :refuse, [offer, date, _, ..]) => :change_parcel(
      :answer(
        read_number(offer),
        read_past_date(date, now),
        read_name(words[2..].join(" ")),
        if verb is :sign { :signs } else { :refuses },
      )
    )
    (:erase, [offer, _, ..]) => {
      :change_parcel(:erase(read_number(offer), read_name(words[1..].join(" "))))
    }
    (:close, [offer, date]) => :change_parcel(:close(read_number(offer), read_past_date(date, now)))
    (:reopen, []) => :change_parcel(:reopen)
    (:pay, [id, date, amount, _, ..]) => {
      payment = Payment {
        id: read_code(id),
        date: read_past_date(date, now),
        cents: read_amount(amount),
        payee: read_name(words[3..].join(" ")),
      }

      :change_parcel(:pay(payment))
    }
    (:unpay, [id]) => :change_parcel(:unpay(read_code(id)))
    (:payments, []) => :show_parcel(:payments)
    (:routes, []) => :routes
    (:report, [route]) => :report(read_code(route), none)
    (:report, [route, from, to]) => :report(read_code(route), read_span(from, to))
    (:mileposts, [route]) => :mileposts(read_code(route), none)
    (:mileposts, [route, from, to]) => :mileposts(read_code(route), read_span(from, to))
    (:route, [route, length]) => :change_route(read_code(route), :measure(read_span("0", length)))
    (:cross, [route, from, to, parcel]) => {
      crossing = Crossing { span: read_span(from, to), parcel: read_code(parcel) }
      :change_route(read_code(route), :cross(crossing))
    }
    (:uncross, [route, from]) => :change_route(read_code(route), :uncross(read_feet(from)))
    else => fail verb.misused()
  }
}

fn read_span(from_word: Str, to_word: Str) -> Span {
  (from, to) = (read_feet(from_word), read_feet(to_word))
  if from >= to { fail refusal("the end has to come after the start") }
  Span { from, to }
}

fn read_contact(text: Str) -> Command {
  (name, rest) = text.cut(';')
  details = (rest else fail Verb.contact.misused()).trim()
  :change_person(read_name(name), :contact(read_note(details)))
}

// ## Deeds

fn read_root(date: Str, owners: [Text], now: Moment) -> Deed {
  Deed {
    id: "ROOT",
    date: read_past_date(date, now),
    portion: :of_share(Fraction.one()),
    grantor: title.untraced,
    grantees: read_grantees(owners),
  }
}

fn read_deed(verb: Verb, words: [Text], now: Moment) -> Deed {
  [id, date, ..] = words else fail verb.misused()
  (portion, parties) = cut_at(words[2..], "from") else fail verb.misused()
  (grantor, grantees) = cut_at(parties, "to") else fail verb.misused()
  if grantees.has("to") { fail refusal("if a name has the word to, write it as To") }
  Deed {
    id: read_code(id),
    date: read_past_date(date, now),
    portion: read_portion(portion) else fail refusal(share_forms),
    grantor: read_name(grantor.join(" ")),
    grantees: read_grantees(grantees),
  }
}

// Returns the words before and after the first `keyword`.
fn cut_at(words: [Text], keyword: Str) -> ([Text], [Text])? {
  at = try words.find_where(word => word == keyword)
  (words[..at], words[at + 1..])
}

// A bare fraction is refused, since deeds use both meanings.
fn read_portion(words: [Text]) -> Portion? {
  match words {
    ["all"] => :of_share(Fraction.one())
    [share, "of", "parcel"] => :of_parcel(try fraction.read_share(share))
    [share, "of", "share"] => :of_share(try fraction.read_share(share))
    else => none
  }
}

fn read_grantees(words: [Text]) -> List<Name> {
  words.join(" ").split(';').list().map(name => read_name(name))
}

// Writes a deed as it would be typed after `convey`.
pub fn write_deed(deed: Deed) -> Text {
  portion = match deed.portion {
    :of_parcel(share) => "{share} of parcel"
    :of_share(share) if share.compare(Fraction.one()) == 0 => "all"
    :of_share(share) => "{share} of share"
  }

  "{deed.id} {deed.date} {portion} from {deed.grantor} to {deed.grantees.join("; ")}"
}
