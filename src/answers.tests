import ./desk { shared_parcel }
import ./helpers { date }
import ./refusal { Refusal }

test "an answer can't come before the offer, or replace a later answer" {
  var desk = shared_parcel()
  desk.prepare(["sign 1 2025-02-01 Ann"])
  expect desk.run("sign 1 2024-12-31 Bo") fails Refusal {
    reason: "offer 1 wasn't made until 2025-01-01",
  }

  desk.prepare(["refuse 1 2025-02-05 Ann"])
  expect desk.run("sign 1 2025-02-04 Ann") fails Refusal {
    reason: "Ann gave a later answer, on 2025-02-05",
  }

  desk.prepare(["erase 1 Ann", "sign 1 2025-02-04 Ann"])
}

test "an answer to an offer that has been replaced is refused" {
  var desk = shared_parcel()
  desk.prepare(["offer 2025-01-02 6", "sign 2 2025-02-01 Ann"])
  expect desk.run("sign 1 2025-02-01 {each("Ann", "Bo")}") fails Refusal {
    reason: "the current offer is number 2",
  }
}

test "a parcel with no room for another answer still takes a signature again" {
  var desk = shared_parcel()
  desk.prepare(["sign 1 2025-02-01 Ann"])
  edit offers = desk.state.parcel_to_edit("A").offers
  refused = Answer { date: date("2025-02-01"), decision: :refused }
  for owner in 1..20_000 { offers.store_answer(1, "{owner}", refused) }
  expect desk.run("sign 1 2025-02-01 Bo") fails Refusal {
    reason: "a parcel can't have over 20000 answers",
  }

  expect desk.accepts("sign 1 2025-02-01 Ann")
}

// ## Among deeds and deaths

type Day = Int where 1 <= it <= 3
type Divisor = Int where 1 <= it <= 3
type Event = signs(Day) | refuses(Day) | buys(Day, Divisor) | sells(Day, Divisor) | dies(Day)
type Events = List<Event> where it.size <= 8

// What an agent types about Ann. `at` gives a deed its id.
fn Event.line(self, at: Int) -> Text {
  match self {
    :signs(day) => "sign 1 2025-01-0{day} Ann"
    :refuses(day) => "refuse 1 2025-01-0{day} Ann"
    :buys(day, divisor) => "convey D{at} 2025-01-0{day} 1/{divisor} of share from Bo to Ann"
    :sells(day, divisor) => "convey D{at} 2025-01-0{day} 1/{divisor} of share from Ann to Bo"
    :dies(day) => "died 2025-01-0{day} Ann"
  }
}

fn State.anns_answer(self) -> Answer? { @parcel("A").offers.current()?.answers.get("Ann") }

test "repeating accepted answers never undoes a refusal, or enlarges or shrinks a signature" (
  events: Events,
) {
  var desk = shared_parcel(), accepted = List<Text>()
  for at, event in events {
    if desk.accepts(event.line(at)) and event is :signs(_) | :refuses(_) {
      accepted.push(event.line(at))
    }

    var pasted = copy desk
    for line in accepted + accepted.reversed() {
      _ = pasted.accepts(line)
      expect pasted.state.anns_answer() == desk.state.anns_answer()
    }
  }
}

test "a deed or death that's dated after an answer makes no difference to it" (
  events: Events,
  day: Day,
) {
  var desk = shared_parcel(), without_later = shared_parcel()
  for at, event in events {
    line = event.line(at)
    match event {
      :signs(on) | :refuses(on) => if on <= day {
        expect desk.accepts(line) == without_later.accepts(line)
        expect desk.state.anns_answer() == without_later.state.anns_answer()
      }
      :buys(on, _) | :sells(on, _) => if desk.accepts(line) and on <= day {
        without_later.prepare([line])
      }
      :dies(on) => {
        desk.prepare([line])
        without_later.prepare([if on <= day { line } else { "alive Ann" }])
      }
    }
  }
}
