import ./desk { shared_parcel }
import ./offers { Answer }
import ./state { State }

type Day = Int where 1 <= it <= 3
type Divisor = Int where 1 <= it <= 3
type Event = signs(Day) | refuses(Day) | buys(Day, Divisor) | sells(Day, Divisor) | dies(Day)
type Events = List<Event> where it.size <= 8

// What an agent types about Ann. `at` gives a deed its id.
fn Event.line(self, at: Int) -> Text {
  match self {
    :signs(day) => "sign 1 2025-01-0{day} Ann"
    :refuses(day) => "refuse 1 2025-01-0{day} Ann"
    :buys(day, divisor) => "convey D{at} 2025-01-0{day} 1/{divisor} of share from Bo to Ann"
    :sells(day, divisor) => "convey D{at} 2025-01-0{day} 1/{divisor} of share from Ann to Bo"
    :dies(day) => "died 2025-01-0{day} Ann"
  }
}

fn State.anns_answer(self) -> Answer? { @parcel("A").offers.current()?.answers.get("Ann") }

test "repeating accepted answers never undoes a refusal, or enlarges or shrinks a signature" (
  events: Events,
) {
  var desk = shared_parcel(), accepted = List<Text>()
  for at, event in events {
    if desk.accepts(event.line(at)) and event is :signs(_) | :refuses(_) {
      accepted.push(event.line(at))
    }

    var pasted = copy desk
    for line in accepted + accepted.reversed() {
      _ = pasted.accepts(line)
      expect pasted.state.anns_answer() == desk.state.anns_answer()
    }
  }
}

test "a deed or death that's dated after an answer makes no difference to it" (
  events: Events,
  day: Day,
) {
  var desk = shared_parcel(), without_later = shared_parcel()
  for at, event in events {
    line = event.line(at)
    match event {
      :signs(on) | :refuses(on) => if on <= day {
        expect desk.accepts(line) == without_later.accepts(line)
        expect desk.state.anns_answer() == without_later.state.anns_answer()
      }
      :buys(on, _) | :sells(on, _) => if desk.accepts(line) and on <= day {
        without_later.prepare([line])
      }
      :dies(on) => {
        desk.prepare([line])
        without_later.prepare([if on <= day { line } else { "alive Ann" }])
      }
    }
  }
}
