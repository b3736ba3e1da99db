// A pipeline's route, measured in feet from its start, and the parcels that it crosses.
import bytes { Bytes }
import server/store
import ./fields { Code, Feet }
import ./refusal { refusal }

const max_crossings = 10_000

// The feet from `from` up to, but not including, `to`.
pub data Span { from: Feet, to: Feet } where from < to

pub fn Span.length(self) -> Int { @to - @from }

pub fn Span.overlaps(self, other: Span) -> Bool { @from < other.to and other.from < @to }

pub spec fn Span.has(self, foot: Int) -> Bool { @from <= foot < @to }

pub Span is Bytes

pub Span is Shown {
  fn text(self) -> Text { "{@from}-{@to} ft" }
}

// A route may cross the same parcel more than once.
pub data Crossing { span: Span, parcel: Code }

// No foot is on two of them, and they're listed from the route's start.
pub spec fn are_in_order(crossings: [Crossing]) -> Bool {
  every later in 0..crossings.size {
    every earlier in 0..later { crossings[earlier].span.to <= crossings[later].span.from }
  }
}

pub type Route { pub readonly whole: Span, pub readonly crossings: List<Crossing> = [] }
  // The crossings are in order, and no foot of the route is on two of them.
  claim every i in 1..@crossings.size { @crossings[i - 1].span.to <= @crossings[i].span.from }
  claim every crossing in @crossings { crossing.span.to <= @whole.to }

pub Route is store.Row

pub fn Route.new(whole: Span) -> Route { Route { whole } }

pub fn Route.resize(edit self, whole: Span) {
  if @crossings.first_where(crossing => crossing.span.to > whole.to) is some(beyond) {
    fail refusal("the route crosses {beyond.parcel} at {beyond.span}")
  }

  @whole = whole
}

pub fn Route.check_reaches(self, span: Span) {
  if span.to > @whole.to { fail refusal("the route ends at {@whole.to} ft") }
}

pub fn Route.crossings_in(self, part: Span) -> List<Crossing> {
  claim are_in_order(result)
  claim every crossing in result { @crossings.has(crossing) and crossing.span.overlaps(part) }
  claim every crossing in @crossings {
    if crossing.span.overlaps(part) { result.has(crossing) }
  }

  prove are_in_order(@crossings)
  @crossings.filter(crossing => crossing.span.overlaps(part))
}

pub fn Route.cross(edit self, crossing: Crossing) {
  @check_reaches(crossing.span)
  at = @first_ending_after(crossing.span.from)
  if @crossings.get(at) is some(next) and next.span.from < crossing.span.to {
    fail refusal("the route already crosses {next.parcel} at {next.span}")
  }

  if @crossings.size >= max_crossings {
    fail refusal("a route can't have over {max_crossings} crossings")
  }

  @crossings.insert(at, crossing)
}

pub fn Route.uncross(edit self, from: Feet) -> Crossing {
  at = @crossings.find_where(crossing => crossing.span.from == from)
    else fail refusal("no crossing starts at {from} ft")
  @crossings.remove(at)
}

fn Route.first_ending_after(self, foot: Feet) -> Int {
  @crossings.find_where(crossing => crossing.span.to > foot) else @crossings.size
}
