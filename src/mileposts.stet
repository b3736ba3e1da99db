// Puts a report's stretches between mileposts, which are a hundredth of a mile apart.
import ./fields { Code, Feet }
import ./policy { Policy }
import ./route { Span }
import ./state { State }
import ./stretches { Ground, Stretch }
import ./survey

const feet_per_mile = 5_280

type Miles = Decimal(2)

// `from` and `to` are mileposts, in hundredths of a mile from the start of the route.
pub data Line { from: Int, to: Int, ground: Ground }

pub fn Line.place(self) -> Text { "{Miles.units(@from)}-{Miles.units(@to)} mi" }

// Exactly halfway goes up.
fn nearest_post(feet: Feet) -> Int { (feet * 100 + feet_per_mile / 2) / feet_per_mile }

fn post_at_or_before(feet: Feet) -> Int { feet * 100 / feet_per_mile }

fn post_at_or_after(feet: Feet) -> Int { (feet * 100).ceil_div(feet_per_mile) }

expect [0, 26, 27, 131, 132, 5_280].map(feet => nearest_post(feet)) == [0, 0, 1, 2, 3, 100]

fn is_done(ground: Ground) -> Bool { ground is :cleared | :closed }

// `found` is what a survey of part of this route found.
pub fn find(state: State, route: Code, found: [Stretch], policy: Policy) -> List<Line> {
  lay_out(widen(state, route, found, policy))
}

// The part may begin or end in the middle of cleared or closed ground. If that ground goes on to
// the nearest milepost, the stretch is taken out to it, and so needn't be rounded inward.
fn widen(state: State, route: Code, take found: List<Stretch>, policy: Policy) -> List<Stretch> {
  if edit found.first() is some(first) {
    from = nearest_post(first.span.from) * feet_per_mile / 100
    if from < first.span.from
        and survey.is_done_as(first.ground, from, first.span.from, state, route, policy) {
      first.span = Span { ..first.span, from }
    }
  }

  if edit found.last() is some(last) {
    to = (nearest_post(last.span.to) * feet_per_mile).ceil_div(100)
    if last.span.to < to
        and survey.is_done_as(last.ground, last.span.to, to, state, route, policy) {
      last.span = Span { ..last.span, to }
    }
  }

  found
}

// Each end goes to its nearest milepost, except that a cleared or closed stretch never grows. It
// gives up any hundredth that it doesn't fill, to the first stretch there that's neither.
fn lay_out(found: [Stretch]) -> List<Line> {
  first = found.first() else return []
  var lines = List<Line>(), free_from = nearest_post(first.span.from)
  for at, Stretch { span, ground } in found {
    (from, to) = if is_done(ground) {
      (post_at_or_after(span.from), post_at_or_before(span.to))
    } else {
      (max(free_from, post_at_or_before(span.from)), last_post(span.to, found[at + 1..]))
    }

    if from >= to { continue }
    if edit lines.last() is some(last) and last.to == from and last.ground == ground {
      last.to = to
    } else {
      lines.push(Line { from, to, ground })
    }

    free_from = to
  }

  lines
}

// Where the line ends for a stretch that's neither cleared nor closed. If its end rounds down, it
// leaves that hundredth to a later stretch, but only to one that may grow.
fn last_post(end: Feet, later: [Stretch]) -> Int {
  nearest = nearest_post(end)
  next = later.first_where(stretch => nearest_post(stretch.span.to) > nearest) else return nearest
  if is_done(next.ground) { post_at_or_after(end) } else { nearest }
}
