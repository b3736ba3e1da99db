// Puts a report's stretches between mileposts, which are a hundredth of a mile apart.
import ./fields { Code, Feet }
import ./policy { Policy }
import ./route { Span }
import ./state { State }
import ./stretches { Ground, Stretch }
import ./survey
import ./verdict { Verdict, assess, verdict_of }

const feet_per_mile = 5_280

type Miles = Decimal(2)

// `from` and `to` are mileposts, in hundredths of a mile from the start of the route.
pub data Line { from: Int, to: Int, ground: Ground }

pub fn Line.place(self) -> Text { "{Miles.units(@from)}-{Miles.units(@to)} mi" }

// Exactly halfway goes up.
fn nearest_post(feet: Feet) -> Int { (feet * 100 + feet_per_mile / 2) / feet_per_mile }

fn post_at_or_before(feet: Feet) -> Int { feet * 100 / feet_per_mile }

fn post_at_or_after(feet: Feet) -> Int { (feet * 100).ceil_div(feet_per_mile) }

expect [0, 26, 27, 131, 132, 5_280].map(feet => nearest_post(feet)) == [0, 0, 1, 2, 3, 100]

fn is_done(ground: Ground) -> Bool { ground is :cleared | :closed }

// `found` is what a survey of part of this route found.
pub fn find(state: State, route: Code, found: [Stretch], policy: Policy) -> List<Line> {
  proved require are_end_to_end(found), are_true(found, state, route, policy)

  // The harm: **no foot between a cleared or closed line's mileposts is on any other ground,**
  // whether or not it's in the part that was asked for.
  claim every line in result {
    every foot: Int {
      if line.ground is :cleared | :closed and line.touches(foot) {
        survey.is_true_at(line.ground, foot, state, route, policy)
      }
    }
  }

  claim are_in_order(result)
  claim every line in result { line.is_near_the_ends_of(found) }
  claim every stretch in found { is_shown(stretch, result) }

  lay_out(widen(state, route, found, policy))
}

// The part may begin or end in the middle of cleared or closed ground. If that ground goes on to
// the nearest milepost, the stretch is taken out to it, and so needn't be rounded inward.
fn widen(state: State, route: Code, take found: List<Stretch>, policy: Policy) -> List<Stretch> {
  proved require are_end_to_end(found), are_true(found, state, route, policy)
  claim are_end_to_end(result) and are_true(result, state, route, policy)
  claim result.size == (old found).size
  claim every i in 0..result.size { is_widened((old found)[i], result[i]) }

  if edit found.first() is some(first) {
    from = nearest_post(first.span.from) * feet_per_mile / 100
    if from < first.span.from
        and is_done_as(first.ground, from, first.span.from, state, route, policy) {
      first.span = Span { ..first.span, from }
    }
  }

  if edit found.last() is some(last) {
    to = (nearest_post(last.span.to) * feet_per_mile).ceil_div(100)
    if last.span.to < to and is_done_as(last.ground, last.span.to, to, state, route, policy) {
      last.span = Span { ..last.span, to }
    }
  }

  found
}

// Whether `ground` is cleared or closed, and so is each of a few feet. Their parcels don't count
// toward a report's limit, so they're judged one at a time, and nothing is kept.
fn is_done_as(
  ground: Ground,
  from: Int,
  to: Int,
  state: State,
  route: Code,
  policy: Policy,
) -> Bool {
  claim if result {
    ground is :cleared | :closed
      and every foot in from..to { survey.is_true_at(ground, foot, state, route, policy) }
  }

  wanted: Verdict = match ground {
    :cleared => :cleared
    :closed => :closed
    :blocked(_) | :unmapped => return false
  }

  crossings = (state.routes.get(route) else panic("the route has just been surveyed")).crossings
  var parcels = Set<Code>()
  for foot in from..to {
    invariant every id in parcels { verdict_of(state, id, policy) == wanted }
    invariant every done in from..foot { survey.is_true_at(ground, done, state, route, policy) }

    crossing = crossings.first_where(crossing => crossing.span.from <= foot < crossing.span.to)
      else return false
    if not parcels.add(crossing.parcel) { continue }
    parcel = state.crossed_parcel(crossing.parcel)
    if assess(state, parcel, policy).verdict() != wanted { return false }
  }

  true
}

// Each end goes to its nearest milepost, except that a cleared or closed stretch never grows. It
// gives up any hundredth that it doesn't fill, to the first stretch there that's neither.
fn lay_out(found: [Stretch]) -> List<Line> {
  proved require are_end_to_end(found)
  claim are_in_order(result)
  claim every line in result { line.is_laid_along(found) and line.stays_on(found) }
  claim every stretch in found { is_shown(stretch, result) }

  prove are_apart(found)
  first = found.first() else return []
  var lines = List<Line>(), free_from = nearest_post(first.span.from)
  for at, Stretch { span, ground } in found {
    invariant are_in_order(lines)
    invariant every line in lines { line.to <= free_from }
    invariant at == found.size or free_from <= post_at_or_after(found[at].span.from)
    invariant every line in lines { line.is_laid_along(found) and line.stays_on(found) }
    invariant every i in 0..at { is_shown(found[i], lines) }
    invariant every i in at..found.size { keeps_none_before(found[i], free_from) }

    (from, to) = if is_done(ground) {
      (post_at_or_after(span.from), post_at_or_before(span.to))
    } else {
      (max(free_from, post_at_or_before(span.from)), last_post(span.to, found[at + 1..]))
    }

    prove every post: Int {
      if keeps(found[at], post) { from <= post < to }
    }

    if from >= to { continue }
    if edit lines.last() is some(last) and last.to == from and last.ground == ground {
      last.to = to
    } else {
      lines.push(Line { from, to, ground })
    }

    free_from = to
  }

  lines
}

// Where the line ends for a stretch that's neither cleared nor closed. If its end rounds down, it
// leaves that hundredth to a later stretch, but only to one that may grow.
fn last_post(end: Feet, later: [Stretch]) -> Int {
  proved require are_apart(later), every stretch in later { end <= stretch.span.from }
  claim nearest_post(end) <= result <= post_at_or_after(end)
  claim every stretch in later { keeps_none_before(stretch, result) }

  nearest = nearest_post(end)
  next = later.first_where(stretch => nearest_post(stretch.span.to) > nearest) else return nearest
  if is_done(next.ground) { post_at_or_after(end) } else { nearest }
}

// ## Terms for the claims
// These measure in tenths of a foot, and a hundredth of a mile is 528 of those.

spec fn are_end_to_end(found: [Stretch]) -> Bool {
  every i in 1..found.size { found[i - 1].span.to == found[i].span.from }
}

spec fn are_apart(found: [Stretch]) -> Bool {
  every later in 0..found.size {
    every earlier in 0..later { found[earlier].span.to <= found[later].span.from }
  }
}

spec fn are_true(found: [Stretch], state: State, route: Code, policy: Policy) -> Bool {
  every stretch in found {
    every foot in stretch.span.from..stretch.span.to {
      survey.is_true_at(stretch.ground, foot, state, route, policy)
    }
  }
}

// Each line has some length, and none overlaps the next, or touches it with the same ground.
spec fn are_in_order(lines: [Line]) -> Bool {
  every line in lines { line.from < line.to } and every i in 1..lines.size {
    lines[i - 1].to < lines[i].from
      or (lines[i - 1].to == lines[i].from and lines[i - 1].ground != lines[i].ground)
  }
}

spec fn Line.touches(self, foot: Int) -> Bool {
  @from * 528 < (foot + 1) * 10 and foot * 10 < @to * 528
}

spec fn Line.stays_on(self, found: [Stretch]) -> Bool {
  every foot: Int {
    if @ground is :cleared | :closed and @touches(foot) {
      any stretch in found { stretch.ground == @ground and stretch.span.has(foot) }
    }
  }
}

// It begins less than a hundredth of a mile from where a stretch of its ground does, and ends so.
spec fn Line.is_near_the_ends_of(self, found: [Stretch]) -> Bool {
  any stretch in found {
    stretch.ground == @ground and is_near(@from, stretch.span.from)
  } and any stretch in found { stretch.ground == @ground and is_near(@to, stretch.span.to) }
}

// The same, and a cleared or closed line's ends are rounded inward.
spec fn Line.is_laid_along(self, found: [Stretch]) -> Bool {
  any stretch in found {
    stretch.ground == @ground
      and is_near(@from, stretch.span.from)
      and (not is_done(@ground) or @from == post_at_or_after(stretch.span.from))
  }
    and any stretch in found {
      stretch.ground == @ground
        and is_near(@to, stretch.span.to)
        and (not is_done(@ground) or @to == post_at_or_before(stretch.span.to))
    }
}

spec fn is_near(post: Int, feet: Int) -> Bool { -528 < post * 528 - feet * 10 < 528 }

// Each hundredth that the stretch keeps is on a line of its ground.
spec fn is_shown(stretch: Stretch, lines: [Line]) -> Bool {
  every post: Int {
    if keeps(stretch, post) {
      any line in lines {
        line.ground == stretch.ground and line.from <= post < line.to
      }
    }
  }
}

// Rounding to the nearest milepost gives a stretch each hundredth whose middle it has. A cleared or
// closed one is only sure to keep those that it fills.
spec fn keeps(stretch: Stretch, post: Int) -> Bool {
  (from, to) = (stretch.span.from * 10, stretch.span.to * 10)
  if stretch.ground is :cleared | :closed {
    from <= post * 528 and (post + 1) * 528 <= to
  } else {
    from < post * 528 + 264 <= to
  }
}

spec fn keeps_none_before(stretch: Stretch, limit: Int) -> Bool {
  every post: Int {
    if keeps(stretch, post) { limit <= post }
  }
}

spec fn is_widened(before: Stretch, after: Stretch) -> Bool {
  after == before
    or (after.ground == before.ground
      and after.ground is :cleared | :closed
      and after.span.from <= before.span.from
      and before.span.to <= after.span.to
      and is_near(post_at_or_after(after.span.from), before.span.from)
      and is_near(post_at_or_before(after.span.to), before.span.to))
}
