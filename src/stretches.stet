// Divides part of a route into the stretches that are cleared or closed, and those that aren't.
import ./fields { Code }
import ./route { Crossing, Span, are_in_order }

// `:unmapped` is where no agent has said which parcel the route is on.
pub type Ground = cleared | closed | blocked(parcel: Code) | unmapped
pub data Stretch { span: Span, ground: Ground }

// The parcels that aren't in the way.
pub data Done { cleared: Set<Code> = Set(), closed: Set<Code> = Set() }

// Neighbors with the same ground are joined into one stretch.
pub fn divide(part: Span, crossings: [Crossing], done: Done) -> List<Stretch> {
  proved require are_in_order(crossings)

  // **Every foot of a cleared stretch lies on a cleared parcel,** and the others are as they say
  // too.
  claim every stretch in result { is_honest(stretch, crossings, done) }
  claim every stretch in result { touches_only_its_kind(stretch, crossings, done) }

  // The stretches cover the part exactly, so nothing that's in the way is left out.
  claim covers(result, part.from, part.to)
  claim every stretch in result {
    part.from <= stretch.span.from and stretch.span.to <= part.to
  }

  var stretches = List<Stretch>(), at = part.from
  while at < part.to {
    invariant covers(stretches, part.from, at)

    next = first_stretch(Span { from: at, to: part.to }, crossings, done)
    if edit stretches.last() is some(last) and last.ground == next.ground {
      last.span = Span { from: last.span.from, to: next.span.to }
    } else {
      stretches.push(next)
    }

    at = next.span.to
  }

  stretches
}

// Returns the start of `rest`, up to where it enters or leaves a parcel.
fn first_stretch(rest: Span, crossings: [Crossing], done: Done) -> Stretch {
  proved require are_in_order(crossings)
  claim result.span.from == rest.from and result.span.to <= rest.to
  claim is_honest(result, crossings, done) and touches_only_its_kind(result, crossings, done)

  Crossing { span, parcel } = crossings.first_where(crossing => crossing.span.to > rest.from)
    else return Stretch { span: rest, ground: :unmapped }
  if span.from > rest.from {
    return Stretch { span: Span { ..rest, to: min(span.from, rest.to) }, ground: :unmapped }
  }

  ground: Ground = if done.cleared.has(parcel) {
    :cleared
  } else if done.closed.has(parcel) {
    :closed
  } else {
    :blocked(parcel)
  }

  Stretch { span: Span { ..rest, to: min(span.to, rest.to) }, ground }
}

pub spec fn is_honest(stretch: Stretch, crossings: [Crossing], done: Done) -> Bool {
  every foot in stretch.span.from..stretch.span.to {
    is_ground_at(stretch.ground, foot, crossings, done)
  }
}

spec fn is_ground_at(ground: Ground, foot: Int, crossings: [Crossing], done: Done) -> Bool {
  match ground {
    :cleared => any crossing in crossings {
      crossing.span.has(foot) and done.cleared.has(crossing.parcel)
    }
    :closed => any crossing in crossings {
      crossing.span.has(foot) and done.closed.has(crossing.parcel)
    }
    :blocked(parcel) => not done.cleared.has(parcel)
      and not done.closed.has(parcel)
      and any crossing in crossings { crossing.span.has(foot) and crossing.parcel == parcel }
    :unmapped => every crossing in crossings { not crossing.span.has(foot) }
  }
}

spec fn touches_only_its_kind(stretch: Stretch, crossings: [Crossing], done: Done) -> Bool {
  every crossing in crossings {
    if crossing.span.overlaps(stretch.span) {
      (stretch.ground is not :cleared or done.cleared.has(crossing.parcel))
        and (stretch.ground is not :closed or done.closed.has(crossing.parcel))
    }
  }
}

pub spec fn covers(stretches: [Stretch], from: Int, to: Int) -> Bool {
  last = stretches.last() else return from == to
  stretches[0].span.from == from
    and last.span.to == to
    and every i in 1..stretches.size { stretches[i - 1].span.to == stretches[i].span.from }
}
