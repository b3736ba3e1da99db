// What a route report has to say, before it's put into words.
import ./closing { Debt }
import ./defects { Defect }
import ./fields { Code }
import ./parcel { Parcel }
import ./policy { Policy }
import ./requests { Request, asks_everyone, is_right }
import ./route { Crossing, Span, are_in_order }
import ./standing { Progress, has_clean_title }
import ./state { State }
import ./stretches { Done, Ground, Stretch }
import ./verdict { Verdict, assess, verdict_of }

// ## The scope

// What one report covers.
pub data Scope { part: Span, crossed: List<Crossing>, parcels: Set<Code> }

pub fn scope(state: State, id: Code, wanted: Span?) -> Scope {
  claim succeeds
    == (state.routes.row(id) is some(found) and (wanted else found.whole).to <= found.whole.to)
  claim if succeeds {
    state.routes.row(id) is some(found)
      and result.part == (wanted else found.whole)
      and result.is_part_of(found.crossings)
  }

  route = state.route(id)
  part = wanted else route.whole
  route.check_reaches(part)
  crossed = route.crossings_in(part)
  Scope { part, crossed, parcels: Set.of(crossed.map(crossing => crossing.parcel)) }
}

// ## The survey

// Why a parcel is neither cleared nor closed. It has `progress` unless it has a closing.
pub data Obstacle { verdict: Verdict, defects: List<Defect>, progress: Progress? }

pub data Survey {
  part: Span,
  stretches: List<Stretch>,
  obstacles: Map<Code, Obstacle>,
  requests: List<Request>,
  debts: List<Debt>,
}

pub fn survey(state: State, route: Code, wanted: Span?, policy: Policy) -> Survey {
  // Any part of a route can be surveyed, and the stretches cover just that part.
  claim succeeds
    == (state.routes.row(route) is some(found) and (wanted else found.whole).to <= found.whole.to)
  claim if succeeds {
    state.routes.row(route) is some(found)
      and result.part == (wanted else found.whole)
      and stretches.covers(result.stretches, result.part.from, result.part.to)
  }

  // **Every foot of a cleared stretch lies on a parcel whose verdict is "cleared",** and the other
  // stretches are as they say too.
  claim if succeeds {
    every stretch in result.stretches {
      every foot in stretch.span.from..stretch.span.to {
        is_true_at(stretch.ground, foot, state, route, policy)
      }
    }
  }

  // The harm: no cleared stretch so much as touches a parcel whose ownership is in doubt.
  claim if succeeds {
    every stretch in result.stretches {
      every crossing in crossings_of(state, route) {
        if stretch.ground is :cleared and crossing.span.overlaps(stretch.span) {
          state.parcels.row(crossing.parcel) is some(parcel) and has_clean_title(state, parcel)
        }
      }
    }
  }

  // Nor does a closed stretch touch a parcel that has no closing, or one that's in doubt.
  claim if succeeds {
    every stretch in result.stretches {
      every crossing in crossings_of(state, route) {
        if stretch.ground is :closed and crossing.span.overlaps(stretch.span) {
          verdict_of(state, crossing.parcel, policy) is some(:closed)
        }
      }
    }
  }

  // A parcel that's in the way is shown with its own verdict.
  claim if succeeds {
    every id, obstacle in result.obstacles { verdict_of(state, id, policy) == obstacle.verdict }
  }

  // **The people to contact** are those whose signatures are missing from the parcels in the way
  // that have no closing. Nobody else is listed, and nobody twice for one parcel.
  claim if succeeds {
    every crossing in crossings_of(state, route) {
      if crossing.span.overlaps(result.part) and is_in_the_way(state, crossing.parcel, policy) {
        state.parcels.row(crossing.parcel) is some(parcel)
          and (parcel.closing is not none
            or asks_everyone(result.requests, crossing.parcel, state, parcel))
      }
    }
  }

  claim if succeeds {
    every request in result.requests {
      is_in_the_way(state, request.parcel, policy)
        and any crossing in crossings_of(state, route) {
          crossing.parcel == request.parcel and crossing.span.overlaps(result.part)
        }
        and state.parcels.row(request.parcel) is some(parcel)
        and parcel.closing is none
        and is_right(request, state, parcel, policy)
    }
  }

  claim if succeeds {
    result.requests.all_distinct(request => (request.parcel, request.owner))
  }

  // **The people to pay** are those who are still owed something on its closed parcels, each with
  // what they're owed, and once for each parcel.
  claim if succeeds {
    every crossing in crossings_of(state, route) {
      if crossing.span.overlaps(result.part)
          and verdict_of(state, crossing.parcel, policy) is some(:closed) {
        lists_every_debt(result.debts, state, crossing.parcel)
      }
    }
  }

  claim if succeeds {
    every debt in result.debts {
      is_owed(debt, state)
        and verdict_of(state, debt.parcel, policy) is some(:closed)
        and any crossing in crossings_of(state, route) {
          crossing.parcel == debt.parcel and crossing.span.overlaps(result.part)
        }
    }
  }

  claim if succeeds { result.debts.all_distinct(debt => (debt.parcel, debt.payee)) }

  covered = scope(state, route, wanted)
  Findings { done, obstacles, missing, debts } = take examine(state, covered.parcels, policy)
  prove every crossing in covered.crossed { is_sorted_right(crossing.parcel, done, state, policy) }

  prove every id in done.closed {
    any crossing in crossings_of(state, route) {
      crossing.parcel == id and crossing.span.overlaps(covered.part)
    }
  }

  divided = stretches.divide(covered.part, covered.crossed, done)
  prove every stretch in divided {
    every foot in stretch.span.from..stretch.span.to {
      is_true_at(stretch.ground, foot, state, route, policy)
    }
  } by {
    true_of_the_route(stretch, covered, done, state, route, policy)
  }

  Survey { part: covered.part, stretches: divided, obstacles, requests: missing, debts }
}

type Findings {
  done: Done = Done {},
  obstacles: Map<Code, Obstacle> = Map(),
  missing: List<Request> = [],
  debts: List<Debt> = [],
}

fn examine(state: State, parcels: Set<Code>, policy: Policy) -> Findings {
  claim result.are_true(state, policy)
  claim every id: Code { result.covers(id) == parcels.has(id) }

  var findings = Findings {}
  for id in parcels {
    // What has been found so far is true, and covers just the parcels that are done.
    invariant findings.are_true(state, policy)
    invariant every seen: Code {
      findings.covers(seen) == (parcels.has(seen) and not _rest.has(seen))
    }

    findings.add(state, id, policy)
  }

  findings
}

fn Findings.add(edit self, state: State, id: Code, policy: Policy) {
  proved require @are_true(state, policy), not @covers(id)
  claim @are_true(state, policy)
  claim every other: Code { @covers(other) == (other == id or (old self).covers(other)) }

  parcel = state.crossed_parcel(id)
  assessment = assess(state, parcel, policy)
  verdict = assessment.verdict()
  match take assessment {
    :closed(closing) => {
      @done.closed.add(id)
      @debts += closing.debts(id, state.ledger)
    }
    :in_doubt(_, doubts) => @obstacles[id] = Obstacle { verdict, defects: doubts, progress: none }
    :no_closing(_) if verdict is :cleared => _ = @done.cleared.add(id)
    :no_closing(standing) => {
      progress = standing.progress(policy)
      @obstacles[id] = Obstacle { verdict, defects: standing.defects, progress }
      @missing += requests.find(state, id, parcel, standing, policy)
    }
  }
}

// ## Just outside the scope

// ## Terms for the claims

spec fn Scope.is_part_of(self, crossings: [Crossing]) -> Bool {
  are_in_order(@crossed)
    and every crossing in @crossed {
      crossings.has(crossing) and crossing.span.overlaps(@part) and @parcels.has(crossing.parcel)
    }
    and every crossing in crossings {
      if crossing.span.overlaps(@part) { @crossed.has(crossing) }
    }
    and every id in @parcels {
      any crossing in @crossed { crossing.parcel == id }
    }
}

spec fn Findings.covers(self, id: Code) -> Bool {
  @done.cleared.has(id) or @done.closed.has(id) or @obstacles.has(id)
}

spec fn Findings.are_true(self, state: State, policy: Policy) -> Bool {
  every id in @done.cleared {
    verdict_of(state, id, policy) is some(:cleared)
      and state.parcels.row(id) is some(parcel)
      and has_clean_title(state, parcel)
  }
    and every id in @done.closed {
      verdict_of(state, id, policy) is some(:closed) and lists_every_debt(@debts, state, id)
    }
    and every debt in @debts { @done.closed.has(debt.parcel) and is_owed(debt, state) }
    and @debts.all_distinct(debt => (debt.parcel, debt.payee))
    and every id, obstacle in @obstacles {
      obstacle.verdict is not :cleared | :closed
        and verdict_of(state, id, policy) == obstacle.verdict
        and state.parcels.row(id) is some(parcel)
        and (parcel.closing is not none or asks_everyone(@missing, id, state, parcel))
    }
    and every request in @missing {
      @obstacles.has(request.parcel)
        and state.parcels.row(request.parcel) is some(parcel)
        and parcel.closing is none
        and is_right(request, state, parcel, policy)
    }
    and @missing.all_distinct(request => (request.parcel, request.owner))
}

spec fn is_owed(debt: Debt, state: State) -> Bool {
  opaque

  state.parcels.row(debt.parcel)?.closing is some(closing) and closing.is_owed(debt, state.ledger)
}

spec fn lists_every_debt(debts: [Debt], state: State, id: Code) -> Bool {
  opaque

  state.parcels.row(id)?.closing is some(closing) and closing.is_all_listed(debts, id, state.ledger)
}

spec fn crossings_of(state: State, route: Code) -> [Crossing] {
  found = state.routes.row(route) else return []
  found.crossings
}

spec fn is_in_the_way(state: State, id: Code, policy: Policy) -> Bool {
  verdict_of(state, id, policy) is some(verdict) and verdict is not :cleared | :closed
}

pub spec fn is_true_at(
  ground: Ground,
  foot: Int,
  state: State,
  route: Code,
  policy: Policy,
) -> Bool {
  crossings = crossings_of(state, route)
  match ground {
    :cleared => any crossing in crossings {
      crossing.span.has(foot) and verdict_of(state, crossing.parcel, policy) is some(:cleared)
    }
    :closed => any crossing in crossings {
      crossing.span.has(foot) and verdict_of(state, crossing.parcel, policy) is some(:closed)
    }
    :blocked(parcel) => is_in_the_way(state, parcel, policy)
      and any crossing in crossings { crossing.span.has(foot) and crossing.parcel == parcel }
    :unmapped => every crossing in crossings { not crossing.span.has(foot) }
  }
}

spec fn is_sorted_right(id: Code, done: Done, state: State, policy: Policy) -> Bool {
  done.cleared.has(id) == (verdict_of(state, id, policy) is some(:cleared))
    and done.closed.has(id) == (verdict_of(state, id, policy) is some(:closed))
    and verdict_of(state, id, policy) is not none
}

// What holds of the crossings in the scope holds of the stored route.
proof fn true_of_the_route(
  stretch: Stretch,
  covered: Scope,
  done: Done,
  state: State,
  route: Code,
  policy: Policy,
) {
  require covered.is_part_of(crossings_of(state, route))
  require covered.part.from <= stretch.span.from and stretch.span.to <= covered.part.to
  require every crossing in covered.crossed {
    is_sorted_right(crossing.parcel, done, state, policy)
  }

  require stretches.is_honest(stretch, covered.crossed, done)
  claim every foot in stretch.span.from..stretch.span.to {
    is_true_at(stretch.ground, foot, state, route, policy)
  }
}
