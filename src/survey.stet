// What a route report has to say, before it's put into words.
import ./defects { Defect }
import ./fields { Code }
import ./fraction { Fraction }
import ./offers { Stance }
import ./parcel { Parcel }
import ./payments
import ./policy { Policy }
import ./refusal { refusal }
import ./route { Crossing, Span }
import ./standing { Progress, Standing, Verdict, assess, has_clean_title }
import ./state { State }
import ./stretches { Ground, Stretch }

// This bounds one report's time and memory. Any one parcel is well within it.
const max_entries = 100_000

// ## The scope

// What one report covers.
type Scope { part: Span, crossed: List<Crossing>, parcels: Set<Code> }

fn scope(state: State, id: Code, wanted: Span?) -> Scope {
  route = state.route(id)
  part = wanted else route.whole
  route.check_reaches(part)
  crossed = route.crossings_in(part)
  Scope { part, crossed, parcels: Set.of(crossed.map(crossing => crossing.parcel)) }
}

// Refuses a report that's too large. An entry, which is a transfer or a dispute, took about 1 KB
// when measured with the longest names and shares. This leaves room for contact details.
pub fn memory_needed(state: State, route: Code, wanted: Span?) -> Int {
  covered = scope(state, route, wanted)
  var entries = 0
  for id in covered.parcels {
    parcel = crossed_parcel(state, id)
    entries += parcel.title.transfer_count() + parcel.disputes.size
    if entries > max_entries {
      fail refusal("that's too much for one report, so ask for a part: report ROUTE FROM TO")
    }
  }

  (entries + covered.crossed.size) * 2_048
}

fn crossed_parcel(state: State, id: Code) -> Parcel {
  state.parcels.get(id) else panic("a route only crosses parcels that exist")
}

// ## The survey

// Why a parcel isn't cleared.
pub data Obstacle { verdict: Verdict, defects: List<Defect>, progress: Progress }

// A signature to ask for. `cents` is the owner's part of the offer, if one has been made.
pub data Request {
  owner: Text,
  parcel: Code,
  share: Fraction,
  cents: Int?,
  stance: Stance,
  must_sign: Bool,
}

pub data Survey {
  part: Span,
  stretches: List<Stretch>,
  obstacles: Map<Code, Obstacle>,
  requests: List<Request>,
}

pub fn survey(state: State, route: Code, wanted: Span?, policy: Policy) -> Survey {
  // Any part of a route can be surveyed, and the stretches cover just that part.
  claim succeeds
    == (state.routes.row(route) is some(found) and (wanted else found.whole).to <= found.whole.to)
  claim if succeeds {
    state.routes.row(route) is some(found)
      and result.part == (wanted else found.whole)
      and stretches.covers(result.stretches, result.part.from, result.part.to)
  }

  // **Every foot of a cleared stretch lies on a parcel whose verdict is "cleared",** and the other
  // stretches are as they say too.
  claim if succeeds {
    every stretch in result.stretches {
      every foot in stretch.span.from..stretch.span.to {
        is_true_at(stretch.ground, foot, state, route, policy)
      }
    }
  }

  // The harm: no cleared stretch so much as touches a parcel whose ownership is in doubt.
  claim if succeeds {
    every stretch in result.stretches {
      every crossing in crossings_of(state, route) {
        if stretch.ground is :cleared and crossing.span.overlaps(stretch.span) {
          state.parcels.row(crossing.parcel) is some(parcel) and has_clean_title(state, parcel)
        }
      }
    }
  }

  // A parcel that's in the way is shown with its own verdict.
  claim if succeeds {
    every id, obstacle in result.obstacles { verdict_of(state, id, policy) == obstacle.verdict }
  }

  covered = scope(state, route, wanted)
  var cleared = Set<Code>(), obstacles = Map<Code, Obstacle>(), requests = List<Request>()
  for id in covered.parcels {
    invariant every done: Code {
      if cleared.has(done) { verdict_of(state, done, policy) is some(:cleared) }
    }

    invariant every done: Code {
      if covered.parcels.has(done) and not _rest.has(done) and not cleared.has(done) {
        is_in_the_way(state, done, policy)
      }
    }

    invariant every done: Code {
      if cleared.has(done) {
        state.parcels.row(done) is some(parcel) and has_clean_title(state, parcel)
      }
    }

    invariant every done, obstacle in obstacles {
      verdict_of(state, done, policy) == obstacle.verdict
    }

    parcel = crossed_parcel(state, id)
    standing = assess(state, parcel, policy)
    if standing.verdict is :cleared {
      cleared.add(id)
    } else {
      obstacles[id] = Obstacle {
        verdict: standing.verdict,
        defects: standing.defects,
        progress: standing.progress(policy),
      }

      requests += requests_for(id, parcel, standing, policy)
    }
  }

  Survey {
    part: covered.part,
    stretches: stretches.divide(covered.part, covered.crossed, cleared),
    obstacles,
    requests,
  }
}

spec fn crossings_of(state: State, route: Code) -> [Crossing] {
  found = state.routes.row(route) else return []
  found.crossings
}

spec fn verdict_of(state: State, id: Code, policy: Policy) -> Verdict? {
  assess(state, try state.parcels.row(id), policy).verdict
}

spec fn is_in_the_way(state: State, id: Code, policy: Policy) -> Bool {
  verdict_of(state, id, policy) is some(verdict) and verdict is not :cleared
}

spec fn is_true_at(ground: Ground, foot: Int, state: State, route: Code, policy: Policy) -> Bool {
  crossings = crossings_of(state, route)
  match ground {
    :cleared => any crossing in crossings {
      crossing.span.has(foot) and verdict_of(state, crossing.parcel, policy) is some(:cleared)
    }
    :blocked(parcel) => is_in_the_way(state, parcel, policy)
      and any crossing in crossings { crossing.span.has(foot) and crossing.parcel == parcel }
    :unmapped => every crossing in crossings { not crossing.span.has(foot) }
  }
}

fn requests_for(id: Code, parcel: Parcel, standing: Standing, policy: Policy) -> List<Request> {
  amounts = offered_amounts(parcel, standing)
  var requests = List<Request>()
  for owner, _ in standing.owners.parts {
    if standing.signers.has(owner) or not standing.can_answer(owner) { continue }
    share = standing.owners.share_of(owner)
    requests.push(Request {
      owner,
      parcel: id,
      share,
      cents: amounts.get(owner),
      stance: standing.stance_of(owner),
      must_sign: policy.must_sign(share),
    })
  }

  requests
}

fn offered_amounts(parcel: Parcel, standing: Standing) -> Map<Text, Int> {
  offer = parcel.offers.current() else return Map()
  Map.of(payments.apportion(offer.cents, standing.owners), paid => (paid.owner, paid.cents))
}
