// What a route report has to say, before it's put into words.
import ./defects { Defect }
import ./fields { Code }
import ./fraction { Fraction }
import ./offers { Stance }
import ./parcel { Parcel }
import ./payments
import ./policy { Policy }
import ./refusal { refusal }
import ./route { Crossing, Span }
import ./standing { Progress, Standing, Verdict, assess }
import ./state { State }
import ./stretches { Stretch }

// This bounds one report's time and memory. Any one parcel is well within it.
const max_entries = 100_000

// ## The scope

// What one report covers. `entries` counts its parcels' transfers and disputes.
pub type Scope {
  pub readonly id: Code,
  pub readonly part: Span,
  crossed: List<Crossing>,
  parcels: Set<Code>,
  entries: Int,
}

pub fn scope(state: State, id: Code, wanted: Span?) -> Scope {
  route = state.route(id)
  part = wanted else route.whole
  route.check_reaches(part)

  crossed = route.crossings.filter(crossing => crossing.span.overlaps(part))
  parcels = Set.of(crossed.map(crossing => crossing.parcel))
  var entries = 0
  for parcel_id in parcels {
    parcel = crossed_parcel(state, parcel_id)
    entries += parcel.title.transfer_count() + parcel.disputes.size
    if entries > max_entries {
      fail refusal("that's too much for one report, so ask for a part: report ROUTE FROM TO")
    }
  }

  Scope { id, part, crossed, parcels, entries }
}

// An entry took about 1 KB when measured with the longest names and shares. This leaves room for
// contact details.
pub fn Scope.memory_needed(self) -> Int { (@entries + @crossed.size) * 2_048 }

fn crossed_parcel(state: State, id: Code) -> Parcel {
  state.parcels.get(id) else panic("a route only crosses parcels that exist")
}

// ## The survey

// Why a parcel isn't cleared.
pub data Obstacle { verdict: Verdict, defects: List<Defect>, progress: Progress }

// A signature to ask for. `cents` is the owner's part of the offer, if one has been made.
pub data Request {
  owner: Text,
  parcel: Code,
  share: Fraction,
  cents: Int?,
  stance: Stance,
  must_sign: Bool,
}

pub data Survey {
  stretches: List<Stretch>,
  obstacles: Map<Code, Obstacle>,
  requests: List<Request>,
}

pub fn survey(state: State, covered: Scope, policy: Policy) -> Survey {
  var cleared = Set<Code>(), obstacles = Map<Code, Obstacle>(), requests = List<Request>()
  for id in covered.parcels {
    parcel = crossed_parcel(state, id)
    standing = assess(state, parcel, policy)
    if standing.verdict is :cleared {
      cleared.add(id)
    } else {
      obstacles[id] = Obstacle {
        verdict: standing.verdict,
        defects: standing.defects,
        progress: standing.progress(policy),
      }

      requests += requests_for(id, parcel, standing, policy)
    }
  }

  Survey {
    stretches: stretches.divide(covered.part, covered.crossed, cleared),
    obstacles,
    requests,
  }
}

fn requests_for(id: Code, parcel: Parcel, standing: Standing, policy: Policy) -> List<Request> {
  amounts = offered_amounts(parcel, standing)
  var requests = List<Request>()
  for owner, _ in standing.owners.parts {
    if standing.signers.has(owner) or not standing.can_answer(owner) { continue }
    share = standing.owners.share_of(owner)
    requests.push(Request {
      owner,
      parcel: id,
      share,
      cents: amounts.get(owner),
      stance: standing.stance_of(owner),
      must_sign: policy.must_sign(share),
    })
  }

  requests
}

fn offered_amounts(parcel: Parcel, standing: Standing) -> Map<Text, Int> {
  offer = parcel.offers.current() else return Map()
  Map.of(payments.apportion(offer.cents, standing.owners), paid => (paid.owner, paid.cents))
}
