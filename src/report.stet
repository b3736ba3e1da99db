// The route report: which stretches are cleared, what title work is left, and whom to contact.
import ./fields { Code, write_amount }
import ./parcel { Parcel }
import ./payments
import ./policy { Policy }
import ./refusal { refusal }
import ./route { Crossing, Span }
import ./standing { Standing, assess }
import ./state { State }
import ./stretches { Stretch }
import ./views { Reply }

// This bounds one report's time and memory. Any one parcel is well within it.
const max_entries = 100_000

// What the report needs to know of the parcels that it covers.
type Findings {
  cleared: Set<Code> = Set(),
  obstacles: Map<Code, Text> = Map(),  // why each of the other parcels isn't cleared
  title_work: List<Text> = [],
  requests: Map<Text, List<Text>> = Map(),  // for each person, a line for each parcel
}

// What one report covers. `entries` counts its parcels' transfers and disputes.
pub type Scope { id: Code, part: Span, crossed: List<Crossing>, parcels: Set<Code>, entries: Int }

pub fn scope(state: State, id: Code, wanted: Span?) -> Scope {
  route = state.route(id)
  part = wanted else route.whole
  route.check_reaches(part)

  crossed = route.crossings.filter(crossing => crossing.span.overlaps(part))
  parcels = Set.of(crossed.map(crossing => crossing.parcel))
  var entries = 0
  for parcel_id in parcels {
    parcel = crossed_parcel(state, parcel_id)
    entries += parcel.title.transfer_count() + parcel.disputes.size
    if entries > max_entries {
      fail refusal("that's too much for one report, so ask for a part: report ROUTE FROM TO")
    }
  }

  Scope { id, part, crossed, parcels, entries }
}

// An entry took about 1 KB when measured with the longest names and shares. This leaves room for
// contact details.
pub fn Scope.memory_needed(self) -> Int { (@entries + @crossed.size) * 2_048 }

fn crossed_parcel(state: State, id: Code) -> Parcel {
  state.parcels.get(id) else panic("a route only crosses parcels that exist")
}

pub fn write(state: State, covered: Scope, policy: Policy) -> Reply {
  Scope { id, part, crossed, parcels, .. } = covered
  findings = survey(state, parcels, policy)
  found = stretches.divide(part, crossed, findings.cleared)
  cleared_feet =
    found.filter(stretch => stretch.ground is :cleared).sum(stretch => stretch.span.length())
  Reply {
    headline: "{id} has {cleared_feet} of {part.length()} ft cleared",
    details: section("stretches", found.map(stretch => findings.describe(stretch)))
      + section("title work", findings.title_work)
      + section("people to contact", findings.contact_list(state)),
  }
}

fn survey(state: State, parcels: Set<Code>, policy: Policy) -> Findings {
  var findings = Findings {}
  for id in parcels {
    parcel = crossed_parcel(state, id)
    standing = assess(state, parcel, policy)
    if standing.verdict is :cleared {
      findings.cleared.add(id)
    } else {
      findings.add_obstacle(id, parcel, standing, policy)
    }
  }

  findings
}

fn Findings.add_obstacle(edit self, id: Code, parcel: Parcel, standing: Standing, policy: Policy) {
  progress = if standing.verdict is :short { " ({views.progress(standing, policy)})" } else { "" }
  @obstacles[id] = "{standing.verdict.label}{progress}"
  for defect in standing.defects { @title_work.push("{id}: {defect}") }

  amounts = offered_amounts(parcel, standing)
  for owner, _ in standing.owners.parts {
    if standing.signers.has(owner) or not standing.can_answer(owner) { continue }
    terms = if amounts.get(owner) is some(cents) {
      "{write_amount(cents)}, {views.position_of(owner, standing, policy)}"
    } else {
      "no offer made"
    }

    @requests.get_or_insert(owner, []).push("{id}: {standing.owners.share_of(owner)}, {terms}")
  }
}

fn offered_amounts(parcel: Parcel, standing: Standing) -> Map<Text, Int> {
  offer = parcel.offers.current() else return Map()
  Map.of(payments.apportion(offer.cents, standing.owners), paid => (paid.owner, paid.cents))
}

fn Findings.describe(self, stretch: Stretch) -> Text {
  match stretch.ground {
    :cleared => "{stretch.span}: cleared"
    :blocked(parcel) => "{stretch.span}: {parcel}, {@obstacles[parcel]}"
    :unmapped => "{stretch.span}: no parcel entered"
  }
}

// Each person is listed once, so that one visit can cover all of their parcels.
fn Findings.contact_list(self, state: State) -> List<Text> {
  @requests.keys().sorted().flat_map(name => {
    section(views.person(state.owner(name)).headline, @requests[name])
  })
}

fn section(heading: Str, lines: [Text]) -> List<Text> {
  if lines.is_empty() { [] } else { ["{heading}:"] + lines.map(line => "  {line}") }
}
