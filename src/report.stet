// The words of a route report: which stretches are cleared or closed, what title work is left, and
// whom to contact or pay.
import ./closing { Debt }
import ./fields { Code, write_amount }
import ./mileposts
import ./policy { Policy }
import ./requests { Request }
import ./route { Span }
import ./state { State }
import ./stretches { Ground, Stretch }
import ./survey { Obstacle }
import ./views { Reply }

pub fn write(state: State, route: Code, wanted: Span?, policy: Policy) -> Reply {
  found = survey.survey(state, route, wanted, policy)
  (cleared_feet, closed_feet) =
    (feet_of(:cleared, found.stretches), feet_of(:closed, found.stretches))
  closed = if closed_feet > 0 { ", and {closed_feet} ft closed" } else { "" }
  Reply {
    headline: "{route} has {cleared_feet} of {found.part.length()} ft cleared{closed}",
    details: section(
      "stretches",
      found.stretches.map(stretch => "{stretch.span}: {describe(stretch.ground, found.obstacles)}"),
    )
      + section("title work", title_work(found.obstacles))
      + section("people to contact", contact_list(state, take found.requests))
      + section("people to pay", pay_list(state, take found.debts)),
  }
}

pub fn by_milepost(state: State, route: Code, wanted: Span?, policy: Policy) -> Reply {
  found = survey.survey(state, route, wanted, policy)
  lines = mileposts.find(state, route, found.stretches, policy)
  Reply {
    headline: "{route} by milepost",
    details: lines.map(line => "{line.place()}: {describe(line.ground, found.obstacles)}"),
  }
}

fn feet_of(ground: Ground, stretches: [Stretch]) -> Int {
  stretches.filter(stretch => stretch.ground == ground).sum(stretch => stretch.span.length())
}

fn describe(ground: Ground, obstacles: Map<Code, Obstacle>) -> Text {
  match ground {
    :cleared => "cleared"
    :closed => "closed"
    :blocked(parcel) => "{parcel}, {explain(obstacles[parcel])}"
    :unmapped => "no parcel entered"
  }
}

fn explain(obstacle: Obstacle) -> Text {
  label = obstacle.verdict.label
  if obstacle.verdict is :short and obstacle.progress is some(progress) {
    "{label} ({progress})"
  } else {
    label
  }
}

fn title_work(obstacles: Map<Code, Obstacle>) -> List<Text> {
  var lines = List<Text>()
  for id, obstacle in obstacles {
    for defect in obstacle.defects { lines.push("{id}: {defect}") }
  }

  lines
}

// The requests are freed as they're written, which lowers a report's peak memory. Even so, the
// largest report takes over twice what budget.stet reserves for it.
fn contact_list(state: State, take requests: List<Request>) -> List<Text> {
  var lines = Map<Text, List<Text>>()
  for request in take requests {
    lines.get_or_insert(request.owner, []).push(write_request(request))
  }

  by_person(state, lines)
}

fn pay_list(state: State, take debts: List<Debt>) -> List<Text> {
  var lines = Map<Text, List<Text>>()
  for debt in take debts { lines.get_or_insert(debt.payee, []).push(write_debt(debt)) }

  by_person(state, lines)
}

// Each person is listed once, so that one visit can cover all of their parcels.
fn by_person(state: State, lines: Map<Text, List<Text>>) -> List<Text> {
  lines.keys()
    .sorted()
    .flat_map(name => section(views.person(state, state.owner(name)).headline, lines[name]))
}

fn write_request(request: Request) -> Text {
  terms = if request.cents is some(cents) {
    "{write_amount(cents)}, {views.position(request.stance, request.must_sign)}"
  } else {
    "no offer made"
  }

  "{request.parcel}: {request.share}, {terms}"
}

fn write_debt(debt: Debt) -> Text {
  warning = if debt.overpaid > 0 { " ({views.overpayment(debt.overpaid)})" } else { "" }
  "{debt.parcel}: {write_amount(debt.cents)}{warning}"
}

fn section(heading: Str, lines: [Text]) -> List<Text> {
  if lines.is_empty() { [] } else { ["{heading}:"] + lines.map(line => "  {line}") }
}
