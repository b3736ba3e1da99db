// What the console prints about parcels, routes and people.
import ./allotments { Allotment, apportion }
import ./closing { Closing }
import ./defects { Defect }
import ./fields { Code, write_amount }
import ./ledger { write_payment }
import ./offers { Offer, Stance }
import ./ownership { Ownership }
import ./parcel { Parcel }
import ./policy { Policy }
import ./protocol { Mode, ParcelView, Verb }
import ./standing { Standing, standing_of }
import ./state { Person, State }
import ./verdict { assess }

const page_size = 100

// The headline follows "ok", and each detail is indented on a line below it.
pub data Reply { headline: Text, details: List<Text> = [] }

pub fn help() -> Reply {
  var details = help_lines(none)
  for mode in Mode.all {
    details += ["in {mode.name} mode:"] + help_lines(mode).map(line => "  {line}")
  }

  Reply { headline: "commands", details: details + [protocol.share_forms] }
}

fn help_lines(mode: Mode?) -> List<Text> {
  Verb.all
    .filter(verb => verb.mode == mode)
    .map(verb => "{verb.usage().pad_end(26)} -- {verb.summary}")
}

pub fn consent_policy(policy: Policy) -> Reply {
  var details = List<Text>()
  for tier in policy.tiers {
    details.push("with {tier.from_owners} or more owners: {tier}")
  }

  if policy.must_sign_from is some(limit) { details.push("and anyone who holds {limit} or more") }
  Reply { headline: "the share of a parcel that has to sign", details }
}

pub fn parcels(state: State, after: Code?) -> Reply {
  page = state.parcels.all().after(after else "").limit(page_size + 1).to_list()
  var details = page.first_items(page_size).map(((id, parcel)) => labeled(id, parcel.description))
  if page.size > page_size { details.push("(for more: parcels {page[page_size - 1].0})") }
  Reply { headline: "{state.parcels.size().with_noun("parcel", "parcels")} in all", details }
}

pub fn labeled(id: Code, description: Str) -> Text {
  if description.is_empty() { id } else { "{id}: {description}" }
}

pub fn routes(state: State) -> Reply {
  var details = List<Text>()
  for row in state.routes.all() {
    route = row.value()
    crossings = route.crossings.size.with_noun("crossing", "crossings")
    details.push("{row.key()}: {route.whole.to} ft, {crossings}")
  }

  Reply { headline: details.size.with_noun("route", "routes"), details }
}

pub fn person(state: State, who: Person) -> Reply {
  death = if state.death_to_show(who) is some(date) { ", died {date}" } else { "" }
  contact: Str = if who.contact.is_empty() { "no contact details" } else { who.contact }
  Reply { headline: "{who.name}{death} ({contact})" }
}

pub fn show_parcel(state: State, id: Code, view: ParcelView, policy: Policy) -> Reply {
  parcel = state.parcel(id)
  match view {
    :deeds => Reply {
      headline: parcel.title.deeds.size.with_noun("deed", "deeds"),
      details: parcel.title.deeds.map(deed => protocol.write_deed(deed)),
    }
    :owners(none) => {
      owners = parcel.title.owners()
      found = defects.find(owners, state.dead_among(owners.parts.keys()), parcel.disputes)
      var reply = list_owners(owners)
      reply.details += list_defects(found)
      reply
    }
    :owners(some(date)) => list_owners(parcel.title.owners_on(date))
    :status => status(state, id, parcel, policy)
    :payments => {
      details = state.ledger.payments_for(id).map(payment => write_payment(payment))
      Reply { headline: details.size.with_noun("payment", "payments"), details }
    }
  }
}

fn list_owners(owners: Ownership) -> Reply {
  Reply {
    headline: owners.parts.size.with_noun("owner", "owners"),
    details: owners.parts.keys().sorted().map(name => "{name}: {owners.share_of(name)}"),
  }
}

fn status(state: State, id: Code, parcel: Parcel, policy: Policy) -> Reply {
  claim (result.headline == "cleared")
    == (parcel.closing is none and standing_of(state, parcel, policy).verdict is :cleared)

  // **It's shown as closed only while it has a closing that isn't in doubt.**
  claim (result.headline == "closed")
    == (parcel.closing is some(closing) and closing.stands(state, parcel))

  assessment = assess(state, parcel, policy)
  details = match assessment {
    :no_closing(standing) => describe_standing(parcel, standing, policy)
    :in_doubt(closing, doubts) =>
      list_defects(doubts) + describe_closing(state, id, parcel, closing)
    :closed(closing) => describe_closing(state, id, parcel, closing)
  }

  Reply { headline: assessment.verdict().label, details }
}

fn describe_standing(parcel: Parcel, standing: Standing, policy: Policy) -> List<Text> {
  owners = standing.owners
  var details = list_defects(standing.defects)
  if parcel.offers.current() is some(offer) {
    details.push(write_offer(offer))
    details.push("{standing.progress(policy)}")
    for Allotment { owner, cents } in apportion(offer.cents, owners).sorted_by(each => each.owner) {
      stands = position_of(owner, standing, policy)
      details.push("{owner}: {owners.share_of(owner)}, {write_amount(cents)}, {stands}")
    }
  }

  details
}

fn describe_closing(state: State, id: Code, parcel: Parcel, closing: Closing) -> List<Text> {
  offer = parcel.offers.current() else panic("a closing's offer can't be retracted")
  var details: List<Text> = [write_offer(offer), "closed on {closing.date}"]
  totals = state.ledger.totals(id)
  for name in Set.of(closing.stakes.keys() + totals.keys()).keys().sorted() {
    share = if closing.stakes.get(name) is some(stake) { "{stake.share}" } else { "0" }
    (due, paid) = (closing.due_to(name), totals.get(name) else 0)
    mark = if paid > due { " (overpaid)" } else { "" }
    details.push("{name}: {share}, due {write_amount(due)}, paid {write_amount(paid)}{mark}")
  }

  details
}

pub fn overpayment(cents: Int) -> Text { "{write_amount(cents)} overpaid on this parcel" }

fn write_offer(offer: Offer) -> Text {
  "offer {offer.number} of {offer.date} is {write_amount(offer.cents)}"
}

fn list_defects(found: [Defect]) -> List<Text> { found.map(defect => "unresolved: {defect}") }

fn position_of(owner: Str, standing: Standing, policy: Policy) -> Text {
  if not standing.can_answer(owner) { return "unresolved" }
  position(standing.stance_of(owner), policy.must_sign(standing.owners, owner))
}

// Says where an owner stands, and whether the policy can't do without them.
pub fn position(stance: Stance, must_sign: Bool) -> Text {
  if must_sign and stance is not :signed { "{stance.label} (must sign)" } else { stance.label }
}
