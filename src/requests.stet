// The signatures that are still missing from one parcel.
import ./allotments
import ./chain
import ./fields { Code }
import ./fraction { Fraction }
import ./offers { Stance }
import ./ownership { Ownership }
import ./parcel { Parcel }
import ./policy { Policy }
import ./standing { Standing, is_reachable }
import ./state { State }

// A signature to ask for. `cents` is the owner's part of the offer, if one has been made.
pub data Request {
  owner: Text,
  parcel: Code,
  share: Fraction,
  cents: Int?,
  stance: Stance,
  must_sign: Bool,
}

pub fn find(
  state: State,
  id: Code,
  parcel: Parcel,
  standing: Standing,
  policy: Policy,
) -> List<Request> {
  proved require standing.describes(state, parcel),
    identical(standing.owners, parcel.title.owners())
  claim asks_everyone(result, id, state, parcel)
  claim every request in result {
    request.parcel == id and is_right(request, state, parcel, policy)
  }

  claim result.all_distinct(request => request.owner)

  proof chain.same_owners(parcel.title.deeds, standing.owners)
  amounts = offered_amounts(parcel, standing.owners)
  var requests = List<Request>()
  for owner, _ in standing.owners.parts {
    invariant every request in requests { not _rest.has(request.owner) }
    invariant requests.all_distinct(request => request.owner)
    invariant every request in requests {
      request.parcel == id and is_right(request, state, parcel, policy)
    }

    invariant every person: Text {
      if has_yet_to_sign(person, state, parcel) and not _rest.has(person) {
        any request in requests { request.parcel == id and request.owner == person }
      }
    }

    if standing.signers.has(owner) or not standing.can_answer(owner) { continue }
    requests.push(Request {
      owner,
      parcel: id,
      share: standing.owners.share_of(owner),
      cents: amounts.get(owner),
      stance: standing.stance_of(owner),
      must_sign: policy.must_sign(standing.owners, owner),
    })
  }

  requests
}

fn offered_amounts(parcel: Parcel, owners: Ownership) -> Map<Text, Int> {
  proved require identical(owners, parcel.title.owners())
  claim every owner, _ in owners.parts { is_offered(result.get(owner), owner, parcel) }

  offer = parcel.offers.current() else return Map()
  Map.of(allotments.apportion(offer.cents, owners), each => (each.owner, each.cents))
}

// ## Terms for the claims

// A known, living owner whose signature doesn't count.
spec fn has_yet_to_sign(person: Str, state: State, parcel: Parcel) -> Bool {
  parcel.is_owned_by(person) and is_reachable(state, person) and not parcel.signature_counts(person)
}

pub spec fn asks_everyone(requests: [Request], id: Code, state: State, parcel: Parcel) -> Bool {
  every person: Text {
    if has_yet_to_sign(person, state, parcel) {
      any request in requests { request.parcel == id and request.owner == person }
    }
  }
}

pub spec fn is_right(request: Request, state: State, parcel: Parcel, policy: Policy) -> Bool {
  Request { owner, share, .. } = request
  deeds = parcel.title.deeds
  has_yet_to_sign(owner, state, parcel)
    and share.numerator.value() * chain.parts_in_all(deeds)
      == chain.parts_held(deeds, owner) * share.denominator.value()
    and is_offered(request.cents, owner, parcel)
    and request.stance == parcel.stance_of(owner)
    and any owners: Ownership {
      chain.leads_to(deeds, owners) and request.must_sign == policy.needs(owners, owner)
    }
}

// `amount` is this owner's allotment under the current offer, or none if there's no offer.
spec fn is_offered(amount: Int?, owner: Str, parcel: Parcel) -> Bool {
  offer = parcel.offers.current() else return amount is none
  any allotment in allotments.apportion(offer.cents, parcel.title.owners()) {
    allotment.owner == owner and amount == allotment.cents
  }
}
