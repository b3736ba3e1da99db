// How large a report may be, and how much memory it reserves.
import ./fields { Code }
import ./refusal { refusal }
import ./route { Span }
import ./state { State }
import ./survey

// An entry is a transfer, a dispute or a payment. This bounds one report's time and memory, and any
// one parcel is well within it.
const max_entries = 100_000

// Refuses a report that's too large, or returns the bytes to reserve for it. That isn't an upper
// bound. The largest report reserves about 205 MB, but was measured at about 480 MB, with the
// longest names, shares and contact details, and two spellings of every owner.
pub fn memory_needed(state: State, route: Code, wanted: Span?) -> Int {
  covered = survey.scope(state, route, wanted)
  var entries = 0, leftover_owners = 0
  for id in covered.parcels {
    parcel = state.crossed_parcel(id)
    transfers = parcel.title.transfer_count()
    entries += transfers + parcel.disputes.size + state.ledger.count_for(id)
    if entries > max_entries {
      fail refusal("that's too much for one report, so ask for a part: report ROUTE FROM TO")
    }

    // A closing's owners may be listed as dead even after their deeds have been voided.
    if parcel.closing is some(closing) {
      leftover_owners += max(closing.stakes.size - transfers, 0)
    }
  }

  (entries + leftover_owners + covered.crossed.size) * 2_048
}
