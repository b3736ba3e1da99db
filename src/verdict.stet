// A parcel's verdict, and the grounds for it. It's worked out afresh each time, and never stored.
import ./closing { Closing }
import ./defects { Defect }
import ./fields { Code }
import ./parcel { Parcel }
import ./policy { Policy }
import ./standing { Standing, standing_of }
import ./state { State }

// A parcel has one of the last two just if it has a closing.
pub table Verdict | label: Str {
  unresolved      | "ownership unresolved"
  no_offer        | "no offer made"
  short           | "needs signatures"
  cleared         | "cleared"
  in_doubt        | "closing in doubt"
  closed          | "closed"
}

pub type Assessment =
  | no_closing(Standing)
  | in_doubt(closing: read Closing, doubts: List<Defect>)
  | closed(read Closing)

pub fn assess(state: State, parcel: Parcel, policy: Policy) -> Assessment {
  claim every id: Code {
    if state.parcels.row(id) is some(stored) and identical(stored, parcel) {
      verdict_of(state, id, policy) == result.verdict()
    }
  }

  closing = parcel.closing else return :no_closing(standing_of(state, parcel, policy))
  doubts = closing.doubts(state, parcel)
  if doubts.is_empty() { :closed(closing) } else { :in_doubt(closing, doubts) }
}

pub fn Assessment.verdict(self) -> Verdict {
  match self {
    :no_closing(standing) => standing.verdict
    :in_doubt(_, _) => :in_doubt
    :closed(_) => :closed
  }
}

// The verdict that claims expect of the parcel with this id, if there is one.
pub spec fn verdict_of(state: State, id: Code, policy: Policy) -> Verdict? {
  opaque

  parcel = try state.parcels.row(id)
  closing = parcel.closing else return standing_of(state, parcel, policy).verdict
  if closing.stands(state, parcel) { :closed } else { :in_doubt }
}
