// All that agents have recorded about one parcel.
import ./refusal { refusal }
import ./title { Title }

const max_open_disputes = 100

// Any doubt about the title that deeds can't express, such as a lawsuit or a suspected forgery.
pub data Dispute { number: Int, reason: Text }

pub data Parcel {
  description: Text,
  title: Title = Title(),
  disputes: List<Dispute> = [],  // those that are open
  disputes_opened: Int = 0,      // A number is never reused, so a repeated `settle` does no harm.
}

// Returns the dispute's number.
pub fn Parcel.open_dispute(edit self, reason: Str) -> Int {
  if @disputes.size >= max_open_disputes {
    fail refusal("a parcel can't have over {max_open_disputes} open disputes")
  }

  @disputes_opened += 1
  @disputes.push(Dispute { number: @disputes_opened, reason })
  @disputes_opened
}

pub fn Parcel.settle_dispute(edit self, number: Int) -> Dispute {
  at = @disputes.find_where(dispute => dispute.number == number)
    else fail refusal("there is no open dispute {number}")
  @disputes.remove(at)
}
