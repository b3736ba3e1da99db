import ./refusal { Refusal }

test "a parcel has room for 100 open disputes, and settling one leaves the others open" {
  var parcel = Parcel { description: "" }
  for number in 1..=100 { expect parcel.open_dispute("a lien") == number }
  expect parcel.open_dispute("a lien") fails Refusal {
    reason: "a parcel can't have over 100 open disputes",
  }

  expect parcel.settle_dispute(40).number == 40
  expect parcel.open_dispute("a lien") == 101
  expect parcel.disputes.map(dispute => dispute.number)
    == List.filled_by(101, at => at + 1).filter(number => number != 40)
}
