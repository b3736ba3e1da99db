import ./helpers { date, share }

fn signature(day: Str) -> Answer { Answer { date: date(day), decision: :signed(share("1/2")) } }

fn signed_offer() -> Offers {
  var offers = Offers()
  expect offers.make(date("2020-01-10"), 1_000) == 1
  offers.store_answer(1, "Ann", signature("2020-02-01"))
  offers
}

test "a new offer starts unsigned, and retracting it brings back the old one's signatures" {
  var offers = signed_offer()
  expect offers.make(date("2020-03-01"), 2_000) == 2
  expect offers.current()?.answers.size == 0
  expect offers.store_answer(1, "Bo", signature("2020-03-02")) fails Refusal {
    reason: "the current offer is number 2",
  }

  offers.retract(2)
  expect offers.current() == signed_offer().current()
  expect offers.retract(1) fails Refusal { reason: "offer 1 has been answered" }
  expect offers.make(date("2020-03-01"), 2_000) == 3
}

test "a repeated or earlier offer doesn't replace the current one" {
  var offers = signed_offer()
  expect offers.make(date("2020-01-10"), 1_000) fails _
  expect offers.make(date("2020-01-09"), 2_000) fails _
}

test "a signature covers what its signer held that day, or less" {
  signed = signature("2020-02-01")
  expect stance(signed, share(each("1/2", "2/4", "1/3")), date("2020-02-01")) is :signed
  expect stance(signed, share("2/3"), date("1900-01-01")) is :outdated
  expect stance(signed, share("1/2"), date("2020-02-02")) is :outdated
}

test "a parcel has room for 100 offers and 20,000 answers" {
  var offers = Offers()
  answer = signature("2020-02-01")
  for number in 1..=100 {
    _ = offers.make(date("2020-01-10"), number)
    for owner in 0..200 { offers.store_answer(number, "{owner}", answer) }
  }

  expect offers.make(date("2020-01-10"), 101) fails _
  expect offers.store_answer(100, "another", answer) fails _
  offers.store_answer(100, "7", signature("2020-02-02"))
}
