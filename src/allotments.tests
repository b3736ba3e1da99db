import ./fields
import ./helpers { share }

// Gives each named owner their share, and leaves the rest with Zed.
fn owned_by(shares: [(Str, Str)]) -> Ownership {
  var owners = Ownership.sole("Zed")
  for (owner, part) in shares { owners.convey("Zed", owner, share(part)) }
  owners
}

fn listing(offer: Cents, owners: Ownership) -> Text {
  apportion(offer, owners)
    .map(allotment => "{allotment.owner} {allotment.cents}")
    .sorted()
    .join(", ")
}

test "spare cents go to the largest remainders, and ties go by name" {
  expect listing(100, owned_by([("Bo", "1/3"), ("Ann", "1/3")])) == "Ann 34, Bo 33, Zed 33"
  expect listing(100, owned_by([("Ann", "1/3")])) == "Ann 33, Zed 67"
  expect listing(1, owned_by([("Bo", "1/2")])) == "Bo 1, Zed 0"
}

test "the largest offer is divided exactly, however small a share" {
  owners = owned_by([("Ann", "1/{"9".repeat(100)}"), ("Bo", "1/3")])
  expect listing(fields.max_cents, owners) == "Ann 0, Bo 33333333333333, Zed 66666666666667"
}

type Weight = Int where 1 <= it <= 1_000

test "it agrees with the library's split by weights" (offer: Cents, weights: [Weight; 5]) {
  names = ["A", "B", "C", "D", "E"]
  var owners = Ownership.sole("Zed")
  for at, weight in reverse weights {
    owners.convey("Zed", names[at], share("{weight}/{weights.sum()}"))
  }

  expected = fields.Dollars.units(offer).split_by_weights(weights.map(weight => Int(weight)))
    else panic("the weights are positive")
  expect apportion(offer, owners)
      .sorted_by(allotment => allotment.owner)
      .map(allotment => allotment.cents)
    == expected.map(amount => amount.units)
}
