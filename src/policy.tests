import ./helpers { policy_file, share }

// Equal shares for owners named 0, 1, 2 and so on.
fn equal_owners(count: Int) -> Ownership {
  var owners = Ownership.sole("0")
  for owner in 1..count { owners.convey("0", "{owner}", share("1/{count}")) }
  owners
}

fn first_owners(count: Int) -> Set<Text> { Set.of(List<Text>.filled_by(count, at => "{at}")) }

test "each tier needs exactly its share" {
  (count, needed) =
    each((1, 1), (2, 2), (3, 3), (4, 4), (5, 4), (8, 6), (19, 15), (20, 11), (21, 11))
  expect read(policy_file).is_met(equal_owners(count), first_owners(needed))
  expect not read(policy_file).is_met(equal_owners(count), first_owners(needed - 1))
}

test "a signature from someone who isn't an owner adds nothing" {
  expect not read(policy_file).is_met(equal_owners(2), Set.of(["0", "stranger"]))
}

test "without must_sign_from, a large holder can be outvoted" {
  majority = read(`{"tiers": [{"from_owners": 1, "more_than": "1/2"}]}`)
  expect majority.is_met(equal_owners(3), first_owners(2))
  expect not majority.is_met(equal_owners(2), first_owners(1))
}

test "a policy that's incomplete, misspelled or impossible is refused" {
  all = `{"from_owners": 1, "at_least": "1"}`
  expect read(
    each<Text>(
      "",
      `{}`,
      `{"tiers": []}`,
      `{"tiers": [{"from_owners": 2, "at_least": "1"}]}`,
      `{"tiers": [{"from_owners": 1}]}`,
      `{"tiers": [{"from_owners": 1, "at_least": "1/2", "more_than": "1/2"}]}`,
      `{"tiers": [{"from_owners": 1, "at_least": "0"}]}`,
      `{"tiers": [{"from_owners": 1, "more_than": "2/2"}]}`,
      "\{\"tiers\": [{all}, {all}]}",
      "\{\"tiers\": [{all}], \"must_sign_form\": \"1/4\"}",
      "\{\"tiers\": [{all}], \"must_sign_from\": \"25%\"}",
    )
  ) fails BadPolicy { .. }
}
