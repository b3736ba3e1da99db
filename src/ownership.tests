import ./helpers { listing, share }

test "a conveyance moves exactly its share, and an owner who gives up all is dropped" {
  var owners = Ownership.sole("Ann")
  owners.convey("Ann", "Bo", share("1/3"))
  owners.convey("Ann", "Cy", share("1/4"))
  owners.convey("Bo", "Cy", share("1/7"))
  expect listing(owners) == "Ann 5/12, Bo 4/21, Cy 11/28"

  owners.convey("Ann", "Bo", share("10/24"))
  expect listing(owners) == "Bo 17/28, Cy 11/28"
  expect "{owners.whole}" == "84"
}

test "nobody conveys more than they hold, by however little" {
  var owners = Ownership.sole("Ann")
  owners.convey("Ann", "Bo", share("1/3"))
  barely_more = share("{"3".repeat(39)}4/1{"0".repeat(40)}")
  expect owners.convey("Bo", "Cy", barely_more) fails MoreThanHeld { .. }
  expect owners.convey("Cy", "Bo", share("1/1000")) fails MoreThanHeld { .. }
  expect listing(owners) == "Ann 2/3, Bo 1/3"
}

test "the common denominator may have a hundred digits" {
  var owners = Ownership.sole("Ann")
  owners.convey("Ann", "Bo", share("1/{"9".repeat(100)}"))
  expect not owners.is_too_finely_cut()
  owners.convey("Ann", "Bo", share("1/2"))
  expect owners.is_too_finely_cut()
}
