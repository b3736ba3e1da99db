import ./helpers { share }

expect "{share("6/8")} {share("7/7")} {share("1")}" == "3/4 1 1"

expect read_share(each("", "0", "0/1", "1/0", "0/0", "3/2", "2", "-1/2", "1/", "0.5", "1/2/3"))
  is none

expect read_share("1/{"9".repeat(100)}") is not none
expect read_share("1/{"9".repeat(101)}") is none

test "fractions that no float tells apart are compared exactly" {
  third = share("1/3")
  expect third.compare(share("{"3".repeat(40)}/1{"0".repeat(40)}")) == 1
  expect third.compare(share("{"3".repeat(40)}/{"9".repeat(40)}")) == 0
  expect third.times(share("3/4")).compare(share("1/4")) == 0
}
