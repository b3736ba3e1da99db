// Short ways for tests to write values.
import time
import ./fraction { Fraction }
import ./ownership { Ownership }
import ./policy { Policy }

pub fn share(text: Str) -> Fraction { fraction.read_share(text) else panic("{text} isn't a share") }

pub fn date(text: Str) -> time.Date { time.Date.parse(text) else panic("{text} isn't a date") }

pub fn listing(owners: Ownership) -> Text {
  owners.parts.keys().sorted().map(owner => "{owner} {owners.share_of(owner)}").join(", ")
}

pub const policy_file = `{"must_sign_from": "1/4", "tiers": [{"from_owners": 1, "at_least": "1"}, `
  + `{"from_owners": 3, "at_least": "3/4"}, {"from_owners": 20, "more_than": "1/2"}]}`

pub fn sample_policy() -> Policy { policy.read(policy_file) }
