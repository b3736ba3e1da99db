{
  "tiers": [
    { "from_owners": 1, "at_least": "1" },
    { "from_owners": 3, "at_least": "3/4" },
    { "from_owners": 20, "more_than": "1/2" }
  ],
  "must_sign_from": "1/4"
}
