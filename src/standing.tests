import ./desk { signed_parcel }
import ./helpers { date, sample_policy }
import ./state { file_unchecked }

fn State.verdict_on(self, day: Str) -> Verdict {
  standing_on(self, @parcel("A"), sample_policy(), date(day)).verdict
}

test "a deed or a death counts from its own day on" {
  var desk = signed_parcel()
  (line, verdict) = each(
    ("died 2025-03-01 Ann Lee", Verdict.unresolved),
    ("convey D1 2025-03-01 all from Ann Lee to ?buyer", Verdict.unresolved),
    ("convey D1 2025-03-01 1/9 of share from Ann Lee to Bo Lee", Verdict.short),
  )
  desk.prepare([line])
  expect desk.state.verdict_on("2025-02-28") is :cleared
  expect desk.state.verdict_on("2025-03-01") == verdict
}

test "of two on file who read alike and have different deaths, the earlier counts" {
  var desk = signed_parcel()
  (first, second) = each(("2025-02-01", "2025-03-01"), ("2025-03-01", "2025-02-01"))
  file_unchecked(edit desk.state, "Ann Lee", died: date(first))
  file_unchecked(edit desk.state, "Ann Lee.", died: date(second))
  expect desk.state.verdict_on("2025-01-31") is :cleared
  expect desk.state.verdict_on("2025-02-01") is :unresolved
  expect desk.accepts("sign 1 2025-01-31 Ann Lee")
  expect not desk.accepts("sign 1 2025-02-01 Ann Lee")
}
