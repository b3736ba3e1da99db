// Runs the built server at its largest sizes, which a simulation can't show.
//
// It starts in an empty folder, with the program's path in PROGRAM and a free port in PORT.
import net
import tasks
import ./console { close_for_ann, run, send, sign_in, with_server }

// With its root, each large parcel has 4,981 transfers. So one report can cover 20, and not 21.
const large_parcels = 21
const deeds_per_parcel = 166
const heirs_per_deed = 30
const max_crossings = 10_000

fn main() {
  with_server(port => {
    agent = sign_in(port)
    _ = run(agent, "route MAIN 100000000")
    _ = tasks.map_index(large_parcels, number => enter_large_parcel(sign_in(port), number))
    check_allotments(agent)
    check_largest_report(agent)
    check_longest_route(agent)
    check_largest_closing(agent)
  })
}

// Names are as long as they can be, and the shares' denominator has over 90 digits.
fn enter_large_parcel(agent: net.Conn, number: Int) {
  _ = run(agent, "new P{number}")
  _ = run(agent, "root 1900-01-01 Ann")
  for deed in 0..deeds_per_parcel {
    share = "1/{deeds_per_parcel + 1 - deed}"
    _ = run(
      agent,
      "convey D{deed} 1950-01-01 {share} of share from Ann to {heirs(number, deed).join(";")}",
    )
  }

  // This lengthens every share at once. Doing it last keeps the earlier deeds quick to enter.
  _ = run(
    agent,
    "amend ROOT 1900-01-01 {"8".repeat(90)}1/{"9".repeat(91)} of parcel from ?untraced to Ann",
  )
  _ = run(agent, "signing")
  _ = run(agent, "offer 1960-01-01 1000000000000")
  _ = run(agent, "cross MAIN {number * 100} {number * 100 + 100} P{number}")
}

fn heirs(parcel: Int, deed: Int) -> List<Text> {
  List<Text>.filled_by(heirs_per_deed, heir => "{parcel}-{deed}-{heir}".pad_end(120, 'x'))
}

fn check_allotments(agent: net.Conn) {
  _ = run(agent, "open P0")
  check_total(run(agent, "status"), ", $")
}

// The amounts that follow `label` have to add up to the largest offer.
fn check_total(reply: Str, label: Str) {
  var cents = 0
  for line in reply.lines() {
    amount = (line.cut_text(label).1 else continue).cut_text(", ").0
    cents += amount.replace(",", "").replace(".", "").to_int() else panic("{amount} isn't money")
  }

  if cents != 100_000_000_000_000 { panic("the amounts add up to {cents} cents") }
}

fn check_largest_report(agent: net.Conn) {
  for verb in ["report", "mileposts"] {
    if not send(agent, "{verb} MAIN").starts_with("error: that's too much for one report") {
      panic("{verb} over the limit wasn't refused")
    }
  }

  listed = run(agent, "report MAIN 0 2000").count("hasn't answered")
  if listed != 20 * (1 + deeds_per_parcel * heirs_per_deed) { panic("{listed} owners were listed") }

  // The nearest milepost is on the next parcel, which mustn't count toward the limit.
  if not run(agent, "mileposts MAIN 0 2000").contains("\n  0.36-0.38 mi: P19, ownership unres") {
    panic("the largest report's mileposts are wrong")
  }
}

fn check_longest_route(agent: net.Conn) {
  for line in [
    "new Q",
    "root 1900-01-01 Bo",
    "signing",
    "offer 1960-01-01 1",
    "sign 1 1960-01-01 Bo",
  ] {
    _ = run(agent, line)
  }

  _ = run(agent, "route LONG 20000")
  for at in 0..max_crossings { _ = run(agent, "cross LONG {2 * at} {2 * at + 1} Q") }
  if not send(agent, "cross LONG 1 2 Q").starts_with("error: a route can't have over") {
    panic("a crossing over the limit wasn't refused")
  }

  if not run(agent, "report LONG").starts_with("ok LONG has 10000 of 20000 ft cleared\n") {
    panic("the long route's report is wrong")
  }

  // Every other foot is cleared, so no hundredth of a mile is.
  if run(agent, "mileposts LONG")
      != "ok LONG by milepost\n  0.00-3.79 mi: no parcel entered\nQ signing> " {
    panic("the long route's mileposts are wrong")
  }
}

// Ann keeps enough to close it alone.
fn check_largest_closing(agent: net.Conn) {
  for line in ["new L", "root 1900-01-01 Ann"] { _ = run(agent, line) }
  for deed in 0..deeds_per_parcel {
    _ = run(
      agent,
      "convey D{deed} 1950-01-01 1/401 of parcel from Ann to {heirs(0, deed).join(";")}",
    )
  }

  close_for_ann(agent, "L")
  check_total(run(agent, "status"), ", due $")
  check_total(run(agent, "report L"), " L: $")
  _ = run(agent, "pay K1 1960-01-01 0.01 {heirs(0, 0)[0]}")

  // The part is on no large parcel, but the feet up to its nearest milepost are.
  for line in [
    "open Q", "signing", "close 1 1960-01-01", "route EDGE 60", "cross EDGE 0 30 Q",
    "cross EDGE 30 60 L",
  ] {
    _ = run(agent, line)
  }

  if not run(agent, "mileposts EDGE 0 30").contains("\n  0.00-0.01 mi: closed\n") {
    panic("the mileposts beside a large closing are wrong")
  }
}
