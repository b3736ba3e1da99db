// A route by milepost.
import server/scenarios
import ../main { with_server }
import ./helpers {
  connect, connect_after_power_loss, exchange, play, prepare, prepare_five_parcels,
  prepare_reclosed_parcel, prepare_route, prepare_signed_offer, send,
}

with scenarios

fn with_route_r(scenario: fn()) {
  with_server(() => {
    connect("a")
    prepare_five_parcels("a")
    crossings = ["0 1320 A", "1320 2640 B", "2640 4000 C", "4000 5280 D", "5280 7920 E"]
    prepare_route("a", "R", 10_560, crossings)
    scenario()
  })
}

test "a route, or a part of it, is shown by milepost in either mode or with no parcel open" {
  with_route_r(() => {
    connect("b")
    prepare("b", ["open A", "signing"][..each(0, 1, 2)])
    play(
      "b",
      """
        > mileposts R
        ok R by milepost
          0.00-0.50 mi: cleared
          0.50-0.76 mi: C, no offer made
          0.76-1.00 mi: D, ownership unresolved
          1.00-1.50 mi: closed
          1.50-2.00 mi: no parcel entered
        > mileposts R 1320 4500
        ok R by milepost
          0.25-0.50 mi: cleared
          0.50-0.76 mi: C, no offer made
          0.76-0.85 mi: D, ownership unresolved
        """,
    )
    expect send("b", "help").cut_text("in title mode:").0.contains("\n  mileposts ROUTE [FROM TO] ")
  })
}

test "a stretch within one milepost is left out, and its neighbors are joined" {
  with_route_r(() => {
    prepare_route("a", "S", 5_000, ["0 132 C", "132 1000 D", "1000 1020 C", "1020 2000 D"])
    prepare_route("a", "T", 100_000_000, ["1000 1500 A", "1700 1710 B"])
    play(
      "a",
      """
        > mileposts S 1000 1020
        ok S by milepost
        > mileposts S
        ok S by milepost
          0.00-0.03 mi: C, no offer made
          0.03-0.38 mi: D, ownership unresolved
          0.38-0.95 mi: no parcel entered
        > mileposts T
        ok T by milepost
          0.00-0.19 mi: no parcel entered
          0.19-0.28 mi: cleared
          0.28-18939.39 mi: no parcel entered
        """,
    )
  })
}

test "a small unresolved parcel isn't hidden inside a cleared line" {
  with_route_r(() => {
    prepare_route("a", "S", 2_640, ["0 1310 A", "1310 1330 D", "1330 2640 B"])
    play(
      "a",
      """
        > mileposts S
        ok S by milepost
          0.00-0.24 mi: cleared
          0.24-0.26 mi: D, ownership unresolved
          0.26-0.50 mi: cleared
        """,
    )
  })
}

test "a cleared or closed line runs past FROM or TO only over ground of its own kind" {
  with_route_r(() => {
    prepare_route("a", "S", 5_000, ["0 1280 D", "1280 2630 A", "2630 3950 E", "4000 5000 B"])
    play(
      "a",
      """
        > mileposts R 1280 1300
        ok R by milepost
          0.24-0.25 mi: cleared
        > mileposts R 1330 2630
        ok R by milepost
          0.25-0.50 mi: cleared
        > mileposts R 5290 7910
        ok R by milepost
          1.00-1.50 mi: closed
        > mileposts S 1285 2625
        ok S by milepost
          0.25-0.49 mi: cleared
        > mileposts S 2650 3945
        ok S by milepost
          0.50-0.74 mi: closed
        > mileposts S 4020 5000
        ok S by milepost
          0.76-0.94 mi: cleared
        """,
    )
  })
}

test "a closed line doesn't run past TO over a closing that's in doubt" {
  with_server(() => {
    connect("a")
    prepare_signed_offer("a", "A", "Ann")
    prepare("a", ["close 1 2025-02-01", "died 2025-03-01 Ann"])
    prepare_reclosed_parcel("a")
    prepare_route("a", "S", 60, ["0 30 A", "30 60 C"])
    expect send("a", "mileposts S 0 30") == "ok S by milepost\n  0.00-0.01 mi: closed"

    prepare("a", ["title", "dispute a lien"])
    expect send("a", "mileposts S 0 30") == "ok S by milepost"
    expect send("a", "mileposts S") == "ok S by milepost\n  0.00-0.01 mi: C, closing in doubt"
  })
}

test "mileposts follow the records, also after a restart" {
  with_route_r(() => {
    prepare("a", ["open B", "signing", "refuse 1 2025-01-06 Ann Lee"])
    prepare("a", ["open E", "dispute forged will"])
    transcript = """
      > mileposts R 0 7920
      ok R by milepost
        0.00-0.25 mi: cleared
        0.25-0.50 mi: B, needs signatures (0 has signed, and the policy needs at least 1)
        0.50-0.76 mi: C, no offer made
        0.76-1.00 mi: D, ownership unresolved
        1.00-1.50 mi: E, closing in doubt
      """
    play("a", transcript)

    connect_after_power_loss("b")
    play("b", transcript)
  })
}

test "mileposts is refused as a report is, and changes nothing" {
  with_route_r(() => {
    before = exchange("a", "report R\n")
    for arguments in ["", "NOWHERE", "R 100", "R 500 500", "R 0 10561", "R 0.25 0.50"] {
      refused = send("a", "report {arguments}")
      expect refused.starts_with("error: ")
      expect send("a", "mileposts {arguments}") == refused.replace("report", "mileposts")
    }

    prepare("a", ["mileposts R"])
    expect exchange("a", "report R\n") == before
  })
}
