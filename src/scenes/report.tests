// Routes, and the reports on them.
import server/scenarios
import ../main { with_server }
import ./helpers {
  connect, farm_payments, play, prepare, prepare_cleared_parcel, prepare_route,
  prepare_signed_offer, prepare_sold_farm, refuse_all, send, verdict,
}

with scenarios

test "an agent lays a route across parcels" {
  with_server(() => {
    connect("a")
    prepare("a", ["new P1"])
    play(
      "a",
      """
        > cross MAIN 0 500 P1
        error: there is no route MAIN
        > route main 1000
        ok MAIN is 1000 ft long
        > cross MAIN 0 500 P2
        error: there is no parcel P2
        > cross MAIN 500 500 P1
        error: the end has to come after the start
        > cross MAIN 0 500 P1
        ok MAIN crosses P1 at 0-500 ft
        > cross MAIN 700 800 P1
        ok MAIN crosses P1 at 700-800 ft
        > uncross MAIN 0
        ok MAIN no longer crosses P1 at 0-500 ft
        > route MAIN 800
        ok MAIN is 800 ft long
        > routes
        ok 1 route
          MAIN: 800 ft, 1 crossing
        """,
    )
  })
}

test "a report shows the stretches, the title work and each person to contact" {
  with_server(() => {
    connect("a")
    prepare_cleared_parcel("a")
    prepare_signed_offer("a", "P2", "Di")
    prepare("a", [
      "new P3",
      "root 1900-01-01 Ann; Bo; Di",
      "signing",
      "offer 1960-01-01 1000",
      "sign 1 1960-01-01 Di",
      "refuse 1 1960-01-01 Bo",
      "new P4",
      "root 1900-01-01 Ann; Ed; ?heirs of Flo",
      "died 1950-01-01 Ed",
      "contact Ann; 555-0100",
    ])
    prepare_route("a", "MAIN", 1_000, [
      "0 100 P1", "100 300 P2", "300 400 P3", "400 450 P1", "500 600 P2", "600 700 P4",
      "700 800 P3",
    ])
    play(
      "a",
      """
        > report MAIN
        ok MAIN has 450 of 1000 ft cleared
          stretches:
            0-300 ft: cleared
            300-400 ft: P3, needs signatures (1/3 has signed, and the policy needs at least 3/4)
            400-450 ft: cleared
            450-500 ft: no parcel entered
            500-600 ft: cleared
            600-700 ft: P4, ownership unresolved
            700-800 ft: P3, needs signatures (1/3 has signed, and the policy needs at least 3/4)
            800-1000 ft: no parcel entered
          title work:
            P4: find the owners behind ?heirs of Flo
            P4: convey the estate of Ed
          people to contact:
            Ann (555-0100):
              P3: 1/3, $333.34, hasn't answered (must sign)
              P4: 1/3, no offer made
            Bo (no contact details):
              P3: 1/3, $333.33, refused (must sign)
        > report MAIN 50 300
        ok MAIN has 250 of 250 ft cleared
          stretches:
            50-300 ft: cleared
        > report MAIN 0 1001
        error: the route ends at 1000 ft
        > died 1970-01-01 Cy
        ok Cy, died 1970-01-01 (no contact details)
        > report MAIN 50 300
        ok MAIN has 200 of 250 ft cleared
          stretches:
            50-100 ft: P1, ownership unresolved
            100-300 ft: cleared
          title work:
            P1: convey the estate of Cy
          people to contact:
            Bo (no contact details):
              P1: 1/10, $10.00, hasn't answered
        """,
    )
  })
}

// ## Closings on a route

// Route R crosses the sold farm A, then B, which is closed, and C, which is cleared.
fn prepare_closed_route(connection: Str) {
  prepare_sold_farm(connection)
  prepare(connection, farm_payments)
  prepare_signed_offer(connection, "C", "Di Ray")
  prepare_signed_offer(connection, "B", "Cy Lee")
  prepare(connection, ["close 1 2025-01-05", "open A"])
  prepare_route(connection, "R", 400, ["0 100 A", "100 200 B", "200 300 C"])
}

test "a report joins closed stretches, counts them apart, and lists the people to pay" {
  with_server(() => {
    connect("a")
    prepare_closed_route("a")
    play(
      "a",
      """
        > report R 200 400
        ok R has 100 of 200 ft cleared
          stretches:
            200-300 ft: cleared
            300-400 ft: no parcel entered
        > report R
        ok R has 100 of 400 ft cleared, and 200 ft closed
          stretches:
            0-200 ft: closed
            200-300 ft: cleared
            300-400 ft: no parcel entered
          people to pay:
            Ann Lee, died 2025-03-01 (no contact details):
              A: $0.01
            Cy Lee (no contact details):
              A: $2,000.00
              B: $500.00
        """,
    )
  })
}

test "a closing in doubt blocks its stretch, until every reason has been dealt with" {
  with_server(() => {
    connect("a")
    prepare_closed_route("a")
    closed = send("a", "status")
    prepare("a", [
      "dispute forged will",
      "died 2025-02-01 Cy Lee",
      "convey D4 2025-02-01 1/2 of share from Ann Lee to Ed Ray",
      "signing",
    ])
    heading = """
      ok closing in doubt
        unresolved: the owners on 2025-02-01 have changed
        unresolved: Cy Lee had died by 2025-02-01
        unresolved: settle dispute 1 (forged will)
      """
    expect send("a", "status") == closed.replace("ok closed", heading)
    refuse_all("a", ["pay K4 2025-04-02 0.01 Ann Lee"])
    play(
      "a",
      """
        > report R
        ok R has 100 of 400 ft cleared, and 100 ft closed
          stretches:
            0-100 ft: A, closing in doubt
            100-200 ft: closed
            200-300 ft: cleared
            300-400 ft: no parcel entered
          title work:
            A: the owners on 2025-02-01 have changed
            A: Cy Lee had died by 2025-02-01
            A: settle dispute 1 (forged will)
          people to pay:
            Cy Lee, died 2025-02-01 (no contact details):
              B: $500.00
        """,
    )

    prepare("a", ["title", "settle 1", "alive Cy Lee"])
    expect verdict("a") == "ok closing in doubt"
    prepare("a", ["void D4"])
    expect send("a", "status") == closed
  })
}
