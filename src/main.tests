// These tests run the real main on a simulated network, disk and clock.
import tasks
import server/scenarios { send_sigterm, set_disk_fault, start, write_bytes, write_file }
import ./helpers { policy_file }
import ./model { Amount, CheckNumber, Day, Deed, Divisor, Entry, Living, Lot, World }
import ./scenes/helpers as scenes {
  closed_farm_status, connect, connect_after_power_loss, exchange, play, prepare,
  prepare_cleared_parcel, prepare_closed_farm, prepare_half_sold_parcel, prepare_lee_farm,
  prepare_route, prepare_signed_offer, prepare_sold_farm, refuse_all, send, verdict,
}

with scenarios

pub const token = "a-token-for-tests-only"

pub fn with_server(scenario: fn()) { with_policy(policy_file, scenario) }

pub fn with_policy(consent: Str, scenario: fn()) {
  with_files([("policy.json", consent)], scenario)
}

// The last build that had no closings saved these. They hold the Lee farm with Bo Lee's signature,
// and then `convey D3 2025-04-01 all from Bo Lee to Ed Ray`.
pub fn with_old_records(scenario: fn()) { with_data(old_records, scenario) }

// The last build that told i, ı and İ apart saved these. Each root is dated 1950-01-01, each offer
// is for $500 on 2025-01-01, and each signature is dated 2025-01-05.
// - Ayşe Yılmaz owns P, and has signed.
// - AYŞE YILMAZ, who died on 2025-02-01, shares Q with Di and Dı.
// - On C, Al Ray has signed, and conveyed 1/10 to Ali Demir by D1 and 1/10 to ALİ DEMİR by D2.
// - D is the same as C, and was closed on 2025-02-01.
pub fn with_old_spellings(scenario: fn()) { with_data(old_spellings, scenario) }

const old_records = embed "old_records/"
const old_spellings = embed "old_spellings/"

fn with_data(folder: [(Str, [u8])], scenario: fn()) {
  paths = folder.map(((name, _)) => "data/{name}")
  var files: List<(Str, [u8])> = [("policy.json", policy_file.bytes)]
  for at, (_, contents) in folder { files.push((paths[at], contents)) }
  with_files(files, scenario)
}

fn with_files(files: [(Str, [u8])], scenario: fn()) {
  scenarios.run(
    main,
    settings: ["--listen", "127.0.0.1:8090", "--policy", "policy.json", "AGENTS=kim:{token}"],
    files: files,
    scenario,
  )
}

// ## Routes

test "an agent lays a route across parcels" {
  with_server(() => {
    connect("a")
    prepare("a", ["new P1"])
    play(
      "a",
      """
        > cross MAIN 0 500 P1
        error: there is no route MAIN
        > route main 1000
        ok MAIN is 1000 ft long
        > cross MAIN 0 500 P2
        error: there is no parcel P2
        > cross MAIN 500 500 P1
        error: the end has to come after the start
        > cross MAIN 0 500 P1
        ok MAIN crosses P1 at 0-500 ft
        > cross MAIN 700 800 P1
        ok MAIN crosses P1 at 700-800 ft
        > uncross MAIN 0
        ok MAIN no longer crosses P1 at 0-500 ft
        > route MAIN 800
        ok MAIN is 800 ft long
        > routes
        ok 1 route
          MAIN: 800 ft, 1 crossing
        """,
    )
  })
}

test "a report shows the stretches, the title work and each person to contact" {
  with_server(() => {
    connect("a")
    prepare_cleared_parcel("a")
    prepare_signed_offer("a", "P2", "Di")
    prepare("a", [
      "new P3",
      "root 1900-01-01 Ann; Bo; Di",
      "signing",
      "offer 1960-01-01 1000",
      "sign 1 1960-01-01 Di",
      "refuse 1 1960-01-01 Bo",
      "new P4",
      "root 1900-01-01 Ann; Ed; ?heirs of Flo",
      "died 1950-01-01 Ed",
      "contact Ann; 555-0100",
    ])
    prepare_route("a", "MAIN", 1_000, [
      "0 100 P1", "100 300 P2", "300 400 P3", "400 450 P1", "500 600 P2", "600 700 P4",
      "700 800 P3",
    ])
    play(
      "a",
      """
        > report MAIN
        ok MAIN has 450 of 1000 ft cleared
          stretches:
            0-300 ft: cleared
            300-400 ft: P3, needs signatures (1/3 has signed, and the policy needs at least 3/4)
            400-450 ft: cleared
            450-500 ft: no parcel entered
            500-600 ft: cleared
            600-700 ft: P4, ownership unresolved
            700-800 ft: P3, needs signatures (1/3 has signed, and the policy needs at least 3/4)
            800-1000 ft: no parcel entered
          title work:
            P4: find the owners behind ?heirs of Flo
            P4: convey the estate of Ed
          people to contact:
            Ann (555-0100):
              P3: 1/3, $333.34, hasn't answered (must sign)
              P4: 1/3, no offer made
            Bo (no contact details):
              P3: 1/3, $333.33, refused (must sign)
        > report MAIN 50 300
        ok MAIN has 250 of 250 ft cleared
          stretches:
            50-300 ft: cleared
        > report MAIN 0 1001
        error: the route ends at 1000 ft
        > died 1970-01-01 Cy
        ok Cy, died 1970-01-01 (no contact details)
        > report MAIN 50 300
        ok MAIN has 200 of 250 ft cleared
          stretches:
            50-100 ft: P1, ownership unresolved
            100-300 ft: cleared
          title work:
            P1: convey the estate of Cy
          people to contact:
            Bo (no contact details):
              P1: 1/10, $10.00, hasn't answered
        """,
    )
  })
}

// ## Closings

test "a cleared parcel is closed once, and its offer and answers are then fixed" {
  with_server(() => {
    connect("a")
    prepare_lee_farm("a")
    play(
      "a",
      """
        > close 1 2025-02-01
        error: the parcel isn't cleared as of 2025-02-01 (needs signatures)
        > sign 1 2025-01-10 Bo Lee
        ok Bo Lee signed offer 1
        > close 1 2025-01-09
        error: Bo Lee answered later, on 2025-01-10
        > close 2 2025-02-01
        error: the current offer is number 1
        > close 1 9999-01-01
        error: 9999-01-01 is in the future
        > reopen
        error: this parcel has no closing
        > close 1 2025-02-01
        ok closed offer 1 on 2025-02-01
        """,
    )
    for line in [
      "close 1 2025-02-01",
      "offer 2025-03-01 20000",
      "retract 1",
      "sign 1 2025-03-01 Cy Lee",
      "refuse 1 2025-03-01 Bo Lee",
      "erase 1 Bo Lee",
    ] {
      expect send("a", line) == "error: this parcel has a closing, dated 2025-02-01"
    }

    expect send("a", "status") == closed_farm_status
    expect send("a", "reopen") == "ok removed the closing of 2025-02-01"
    expect verdict("a") == "ok cleared"
    prepare("a", ["sign 1 2025-03-01 Cy Lee"])
  })
}

test "a parcel can be closed for a day before a sale or a death, but not for that day" {
  with_server(() => {
    connect("a")
    prepare_sold_farm("a")
    prepare("a", ["reopen"])
    expect verdict("a") == "ok ownership unresolved"
    refuse_all("a", ["close 1 2025-03-01"])
    prepare("a", ["close 1 2025-02-01"])
    expect send("a", "status") == closed_farm_status

    prepare("a", ["reopen", "alive Ann Lee"])
    refuse_all("a", ["close 1 2025-04-01"])
    prepare("a", ["close 1 2025-03-31"])
  })
}

test "a closing waits for a dispute, and for any later answer, even a former owner's" {
  with_server(() => {
    connect("a")
    prepare_lee_farm("a")
    prepare("a", ["sign 1 2025-01-10 Bo Lee", "refuse 1 2025-01-20 Cy Lee", "title"])
    prepare("a", ["convey D3 1990-01-01 all from Cy Lee to Di Lee", "dispute a lien", "signing"])
    refuse_all("a", ["close 1 2025-01-20"])
    prepare("a", ["title", "settle 1", "signing"])
    expect send("a", "close 1 2025-01-19") == "error: Cy Lee answered later, on 2025-01-20"
    prepare("a", ["close 1 2025-01-20"])
  })
}

test "a later death or sale, or a stricter policy, doesn't change a closed parcel's status" {
  with_server(() => {
    connect("a")
    prepare_sold_farm("a")
    expect send("a", "status") == closed_farm_status
    play(
      "a",
      """
        > owners
        ok 3 owners
          ?buyer: 3/10
          Ann Lee: 1/2
          Cy Lee: 1/5
          unresolved: find the owners behind ?buyer
          unresolved: convey the estate of Ann Lee
        """,
    )

    send_sigterm()
    write_file("policy.json", `{"tiers": [{"from_owners": 1, "at_least": "1"}]}`)
    start([])
    connect("b")
    prepare("b", ["open A", "signing"])
    expect send("b", "status") == closed_farm_status
    prepare("b", ["reopen"])
    refuse_all("b", ["close 1 2025-02-01"])
  })
}

test "old deeds that leave everyone's share as it was don't put a closing in doubt" {
  with_server(() => {
    connect("a")
    prepare_closed_farm("a")
    prepare("a", ["title", "convey D3 1990-01-01 1/7 of share from Ann Lee to Ed Ray"])
    expect verdict("a") == "ok closing in doubt"
    prepare("a", ["convey D4 2025-02-01 all from Ed Ray to Ann Lee", "died 2025-02-01 Ed Ray"])
    expect send("a", "status") == closed_farm_status
  })
}

test "a closing's own owners are listed if they had died, by name, whatever the deeds now say" {
  with_server(() => {
    connect("a")
    prepare("a", ["new A", "root 1950-01-01 Cy; Bo; Ann", "signing", "offer 1960-01-01 1"])
    for owner in ["Ann", "Bo", "Cy"] { prepare("a", ["sign 1 1960-01-01 {owner}"]) }
    prepare("a", ["close 1 1960-01-01", "title", "void ROOT"])
    prepare("a", ["died 1940-01-01 Cy", "died 1960-01-02 Ann", "died 1960-01-01 Bo"])
    play(
      "a",
      """
        > status
        ok closing in doubt
          unresolved: the owners on 1960-01-01 have changed
          unresolved: Bo had died by 1960-01-01
          unresolved: Cy had died by 1960-01-01
          offer 1 of 1960-01-01 is $1.00
          closed on 1960-01-01
          Ann: 1/3, due $0.34, paid $0.00
          Bo: 1/3, due $0.33, paid $0.00
          Cy: 1/3, due $0.33, paid $0.00
        """,
    )
  })
}

test "a second death corrects the date, which may begin or end a closing's doubt" {
  with_server(() => {
    connect("a")
    prepare_sold_farm("a")
    prepare("a", ["died 2025-01-20 Ann Lee"])
    expect verdict("a") == "ok closing in doubt"
    prepare("a", ["died 2025-02-02 Ann Lee"])
    expect send("a", "status") == closed_farm_status
  })
}

test "records from before there were closings still open, and can be closed" {
  with_old_records(() => {
    connect("a")
    prepare("a", ["open A", "signing"])
    expect verdict("a") == "ok needs signatures"
    expect send("a", "payments") == "ok 0 payments"
    refuse_all("a", ["close 1 2025-04-01"])
    prepare("a", ["close 1 2025-02-01"])
    expect send("a", "status") == closed_farm_status
  })
}

// ## Payments

// Ann Lee is then owed a cent, Bo Lee nothing, and Cy Lee all of their due.
const farm_payments: List<Str> = [
  "pay K1 2025-02-02 1000 Bo Lee",
  "pay K3 2025-04-02 5000 Ann Lee",
  "pay K2 2025-02-01 2000 bo lee",
]

test "a closing's owners are paid up to their dues, even after they've sold or died" {
  with_server(() => {
    connect("a")
    prepare_sold_farm("a")
    play(
      "a",
      """
        > pay K1 2025-02-02 1000 Bo Lee
        ok recorded payment K1 2025-02-02 $1,000.00 Bo Lee
        > pay K1 2025-02-02 1000 Bo Lee
        error: there is already a payment K1
        > pay k1 2025-02-02 1 Cy Lee
        error: there is already a payment K1
        > pay K2 2025-02-03 2000.01 Bo Lee
        error: Bo Lee is owed only $2,000.00
        > pay K2 2025-01-31 2000 Bo Lee
        error: the closing wasn't until 2025-02-01
        > pay K2 9999-01-01 2000 Bo Lee
        error: 9999-01-01 is in the future
        > pay K2 2025-02-03 0 Bo Lee
        error: an amount is like 1250.50, from 0.01 to 1000000000000.00
        > pay K2 2025-04-02 1 ?buyer
        error: ?buyer isn't a known person
        > pay K2 2025-04-02 1
        error: usage: pay CHECK DATE DOLLARS NAME
        > unpay K2
        error: there is no payment K2
        """,
    )
    prepare("a", farm_payments[1..])
    expect send("a", "status").lines().has("  Bo Lee: 3/10, due $3,000.00, paid $3,000.00")
    listing = """
      ok 3 payments
        K1 2025-02-02 $1,000.00 Bo Lee
        K3 2025-04-02 $5,000.00 Ann Lee
        K2 2025-02-01 $2,000.00 Bo Lee
      """
    expect send("a", "payments") == listing

    connect_after_power_loss("b")
    prepare("b", ["open A"])
    expect send("b", "payments") == listing
  })
}

test "paying needs a closing, and listing or removing a payment doesn't" {
  with_server(() => {
    connect("a")
    prepare_lee_farm("a")
    prepare("a", ["sign 1 2025-01-10 Bo Lee"])
    expect send("a", "pay K1 2025-02-02 1 Bo Lee") == "error: this parcel has no closing"
    prepare("a", ["close 1 2025-02-01", "pay K1 2025-02-02 1 Bo Lee", "reopen"])
    play(
      "a",
      """
        > payments
        ok 1 payment
          K1 2025-02-02 $1.00 Bo Lee
        > unpay k1
        ok removed payment K1 2025-02-02 $1.00 Bo Lee
        > payments
        ok 0 payments
        """,
    )
  })
}

test "nobody is paid while the closing is in doubt" {
  with_server(() => {
    connect("a")
    prepare_closed_farm("a")
    (cause, reason, cure) = each(
      ("dispute a lien", "settle dispute 1 (a lien)", "settle 1"),
      ("died 2025-02-01 Cy Lee", "Cy Lee had died by 2025-02-01", "died 2025-02-02 Cy Lee"),
      (
        "convey D3 2025-02-01 1/9 of share from Ann Lee to Cy Lee",
        "the owners on 2025-02-01 have changed",
        "amend D3 2025-02-02 1/9 of share from Ann Lee to Cy Lee",
      ),
    )
    prepare("a", ["title", cause, "signing"])
    expect send("a", "pay K1 2025-02-02 1 Bo Lee") == "error: the closing is in doubt: {reason}"
    prepare("a", ["title", cure, "signing", "pay K1 2025-02-02 1 Bo Lee"])
  })
}

test "payments count toward the next closing, which shows who was overpaid" {
  with_server(() => {
    connect("a")
    prepare_closed_farm("a")
    prepare("a", [
      "pay K1 2025-02-02 3000 Bo Lee",
      "pay K2 2025-02-02 2000 Cy Lee",
      "title",
      "convey D3 1990-01-01 all from Cy Lee to Ed Ray",
      "convey D4 1991-01-01 1/3 of share from Bo Lee to Ed Ray",
      "signing",
    ])
    expect verdict("a") == "ok closing in doubt"
    prepare("a", ["reopen"])
    expect verdict("a") == "ok needs signatures"
    expect send("a", "status").contains("\n  7/10 has signed,")
    expect send("a", "payments")
      == "ok 2 payments\n  K1 2025-02-02 $3,000.00 Bo Lee\n  K2 2025-02-02 $2,000.00 Cy Lee"

    prepare("a", ["sign 1 2025-03-01 Ed Ray", "close 1 2025-03-02"])
    refuse_all("a", ["pay K3 2025-03-03 0.01 Bo Lee", "pay K3 2025-03-03 0.01 Cy Lee"])
    status = """
      ok closed
        offer 1 of 2025-01-01 is $10,000.01
        closed on 2025-03-02
        Ann Lee: 1/2, due $5,000.01, paid $0.00
        Bo Lee: 1/5, due $2,000.00, paid $3,000.00 (overpaid)
        Cy Lee: 0, due $0.00, paid $2,000.00 (overpaid)
        Ed Ray: 3/10, due $3,000.00, paid $0.00
      """
    expect send("a", "status") == status
    prepare("a", ["unpay K2"])
    expect send("a", "status").lines() == status.lines().filter(line => not line.contains("Cy Lee"))
  })
}

// ## Closings on a route

// Route R crosses the sold farm A, then B, which is closed, and C, which is cleared.
fn prepare_closed_route(connection: Str) {
  prepare_sold_farm(connection)
  prepare(connection, farm_payments)
  prepare_signed_offer(connection, "C", "Di Ray")
  prepare_signed_offer(connection, "B", "Cy Lee")
  prepare(connection, ["close 1 2025-01-05", "open A"])
  prepare_route(connection, "R", 400, ["0 100 A", "100 200 B", "200 300 C"])
}

test "a report joins closed stretches, counts them apart, and lists the people to pay" {
  with_server(() => {
    connect("a")
    prepare_closed_route("a")
    play(
      "a",
      """
        > report R 200 400
        ok R has 100 of 200 ft cleared
          stretches:
            200-300 ft: cleared
            300-400 ft: no parcel entered
        > report R
        ok R has 100 of 400 ft cleared, and 200 ft closed
          stretches:
            0-200 ft: closed
            200-300 ft: cleared
            300-400 ft: no parcel entered
          people to pay:
            Ann Lee, died 2025-03-01 (no contact details):
              A: $0.01
            Cy Lee (no contact details):
              A: $2,000.00
              B: $500.00
        """,
    )
  })
}

test "a debt comes with a warning while anyone is overpaid on its parcel" {
  with_server(() => {
    connect("a")
    prepare_half_sold_parcel("a")
    prepare_signed_offer("a", "H", "Ann")
    prepare("a", [
      "close 1 2025-02-01",
      "pay K1 2025-02-02 500 Ann",
      "title",
      "amend ROOT 1950-01-01 all from ?untraced to Ann Lee",
      "signing",
      "reopen",
      "sign 1 2025-01-05 Ann Lee",
      "close 1 2025-02-01",
    ])
    prepare_route("a", "R", 200, ["0 100 G", "100 200 H"])
    play(
      "a",
      """
        > report R
        ok R has 0 of 200 ft cleared, and 200 ft closed
          stretches:
            0-200 ft: closed
          people to pay:
            Ann Lee (no contact details):
              H: $500.00 ($500.00 overpaid on this parcel)
            Gil (no contact details):
              G: $500.00
        > pay K2 2025-02-03 100 Ann Lee
        ok recorded payment K2 2025-02-03 $100.00 Ann Lee
          $500.00 overpaid on this parcel
        > unpay K1
        ok removed payment K1 2025-02-02 $500.00 Ann
        """,
    )
    expect send("a", "report R").lines().has("      H: $400.00")
    expect send("a", "pay K1 2025-02-02 400 Ann Lee")
      == "ok recorded payment K1 2025-02-02 $400.00 Ann Lee"
  })
}

test "a closing in doubt blocks its stretch, until every reason has been dealt with" {
  with_server(() => {
    connect("a")
    prepare_closed_route("a")
    closed = send("a", "status")
    prepare("a", [
      "dispute forged will",
      "died 2025-02-01 Cy Lee",
      "convey D4 2025-02-01 1/2 of share from Ann Lee to Ed Ray",
      "signing",
    ])
    heading = """
      ok closing in doubt
        unresolved: the owners on 2025-02-01 have changed
        unresolved: Cy Lee had died by 2025-02-01
        unresolved: settle dispute 1 (forged will)
      """
    expect send("a", "status") == closed.replace("ok closed", heading)
    refuse_all("a", ["pay K4 2025-04-02 0.01 Ann Lee"])
    play(
      "a",
      """
        > report R
        ok R has 100 of 400 ft cleared, and 100 ft closed
          stretches:
            0-100 ft: A, closing in doubt
            100-200 ft: closed
            200-300 ft: cleared
            300-400 ft: no parcel entered
          title work:
            A: the owners on 2025-02-01 have changed
            A: Cy Lee had died by 2025-02-01
            A: settle dispute 1 (forged will)
          people to pay:
            Cy Lee, died 2025-02-01 (no contact details):
              B: $500.00
        """,
    )

    prepare("a", ["title", "settle 1", "alive Cy Lee"])
    expect verdict("a") == "ok closing in doubt"
    prepare("a", ["void D4"])
    expect send("a", "status") == closed
  })
}

// ## Mileposts

// A and B are cleared, C has no offer, D has no deeds, and E is closed.
fn prepare_five_parcels(connection: Str) {
  prepare(connection, ["new D", "new C", "root 1950-01-01 Ann Lee"])
  for parcel in ["A", "B", "E"] { prepare_signed_offer(connection, parcel, "Ann Lee") }
  prepare(connection, ["close 1 2025-02-01"])
}

fn with_route_r(scenario: fn()) {
  with_server(() => {
    connect("a")
    prepare_five_parcels("a")
    crossings = ["0 1320 A", "1320 2640 B", "2640 4000 C", "4000 5280 D", "5280 7920 E"]
    prepare_route("a", "R", 10_560, crossings)
    scenario()
  })
}

test "a route, or a part of it, is shown by milepost in either mode or with no parcel open" {
  with_route_r(() => {
    connect("b")
    prepare("b", ["open A", "signing"][..each(0, 1, 2)])
    play(
      "b",
      """
        > mileposts R
        ok R by milepost
          0.00-0.50 mi: cleared
          0.50-0.76 mi: C, no offer made
          0.76-1.00 mi: D, ownership unresolved
          1.00-1.50 mi: closed
          1.50-2.00 mi: no parcel entered
        > mileposts R 1320 4500
        ok R by milepost
          0.25-0.50 mi: cleared
          0.50-0.76 mi: C, no offer made
          0.76-0.85 mi: D, ownership unresolved
        """,
    )
    expect send("b", "help").cut_text("in title mode:").0.contains("\n  mileposts ROUTE [FROM TO] ")
  })
}

test "a stretch within one milepost is left out, and its neighbors are joined" {
  with_route_r(() => {
    prepare_route("a", "S", 5_000, ["0 132 C", "132 1000 D", "1000 1020 C", "1020 2000 D"])
    prepare_route("a", "T", 100_000_000, ["1000 1500 A", "1700 1710 B"])
    play(
      "a",
      """
        > mileposts S 1000 1020
        ok S by milepost
        > mileposts S
        ok S by milepost
          0.00-0.03 mi: C, no offer made
          0.03-0.38 mi: D, ownership unresolved
          0.38-0.95 mi: no parcel entered
        > mileposts T
        ok T by milepost
          0.00-0.19 mi: no parcel entered
          0.19-0.28 mi: cleared
          0.28-18939.39 mi: no parcel entered
        """,
    )
  })
}

test "a small unresolved parcel isn't hidden inside a cleared line" {
  with_route_r(() => {
    prepare_route("a", "S", 2_640, ["0 1310 A", "1310 1330 D", "1330 2640 B"])
    play(
      "a",
      """
        > mileposts S
        ok S by milepost
          0.00-0.24 mi: cleared
          0.24-0.26 mi: D, ownership unresolved
          0.26-0.50 mi: cleared
        """,
    )
  })
}

test "a cleared or closed line runs past FROM or TO only over ground of its own kind" {
  with_route_r(() => {
    prepare_route("a", "S", 5_000, ["0 1280 D", "1280 2630 A", "2630 3950 E", "4000 5000 B"])
    play(
      "a",
      """
        > mileposts R 1280 1300
        ok R by milepost
          0.24-0.25 mi: cleared
        > mileposts R 1330 2630
        ok R by milepost
          0.25-0.50 mi: cleared
        > mileposts R 5290 7910
        ok R by milepost
          1.00-1.50 mi: closed
        > mileposts S 1285 2625
        ok S by milepost
          0.25-0.49 mi: cleared
        > mileposts S 2650 3945
        ok S by milepost
          0.50-0.74 mi: closed
        > mileposts S 4020 5000
        ok S by milepost
          0.76-0.94 mi: cleared
        """,
    )
  })
}

test "mileposts follow the records, also after a restart" {
  with_route_r(() => {
    prepare("a", ["open B", "signing", "refuse 1 2025-01-06 Ann Lee"])
    prepare("a", ["open E", "dispute forged will"])
    transcript = """
      > mileposts R 0 7920
      ok R by milepost
        0.00-0.25 mi: cleared
        0.25-0.50 mi: B, needs signatures (0 has signed, and the policy needs at least 1)
        0.50-0.76 mi: C, no offer made
        0.76-1.00 mi: D, ownership unresolved
        1.00-1.50 mi: E, closing in doubt
      """
    play("a", transcript)

    connect_after_power_loss("b")
    play("b", transcript)
  })
}

test "mileposts is refused as a report is, and changes nothing" {
  with_route_r(() => {
    before = exchange("a", "report R\n")
    for arguments in ["", "NOWHERE", "R 100", "R 500 500", "R 0 10561", "R 0.25 0.50"] {
      refused = send("a", "report {arguments}")
      expect refused.starts_with("error: ")
      expect send("a", "mileposts {arguments}") == refused.replace("report", "mileposts")
    }

    prepare("a", ["mileposts R"])
    expect exchange("a", "report R\n") == before
  })
}

// ## Against the model

type Foot = Int where 0 <= it < 7
type Steps = List<(Lot, Entry)> where it.size <= 24

// Few random entries would clear a parcel, so both start out cleared. On P0, Ann holds just the 3/4
// that has to sign, and Cy and Di hold the rest. Ann and Bo share P1.
const opening: List<(Lot, Entry)> = [
  (0, :deed(0, Deed { day: 1, divisor: 1, is_of_share: true, from: 1, to: [2, 2] })),
  (0, :deed(1, Deed { day: 1, divisor: 4, is_of_share: false, from: 2, to: [4, 5] })),
  (0, :offer(1, 1)),
  (0, :sign(2, 2)),
  (1, :deed(0, Deed { day: 1, divisor: 1, is_of_share: true, from: 1, to: [2, 3] })),
  (1, :offer(1, 1)),
  (1, :sign(2, 2)),
  (1, :sign(3, 3)),
]

// On P0, Cy is paid in full, turns out to hold less, and is overpaid at the second closing.
const closings: List<(Lot, Entry)> = [
  (0, :close(2)),
  (0, :pay(0, 2, :all_that_is_owed, 4)),
  (0, :deed(2, Deed { day: 1, divisor: 2, is_of_share: true, from: 4, to: [5, 5] })),
  (0, :reopen),
  (0, :close(2)),
  (1, :close(3)),
  (1, :pay(0, 3, :all_that_is_owed, 2)),
]

fn enter(edit world: World, lot: Lot, entry: Entry) {
  (mode, line) = world.command(lot, entry)
  prepare("a", ["open P{lot}", mode])
  next = world.after(lot, entry)
  reply = send("a", line)
  expect (line, reply.cut(' ').0) == (line, if next is none { "error:" } else { "ok" })
  world = next else return
  if entry is :pay(_, _, _, _) { expect reply.cut_text("\n  ").1 == world.warning(lot) }
}

fn open_with_model() -> World {
  connect("a")
  prepare("a", ["new P0", "new P1", "route MAIN {model.route.size}"])
  for foot, ground in model.route {
    if ground is some(lot) { prepare("a", ["cross MAIN {foot} {foot + 1} P{lot}"]) }
  }

  var world = World()
  for (lot, entry) in opening { enter(edit world, lot, entry) }
  world
}

test "the server agrees with the model on every refusal, status and report" (
  steps: Steps,
  splits_on: Day?,
  a: Foot,
  b: Foot,
) {
  with_old_spellings(() => {
    var world = open_with_model()

    // Random deeds seldom give a share to both Di and Dı.
    if splits_on is some(day) {
      enter(edit world, 0, :deed(2, Deed {
        day,
        divisor: 1,
        is_of_share: true,
        from: 5,
        to: [5, 6],
      }))
    }

    for (lot, entry) in steps {
      enter(edit world, lot, entry)
      expect send("a", "status") == world.status(lot)
      expect send("a", "report MAIN") == world.report(0, model.route.size)
    }

    connect_after_power_loss("b")
    (from, to) = (min(a, b), max(a, b) + 1)
    expect send("b", "report MAIN {from} {to}") == world.report(from, to)
    for lot in 0..2 {
      prepare("b", ["open P{lot}"])
      expect send("b", "status") == world.status(lot)
    }
  })
}

// A deed between Ann and Bo turns up or is amended, and then one of them answers.
data Correction { day: Day, divisor: Divisor, is_to_ann: Bool, answer_day: Day, is_refusal: Bool }
type Corrections = List<Correction> where it.size <= 5

// Random entries seldom change a signer's share and then repeat their signature, so these do.
test "the server agrees with the model when owners answer again after a correction" (
  corrections: Corrections,
  is_ann_answering: Bool,
) {
  with_old_spellings(() => {
    var world = open_with_model()
    owner: Living = if is_ann_answering { 2 } else { 3 }
    for Correction { day, divisor, is_to_ann, answer_day, is_refusal } in corrections {
      (from, to): (Living, Living) = if is_to_ann { (3, 2) } else { (2, 3) }
      enter(edit world, 1, :deed(1, Deed { day, divisor, is_of_share: true, from, to: [to, to] }))
      answer: Entry = if is_refusal { :refuse(answer_day, owner) } else { :sign(answer_day, owner) }
      enter(edit world, 1, answer)
      expect send("a", "status") == world.status(1)
    }
  })
}

// Any entry is followed by a payment, and perhaps first by a new closing.
data Round { lot: Lot, entry: Entry, closes_on: Day?, payment: (CheckNumber, Day, Amount, Living) }
type Rounds = List<Round> where it.size <= 6

// Random entries seldom close a parcel and then pay for it, so these start with both closed.
test "the server agrees with the model on closings and payments" (
  rounds: Rounds,
  a: Foot,
  b: Foot,
) {
  with_old_spellings(() => {
    var world = open_with_model()
    for (lot, entry) in closings { enter(edit world, lot, entry) }
    for Round { lot, entry, closes_on, payment } in rounds {
      enter(edit world, lot, entry)
      expect send("a", "status") == world.status(lot)
      if closes_on is some(day) {
        enter(edit world, lot, :reopen)
        enter(edit world, lot, :close(day))
      }

      enter(edit world, lot, :pay(payment.0, payment.1, payment.2, payment.3))
      expect send("a", "status") == world.status(lot)
      expect send("a", "payments") == world.payments(lot)
      expect send("a", "report MAIN") == world.report(0, model.route.size)
    }

    connect_after_power_loss("b")
    (from, to) = (min(a, b), max(a, b) + 1)
    expect send("b", "report MAIN {from} {to}") == world.report(from, to)
  })
}

table Plot | parcel: Str? | words: Str {
  a        | "A"          | "cleared"
  b        | "B"          | "cleared"
  c        | "C"          | "C, no offer made"
  d        | "D"          | "D, ownership unresolved"
  e        | "E"          | "closed"
  gap      | none         | "no parcel entered"
}

// A hundredth of a mile may hold several short pieces, and a long one may fill a hundredth.
type Width = Int where 1 <= it <= 30
data Piece { plot: Plot, width: Width, is_long: Bool }
type Pieces = List<Piece> where 1 <= it.size <= 12
type Place = Int where 0 <= it < 1_000

test "the server agrees with the model on mileposts" (pieces: Pieces, parts: [(Place, Place); 8]) {
  with_server(() => {
    connect("a")
    prepare_five_parcels("a")
    prepare("a", ["route R 10000"])
    var feet = List<Text>()
    for Piece { plot, width, is_long } in pieces {
      from = feet.size
      feet.grow_by(if is_long { 30 + 3 * width } else { width }, plot.words)
      if plot.parcel is some(id) { prepare("a", ["cross R {from} {feet.size} {id}"]) }
    }

    prepare("a", ["route R {feet.size}"])
    expect send("a", "mileposts R") == model.mileposts("R", feet, 0, feet.size)
    for (a, b) in parts {
      (from, to) = (min(a % feet.size, b % feet.size), max(a % feet.size, b % feet.size) + 1)
      expect send("a", "mileposts R {from} {to}") == model.mileposts("R", feet, from, to)
    }
  })
}

// ## Failures and races

test "a confirmed parcel survives a power failure" {
  with_server(() => {
    connect("before")
    expect send("before", "new P1") == "ok opened P1"
    connect_after_power_loss("after")
    expect send("after", "open P1") == "ok opened P1"
  })
}

test "a write that can't be saved ends the session, and nobody sees it" {
  with_server(() => {
    for connection in ["writer", "reader"] { connect(connection) }
    set_disk_fault(:full)
    reply = write_bytes("writer", "new P1\nnew P2\n", 10s)
    expect reply.bytes() == "error: the server is in trouble, and that wasn't saved\n"
    expect reply.is_closed()
    expect send("reader", "parcels") == "ok 0 parcels in all"
  })
}

test "of two agents who add the same parcel at once, one succeeds" {
  with_server(() => {
    for connection in ["a", "b"] { connect(connection) }
    replies = simulate(only: [], () => tasks.map(["a", "b"], agent => send(agent, "new P1")))
    expect replies.sorted() == ["error: there is already a parcel P1", "ok opened P1"]
  })
}

test "of two agents who convey the same share at once, one succeeds" {
  with_server(() => {
    for connection in ["a", "b"] { connect(connection) }
    prepare("a", ["new P1", "root 1900-01-01 Ann"])
    prepare("b", ["open P1"])
    replies = simulate(only: [], () => tasks.map(["a", "b"], agent => {
      send(agent, "convey {agent} 1950-01-01 2/3 of parcel from Ann to Bo")
    }))

    expect replies.count(reply => reply.starts_with("ok ")) == 1
    expect send("a", "owners") == "ok 2 owners\n  Ann: 1/3\n  Bo: 2/3"
  })
}

// This runs many times, with a crash, a power loss or a bad disk at each write and sync in turn.
test "whatever fails, a confirmed deed is kept, and one that's sent again counts once" {
  with_server(() => {
    deed = "convey D1 1950-01-01 1/3 of parcel from Ann to Bo"
    connect("a")
    prepare("a", ["new P1", "root 1900-01-01 Ann"])
    reply = simulate(() => send("a", deed))

    connect("b")
    prepare("b", ["open P1"])
    retry = send("b", deed)
    if reply.starts_with("ok ") { expect retry == "error: there is already a deed D1" }
    expect send("b", "owners") == "ok 2 owners\n  Ann: 2/3\n  Bo: 1/3"
  })
}

test "whatever fails, a confirmed refusal, death or crossing is kept, and none is half made" {
  with_server(() => {
    connect("a")
    prepare_cleared_parcel("a")
    prepare_route("a", "MAIN", 100, ["0 50 P1"])
    before = send("a", "report MAIN")
    (change, cleared_after) =
      each(("refuse 1 1960-03-01 Ann", 0), ("died 1970-01-01 Cy", 0), ("cross MAIN 50 100 P1", 100))
    reply = simulate(() => send("a", change))

    connect("b")
    after = send("b", "report MAIN")
    if after == before {
      expect not reply.starts_with("ok ")
    } else {
      expect after.starts_with("ok MAIN has {cleared_after} of 100 ft cleared\n")
      expect not reply.contains("wasn't saved")
    }
  })
}

test "a report that races with a death shows it on all of the owner's parcels, or on none" {
  with_server(() => {
    for connection in ["a", "b"] { connect(connection) }
    prepare_cleared_parcel("a")
    prepare_signed_offer("a", "P2", "Ann")
    prepare_route("a", "MAIN", 100, ["0 50 P1", "50 100 P2"])
    before = send("a", "report MAIN")
    (_, during) = simulate(
      only: [],
      () => tasks.all(() => send("a", "died 2025-02-01 Ann"), () => send("b", "report MAIN")),
    )

    after = send("b", "report MAIN")
    expect before.starts_with("ok MAIN has 100 of") and after.starts_with("ok MAIN has 0 of")
    expect during == before or during == after
  })
}

test "a signature that races with a new offer never clears the new one" {
  with_server(() => {
    for connection in ["a", "b"] { connect(connection) }
    prepare("a", ["new P1", "root 1900-01-01 Ann", "signing", "offer 1960-01-01 100"])
    prepare("b", ["open P1", "signing"])
    simulate(only: [], () => {
      _ = tasks.all(
        () => send("a", "sign 1 1960-02-01 Ann"),
        () => send("b", "offer 1960-02-01 50"),
      )
    })

    expect verdict("a") == "ok needs signatures"
  })
}

test "of two agents who pay the same debt at once, one succeeds" {
  with_server(() => {
    for connection in ["a", "b"] { connect(connection) }
    prepare_closed_farm("a")
    prepare("b", ["open A", "signing"])
    replies = simulate(only: [], () => tasks.map(["a", "b"], agent => {
      send(agent, "pay {agent} 2025-02-02 2000 Bo Lee")
    }))

    expect replies.count(reply => reply == "error: Bo Lee is owed only $1,000.00") == 1
    expect send("a", "status").contains("Bo Lee: 3/10, due $3,000.00, paid $2,000.00\n")
  })
}

test "of a closing and a refusal that race, one succeeds" {
  with_server(() => {
    for connection in ["a", "b"] { connect(connection) }
    prepare_lee_farm("a")
    prepare("a", ["sign 1 2025-01-10 Bo Lee"])
    prepare("b", ["open A", "signing"])
    (closed, refused) = simulate(
      only: [],
      () => tasks.all(
        () => send("a", "close 1 2025-02-01"),
        () => send("b", "refuse 1 2025-01-20 Bo Lee"),
      ),
    )

    is_closed = closed.starts_with("ok ")
    expect refused.starts_with(if is_closed { "error: " } else { "ok " })
    expect verdict("a") == if is_closed { "ok closed" } else { "ok needs signatures" }
  })
}

test "whatever fails, a confirmed payment is kept, and one that's sent again counts once" {
  with_server(() => {
    payment = "pay K1 2025-02-02 1000 Bo Lee"
    connect("a")
    prepare_closed_farm("a")
    reply = simulate(() => send("a", payment))

    connect("b")
    prepare("b", ["open A", "signing"])
    retry = send("b", payment)
    if reply.starts_with("ok ") { expect retry == "error: there is already a payment K1" }
    expect send("b", "payments") == "ok 1 payment\n  K1 2025-02-02 $1,000.00 Bo Lee"
  })
}

test "every kind of record survives a power failure" {
  with_server(() => {
    connect("before")
    prepare_cleared_parcel("before")
    prepare("before", [
      "refuse 1 1960-02-01 Bo",
      "title",
      "dispute a lien",
      "died 1970-01-01 Cy",
      "contact Bo; 555-0101",
      "convey D2 1951-01-01 1/{"7".repeat(60)} of share from Cy to Di",
    ])
    prepare_route("before", "MAIN", 100, ["0 50 P1"])
    questions = ["open P1", "deeds", "status", "report MAIN"]
    answers = questions.map(question => send("before", question))

    connect_after_power_loss("after")
    expect questions.map(question => send("after", question)) == answers
  })
}
