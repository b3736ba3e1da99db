// These tests run the real main on a simulated network, disk and clock.
import tasks
import server/scenarios { set_disk_fault, write_bytes }
import ./helpers { policy_file }
import ./model { Amount, CheckNumber, Day, Deed, Divisor, Entry, Living, Lot, World }
import ./scenes/helpers as scenes {
  connect, connect_after_power_loss, exchange, play, prepare, prepare_cleared_parcel,
  prepare_closed_farm, prepare_lee_farm, prepare_route, prepare_signed_offer, send, verdict,
}

with scenarios

pub const token = "a-token-for-tests-only"

pub fn with_server(scenario: fn()) { with_policy(policy_file, scenario) }

pub fn with_policy(consent: Str, scenario: fn()) {
  with_files([("policy.json", consent)], scenario)
}

// The last build that had no closings saved these. They hold the Lee farm with Bo Lee's signature,
// and then `convey D3 2025-04-01 all from Bo Lee to Ed Ray`.
pub fn with_old_records(scenario: fn()) { with_data(old_records, scenario) }

// The last build that told i, ı and İ apart saved these. Each root is dated 1950-01-01, each offer
// is for $500 on 2025-01-01, and each signature is dated 2025-01-05.
// - Ayşe Yılmaz owns P, and has signed.
// - AYŞE YILMAZ, who died on 2025-02-01, shares Q with Di and Dı.
// - On C, Al Ray has signed, and conveyed 1/10 to Ali Demir by D1 and 1/10 to ALİ DEMİR by D2.
// - D is the same as C, and was closed on 2025-02-01.
pub fn with_old_spellings(scenario: fn()) { with_data(old_spellings, scenario) }

const old_records = embed "old_records/"
const old_spellings = embed "old_spellings/"

fn with_data(folder: [(Str, [u8])], scenario: fn()) {
  paths = folder.map(((name, _)) => "data/{name}")
  var files: List<(Str, [u8])> = [("policy.json", policy_file.bytes)]
  for at, (_, contents) in folder { files.push((paths[at], contents)) }
  with_files(files, scenario)
}

fn with_files(files: [(Str, [u8])], scenario: fn()) {
  scenarios.run(
    main,
    settings: ["--listen", "127.0.0.1:8090", "--policy", "policy.json", "AGENTS=kim:{token}"],
    files: files,
    scenario,
  )
}

// ## Mileposts

// A and B are cleared, C has no offer, D has no deeds, and E is closed.
fn prepare_five_parcels(connection: Str) {
  prepare(connection, ["new D", "new C", "root 1950-01-01 Ann Lee"])
  for parcel in ["A", "B", "E"] { prepare_signed_offer(connection, parcel, "Ann Lee") }
  prepare(connection, ["close 1 2025-02-01"])
}

fn with_route_r(scenario: fn()) {
  with_server(() => {
    connect("a")
    prepare_five_parcels("a")
    crossings = ["0 1320 A", "1320 2640 B", "2640 4000 C", "4000 5280 D", "5280 7920 E"]
    prepare_route("a", "R", 10_560, crossings)
    scenario()
  })
}

test "a route, or a part of it, is shown by milepost in either mode or with no parcel open" {
  with_route_r(() => {
    connect("b")
    prepare("b", ["open A", "signing"][..each(0, 1, 2)])
    play(
      "b",
      """
        > mileposts R
        ok R by milepost
          0.00-0.50 mi: cleared
          0.50-0.76 mi: C, no offer made
          0.76-1.00 mi: D, ownership unresolved
          1.00-1.50 mi: closed
          1.50-2.00 mi: no parcel entered
        > mileposts R 1320 4500
        ok R by milepost
          0.25-0.50 mi: cleared
          0.50-0.76 mi: C, no offer made
          0.76-0.85 mi: D, ownership unresolved
        """,
    )
    expect send("b", "help").cut_text("in title mode:").0.contains("\n  mileposts ROUTE [FROM TO] ")
  })
}

test "a stretch within one milepost is left out, and its neighbors are joined" {
  with_route_r(() => {
    prepare_route("a", "S", 5_000, ["0 132 C", "132 1000 D", "1000 1020 C", "1020 2000 D"])
    prepare_route("a", "T", 100_000_000, ["1000 1500 A", "1700 1710 B"])
    play(
      "a",
      """
        > mileposts S 1000 1020
        ok S by milepost
        > mileposts S
        ok S by milepost
          0.00-0.03 mi: C, no offer made
          0.03-0.38 mi: D, ownership unresolved
          0.38-0.95 mi: no parcel entered
        > mileposts T
        ok T by milepost
          0.00-0.19 mi: no parcel entered
          0.19-0.28 mi: cleared
          0.28-18939.39 mi: no parcel entered
        """,
    )
  })
}

test "a small unresolved parcel isn't hidden inside a cleared line" {
  with_route_r(() => {
    prepare_route("a", "S", 2_640, ["0 1310 A", "1310 1330 D", "1330 2640 B"])
    play(
      "a",
      """
        > mileposts S
        ok S by milepost
          0.00-0.24 mi: cleared
          0.24-0.26 mi: D, ownership unresolved
          0.26-0.50 mi: cleared
        """,
    )
  })
}

test "a cleared or closed line runs past FROM or TO only over ground of its own kind" {
  with_route_r(() => {
    prepare_route("a", "S", 5_000, ["0 1280 D", "1280 2630 A", "2630 3950 E", "4000 5000 B"])
    play(
      "a",
      """
        > mileposts R 1280 1300
        ok R by milepost
          0.24-0.25 mi: cleared
        > mileposts R 1330 2630
        ok R by milepost
          0.25-0.50 mi: cleared
        > mileposts R 5290 7910
        ok R by milepost
          1.00-1.50 mi: closed
        > mileposts S 1285 2625
        ok S by milepost
          0.25-0.49 mi: cleared
        > mileposts S 2650 3945
        ok S by milepost
          0.50-0.74 mi: closed
        > mileposts S 4020 5000
        ok S by milepost
          0.76-0.94 mi: cleared
        """,
    )
  })
}

test "mileposts follow the records, also after a restart" {
  with_route_r(() => {
    prepare("a", ["open B", "signing", "refuse 1 2025-01-06 Ann Lee"])
    prepare("a", ["open E", "dispute forged will"])
    transcript = """
      > mileposts R 0 7920
      ok R by milepost
        0.00-0.25 mi: cleared
        0.25-0.50 mi: B, needs signatures (0 has signed, and the policy needs at least 1)
        0.50-0.76 mi: C, no offer made
        0.76-1.00 mi: D, ownership unresolved
        1.00-1.50 mi: E, closing in doubt
      """
    play("a", transcript)

    connect_after_power_loss("b")
    play("b", transcript)
  })
}

test "mileposts is refused as a report is, and changes nothing" {
  with_route_r(() => {
    before = exchange("a", "report R\n")
    for arguments in ["", "NOWHERE", "R 100", "R 500 500", "R 0 10561", "R 0.25 0.50"] {
      refused = send("a", "report {arguments}")
      expect refused.starts_with("error: ")
      expect send("a", "mileposts {arguments}") == refused.replace("report", "mileposts")
    }

    prepare("a", ["mileposts R"])
    expect exchange("a", "report R\n") == before
  })
}

// ## Against the model

type Foot = Int where 0 <= it < 7
type Steps = List<(Lot, Entry)> where it.size <= 24

// Few random entries would clear a parcel, so both start out cleared. On P0, Ann holds just the 3/4
// that has to sign, and Cy and Di hold the rest. Ann and Bo share P1.
const opening: List<(Lot, Entry)> = [
  (0, :deed(0, Deed { day: 1, divisor: 1, is_of_share: true, from: 1, to: [2, 2] })),
  (0, :deed(1, Deed { day: 1, divisor: 4, is_of_share: false, from: 2, to: [4, 5] })),
  (0, :offer(1, 1)),
  (0, :sign(2, 2)),
  (1, :deed(0, Deed { day: 1, divisor: 1, is_of_share: true, from: 1, to: [2, 3] })),
  (1, :offer(1, 1)),
  (1, :sign(2, 2)),
  (1, :sign(3, 3)),
]

// On P0, Cy is paid in full, turns out to hold less, and is overpaid at the second closing.
const closings: List<(Lot, Entry)> = [
  (0, :close(2)),
  (0, :pay(0, 2, :all_that_is_owed, 4)),
  (0, :deed(2, Deed { day: 1, divisor: 2, is_of_share: true, from: 4, to: [5, 5] })),
  (0, :reopen),
  (0, :close(2)),
  (1, :close(3)),
  (1, :pay(0, 3, :all_that_is_owed, 2)),
]

fn enter(edit world: World, lot: Lot, entry: Entry) {
  (mode, line) = world.command(lot, entry)
  prepare("a", ["open P{lot}", mode])
  next = world.after(lot, entry)
  reply = send("a", line)
  expect (line, reply.cut(' ').0) == (line, if next is none { "error:" } else { "ok" })
  world = next else return
  if entry is :pay(_, _, _, _) { expect reply.cut_text("\n  ").1 == world.warning(lot) }
}

fn open_with_model() -> World {
  connect("a")
  prepare("a", ["new P0", "new P1", "route MAIN {model.route.size}"])
  for foot, ground in model.route {
    if ground is some(lot) { prepare("a", ["cross MAIN {foot} {foot + 1} P{lot}"]) }
  }

  var world = World()
  for (lot, entry) in opening { enter(edit world, lot, entry) }
  world
}

test "the server agrees with the model on every refusal, status and report" (
  steps: Steps,
  splits_on: Day?,
  a: Foot,
  b: Foot,
) {
  with_old_spellings(() => {
    var world = open_with_model()

    // Random deeds seldom give a share to both Di and Dı.
    if splits_on is some(day) {
      enter(edit world, 0, :deed(2, Deed {
        day,
        divisor: 1,
        is_of_share: true,
        from: 5,
        to: [5, 6],
      }))
    }

    for (lot, entry) in steps {
      enter(edit world, lot, entry)
      expect send("a", "status") == world.status(lot)
      expect send("a", "report MAIN") == world.report(0, model.route.size)
    }

    connect_after_power_loss("b")
    (from, to) = (min(a, b), max(a, b) + 1)
    expect send("b", "report MAIN {from} {to}") == world.report(from, to)
    for lot in 0..2 {
      prepare("b", ["open P{lot}"])
      expect send("b", "status") == world.status(lot)
    }
  })
}

// A deed between Ann and Bo turns up or is amended, and then one of them answers.
data Correction { day: Day, divisor: Divisor, is_to_ann: Bool, answer_day: Day, is_refusal: Bool }
type Corrections = List<Correction> where it.size <= 5

// Random entries seldom change a signer's share and then repeat their signature, so these do.
test "the server agrees with the model when owners answer again after a correction" (
  corrections: Corrections,
  is_ann_answering: Bool,
) {
  with_old_spellings(() => {
    var world = open_with_model()
    owner: Living = if is_ann_answering { 2 } else { 3 }
    for Correction { day, divisor, is_to_ann, answer_day, is_refusal } in corrections {
      (from, to): (Living, Living) = if is_to_ann { (3, 2) } else { (2, 3) }
      enter(edit world, 1, :deed(1, Deed { day, divisor, is_of_share: true, from, to: [to, to] }))
      answer: Entry = if is_refusal { :refuse(answer_day, owner) } else { :sign(answer_day, owner) }
      enter(edit world, 1, answer)
      expect send("a", "status") == world.status(1)
    }
  })
}

// Any entry is followed by a payment, and perhaps first by a new closing.
data Round { lot: Lot, entry: Entry, closes_on: Day?, payment: (CheckNumber, Day, Amount, Living) }
type Rounds = List<Round> where it.size <= 6

// Random entries seldom close a parcel and then pay for it, so these start with both closed.
test "the server agrees with the model on closings and payments" (
  rounds: Rounds,
  a: Foot,
  b: Foot,
) {
  with_old_spellings(() => {
    var world = open_with_model()
    for (lot, entry) in closings { enter(edit world, lot, entry) }
    for Round { lot, entry, closes_on, payment } in rounds {
      enter(edit world, lot, entry)
      expect send("a", "status") == world.status(lot)
      if closes_on is some(day) {
        enter(edit world, lot, :reopen)
        enter(edit world, lot, :close(day))
      }

      enter(edit world, lot, :pay(payment.0, payment.1, payment.2, payment.3))
      expect send("a", "status") == world.status(lot)
      expect send("a", "payments") == world.payments(lot)
      expect send("a", "report MAIN") == world.report(0, model.route.size)
    }

    connect_after_power_loss("b")
    (from, to) = (min(a, b), max(a, b) + 1)
    expect send("b", "report MAIN {from} {to}") == world.report(from, to)
  })
}

table Plot | parcel: Str? | words: Str {
  a        | "A"          | "cleared"
  b        | "B"          | "cleared"
  c        | "C"          | "C, no offer made"
  d        | "D"          | "D, ownership unresolved"
  e        | "E"          | "closed"
  gap      | none         | "no parcel entered"
}

// A hundredth of a mile may hold several short pieces, and a long one may fill a hundredth.
type Width = Int where 1 <= it <= 30
data Piece { plot: Plot, width: Width, is_long: Bool }
type Pieces = List<Piece> where 1 <= it.size <= 12
type Place = Int where 0 <= it < 1_000

test "the server agrees with the model on mileposts" (pieces: Pieces, parts: [(Place, Place); 8]) {
  with_server(() => {
    connect("a")
    prepare_five_parcels("a")
    prepare("a", ["route R 10000"])
    var feet = List<Text>()
    for Piece { plot, width, is_long } in pieces {
      from = feet.size
      feet.grow_by(if is_long { 30 + 3 * width } else { width }, plot.words)
      if plot.parcel is some(id) { prepare("a", ["cross R {from} {feet.size} {id}"]) }
    }

    prepare("a", ["route R {feet.size}"])
    expect send("a", "mileposts R") == model.mileposts("R", feet, 0, feet.size)
    for (a, b) in parts {
      (from, to) = (min(a % feet.size, b % feet.size), max(a % feet.size, b % feet.size) + 1)
      expect send("a", "mileposts R {from} {to}") == model.mileposts("R", feet, from, to)
    }
  })
}

// ## Failures and races

test "a confirmed parcel survives a power failure" {
  with_server(() => {
    connect("before")
    expect send("before", "new P1") == "ok opened P1"
    connect_after_power_loss("after")
    expect send("after", "open P1") == "ok opened P1"
  })
}

test "a write that can't be saved ends the session, and nobody sees it" {
  with_server(() => {
    for connection in ["writer", "reader"] { connect(connection) }
    set_disk_fault(:full)
    reply = write_bytes("writer", "new P1\nnew P2\n", 10s)
    expect reply.bytes() == "error: the server is in trouble, and that wasn't saved\n"
    expect reply.is_closed()
    expect send("reader", "parcels") == "ok 0 parcels in all"
  })
}

test "of two agents who add the same parcel at once, one succeeds" {
  with_server(() => {
    for connection in ["a", "b"] { connect(connection) }
    replies = simulate(only: [], () => tasks.map(["a", "b"], agent => send(agent, "new P1")))
    expect replies.sorted() == ["error: there is already a parcel P1", "ok opened P1"]
  })
}

test "of two agents who convey the same share at once, one succeeds" {
  with_server(() => {
    for connection in ["a", "b"] { connect(connection) }
    prepare("a", ["new P1", "root 1900-01-01 Ann"])
    prepare("b", ["open P1"])
    replies = simulate(only: [], () => tasks.map(["a", "b"], agent => {
      send(agent, "convey {agent} 1950-01-01 2/3 of parcel from Ann to Bo")
    }))

    expect replies.count(reply => reply.starts_with("ok ")) == 1
    expect send("a", "owners") == "ok 2 owners\n  Ann: 1/3\n  Bo: 2/3"
  })
}

// This runs many times, with a crash, a power loss or a bad disk at each write and sync in turn.
test "whatever fails, a confirmed deed is kept, and one that's sent again counts once" {
  with_server(() => {
    deed = "convey D1 1950-01-01 1/3 of parcel from Ann to Bo"
    connect("a")
    prepare("a", ["new P1", "root 1900-01-01 Ann"])
    reply = simulate(() => send("a", deed))

    connect("b")
    prepare("b", ["open P1"])
    retry = send("b", deed)
    if reply.starts_with("ok ") { expect retry == "error: there is already a deed D1" }
    expect send("b", "owners") == "ok 2 owners\n  Ann: 2/3\n  Bo: 1/3"
  })
}

test "whatever fails, a confirmed refusal, death or crossing is kept, and none is half made" {
  with_server(() => {
    connect("a")
    prepare_cleared_parcel("a")
    prepare_route("a", "MAIN", 100, ["0 50 P1"])
    before = send("a", "report MAIN")
    (change, cleared_after) =
      each(("refuse 1 1960-03-01 Ann", 0), ("died 1970-01-01 Cy", 0), ("cross MAIN 50 100 P1", 100))
    reply = simulate(() => send("a", change))

    connect("b")
    after = send("b", "report MAIN")
    if after == before {
      expect not reply.starts_with("ok ")
    } else {
      expect after.starts_with("ok MAIN has {cleared_after} of 100 ft cleared\n")
      expect not reply.contains("wasn't saved")
    }
  })
}

test "a report that races with a death shows it on all of the owner's parcels, or on none" {
  with_server(() => {
    for connection in ["a", "b"] { connect(connection) }
    prepare_cleared_parcel("a")
    prepare_signed_offer("a", "P2", "Ann")
    prepare_route("a", "MAIN", 100, ["0 50 P1", "50 100 P2"])
    before = send("a", "report MAIN")
    (_, during) = simulate(
      only: [],
      () => tasks.all(() => send("a", "died 2025-02-01 Ann"), () => send("b", "report MAIN")),
    )

    after = send("b", "report MAIN")
    expect before.starts_with("ok MAIN has 100 of") and after.starts_with("ok MAIN has 0 of")
    expect during == before or during == after
  })
}

test "a signature that races with a new offer never clears the new one" {
  with_server(() => {
    for connection in ["a", "b"] { connect(connection) }
    prepare("a", ["new P1", "root 1900-01-01 Ann", "signing", "offer 1960-01-01 100"])
    prepare("b", ["open P1", "signing"])
    simulate(only: [], () => {
      _ = tasks.all(
        () => send("a", "sign 1 1960-02-01 Ann"),
        () => send("b", "offer 1960-02-01 50"),
      )
    })

    expect verdict("a") == "ok needs signatures"
  })
}

test "of two agents who pay the same debt at once, one succeeds" {
  with_server(() => {
    for connection in ["a", "b"] { connect(connection) }
    prepare_closed_farm("a")
    prepare("b", ["open A", "signing"])
    replies = simulate(only: [], () => tasks.map(["a", "b"], agent => {
      send(agent, "pay {agent} 2025-02-02 2000 Bo Lee")
    }))

    expect replies.count(reply => reply == "error: Bo Lee is owed only $1,000.00") == 1
    expect send("a", "status").contains("Bo Lee: 3/10, due $3,000.00, paid $2,000.00\n")
  })
}

test "of a closing and a refusal that race, one succeeds" {
  with_server(() => {
    for connection in ["a", "b"] { connect(connection) }
    prepare_lee_farm("a")
    prepare("a", ["sign 1 2025-01-10 Bo Lee"])
    prepare("b", ["open A", "signing"])
    (closed, refused) = simulate(
      only: [],
      () => tasks.all(
        () => send("a", "close 1 2025-02-01"),
        () => send("b", "refuse 1 2025-01-20 Bo Lee"),
      ),
    )

    is_closed = closed.starts_with("ok ")
    expect refused.starts_with(if is_closed { "error: " } else { "ok " })
    expect verdict("a") == if is_closed { "ok closed" } else { "ok needs signatures" }
  })
}

test "whatever fails, a confirmed payment is kept, and one that's sent again counts once" {
  with_server(() => {
    payment = "pay K1 2025-02-02 1000 Bo Lee"
    connect("a")
    prepare_closed_farm("a")
    reply = simulate(() => send("a", payment))

    connect("b")
    prepare("b", ["open A", "signing"])
    retry = send("b", payment)
    if reply.starts_with("ok ") { expect retry == "error: there is already a payment K1" }
    expect send("b", "payments") == "ok 1 payment\n  K1 2025-02-02 $1,000.00 Bo Lee"
  })
}

test "every kind of record survives a power failure" {
  with_server(() => {
    connect("before")
    prepare_cleared_parcel("before")
    prepare("before", [
      "refuse 1 1960-02-01 Bo",
      "title",
      "dispute a lien",
      "died 1970-01-01 Cy",
      "contact Bo; 555-0101",
      "convey D2 1951-01-01 1/{"7".repeat(60)} of share from Cy to Di",
    ])
    prepare_route("before", "MAIN", 100, ["0 50 P1"])
    questions = ["open P1", "deeds", "status", "report MAIN"]
    answers = questions.map(question => send("before", question))

    connect_after_power_loss("after")
    expect questions.map(question => send("after", question)) == answers
  })
}
