// Generated sessions, which are run on both the server and ../model.tests.
import server/scenarios
import ../main { with_old_spellings, with_server }
import ../model { Amount, Day, Deed, Divisor, Entry, Living, Lot, PaymentNumber, World }
import ./helpers { connect, connect_after_power_loss, prepare, prepare_five_parcels, send }

with scenarios

type Foot = Int where 0 <= it < 7
type Steps = List<(Lot, Entry)> where it.size <= 24

// Few random entries would clear a parcel, so both start out cleared. On P0, Ann holds just the 3/4
// that has to sign, and Cy and Di hold the rest. Ann and Bo share P1.
const opening: List<(Lot, Entry)> = [
  (0, :deed(0, Deed { day: 1, divisor: 1, is_of_share: true, from: 1, to: [2, 2] })),
  (0, :deed(1, Deed { day: 1, divisor: 4, is_of_share: false, from: 2, to: [4, 5] })),
  (0, :offer(1, 1)),
  (0, :sign(2, 2)),
  (1, :deed(0, Deed { day: 1, divisor: 1, is_of_share: true, from: 1, to: [2, 3] })),
  (1, :offer(1, 1)),
  (1, :sign(2, 2)),
  (1, :sign(3, 3)),
]

// On P0, Cy is paid in full, turns out to hold less, and is overpaid at the second closing.
const closings: List<(Lot, Entry)> = [
  (0, :close(2)),
  (0, :pay(0, 2, :all_that_is_owed, 4)),
  (0, :deed(2, Deed { day: 1, divisor: 2, is_of_share: true, from: 4, to: [5, 5] })),
  (0, :reopen),
  (0, :close(2)),
  (1, :close(3)),
  (1, :pay(0, 3, :all_that_is_owed, 2)),
]

fn enter(edit world: World, lot: Lot, entry: Entry) {
  (mode, line) = world.command(lot, entry)
  prepare("a", ["open P{lot}", mode])
  next = world.after(lot, entry)
  reply = send("a", line)
  expect (line, reply.cut(' ').0) == (line, if next is none { "error:" } else { "ok" })
  world = next else return
  if entry is :pay(_, _, _, _) { expect reply.cut_text("\n  ").1 == world.warning(lot) }
}

fn open_with_model() -> World {
  connect("a")
  prepare("a", ["new P0", "new P1", "route MAIN {model.route.size}"])
  for foot, ground in model.route {
    if ground is some(lot) { prepare("a", ["cross MAIN {foot} {foot + 1} P{lot}"]) }
  }

  var world = World()
  for (lot, entry) in opening { enter(edit world, lot, entry) }
  world
}

test "the server agrees with the model on every refusal, status and report" (
  steps: Steps,
  splits_on: Day?,
  a: Foot,
  b: Foot,
) {
  with_old_spellings(() => {
    var world = open_with_model()

    // Random deeds seldom give a share to both Di and Dı.
    if splits_on is some(day) {
      enter(edit world, 0, :deed(2, Deed {
        day,
        divisor: 1,
        is_of_share: true,
        from: 5,
        to: [5, 6],
      }))
    }

    for (lot, entry) in steps {
      enter(edit world, lot, entry)
      expect send("a", "status") == world.status(lot)
      expect send("a", "report MAIN") == world.report(0, model.route.size)
    }

    connect_after_power_loss("b")
    (from, to) = (min(a, b), max(a, b) + 1)
    expect send("b", "report MAIN {from} {to}") == world.report(from, to)
    for lot in 0..2 {
      prepare("b", ["open P{lot}"])
      expect send("b", "status") == world.status(lot)
    }
  })
}

// A deed between Ann and Bo turns up or is amended, and then one of them answers.
data Correction { day: Day, divisor: Divisor, is_to_ann: Bool, answer_day: Day, is_refusal: Bool }
type Corrections = List<Correction> where it.size <= 5

// Random entries seldom change a signer's share and then repeat their signature, so these do.
test "the server agrees with the model when owners answer again after a correction" (
  corrections: Corrections,
  is_ann_answering: Bool,
) {
  with_old_spellings(() => {
    var world = open_with_model()
    owner: Living = if is_ann_answering { 2 } else { 3 }
    for Correction { day, divisor, is_to_ann, answer_day, is_refusal } in corrections {
      (from, to): (Living, Living) = if is_to_ann { (3, 2) } else { (2, 3) }
      enter(edit world, 1, :deed(1, Deed { day, divisor, is_of_share: true, from, to: [to, to] }))
      answer: Entry = if is_refusal { :refuse(answer_day, owner) } else { :sign(answer_day, owner) }
      enter(edit world, 1, answer)
      expect send("a", "status") == world.status(1)
    }
  })
}

// Any entry is followed by a payment, and perhaps first by a new closing.
data Round {
  lot: Lot,
  entry: Entry,
  closes_on: Day?,
  payment: (PaymentNumber, Day, Amount, Living),
}

type Rounds = List<Round> where it.size <= 6

// Random entries seldom close a parcel and then pay for it, so these start with both closed.
test "the server agrees with the model on closings and payments" (
  rounds: Rounds,
  a: Foot,
  b: Foot,
) {
  with_old_spellings(() => {
    var world = open_with_model()
    for (lot, entry) in closings { enter(edit world, lot, entry) }
    for Round { lot, entry, closes_on, payment } in rounds {
      enter(edit world, lot, entry)
      expect send("a", "status") == world.status(lot)
      if closes_on is some(day) {
        enter(edit world, lot, :reopen)
        enter(edit world, lot, :close(day))
      }

      enter(edit world, lot, :pay(payment.0, payment.1, payment.2, payment.3))
      expect send("a", "status") == world.status(lot)
      expect send("a", "payments") == world.payments(lot)
      expect send("a", "report MAIN") == world.report(0, model.route.size)
    }

    connect_after_power_loss("b")
    (from, to) = (min(a, b), max(a, b) + 1)
    expect send("b", "report MAIN {from} {to}") == world.report(from, to)
  })
}

table Plot | parcel: Str? | words: Str {
  a        | "A"          | "cleared"
  b        | "B"          | "cleared"
  c        | "C"          | "C, no offer made"
  d        | "D"          | "D, ownership unresolved"
  e        | "E"          | "closed"
  gap      | none         | "no parcel entered"
}

// A hundredth of a mile may hold several short pieces, and a long one may fill a hundredth.
type Width = Int where 1 <= it <= 30
data Piece { plot: Plot, width: Width, is_long: Bool }
type Pieces = List<Piece> where 1 <= it.size <= 12
type Place = Int where 0 <= it < 1_000

test "the server agrees with the model on mileposts" (pieces: Pieces, parts: [(Place, Place); 8]) {
  with_server(() => {
    connect("a")
    prepare_five_parcels("a")
    prepare("a", ["route R 10000"])
    var feet = List<Text>()
    for Piece { plot, width, is_long } in pieces {
      from = feet.size
      feet.grow_by(if is_long { 30 + 3 * width } else { width }, plot.words)
      if plot.parcel is some(id) { prepare("a", ["cross R {from} {feet.size} {id}"]) }
    }

    prepare("a", ["route R {feet.size}"])
    expect send("a", "mileposts R") == model.mileposts("R", feet, 0, feet.size)
    for (a, b) in parts {
      (from, to) = (min(a % feet.size, b % feet.size), max(a % feet.size, b % feet.size) + 1)
      expect send("a", "mileposts R {from} {to}") == model.mileposts("R", feet, from, to)
    }
  })
}
