// What the scenes in this folder share. Each runs the real main, which ../main.tests starts.
import server/scenarios { power_loss, start, write_bytes }
import ../main { token, with_server }

// ## Talking to the server

// Sends text on the named connection, which stays open, and returns all that comes back.
pub fn exchange(connection: Str, text: Str) -> Text {
  write_bytes(connection, text, 10s).bytes().utf8_lossy()
}

pub fn connect(connection: Str) {
  expect exchange(connection, "") == "Easement Signature Tracker\ntoken> "
  expect exchange(connection, "{token}\n") == "ok hello, kim (type help for the commands)\n> "
}

// Cuts the power, starts the server again, and connects to it.
pub fn connect_after_power_loss(connection: Str) {
  power_loss()
  start([])
  connect(connection)
}

// Returns the reply to one command, without the prompt that follows it.
pub fn send(connection: Str, command: Str) -> Text {
  exchange(connection, "{command}\n").cut_last('\n').0
}

// Plays a transcript, in which each command follows "> " and is followed by its exact reply.
pub fn play(connection: Str, transcript: Str) {
  for step in "\n{transcript}".split_text("\n> ").list()[1..] {
    (command, reply) = step.cut('\n')
    expect send(connection, command) == (reply else "")
  }
}

pub fn play_alone(transcript: Str) {
  with_server(() => {
    connect("a")
    play("a", transcript)
  })
}

// Sends commands that set the scene, each of which has to succeed.
pub fn prepare(connection: Str, commands: [Str]) {
  for command in commands { expect send(connection, command).starts_with("ok ") }
}

// Sends commands that each have to be refused.
pub fn refuse_all(connection: Str, commands: [Str]) {
  for command in commands {
    expect (command, send(connection, command).cut(' ').0) == (command, "error:")
  }
}

// The first line of the open parcel's status.
pub fn verdict(connection: Str) -> Text { send(connection, "status").cut('\n').0 }

// ## Common steps

// Opens a new parcel with these owners and an offer of $500, in signing mode.
pub fn prepare_offer(connection: Str, id: Str, owners: Str) {
  prepare(connection, ["new {id}", "root 1950-01-01 {owners}", "signing", "offer 2025-01-01 500"])
}

// As `prepare_offer`, and every owner then signs on 2025-01-05.
pub fn prepare_signed_offer(connection: Str, id: Str, owners: Str) {
  prepare_offer(connection, id, owners)
  for owner in owners.split_text("; ") { prepare(connection, ["sign 1 2025-01-05 {owner}"]) }
}

// Each crossing is written as "FROM TO PARCEL".
pub fn prepare_route(connection: Str, id: Str, feet: Int, crossings: [Str]) {
  prepare(connection, ["route {id} {feet}"])
  for crossing in crossings { prepare(connection, ["cross {id} {crossing}"]) }
}

// ## Parcels that several topics use

// Opens P1, where Ann holds 4/5 and has signed, and Bo and Cy hold 1/10 each.
pub fn prepare_cleared_parcel(connection: Str) {
  prepare(connection, [
    "new P1",
    "root 1900-01-01 Ann",
    "convey D1 1950-01-01 1/5 of parcel from Ann to Bo; Cy",
    "signing",
    "offer 1960-01-01 100",
    "sign 1 1960-02-01 Ann",
  ])
  expect verdict(connection) == "ok cleared"
}

// Gil signs for all of G, and later sells half. The signature is entered again, and G is closed.
pub fn prepare_half_sold_parcel(connection: Str) {
  prepare_signed_offer(connection, "G", "Gil")
  prepare(connection, [
    "title",
    "convey D1 2025-06-01 1/2 of parcel from Gil to Hal",
    "signing",
    "sign 1 2025-01-05 Gil",
    "close 1 2025-02-01",
  ])
}

// Opens A, where Ann Lee holds 1/2 and has signed, Bo Lee holds 3/10, and Cy Lee holds 1/5.
pub fn prepare_lee_farm(connection: Str) {
  prepare(connection, [
    "new A",
    "root 1950-01-01 Ann Lee",
    "convey D1 1960-01-01 3/10 of parcel from Ann Lee to Bo Lee",
    "convey D2 1961-01-01 1/5 of parcel from Ann Lee to Cy Lee",
    "signing",
    "offer 2025-01-01 10000.01",
    "sign 1 2025-01-05 Ann Lee",
  ])
}

pub fn prepare_closed_farm(connection: Str) {
  prepare_lee_farm(connection)
  prepare(connection, ["sign 1 2025-01-10 Bo Lee", "close 1 2025-02-01"])
}

pub const closed_farm_status = """
  ok closed
    offer 1 of 2025-01-01 is $10,000.01
    closed on 2025-02-01
    Ann Lee: 1/2, due $5,000.01, paid $0.00
    Bo Lee: 3/10, due $3,000.00, paid $0.00
    Cy Lee: 1/5, due $2,000.00, paid $0.00
  """

// After the closing, Ann Lee dies and Bo Lee sells.
pub fn prepare_sold_farm(connection: Str) {
  prepare_closed_farm(connection)
  prepare(connection, [
    "died 2025-03-01 Ann Lee",
    "title",
    "convey D3 2025-04-01 all from Bo Lee to ?buyer",
    "signing",
  ])
}

// Ann Lee is then owed a cent, Bo Lee nothing, and Cy Lee all of their due.
pub const farm_payments: List<Str> = [
  "pay K1 2025-02-02 1000 Bo Lee",
  "pay K3 2025-04-02 5000 Ann Lee",
  "pay K2 2025-02-01 2000 bo lee",
]

// A and B are cleared, C has no offer, D has no deeds, and E is closed.
pub fn prepare_five_parcels(connection: Str) {
  prepare(connection, ["new D", "new C", "root 1950-01-01 Ann Lee"])
  for parcel in ["A", "B", "E"] { prepare_signed_offer(connection, parcel, "Ann Lee") }
  prepare(connection, ["close 1 2025-02-01"])
}

// Opens C, where Bo had $300 and Cy $200 before it was closed again for Di and Ed.
pub fn prepare_reclosed_parcel(connection: Str) {
  prepare(connection, ["new C", "root 1950-01-01 Bo; Cy; Di", "signing", "offer 2025-01-01 900"])
  for owner in ["Bo", "Cy", "Di"] { prepare(connection, ["sign 1 2025-01-05 {owner}"]) }
  prepare(connection, [
    "close 1 2025-02-01",
    "pay K1 2025-02-02 300 Bo",
    "pay K2 2025-02-02 200 Cy",
    "title",
    "amend ROOT 1950-01-01 all from ?untraced to Di; Ed",
    "signing",
    "reopen",
    "sign 1 2025-03-01 Di",
    "sign 1 2025-03-01 Ed",
    "close 1 2025-03-01",
  ])
}
