// These tests run the real main on a simulated network, disk and clock.
import tasks
import server/scenarios {
  checkpoint, power_loss, send_sigterm, set_disk_fault, start, wait, write_bytes,
}

with scenarios

const token = "a-token-for-tests-only"

fn with_server(scenario: fn()) {
  scenarios.run(main, settings: ["--listen", "127.0.0.1:8090", "AGENTS=kim:{token}"], scenario)
}

// Sends text on the named connection, which stays open, and returns all that comes back.
fn exchange(connection: Str, text: Str) -> Text {
  write_bytes(connection, text, 10s).bytes().utf8_lossy()
}

fn connect(connection: Str) {
  expect exchange(connection, "") == "Easement Signature Tracker\ntoken> "
  expect exchange(connection, "{token}\n") == "ok hello, kim (type help for the commands)\n> "
}

// Returns the reply to one command, without the prompt that follows it.
fn send(connection: Str, command: Str) -> Text {
  exchange(connection, "{command}\n").cut_last('\n').0
}

// ## The console

test "without a token, nothing is run" {
  with_server(() => {
    _ = exchange("stranger", "")
    reply = write_bytes("stranger", "{each("", "kim", "new P1")}\n{token}\nnew P1\n", 10s)
    expect reply.bytes() == "error: that isn't an agent's token\n" and reply.is_closed()

    connect("a")
    expect send("a", "parcels") == "ok 0 parcels in all"
  })
}

test "an agent may pause for longer than a stranger" {
  with_server(() => {
    connect("a")
    _ = exchange("stranger", "")
    wait(5m)
    expect exchange("stranger", "") == "error: the session timed out\n"
    expect send("a", "parcels") == "ok 0 parcels in all"
  })
}

test "the prompt shows the open parcel, and a failed open leaves none open" {
  with_server(() => {
    connect("a")
    expect exchange("a", "new p1 North  field\r\n") == "ok opened P1: North field\nP1> "
    expect exchange("a", "\n") == "P1> "
    expect exchange("a", "open p2\n") == "error: there is no parcel P2\n> "
    expect exchange("a", "OPEN P1\n") == "ok opened P1: North field\nP1> "
    expect exchange("a", "new p1\n") == "error: there is already a parcel P1\n> "
  })
}

test "a mistyped line is explained, and the session goes on until quit" {
  with_server(() => {
    connect("a")
    expect send("a", "opne P1") == "error: there is no such command (try help)"
    expect send("a", "open") == "error: usage: open PARCEL"
    expect send("a", "new P1 \u{1b}[2J") == "error: that line has a control character"
    expect send("a", "help").contains("\n  open PARCEL ")

    reply = write_bytes("a", "quit\nnew P1\n", 1s)
    expect reply.bytes() == "ok goodbye\n" and reply.is_closed()
  })
}

test "a line that's too long ends the session" {
  with_server(() => {
    connect("a")
    reply = write_bytes("a", "new P1 {"x".repeat(4_096)}\n", 1s)
    expect reply.bytes() == "error: a line can't be over 4096 bytes\n" and reply.is_closed()
  })
}

test "parcels are listed a page at a time" {
  with_server(() => {
    connect("a")
    for number in 100..=200 { _ = send("a", "new P{number}") }
    expect send("a", "parcels").ends_with("\n  P199\n  (for more: parcels P199)")
    expect send("a", "parcels P199") == "ok 101 parcels in all\n  P200"
  })
}

test "a shutdown doesn't wait for an idle agent" {
  with_server(() => {
    connect("a")
    since = checkpoint()
    send_sigterm()
    expect since.exit_codes() == [0]
    expect checkpoint().at - since.at < 1000
  })
}

// ## Failures and races

test "a confirmed parcel survives a power failure" {
  with_server(() => {
    connect("before")
    expect send("before", "new P1") == "ok opened P1"
    power_loss()
    start([])
    connect("after")
    expect send("after", "open P1") == "ok opened P1"
  })
}

test "a write that can't be saved ends the session, and nobody sees it" {
  with_server(() => {
    for connection in ["writer", "reader"] { connect(connection) }
    set_disk_fault(:full)
    reply = write_bytes("writer", "new P1\nnew P2\n", 10s)
    expect reply.bytes() == "error: the server is in trouble, and that wasn't saved\n"
    expect reply.is_closed()
    expect send("reader", "parcels") == "ok 0 parcels in all"
  })
}

test "of two agents who add the same parcel at once, one succeeds" {
  with_server(() => {
    for connection in ["a", "b"] { connect(connection) }
    replies = simulate(only: [], () => tasks.map(["a", "b"], agent => send(agent, "new P1")))
    expect replies.sorted() == ["error: there is already a parcel P1", "ok opened P1"]
  })
}
