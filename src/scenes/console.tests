// Signing in, prompts, modes, mistyped lines, the log and shutting down.
import server/scenarios { checkpoint, send_sigterm, wait, write_bytes }
import ../main { token, with_server }
import ./helpers { connect, exchange, prepare, send }

with scenarios

test "without a token, nothing is run" {
  with_server(() => {
    _ = exchange("stranger", "")
    reply = write_bytes("stranger", "{each("", "kim", "new P1")}\n{token}\nnew P1\n", 10s)
    expect reply.bytes() == "error: that isn't an agent's token\n" and reply.is_closed()

    connect("a")
    expect send("a", "parcels") == "ok 0 parcels in all"
  })
}

test "an agent may pause for longer than a stranger" {
  with_server(() => {
    connect("a")
    _ = exchange("stranger", "")
    wait(5m)
    expect exchange("stranger", "") == "error: the session timed out\n"
    expect send("a", "parcels") == "ok 0 parcels in all"
  })
}

test "the prompt shows the open parcel, and a failed open leaves none open" {
  with_server(() => {
    connect("a")
    expect exchange("a", "new p1 North  field\r\n") == "ok opened P1: North field\nP1 title> "
    expect exchange("a", "\n") == "P1 title> "
    expect exchange("a", "open p2\n") == "error: there is no parcel P2\n> "
    expect exchange("a", "OPEN P1\n") == "ok opened P1: North field\nP1 title> "
    expect exchange("a", "new p1\n") == "error: there is already a parcel P1\n> "
  })
}

test "a signature that's pasted after a garbled open doesn't land on the previous parcel" {
  with_server(() => {
    connect("a")
    prepare("a", ["new P2", "new P1", "root 1900-01-01 Ann", "signing", "offer 1960-01-01 5"])
    garbled = each(concat(["opne P2"]), concat(["open P2\u{1b}"]), concat(["new P3 Caf", [0xe9]]))
    pasted = write_bytes("a", concat([garbled, "\nsign 1 1960-01-01 Ann\n"]), 1s)
    expect pasted.bytes().ends_with("\n> error: open a parcel first\n> ")
  })
}

test "a mistyped line is explained, and the session goes on until quit" {
  with_server(() => {
    connect("a")
    expect send("a", "opne P1") == "error: there is no such command (try help)"
    expect send("a", "open") == "error: usage: open PARCEL"
    expect send("a", "new P1 \u{1b}[2J") == "error: that line has a control character"
    expect send("a", "help").contains("\n  open PARCEL ")

    reply = write_bytes("a", "quit\nnew P1\n", 1s)
    expect reply.bytes() == "ok goodbye\n" and reply.is_closed()
  })
}

test "a line that's too long ends the session" {
  with_server(() => {
    connect("a")
    reply = write_bytes("a", "new P1 {"x".repeat(4_096)}\n", 1s)
    expect reply.bytes() == "error: a line can't be over 4096 bytes\n" and reply.is_closed()
  })
}

test "parcels are listed a page at a time" {
  with_server(() => {
    connect("a")
    for number in 100..=200 { _ = send("a", "new P{number}") }
    expect send("a", "parcels").ends_with("\n  P199\n  (for more: parcels P199)")
    expect send("a", "parcels P199") == "ok 101 parcels in all\n  P200"
  })
}

test "the log says who changed what, and has no token and nothing about a landowner" {
  with_server(() => {
    since = checkpoint()
    connect("a")
    prepare("a", ["new P1", "root 1900-01-01 Zebulon", "contact Zebulon; 555-0100"])
    expect send("a", "void D1").starts_with("error: ")
    expect since.was_logged(`"kim" ran root on P1`) and not since.was_logged("ran void")
    for private in [token, "Zebulon", "555-0100"] { expect since.places_reached(private) == [] }
  })
}

test "a shutdown doesn't wait for an idle agent" {
  with_server(() => {
    connect("a")
    since = checkpoint()
    send_sigterm()
    expect since.exit_codes() == [0]
    expect checkpoint().at - since.at < 1000
  })
}

test "each mode takes only its own entries" {
  with_server(() => {
    connect("a")
    expect send("a", "signing") == "error: open a parcel first"
    prepare("a", ["new P1"])
    expect send("a", "offer 1960-01-01 5") == "error: type signing first, to switch to that mode"
    expect exchange("a", "signing\n") == "ok P1 is in signing mode\nP1 signing> "
    expect send("a", "root 1900-01-01 Ann") == "error: type title first, to switch to that mode"
    expect exchange("a", "open P1\n") == "ok opened P1\nP1 title> "
  })
}

test "closing and paying are for signing mode, and help lists them there" {
  with_server(() => {
    connect("a")
    prepare("a", ["new A"])
    (both, signing) = send("a", "help").cut_text("in signing mode:")
    expect both.contains("\n  payments ")
    for usage in ["close OFFER DATE", "reopen", "pay CHECK DATE DOLLARS NAME", "unpay CHECK"] {
      expect signing?.contains("\n    {usage} ") == true
      expect send("a", usage) == "error: type signing first, to switch to that mode"
    }
  })
}
