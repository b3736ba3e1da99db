// Crashes, power failures and a bad disk.
import server/scenarios { set_disk_fault, write_bytes }
import ../main { with_server }
import ./helpers {
  connect, connect_after_power_loss, prepare, prepare_cleared_parcel, prepare_closed_farm,
  prepare_route, send,
}

with scenarios

test "a confirmed parcel survives a power failure" {
  with_server(() => {
    connect("before")
    expect send("before", "new P1") == "ok opened P1"
    connect_after_power_loss("after")
    expect send("after", "open P1") == "ok opened P1"
  })
}

test "a write that can't be saved ends the session, and nobody sees it" {
  with_server(() => {
    for connection in ["writer", "reader"] { connect(connection) }
    set_disk_fault(:full)
    reply = write_bytes("writer", "new P1\nnew P2\n", 10s)
    expect reply.bytes() == "error: the server is in trouble, and that wasn't saved\n"
    expect reply.is_closed()
    expect send("reader", "parcels") == "ok 0 parcels in all"
  })
}

// This runs many times, with a crash, a power loss or a bad disk at each write and sync in turn.
test "whatever fails, a confirmed deed is kept, and one that's sent again counts once" {
  with_server(() => {
    deed = "convey D1 1950-01-01 1/3 of parcel from Ann to Bo"
    connect("a")
    prepare("a", ["new P1", "root 1900-01-01 Ann"])
    reply = simulate(() => send("a", deed))

    connect("b")
    prepare("b", ["open P1"])
    retry = send("b", deed)
    if reply.starts_with("ok ") { expect retry == "error: there is already a deed D1" }
    expect send("b", "owners") == "ok 2 owners\n  Ann: 2/3\n  Bo: 1/3"
  })
}

test "whatever fails, a confirmed refusal, death or crossing is kept, and none is half made" {
  with_server(() => {
    connect("a")
    prepare_cleared_parcel("a")
    prepare_route("a", "MAIN", 100, ["0 50 P1"])
    before = send("a", "report MAIN")
    (change, cleared_after) =
      each(("refuse 1 1960-03-01 Ann", 0), ("died 1970-01-01 Cy", 0), ("cross MAIN 50 100 P1", 100))
    reply = simulate(() => send("a", change))

    connect("b")
    after = send("b", "report MAIN")
    if after == before {
      expect not reply.starts_with("ok ")
    } else {
      expect after.starts_with("ok MAIN has {cleared_after} of 100 ft cleared\n")
      expect not reply.contains("wasn't saved")
    }
  })
}

test "whatever fails, a confirmed payment is kept, and one that's sent again counts once" {
  with_server(() => {
    payment = "pay K1 2025-02-02 1000 Bo Lee"
    connect("a")
    prepare_closed_farm("a")
    reply = simulate(() => send("a", payment))

    connect("b")
    prepare("b", ["open A", "signing"])
    retry = send("b", payment)
    if reply.starts_with("ok ") { expect retry == "error: there is already a payment K1" }
    expect send("b", "payments") == "ok 1 payment\n  K1 2025-02-02 $1,000.00 Bo Lee"
  })
}

test "every kind of record survives a power failure" {
  with_server(() => {
    connect("before")
    prepare_cleared_parcel("before")
    prepare("before", [
      "refuse 1 1960-02-01 Bo",
      "title",
      "dispute a lien",
      "died 1970-01-01 Cy",
      "contact Bo; 555-0101",
      "convey D2 1951-01-01 1/{"7".repeat(60)} of share from Cy to Di",
    ])
    prepare_route("before", "MAIN", 100, ["0 50 P1"])
    questions = ["open P1", "deeds", "status", "report MAIN"]
    answers = questions.map(question => send("before", question))

    connect_after_power_loss("after")
    expect questions.map(question => send("after", question)) == answers
  })
}
