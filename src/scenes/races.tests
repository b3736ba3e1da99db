// Agents who act at once.
import tasks
import server/scenarios
import ../main { with_server }
import ./helpers {
  connect, prepare, prepare_cleared_parcel, prepare_closed_farm, prepare_lee_farm, prepare_route,
  prepare_signed_offer, send, verdict,
}

with scenarios

test "of two agents who add the same parcel at once, one succeeds" {
  with_server(() => {
    for connection in ["a", "b"] { connect(connection) }
    replies = simulate(only: [], () => tasks.map(["a", "b"], agent => send(agent, "new P1")))
    expect replies.sorted() == ["error: there is already a parcel P1", "ok opened P1"]
  })
}

test "of two agents who convey the same share at once, one succeeds" {
  with_server(() => {
    for connection in ["a", "b"] { connect(connection) }
    prepare("a", ["new P1", "root 1900-01-01 Ann"])
    prepare("b", ["open P1"])
    replies = simulate(only: [], () => tasks.map(["a", "b"], agent => {
      send(agent, "convey {agent} 1950-01-01 2/3 of parcel from Ann to Bo")
    }))

    expect replies.count(reply => reply.starts_with("ok ")) == 1
    expect send("a", "owners") == "ok 2 owners\n  Ann: 1/3\n  Bo: 2/3"
  })
}

test "a report that races with a death shows it on all of the owner's parcels, or on none" {
  with_server(() => {
    for connection in ["a", "b"] { connect(connection) }
    prepare_cleared_parcel("a")
    prepare_signed_offer("a", "P2", "Ann")
    prepare_route("a", "MAIN", 100, ["0 50 P1", "50 100 P2"])
    before = send("a", "report MAIN")
    (_, during) = simulate(
      only: [],
      () => tasks.all(() => send("a", "died 2025-02-01 Ann"), () => send("b", "report MAIN")),
    )

    after = send("b", "report MAIN")
    expect before.starts_with("ok MAIN has 100 of") and after.starts_with("ok MAIN has 0 of")
    expect during == before or during == after
  })
}

test "a signature that races with a new offer never clears the new one" {
  with_server(() => {
    for connection in ["a", "b"] { connect(connection) }
    prepare("a", ["new P1", "root 1900-01-01 Ann", "signing", "offer 1960-01-01 100"])
    prepare("b", ["open P1", "signing"])
    simulate(only: [], () => {
      _ = tasks.all(
        () => send("a", "sign 1 1960-02-01 Ann"),
        () => send("b", "offer 1960-02-01 50"),
      )
    })

    expect verdict("a") == "ok needs signatures"
  })
}

test "of two agents who pay the same debt at once, one succeeds" {
  with_server(() => {
    for connection in ["a", "b"] { connect(connection) }
    prepare_closed_farm("a")
    prepare("b", ["open A", "signing"])
    replies = simulate(only: [], () => tasks.map(["a", "b"], agent => {
      send(agent, "pay {agent} 2025-02-02 2000 Bo Lee")
    }))

    expect replies.count(reply => reply == "error: Bo Lee is owed only $1,000.00") == 1
    expect send("a", "status").contains("Bo Lee: 3/10, due $3,000.00, paid $2,000.00\n")
  })
}

test "of a closing and a refusal that race, one succeeds" {
  with_server(() => {
    for connection in ["a", "b"] { connect(connection) }
    prepare_lee_farm("a")
    prepare("a", ["sign 1 2025-01-10 Bo Lee"])
    prepare("b", ["open A", "signing"])
    (closed, refused) = simulate(
      only: [],
      () => tasks.all(
        () => send("a", "close 1 2025-02-01"),
        () => send("b", "refuse 1 2025-01-20 Bo Lee"),
      ),
    )

    is_closed = closed.starts_with("ok ")
    expect refused.starts_with(if is_closed { "error: " } else { "ok " })
    expect verdict("a") == if is_closed { "ok closed" } else { "ok needs signatures" }
  })
}
