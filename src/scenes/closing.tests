// Closing a parcel, and what puts a closing in doubt.
import server/scenarios { send_sigterm, start, write_file }
import ../main { with_old_records, with_server }
import ./helpers {
  closed_farm_status, connect, play, prepare, prepare_closed_farm, prepare_lee_farm,
  prepare_sold_farm, refuse_all, send, verdict,
}

with scenarios

test "a cleared parcel is closed once, and its offer and answers are then fixed" {
  with_server(() => {
    connect("a")
    prepare_lee_farm("a")
    play(
      "a",
      """
        > close 1 2025-02-01
        error: the parcel isn't cleared as of 2025-02-01 (needs signatures)
        > sign 1 2025-01-10 Bo Lee
        ok Bo Lee signed offer 1
        > close 1 2025-01-09
        error: Bo Lee answered later, on 2025-01-10
        > close 2 2025-02-01
        error: the current offer is number 1
        > close 1 9999-01-01
        error: 9999-01-01 is in the future
        > reopen
        error: this parcel has no closing
        > close 1 2025-02-01
        ok closed offer 1 on 2025-02-01
        """,
    )
    for line in [
      "close 1 2025-02-01",
      "offer 2025-03-01 20000",
      "retract 1",
      "sign 1 2025-03-01 Cy Lee",
      "refuse 1 2025-03-01 Bo Lee",
      "erase 1 Bo Lee",
    ] {
      expect send("a", line) == "error: this parcel has a closing, dated 2025-02-01"
    }

    expect send("a", "status") == closed_farm_status
    expect send("a", "reopen") == "ok removed the closing of 2025-02-01"
    expect verdict("a") == "ok cleared"
    prepare("a", ["sign 1 2025-03-01 Cy Lee"])
  })
}

test "a parcel can be closed for a day before a sale or a death, but not for that day" {
  with_server(() => {
    connect("a")
    prepare_sold_farm("a")
    prepare("a", ["reopen"])
    expect verdict("a") == "ok ownership unresolved"
    refuse_all("a", ["close 1 2025-03-01"])
    prepare("a", ["close 1 2025-02-01"])
    expect send("a", "status") == closed_farm_status

    prepare("a", ["reopen", "alive Ann Lee"])
    refuse_all("a", ["close 1 2025-04-01"])
    prepare("a", ["close 1 2025-03-31"])
  })
}

test "a closing waits for a dispute, and for any later answer, even a former owner's" {
  with_server(() => {
    connect("a")
    prepare_lee_farm("a")
    prepare("a", ["sign 1 2025-01-10 Bo Lee", "refuse 1 2025-01-20 Cy Lee", "title"])
    prepare("a", ["convey D3 1990-01-01 all from Cy Lee to Di Lee", "dispute a lien", "signing"])
    refuse_all("a", ["close 1 2025-01-20"])
    prepare("a", ["title", "settle 1", "signing"])
    expect send("a", "close 1 2025-01-19") == "error: Cy Lee answered later, on 2025-01-20"
    prepare("a", ["close 1 2025-01-20"])
  })
}

test "a later death or sale, or a stricter policy, doesn't change a closed parcel's status" {
  with_server(() => {
    connect("a")
    prepare_sold_farm("a")
    expect send("a", "status") == closed_farm_status
    play(
      "a",
      """
        > owners
        ok 3 owners
          ?buyer: 3/10
          Ann Lee: 1/2
          Cy Lee: 1/5
          unresolved: find the owners behind ?buyer
          unresolved: convey the estate of Ann Lee
        """,
    )

    send_sigterm()
    write_file("policy.json", `{"tiers": [{"from_owners": 1, "at_least": "1"}]}`)
    start([])
    connect("b")
    prepare("b", ["open A", "signing"])
    expect send("b", "status") == closed_farm_status
    prepare("b", ["reopen"])
    refuse_all("b", ["close 1 2025-02-01"])
  })
}

test "old deeds that leave everyone's share as it was don't put a closing in doubt" {
  with_server(() => {
    connect("a")
    prepare_closed_farm("a")
    prepare("a", ["title", "convey D3 1990-01-01 1/7 of share from Ann Lee to Ed Ray"])
    expect verdict("a") == "ok closing in doubt"
    prepare("a", ["convey D4 2025-02-01 all from Ed Ray to Ann Lee", "died 2025-02-01 Ed Ray"])
    expect send("a", "status") == closed_farm_status
  })
}

test "a closing's own owners are listed if they had died, by name, whatever the deeds now say" {
  with_server(() => {
    connect("a")
    prepare("a", ["new A", "root 1950-01-01 Cy; Bo; Ann", "signing", "offer 1960-01-01 1"])
    for owner in ["Ann", "Bo", "Cy"] { prepare("a", ["sign 1 1960-01-01 {owner}"]) }
    prepare("a", ["close 1 1960-01-01", "title", "void ROOT"])
    prepare("a", ["died 1940-01-01 Cy", "died 1960-01-02 Ann", "died 1960-01-01 Bo"])
    play(
      "a",
      """
        > status
        ok closing in doubt
          unresolved: the owners on 1960-01-01 have changed
          unresolved: Bo had died by 1960-01-01
          unresolved: Cy had died by 1960-01-01
          offer 1 of 1960-01-01 is $1.00
          closed on 1960-01-01
          Ann: 1/3, due $0.34, paid $0.00
          Bo: 1/3, due $0.33, paid $0.00
          Cy: 1/3, due $0.33, paid $0.00
        """,
    )
  })
}

test "a second death corrects the date, which may begin or end a closing's doubt" {
  with_server(() => {
    connect("a")
    prepare_sold_farm("a")
    prepare("a", ["died 2025-01-20 Ann Lee"])
    expect verdict("a") == "ok closing in doubt"
    prepare("a", ["died 2025-02-02 Ann Lee"])
    expect send("a", "status") == closed_farm_status
  })
}

test "records from before there were closings still open, and can be closed" {
  with_old_records(() => {
    connect("a")
    prepare("a", ["open A", "signing"])
    expect verdict("a") == "ok needs signatures"
    expect send("a", "payments") == "ok 0 payments"
    refuse_all("a", ["close 1 2025-04-01"])
    prepare("a", ["close 1 2025-02-01"])
    expect send("a", "status") == closed_farm_status
  })
}
