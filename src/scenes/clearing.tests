// When a parcel is cleared: its title, the signatures that count, and the consent policy.
import server/scenarios
import ../main { with_policy, with_server }
import ./helpers {
  connect, play, play_alone, prepare, prepare_cleared_parcel, prepare_route, send, verdict,
}

with scenarios

// ## Verdicts

test "a parcel needs a title, an offer and then signatures" {
  with_server(() => {
    connect("a")
    prepare("a", ["new P1"])
    expect send("a", "status")
      == "ok ownership unresolved\n  unresolved: find the owners behind ?untraced"
    prepare("a", ["root 1900-01-01 Ann"])
    expect send("a", "status") == "ok no offer made"
    prepare("a", ["signing", "offer 1960-01-01 100"])
    expect verdict("a") == "ok needs signatures"
    prepare("a", ["sign 1 1960-01-01 Ann"])
    expect verdict("a") == "ok cleared"
  })
}

test "an offer is apportioned, and each owner's answer is shown" {
  with_server(() => {
    connect("a")
    prepare("a", ["new P1", "root 1900-01-01 Cy; Bo; Ann", "signing"])
    play(
      "a",
      """
        > offer 1960-01-01 10000
        ok offer 1 is $10,000.00
        > sign 1 1960-02-01 ann
        ok Ann signed offer 1
        > refuse 1 1960-02-01 Bo
        ok Bo refused offer 1
        > sign 1 1960-02-01 Cy
        ok Cy signed offer 1
        > erase 1 Cy
        ok erased the answer of Cy to offer 1
        > offer 1960-03-01 100000
        ok offer 2 is $100,000.00
          it replaces offer 1, whose signatures no longer count
        > retract 2
        ok retracted offer 2
        > status
        ok needs signatures
          offer 1 of 1960-01-01 is $10,000.00
          1/3 has signed, and the policy needs at least 3/4
          Ann: 1/3, $3,333.34, signed
          Bo: 1/3, $3,333.33, refused (must sign)
          Cy: 1/3, $3,333.33, hasn't answered (must sign)
        """,
    )
  })
}

test "any doubt about even the smallest share takes away a clearance" {
  with_server(() => {
    connect("a")
    prepare_cleared_parcel("a")
    prepare("a", [
      "title",
      each(
        "died 1961-01-01 Cy",
        "died 1961-01-01 Ann",
        "dispute a forged deed",
        "convey D2 1951-01-01 1/1000000 of share from Cy to ?a lost cousin",
        "amend ROOT 1900-01-01 999/1000 of parcel from ?untraced to Ann",
      ),
    ])
    expect verdict("a") == "ok ownership unresolved"
  })
}

test "a signature stops counting if the offer changes, or it would cover other land" {
  with_server(() => {
    connect("a")
    prepare_cleared_parcel("a")
    prepare(
      "a",
      each<List<Str>>(
        ["offer 1960-03-01 200"],
        ["refuse 1 1960-03-01 Ann"],
        ["title", "convey D2 1961-01-01 all from Ann to Di"],
        ["title", "convey D2 1960-02-01 all from Bo to Ann"],
        ["title", "void D1"],
        [
          "title",
          "convey D2 1961-01-01 all from Ann to Di",
          "convey D3 1962-01-01 all from Di to Ann",
        ],
      ),
    )
    expect verdict("a") == "ok needs signatures"
  })
}

test "a signature still covers what its signer keeps" {
  with_server(() => {
    connect("a")
    prepare_cleared_parcel("a")
    prepare("a", ["title", "convey D2 1961-01-01 1/10 of parcel from Ann to Ann; Di"])
    expect verdict("a") == "ok cleared"
  })
}

// ## The policy

test "the policy is the one in the company's file" {
  play_alone("""
    > policy
    ok the share of a parcel that has to sign
      with 1 or more owners: at least 1
      with 3 or more owners: at least 3/4
      with 20 or more owners: more than 1/2
      and anyone who holds 1/4 or more
    """)
}

test "a small holder whom the policy can't do without is marked as having to sign" {
  with_server(() => {
    connect("a")
    prepare("a", [
      "new P1",
      "root 1900-01-01 Ann",
      "convey D1 1950-01-01 1/10 of parcel from Ann to Bo",
      "signing",
      "offer 1960-01-01 100",
      "sign 1 1960-01-01 Ann",
      "refuse 1 1960-01-01 Bo",
    ])
    prepare_route("a", "MAIN", 100, ["0 100 P1"])
    for question in ["status", "report MAIN"] {
      expect send("a", question).ends_with(": 1/10, $10.00, refused (must sign)")
    }
  })
}

type Eighths = Int where 1 <= it <= 8
type Holdings = List<Eighths> where 1 <= it.size <= 4

test "an owner must sign just if all the others' signatures don't clear the parcel" (
  holdings: Holdings,
  needed: Eighths,
  must_exceed: Bool,
  large: Eighths?,
) {
  bound = if must_exceed and needed < 8 { "more_than" } else { "at_least" }
  limit = if large is some(eighths) { ", \"must_sign_from\": \"{eighths}/8\"" } else { "" }
  with_policy("\{\"tiers\": [\{\"from_owners\": 1, \"{bound}\": \"{needed}/8\"}]{limit}}", () => {
    connect("a")
    prepare("a", ["new P1"])
    prepare_route("a", "MAIN", 1, ["0 1 P1"])
    for at, held in holdings {
      portion = "{held}/{holdings.sum()} of parcel"
      prepare("a", ["convey D{at} 1900-01-01 {portion} from ?untraced to N{at}"])
    }

    prepare("a", ["signing", "offer 1960-01-01 100"])
    marks = ["status", "report MAIN"].map(question => {
      send("a", question)
        .lines()
        .filter(line => line.contains("hasn't answered"))
        .map(line => line.ends_with("(must sign)"))
    })

    for at in 0..holdings.size { prepare("a", ["sign 1 1960-01-01 N{at}"]) }
    for at in 0..holdings.size {
      prepare("a", ["refuse 1 1960-01-01 N{at}"])
      for marked in marks { expect marked[at] == (verdict("a") != "ok cleared") }
      prepare("a", ["sign 1 1960-01-02 N{at}"])
    }
  })
}
