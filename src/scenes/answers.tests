// When a signature or a refusal is accepted, and for what share.
import server/scenarios
import ../main { with_server }
import ./helpers {
  connect, connect_after_power_loss, play, prepare, prepare_half_sold_parcel, prepare_offer,
  prepare_signed_offer, refuse_all, send, verdict,
}

with scenarios

// ## As of its own date

test "only a known person can sign, who was alive and owned a share on that day" {
  with_server(() => {
    connect("a")
    prepare("a", [
      "new P1",
      "root 1900-01-01 Ann; Bo; ?heirs",
      "convey D1 1965-01-01 all from Ann to Cy",
      "died 1950-01-01 Bo",
      "signing",
      "offer 1960-01-01 100",
    ])
    play(
      "a",
      """
        > sign 1 1966-01-01 Ann
        error: Ann didn't own a share of this parcel on 1966-01-01
        > sign 1 1966-01-01 Bo
        error: Bo has died, so the heirs have to answer
        > sign 1 1966-01-01 ?heirs
        error: ?heirs isn't a known person
        > sign 1 1964-12-31 Cy
        error: Cy didn't own a share of this parcel on 1964-12-31
        > sign 1 1965-01-01 Cy
        ok Cy signed offer 1
        """,
    )
  })
}

test "a seller's signature can be entered after the sale, and the parcel closed before it" {
  with_server(() => {
    connect("a")
    prepare_offer("a", "E", "Lu; Mo")
    prepare("a", ["title", "convey D1 2025-06-01 all from Lu to Mo", "signing"])
    refuse_all("a", ["sign 1 2025-06-01 Lu"])
    play(
      "a",
      """
        > sign 1 2025-01-05 Lu
        ok Lu signed offer 1
        > sign 1 2025-01-05 Mo
        ok Mo signed offer 1
        > status
        ok needs signatures
          offer 1 of 2025-01-01 is $500.00
          0 has signed, and the policy needs at least 1
          Mo: 1, $500.00, signed for a different share (must sign)
        > close 1 2025-02-01
        ok closed offer 1 on 2025-02-01
        > status
        ok closed
          offer 1 of 2025-01-01 is $500.00
          closed on 2025-02-01
          Lu: 1/2, due $250.00, paid $0.00
          Mo: 1/2, due $250.00, paid $0.00
        """,
    )
  })
}

test "a signature can be entered after its signer's death, if it's dated before it" {
  with_server(() => {
    connect("a")
    prepare_offer("a", "F", "Vi")
    prepare("a", ["died 2025-03-01 Vi"])
    refuse_all("a", ["sign 1 2025-03-01 Vi"])
    prepare("a", ["sign 1 2025-01-05 Vi"])
    expect verdict("a") == "ok ownership unresolved"
    prepare("a", ["close 1 2025-02-01"])
    expect verdict("a") == "ok closed"
  })
}

test "a seller's refusal keeps the offer from being retracted, but doesn't block a closing" {
  with_server(() => {
    connect("a")
    prepare("a", [
      "new B",
      "root 1950-01-01 Lu; Mo",
      "convey D1 2025-06-01 all from Lu to Mo",
      "signing",
      "offer 2025-01-01 500",
      "refuse 1 2025-01-05 Lu",
    ])
    play(
      "a",
      """
        > retract 1
        error: offer 1 has been answered
        > sign 1 2025-06-01 Mo
        ok Mo signed offer 1
        > status
        ok cleared
          offer 1 of 2025-01-01 is $500.00
          1 has signed, and the policy needs at least 1
          Mo: 1, $500.00, signed
        > close 1 2025-06-01
        ok closed offer 1 on 2025-06-01
        > status
        ok closed
          offer 1 of 2025-01-01 is $500.00
          closed on 2025-06-01
          Mo: 1, due $500.00, paid $0.00
        """,
    )
  })
}

// ## Answering again

// Opens C, where Gus Oak signed for 1/4, and has since turned out to hold 1/2.
fn prepare_outgrown_signature(connection: Str) {
  prepare(connection, [
    "new C",
    "root 1950-01-01 Gus Oak; Hal Oak; Ida Oak; Jo Oak",
    "signing",
    "offer 2025-01-01 1000",
    "sign 1 2025-01-05 Gus Oak",
    "sign 1 2025-01-05 Hal Oak",
    "sign 1 2025-01-05 Jo Oak",
    "title",
    "convey D1 1990-01-01 all from Ida Oak to Gus Oak",
    "signing",
  ])
}

test "a signature that's entered again doesn't grow to cover a larger share" {
  with_server(() => {
    connect("a")
    prepare_outgrown_signature("a")
    play(
      "a",
      """
        > sign 1 2025-01-05 Hal Oak
        ok Hal Oak signed offer 1
        > sign 1 2025-01-05 Gus Oak
        error: Gus Oak signed for only 1/4 on 2025-01-05, so this needs a later date, or an erase first if they really signed again that day
        > status
        ok needs signatures
          offer 1 of 2025-01-01 is $1,000.00
          1/2 has signed, and the policy needs at least 3/4
          Gus Oak: 1/2, $500.00, signed for a different share (must sign)
          Hal Oak: 1/4, $250.00, signed
          Jo Oak: 1/4, $250.00, signed
        """,
    )
  })
}

test "a signature that's entered again after a sale doesn't shrink" {
  with_server(() => {
    connect("a")
    prepare_half_sold_parcel("a")
    expect send("a", "status").ends_with("\n  Gil: 1, due $500.00, paid $0.00")
  })
}

test "an owner can sign for a larger share on a later day, or after an erase" {
  with_server(() => {
    connect("a")
    prepare_outgrown_signature("a")
    expect send("a", "sign 1 2025-01-05 Gus Oak").starts_with("error: ")
    prepare(
      "a",
      each<List<Str>>(
        ["sign 1 2025-01-06 Gus Oak"],
        ["erase 1 Gus Oak", "sign 1 2025-01-05 Gus Oak"],
      ),
    )
    expect verdict("a") == "ok cleared"
  })
}

test "a signature doesn't undo a refusal of the same day, unless that's erased" {
  with_server(() => {
    connect("a")
    prepare_signed_offer("a", "A", "Jo")
    prepare("a", ["refuse 1 2025-01-05 Jo"])
    transcript = """
      > sign 1 2025-01-05 Jo
      error: Jo refused on 2025-01-05, so this needs a later date, or an erase first if they really signed afterward
      > status
      ok needs signatures
        offer 1 of 2025-01-01 is $500.00
        0 has signed, and the policy needs at least 1
        Jo: 1, $500.00, refused (must sign)
      """
    play("a", transcript)

    connect_after_power_loss("b")
    prepare("b", ["open A", "signing"])
    play("b", transcript)
    prepare("b", each<List<Str>>(["sign 1 2025-01-06 Jo"], ["erase 1 Jo", "sign 1 2025-01-05 Jo"]))
    expect verdict("b") == "ok cleared"
  })
}

test "a refusal and a signature of one day don't enlarge that day's signature" {
  with_server(() => {
    connect("a")
    prepare_offer("a", "B", "Al Oak; Bo Oak")
    prepare("a", [
      "sign 1 2025-01-05 Al Oak",
      "title",
      "convey D1 1990-03-01 all from Bo Oak to Al Oak",
      "signing",
      "refuse 1 2025-01-05 Al Oak",
    ])
    refuse_all("a", ["sign 1 2025-01-05 Al Oak"])
    expect verdict("a") == "ok needs signatures"
  })
}

// ## Which reason is given

test "of several reasons to refuse, a death comes first, then a closing, the share and the offer" {
  with_server(() => {
    connect("a")
    prepare("a", ["new A", "root 1950-01-01 Ann", "signing"])
    for line in ["close 1 2025-02-01", "retract 1", "erase 1 Ann", "sign 1 2025-01-05 Ann"] {
      expect send("a", line) == "error: no offer has been made"
    }

    expect send("a", "sign 1 1949-01-05 Ann")
      == "error: Ann didn't own a share of this parcel on 1949-01-05"
    prepare("a", [
      "offer 2025-01-01 500",
      "sign 1 2025-01-05 Ann",
      "close 1 2025-02-01",
      "died 2025-03-01 Ann",
    ])
    expect send("a", "sign 1 2025-03-01 Ann") == "error: Ann has died, so the heirs have to answer"
    for line in ["sign 1 2025-02-28 Ann", "sign 1 1949-01-05 Ann", "close 2 2025-02-01"] {
      expect send("a", line) == "error: this parcel has a closing, dated 2025-02-01"
    }
  })
}
