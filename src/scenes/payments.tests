// Paying a closing's owners, and what's said of an overpayment.
import server/scenarios
import ../main { with_server }
import ./helpers {
  connect, connect_after_power_loss, farm_payments, play, prepare, prepare_closed_farm,
  prepare_half_sold_parcel, prepare_lee_farm, prepare_reclosed_parcel, prepare_route,
  prepare_signed_offer, prepare_sold_farm, refuse_all, send, verdict,
}

with scenarios

test "a closing's owners are paid up to their dues, even after they've sold or died" {
  with_server(() => {
    connect("a")
    prepare_sold_farm("a")
    play(
      "a",
      """
        > pay K1 2025-02-02 1000 Bo Lee
        ok recorded payment K1 2025-02-02 $1,000.00 Bo Lee
        > pay K1 2025-02-02 1000 Bo Lee
        error: there is already a payment K1
        > pay k1 2025-02-02 1 Cy Lee
        error: there is already a payment K1
        > pay K2 2025-02-03 2000.01 Bo Lee
        error: Bo Lee is owed only $2,000.00
        > pay K2 2025-01-31 2000 Bo Lee
        error: the closing wasn't until 2025-02-01
        > pay K2 9999-01-01 2000 Bo Lee
        error: 9999-01-01 is in the future
        > pay K2 2025-02-03 0 Bo Lee
        error: an amount is like 1250.50, from 0.01 to 1000000000000.00
        > pay K2 2025-04-02 1 ?buyer
        error: ?buyer isn't a known person
        > pay K2 2025-04-02 1
        error: usage: pay CHECK DATE DOLLARS NAME
        > unpay K2
        error: there is no payment K2
        """,
    )
    prepare("a", farm_payments[1..])
    expect send("a", "status").lines().has("  Bo Lee: 3/10, due $3,000.00, paid $3,000.00")
    listing = """
      ok 3 payments
        K1 2025-02-02 $1,000.00 Bo Lee
        K3 2025-04-02 $5,000.00 Ann Lee
        K2 2025-02-01 $2,000.00 Bo Lee
      """
    expect send("a", "payments") == listing

    connect_after_power_loss("b")
    prepare("b", ["open A"])
    expect send("b", "payments") == listing
  })
}

test "paying needs a closing, and listing or removing a payment doesn't" {
  with_server(() => {
    connect("a")
    prepare_lee_farm("a")
    prepare("a", ["sign 1 2025-01-10 Bo Lee"])
    expect send("a", "pay K1 2025-02-02 1 Bo Lee") == "error: this parcel has no closing"
    prepare("a", ["close 1 2025-02-01", "pay K1 2025-02-02 1 Bo Lee", "reopen"])
    play(
      "a",
      """
        > payments
        ok 1 payment
          K1 2025-02-02 $1.00 Bo Lee
        > unpay k1
        ok removed payment K1 2025-02-02 $1.00 Bo Lee
        > payments
        ok 0 payments
        """,
    )
  })
}

test "nobody is paid while the closing is in doubt" {
  with_server(() => {
    connect("a")
    prepare_closed_farm("a")
    (cause, reason, cure) = each(
      ("dispute a lien", "settle dispute 1 (a lien)", "settle 1"),
      ("died 2025-02-01 Cy Lee", "Cy Lee had died by 2025-02-01", "died 2025-02-02 Cy Lee"),
      (
        "convey D3 2025-02-01 1/9 of share from Ann Lee to Cy Lee",
        "the owners on 2025-02-01 have changed",
        "amend D3 2025-02-02 1/9 of share from Ann Lee to Cy Lee",
      ),
    )
    prepare("a", ["title", cause, "signing"])
    expect send("a", "pay K1 2025-02-02 1 Bo Lee") == "error: the closing is in doubt: {reason}"
    prepare("a", ["title", cure, "signing", "pay K1 2025-02-02 1 Bo Lee"])
  })
}

test "payments count toward the next closing, which shows who was overpaid" {
  with_server(() => {
    connect("a")
    prepare_closed_farm("a")
    prepare("a", [
      "pay K1 2025-02-02 3000 Bo Lee",
      "pay K2 2025-02-02 2000 Cy Lee",
      "title",
      "convey D3 1990-01-01 all from Cy Lee to Ed Ray",
      "convey D4 1991-01-01 1/3 of share from Bo Lee to Ed Ray",
      "signing",
    ])
    expect verdict("a") == "ok closing in doubt"
    prepare("a", ["reopen"])
    expect verdict("a") == "ok needs signatures"
    expect send("a", "status").contains("\n  7/10 has signed,")
    expect send("a", "payments")
      == "ok 2 payments\n  K1 2025-02-02 $3,000.00 Bo Lee\n  K2 2025-02-02 $2,000.00 Cy Lee"

    prepare("a", ["sign 1 2025-03-01 Ed Ray", "close 1 2025-03-02"])
    refuse_all("a", ["pay K3 2025-03-03 0.01 Bo Lee", "pay K3 2025-03-03 0.01 Cy Lee"])
    status = """
      ok closed
        offer 1 of 2025-01-01 is $10,000.01
        closed on 2025-03-02
        Ann Lee: 1/2, due $5,000.01, paid $0.00
        Bo Lee: 1/5, due $2,000.00, paid $3,000.00 (overpaid)
        Cy Lee: 0, due $0.00, paid $2,000.00 (overpaid)
        Ed Ray: 3/10, due $3,000.00, paid $0.00
      """
    expect send("a", "status") == status
    prepare("a", ["unpay K2"])
    expect send("a", "status").lines() == status.lines().filter(line => not line.contains("Cy Lee"))
  })
}

test "a debt comes with a warning while anyone is overpaid on its parcel" {
  with_server(() => {
    connect("a")
    prepare_half_sold_parcel("a")
    prepare_signed_offer("a", "H", "Ann")
    prepare("a", [
      "close 1 2025-02-01",
      "pay K1 2025-02-02 500 Ann",
      "title",
      "amend ROOT 1950-01-01 all from ?untraced to Ann Lee",
      "signing",
      "reopen",
      "sign 1 2025-01-05 Ann Lee",
      "close 1 2025-02-01",
    ])
    prepare_route("a", "R", 200, ["0 100 G", "100 200 H"])
    play(
      "a",
      """
        > report R
        ok R has 0 of 200 ft cleared, and 200 ft closed
          stretches:
            0-200 ft: closed
          people to pay:
            Ann Lee (no contact details):
              H: $500.00 ($500.00 overpaid on this parcel)
            Gil (no contact details):
              G: $500.00
        > pay K2 2025-02-03 100 Ann Lee
        ok recorded payment K2 2025-02-03 $100.00 Ann Lee
          $500.00 overpaid on this parcel
        > unpay K1
        ok removed payment K1 2025-02-02 $500.00 Ann
        """,
    )
    expect send("a", "report R").lines().has("      H: $400.00")
    expect send("a", "pay K1 2025-02-02 400 Ann Lee")
      == "ok recorded payment K1 2025-02-02 $400.00 Ann Lee"
  })
}

test "a payment that's moved to another name can't be dated before the new closing" {
  with_server(() => {
    connect("a")
    prepare_reclosed_parcel("a")
    prepare_route("a", "R", 100, ["0 100 C"])
    play(
      "a",
      """
        > report R
        ok R has 0 of 100 ft cleared, and 100 ft closed
          stretches:
            0-100 ft: closed
          people to pay:
            Di (no contact details):
              C: $450.00 ($500.00 overpaid on this parcel)
            Ed (no contact details):
              C: $450.00 ($500.00 overpaid on this parcel)
        > unpay K1
        ok removed payment K1 2025-02-02 $300.00 Bo
        > pay K1 2025-02-02 300 Ed
        error: the closing wasn't until 2025-03-01
        > pay K1 2025-03-01 300 Ed
        ok recorded payment K1 2025-03-01 $300.00 Ed
          $200.00 overpaid on this parcel
        """,
    )
  })
}
