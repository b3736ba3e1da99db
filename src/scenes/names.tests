// Which names stand for unknown owners, and which spellings are one person.
import server/scenarios
import ../main { with_old_spellings, with_server }
import ./helpers {
  connect, play, play_alone, prepare, prepare_cleared_parcel, prepare_signed_offer, send, verdict,
}

with scenarios

// ## Unknown owners

// Text that's pasted from a document may begin with a character that doesn't print.
test "a name that only looks as if it begins with ? isn't taken for a known owner" {
  with_server(() => {
    connect("a")
    prepare_cleared_parcel("a")
    prepare("a", ["title"])
    heirs = each("\u{200b}?heirs", "\u{feff}?heirs", "\u{3164} ?heirs", "\u{ff1f}heirs", "(?heirs)")
    expect send("a", "convey D2 1961-01-01 all from Cy to {heirs}")
      == "error: for owners who haven't been found, begin the name with a plain ?"
    expect send("a", "convey D2 1961-01-01 all from Cy to Di (Diana?) Lee")
      == "error: for owners who haven't been found, begin the name with a plain ?"
    prepare("a", ["convey D2 1961-01-01 all from Cy to Di (Diana) Lee"])
  })
}

test "a name that's blank, or begins with another kind of ?, isn't taken for a known owner" {
  with_server(() => {
    connect("a")
    prepare_cleared_parcel("a")
    prepare("a", ["title"])
    nobody = each("\u{200b}", "-", "\u{bf}heirs", "\u{2753}heirs", "\u{fe56}heirs")
    expect send("a", "convey D2 1961-01-01 all from Cy to Di; {nobody}")
      == "error: for owners who haven't been found, begin the name with a plain ?"
  })
}

// Opens A, where Ann Lee holds 4/5 and has signed, Bo Lee holds 1/10, and so did the late Cy Lee.
fn prepare_estate(connection: Str) {
  prepare(connection, [
    "new A",
    "root 1950-01-01 Ann Lee",
    "convey D1 1960-01-01 1/5 of parcel from Ann Lee to Bo Lee; Cy Lee",
    "signing",
    "offer 2025-01-01 10000",
    "sign 1 2025-01-05 Ann Lee",
    "died 1999-01-01 Cy Lee",
    "title",
  ])
}

test "unknown heirs have to be entered with a ?, and then leave ownership unresolved" {
  with_server(() => {
    connect("a")
    prepare_estate("a")
    expect send("a", "convey D2 2000-01-01 all from Cy Lee to unknown heirs of Cy Lee")
      == "error: for owners who haven't been found, begin the name with a plain ?"
    expect send("a", "status")
      .starts_with("ok ownership unresolved\n  unresolved: convey the estate of Cy Lee\n")

    prepare("a", ["convey D2 2000-01-01 all from Cy Lee to ?unknown heirs of Cy Lee"])
    expect send("a", "status").starts_with(
      "ok ownership unresolved\n  unresolved: find the owners behind ?unknown heirs of Cy Lee\n"
    )
  })
}

test "a new name that's worded as unknown owners is refused, and one that's only like it isn't" {
  with_server(() => {
    connect("a")
    prepare_estate("a")
    prepare("a", ["convey D2 2000-01-01 all from Cy Lee to ?unknown heirs of Cy Lee"])
    before = ["deeds", "status"].map(question => send("a", question))
    for name in [
      "Estate of Cy Lee",
      "CY LEE ESTATE",
      "Cy Lee's heirs",
      "Lee (heirs)",
      "Unknown",
      "Di Lee et al.",
      "Di Lee et. ux.",
      "Di Lee?",
      "Real Estate of Cy Lee Estate",
    ] {
      expect send("a", "amend D2 2000-01-01 all from Cy Lee to {name}")
        == "error: for owners who haven't been found, begin the name with a plain ?"
      expect ["deeds", "status"].map(question => send("a", question)) == before
      expect send("a", "person {name}") == "error: no deed names {name}"
    }

    for name in ["Acme Real Estate LLC", "Oak Estates LLC", "Janet Al Amin", "LeeHeirs LLC"] {
      prepare("a", ["amend D2 2000-01-01 all from Cy Lee to {name}"])
      status = send("a", "status")
      expect status.starts_with("ok cleared\n") and status.contains("\n  4/5 has signed,")
    }
  })
}

// ## Spellings of one name

test "a death reaches a parcel where the name was pasted with a no-break space" {
  with_server(() => {
    connect("a")
    prepare("a", ["new P1", "root 1900-01-01 Ann Lee"])
    prepare_signed_offer("a", "P2", "Ann\u{a0}Lee")
    prepare("a", ["died 2025-02-01 Ann Lee"])
    expect verdict("a") == "ok ownership unresolved"
  })
}

// Two owners both have to sign, where three could do without a tenth.
test "a curly apostrophe doesn't make two owners of one, and so lower the policy's tier" {
  with_server(() => {
    connect("a")
    prepare("a", [
      "new P1",
      "root 1900-01-01 Ann",
      "convey D1 1950-01-01 1/10 of parcel from Ann to Ed O'Lee",
      "convey D2 1950-01-01 1/10 of parcel from Ann to Ed O\u{2019}Lee",
      "signing",
      "offer 1960-01-01 5",
      "sign 1 1960-01-01 Ann",
    ])
    expect verdict("a") == "ok needs signatures"
    expect send("a", "owners") == "ok 2 owners\n  Ann: 4/5\n  Ed O'Lee: 1/5"
  })
}

test "a full stop doesn't make two owners of one, or hide a death" {
  with_server(() => {
    connect("a")
    prepare("a", [
      "new B",
      "root 1950-01-01 Al Ray",
      "convey D1 1960-01-01 1/10 of parcel from Al Ray to Tom Ray Jr",
    ])
    play(
      "a",
      """
        > convey D2 1961-01-01 1/10 of parcel from Al Ray to Tom Ray Jr.
        ok recorded D2 1961-01-01 1/10 of parcel from Al Ray to Tom Ray Jr
        > signing
        ok B is in signing mode
        > offer 2025-01-01 10000
        ok offer 1 is $10,000.00
        > sign 1 2025-01-05 Al Ray
        ok Al Ray signed offer 1
        > status
        ok needs signatures
          offer 1 of 2025-01-01 is $10,000.00
          4/5 has signed, and the policy needs at least 1
          Al Ray: 4/5, $8,000.00, signed
          Tom Ray Jr: 1/5, $2,000.00, hasn't answered (must sign)
        > died 2025-02-01 TOM RAY JR.
        ok Tom Ray Jr, died 2025-02-01 (no contact details)
        """,
    )
    expect verdict("a") == "ok ownership unresolved"
  })
}

test "initials are the same with stops or spaces, but not run together or added to" {
  play_alone("""
    > new P1
    ok opened P1
    > root 1950-01-01 J.R. Fox; J R Fox
    error: J R Fox is listed twice
    > root 1950-01-01 J.R. Fox; JR Fox; J. R. A. Fox
    ok recorded ROOT 1950-01-01 all from ?untraced to J.R. Fox; JR Fox; J. R. A. Fox
      new name: J.R. Fox
      new name: JR Fox
      new name: J. R. A. Fox
    > owners
    ok 3 owners
      J. R. A. Fox: 1/3
      J.R. Fox: 1/3
      JR Fox: 1/3
    > person j. r. fox
    ok J.R. Fox (no contact details)
    """)
}

// The first spelling owns P and signs. The second owns Q, and dies.
fn expect_one_person(first: Str, second: Str, are_one: Bool) {
  with_server(() => {
    connect("a")
    prepare_signed_offer("a", "P", first)
    prepare("a", ["new Q"])
    expect send("a", "root 1950-01-01 {second}").contains("new name") == not are_one
    prepare("a", ["died 2025-02-01 {second}", "open P"])
    expect verdict("a") == if are_one { "ok ownership unresolved" } else { "ok cleared" }
  })
}

test "a death reaches a name with another kind of i, quotation mark or hyphen" {
  (first, second) = each(
    ("Ayşe Yılmaz", "AYŞE YILMAZ"),
    ("Ali Demir", "ALİ DEMİR"),
    (`Al "Bud" Ray`, "Al 'Bud' Ray"),
    (`Al "Bud" Ray`, "Al „Bud“ Ray"),
    (`Al "Bud" Ray`, "Al «Bud» Ray"),
    ("O'Brien", "O\u{201b}Brien"),
    ("O'Brien", "O\u{2032}Brien"),
    ("Ka'ai", "Ka\u{2bb}ai"),
    ("Mary Smith-Jones", "Mary Smith\u{2043}Jones"),
    ("Mary Smith-Jones", "Mary Smith\u{fe58}Jones"),
  )
  expect_one_person(first, second, are_one: true)
}

test "a death doesn't reach a name with other accents, marks or spaces" {
  (first, second) =
    each(("José", "Jose"), ("Mary Smith-Jones", "Mary Smith Jones"), ("A & B Farms", "A&B Farms"))
  expect_one_person(first, second, are_one: false)
}

// ## Spellings that an earlier build saved as two people

test "a death that an earlier build saved for a name in capitals reaches the other spelling" {
  with_old_spellings(() => {
    connect("a")
    prepare("a", ["open P"])
    expect send("a", "status")
      .starts_with("ok ownership unresolved\n  unresolved: convey the estate of Ayşe Yılmaz\n")
  })
}

test "two owners whose names read alike leave ownership unresolved, and can still answer" {
  with_old_spellings(() => {
    connect("a")
    prepare("a", ["open D"])
    expect verdict("a") == "ok closed"
    prepare("a", ["open C", "signing", "route R 200", "cross R 0 100 C", "cross R 100 200 D"])
    play(
      "a",
      """
        > status
        ok ownership unresolved
          unresolved: ALİ DEMİR and Ali Demir may be one person
          offer 1 of 2025-01-01 is $500.00
          4/5 has signed, and the policy needs at least 3/4
          ALİ DEMİR: 1/10, $50.00, hasn't answered
          Al Ray: 4/5, $400.00, signed
          Ali Demir: 1/10, $50.00, hasn't answered
        > close 1 2025-02-01
        error: the parcel isn't cleared as of 2025-02-01 (ownership unresolved)
        > refuse 1 2025-01-06 ALİ DEMİR
        ok ALİ DEMİR refused offer 1
        > report R 0 100
        ok R has 0 of 100 ft cleared
          stretches:
            0-100 ft: C, ownership unresolved
          title work:
            C: ALİ DEMİR and Ali Demir may be one person
          people to contact:
            ALİ DEMİR (no contact details):
              C: 1/10, $50.00, refused
            Ali Demir (no contact details):
              C: 1/10, $50.00, hasn't answered
        """,
    )

    prepare("a", ["sign 1 2025-01-07 ALİ DEMİR", "sign 1 2025-01-07 Ali Demir"])
    expect send("a", "report R").starts_with("ok R has 0 of 200 ft cleared, and 100 ft closed\n")
  })
}

test "two spellings are resolved by a deed that makes them one owner, or tells them apart" {
  with_old_spellings(() => {
    connect("a")
    must_sign = "Ali Demir: 1/5, $100.00, hasn't answered (must sign)"
    (cure, heading, last_line) = each(
      (
        "amend D2 1961-01-01 1/10 of parcel from Al Ray to Ali Demir",
        "needs signatures",
        must_sign,
      ),
      ("convey D3 1961-01-01 all from ALİ DEMİR to Ali Demir", "needs signatures", must_sign),
      (
        "amend D2 1961-01-01 1/10 of parcel from Al Ray to Ali Demir Jr",
        "cleared",
        "Ali Demir Jr: 1/10, $50.00, hasn't answered",
      ),
    )
    prepare("a", ["open C", cure])
    status = send("a", "status")
    expect status.starts_with("ok {heading}\n") and status.ends_with("\n  {last_line}")
  })
}
